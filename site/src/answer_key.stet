// The editor's ratings, with how often each paragraph got into print.
import fields
import extra/data_table { column }
import ../../share/answers { Answers }
import ../../share/cutting { Paragraph, benchmark_order, cut_to }
import ../../src/results { Results }
import ./paragraph_parts { ImportanceBadge, Tag }

pub view AnswerKey(results: Results) {
  live paragraphs = benchmark_order(results.answers.paragraphs)
  live stories = results.versions.map(it => results.answers.story(it.order))
  live rows = @paragraphs.map(it => KeyRow(it, results.answers, @stories))
  live columns = [
    column("text", "Paragraph", sortable: false, cell_class: "wrap"),
    column("points", "Importance", width: 130),
    column("words", "Words", width: 90),
    column("leads", "As the lead", width: 120),
    column("short", "In short", width: 100),
    column("medium", "In medium", width: 115),
    column("long", "In long", width: 100),
  ]
  live table = data_table.table(@rows, it => it.label, @columns, is_paged: false)

  limits = results.answers.limits

  <p class="key-limits">
    "The limits were {limits.short}, {limits.medium} and {limits.long} words. "
    "The last four columns count the versions that led with a paragraph, and that got it into each cut."
  </p>
  <data_table.Table table={@table} label="Answer key">
    view cell(row, field) {
      paragraph = @paragraphs.first_where(it => it.label == row.label) else return
      match field {
        "text" => <NotedParagraph paragraph={paragraph}/>
        "points" => <ImportanceBadge importance={paragraph.importance}/>
        "words" => "{row.words}"
        else => "{@table.cell_text(row, field)} of {@stories.size}"
      }
    }
  </data_table.Table>
}

// The last four fields are counts of versions.
data KeyRow {
  label: Text,
  text: Text,
  points: Int,
  words: Int,
  leads: Int,
  short: Int,
  medium: Int,
  long: Int,
}

KeyRow is fields.Fields

fn KeyRow.new(paragraph: Paragraph, answers: Answers, stories: [List<Paragraph>]) -> KeyRow {
  KeyRow {
    label: paragraph.label,
    text: paragraph.text,
    points: paragraph.importance.points,
    words: paragraph.words,
    leads: stories.count(story => story.first() == paragraph),
    short: times_printed(paragraph, stories, answers.limits.short),
    medium: times_printed(paragraph, stories, answers.limits.medium),
    long: times_printed(paragraph, stories, answers.limits.long),
  }
}

fn times_printed(paragraph: Paragraph, stories: [List<Paragraph>], limit: Size) -> Int {
  stories.count(story => cut_to(story, limit).kept.has(paragraph))
}

view NotedParagraph(paragraph: Paragraph) {
  <div class="noted">
    <Tag paragraph={paragraph}/>
    <div>
      <p class="prose">{paragraph.text}</p>
      if not paragraph.note.is_blank() { <small class="muted">{paragraph.note}</small> }
    </div>
  </div>
}
