// Every version that was handed in, side by side.
import fields
import extra/data_table { column }
import ../../share/answers { Answers }
import ../../share/cutting { benchmark_score, points_kept, score, worst_loss }
import ../../src/results { ClassVersion, Results }
import ./paragraph_parts { Tag }
import ./person_name { PersonName }

pub view ClassResults(id: Text, results: Results) {
  live answers = results.answers
  live standings = results.versions.map(version => Standing(@answers, version))
  live benchmark = benchmark_score(@answers.paragraphs, @answers.limits)

  if @standings.is_empty() {
    <p class="empty">"Nobody handed in before this exercise was closed."</p>
  } else {
    average = F64(@standings.sum(it => it.score)) / F64(@standings.size)
    <dl class="stats">
      <div><dt>"Handed in"</dt><dd>"{@standings.size}"</dd></div>
      <div><dt>"Average score"</dt><dd>{average.to_fixed(1)}</dd></div>
      <div><dt>"Benchmark"</dt><dd>"{@benchmark}"</dd></div>
      <div>
        <dt>"Reached the benchmark"</dt><dd>"{@standings.count(it => it.score >= @benchmark)}"</dd>
      </div>
    </dl>
    <p class="muted">
      "Choose a reporter to read their cuts. The numbers are the points that survived."
    </p>
    <StandingsTable id={id} answers={@answers} standings={@standings}/>
  }
}

// `short`, `medium` and `long` are the points that survived each cut.
data Standing {
  trainee_id: Text,
  name: Text,
  email: Text?,
  is_mine: Bool,
  order: List<Size>,
  short: Int,
  medium: Int,
  long: Int,
  score: Int,
}

Standing is fields.Fields

fn Standing.new(answers: Answers, version: ClassVersion) -> Standing {
  (story, limits) = (answers.story(version.order), answers.limits)
  Standing {
    trainee_id: version.trainee_id,
    name: version.name,
    email: version.email,
    is_mine: version.is_mine,
    order: version.order,
    short: points_kept(story, limits.short),
    medium: points_kept(story, limits.medium),
    long: points_kept(story, limits.long),
    score: score(story, limits),
  }
}

view StandingsTable(id: Text, answers: Answers, standings: List<Standing>) {
  live columns = [
    column("name", "Reporter", width: 200, cell_class: "wrap"),
    column("story", "Order, from the top", cell_class: "wrap", has_data: false),
    column("loss", "Worst loss", width: 160, has_data: false),
    column("short", "Short", width: 90),
    column("medium", "Medium", width: 100),
    column("long", "Long", width: 90),
    column("score", "Score", width: 100, cell_class: "card-top"),
  ]
  live table = data_table.table(
    standings,
    it => it.trainee_id,
    @columns,
    default_sort: "-score",
    is_paged: false,
  )

  <data_table.Table table={@table} label="Versions">
    view cell(standing, field) {
      story = answers.story(standing.order)
      match field {
        "name" => <Reporter id={id} standing={standing}/>
        "story" => <span class="tags">
          for paragraph in story { <Tag paragraph={paragraph}/> }
        </span>
        "loss" => {
          if worst_loss(story, answers.limits) is some(worst) {
            <span class="tags"><Tag paragraph={worst}/>" {worst.importance.label}"</span>
          } else {
            "None"
          }
        }
        "score" => <strong>"{standing.score}"</strong>
        else => "{@table.cell_text(standing, field)}"
      }
    }
  </data_table.Table>
}

// A name is only ever the link's text, so it can't pass for the badge or the address.
view Reporter(id: Text, standing: Standing) {
  <div class="reporter">
    if standing.is_mine { <span class="badge you">"You"</span> }
    <a class="row-link" href="/exercises/{id}/versions/{standing.trainee_id}">
      <PersonName name={standing.name}/>
    </a>
  </div>
  if standing.email is some(email) { <div class="email muted">{email}</div> }
}
