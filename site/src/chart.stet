// Importance against words. Each paragraph is a bar, as wide as it's long and as tall as it's
// important, so a story that survives cutting looks like a staircase going down.
import icons { Icon }
import ../../share/cutting {
  Length, Limits, Paragraph, benchmark_order, cut_to, points_in, words_in,
}
import ../../share/entries { Importance }
import ./paragraph_parts { word_count }

pub view Chart(story: List<Paragraph>, limits: Limits) {
  // This is none until the person moves the slider.
  var chosen_limit: Int? = none
  live total = words_in(story)
  live limit = (@chosen_limit else @total).clamp(0, @total)
  live kept_count = cut_to(story, @limit).kept.size

  <figure class="card">
    <div class="importance-axis" aria-hidden="true">
      for importance in Importance.all.reversed() { <span>{importance.label}</span> }
    </div>
    <div class="plot" role="img" aria-label={describe(story)}>
      for i, paragraph in story {
        <Bar paragraph={paragraph} total={@total} is_lost={i >= @kept_count}/>
      }
      <svg viewBox="0 0 {@total} {top_points}" preserveAspectRatio="none">
        <polyline points={outline(benchmark_order(story))}/>
      </svg>
      for length in Length.all if limits.of_length(length) <= @total {
        words = limits.of_length(length)
        along = percent(words, @total)
        <div class="limit" style.left="{along}%">
          // A label slides left as its line moves right, so it never sticks out of the plot.
          <span style.translate="{-along}%">
            <span class="wide-only">"{length.label} "</span>"{words}"
          </span>
        </div>
      }
    </div>
    <div class="word-axis">
      <input
        type="range"
        aria-label="Try any length"
        min="0"
        max={@total}
        value={@limit}
        on.input={@chosen_limit = value}
      />
      <div class="ends">
        <span>"0"</span>
        <span class="legend">"Most important first"</span>
        <span>{word_count(@total)}</span>
      </div>
    </div>
    <figcaption>
      <Icon name={icons.scissors}/>
      <p role="status">
        if @chosen_limit is none {
          "Move the slider to cut this story at any length."
        } else {
          <Outcome story={story} limit={@limit}/>
        }
      </p>
    </figcaption>
  </figure>
}

view Bar(paragraph: Paragraph, total: Int, is_lost: Bool) {
  <div
    class="bar toned importance-{paragraph.importance.points}"
    class.faded={is_lost}
    title={paragraph.text}
    style.width="{percent(paragraph.words, total)}%"
    style.height="{percent(paragraph.importance.points, top_points)}%"
  >
    <span>{paragraph.label}</span>
  </div>
}

view Outcome(story: List<Paragraph>, limit: Size) {
  live cut = cut_to(story, limit)

  <strong>
    "{word_count(limit)}: {@cut.kept.size} of {story.size} paragraphs, {points_in(@cut.kept)} of {points_in(story)} points. "
  </strong>
  if @cut.most_serious_loss() is some(worst) {
    "Worst loss, {worst.label}: " <span class="prose">{worst.text}</span>
  } else {
    "Nothing is lost."
  }
}

const top_points = Importance.essential.points

fn percent(part: Int, whole: Int) -> F64 { F64(part) * 100.0 / F64(whole) }

// The corners along the top of a story's bars, measured down from the top of the chart.
fn outline(story: [Paragraph]) -> Text {
  var corners = List<Text>(), left = 0
  for paragraph in story {
    top = top_points - paragraph.importance.points
    corners.push("{left},{top}")
    left += paragraph.words
    corners.push("{left},{top}")
  }

  corners.join(" ")
}

// What a screen reader gets in place of the bars.
fn describe(story: [Paragraph]) -> Text {
  bars = story.map(it => "{it.label}, {it.importance.name}, {word_count(it.words)}")
  "Importance against words, from the top: {bars.join("; ")}"
}
