// How one version fared: what it lost, its chart, and its three cuts.
import ../../share/cutting {
  Length, Limits, Paragraph, benchmark_score, is_loss_excused, score, words_in, worst_loss,
}
import ./chart { Chart }
import ./paragraph_parts { ImportanceBadge, Tag, word_count }
import ./three_cuts { ThreeCuts }

pub view StoryReport(headline: Str, story: List<Paragraph>, limits: Limits) {
  <div class="verdict">
    <MostSeriousLoss story={story} limits={limits}/>
    <Score story={story} limits={limits}/>
  </div>
  <section class="stack">
    <hgroup>
      <h2>"Importance against words"</h2>
      <p>
        "Each bar is a paragraph, from the top of the story. A well-ordered story steps down to the right."
      </p>
    </hgroup>
    <Chart story={story} limits={limits}/>
  </section>
  <section class="stack">
    <h2>"What the reader got"</h2>
    <ThreeCuts headline={headline} story={story} limits={limits}/>
  </section>
}

view MostSeriousLoss(story: List<Paragraph>, limits: Limits) {
  <div class="card stack loss">
    <h2 class="kicker">"The most serious fact lost"</h2>
    if worst_loss(story, limits) is some(worst) {
      <blockquote class="prose">{worst.text}</blockquote>
      <div class="row">
        <Tag paragraph={worst}/>
        <ImportanceBadge importance={worst.importance}/>
        <span class="explanation">{explain_loss(story, limits, worst)}</span>
      </div>
      if not worst.note.is_blank() {
        <p class="note"><strong>"Editor's note: "</strong>{worst.note}</p>
      }
      if is_loss_excused(story, limits) {
        <p class="success">
          "No shame in that. Even with the most important first, a fact this big is cut."
        </p>
      }
    } else {
      <p class="prose">"Nothing was lost. The whole story fit at every length."</p>
    }
  </div>
}

fn explain_loss(story: [Paragraph], limits: Limits, lost: Paragraph) -> Text {
  number = (story.find(lost) else panic("a loss comes from its story")) + 1
  needed = words_in(story[..number])
  missed = Length.all.filter(length => limits.of_length(length) < needed).map(it => it.name)
  cuts = match missed {
    [only] => "the {only} cut"
    [first, second] => "the {first} and {second} cuts"
    else => "all three cuts"
  }

  "As paragraph {number} it needed {word_count(needed)} of room, so it missed {cuts}."
}

view Score(story: List<Paragraph>, limits: Limits) {
  live points = score(story, limits)
  live benchmark = benchmark_score(story, limits)

  <div class="card stack score">
    <h2 class="kicker">"Score"</h2>
    <p class="figure">"{@points}"</p>
    <p class="comparison">
      if @points == @benchmark {
        "Level with the benchmark."
      } else {
        "{(@points - @benchmark).abs()} {if @points < @benchmark { "below" } else { "above" }} the benchmark of {@benchmark}."
      }
    </p>
    <small class="muted">
      "Each paragraph earns 1 to 5 points for every cut that it survives. The benchmark puts the most important first."
    </small>
  </div>
}
