// A story as it would be printed at each of the three lengths.
import icons { Icon }
import ../../share/cutting { Cut, Length, Limits, Paragraph, cut_to, points_in, words_in }
import ./paragraph_parts { ImportanceBadge, Tag, word_count }

pub view ThreeCuts(headline: Str, story: List<Paragraph>, limits: Limits) {
  <div class="cuts">
    for length in Length.all {
      limit = limits.of_length(length)
      cut = cut_to(story, limit)
      <article class="cut-{length.name}" aria-label="{length.label} cut">
        <header>
          <h3>"{length.label}: {word_count(limit)}"</h3>
          <span class="points">"{points_in(cut.kept)} of {points_in(story)} points"</span>
        </header>
        <Clipping headline={headline} kept={cut.kept}/>
        <p class="scissors">
          <Icon name={icons.scissors}/>
          "{word_count(words_in(cut.kept))} printed, {limit - words_in(cut.kept)} to spare"
        </p>
        <Losses cut={cut}/>
      </article>
    }
  </div>
}

view Clipping(headline: Str, kept: List<Paragraph>) {
  <div class="clipping">
    <h4>{headline}</h4>
    for paragraph in kept {
      <div class="printed"><Tag paragraph={paragraph}/><p class="prose">{paragraph.text}</p></div>
    }
    if kept.is_empty() {
      <p class="muted">"Nothing ran. The first paragraph didn't fit."</p>
    }
  </div>
}

view Losses(cut: Cut) {
  <div class="losses">
    if cut.most_serious_loss() is some(worst) {
      <div class="lost">
        <span class="kicker">"Lost"</span>
        for paragraph in cut.lost { <Tag paragraph={paragraph}/> }
      </div>
      <div class="row">
        <span class="kicker">"Worst loss: {worst.label}"</span>
        <ImportanceBadge importance={worst.importance}/>
      </div>
      <p class="prose muted worst">{worst.text}</p>
    } else {
      <p class="muted">"Nothing was lost."</p>
    }
  </div>
}
