// What an editor sees while their exercise is open. It's safe to put on a projector.
import avatar { Avatar }
import icons { Icon }
import locale
import router
import widgets/dialog
import ../../share/cutting { benchmark_order }
import ../../src/account
import ../../src/desk { RollEntry, Stage }
import ../../src/exercises { ShownExercise }
import ../../src/opening
import ./chart { Chart }
import ./person_name { PersonName }
import ./three_cuts { ThreeCuts }

pub view EditorsDesk(exercise: ShownExercise) {
  var is_peeking = false
  live loaded = Server.desk.roll(exercise.id)
  live is_still_editor = Server.account.is_editor()

  if @loaded is some(roll) {
    <div class="card row tally">
      <div class="stack">
        <h2>"{count_done(roll)} of {roll.size} handed in"</h2>
        <progress
          aria-label="Handed in"
          max={max(roll.size, 1)}
          value={count_done(roll)}
        ></progress>
      </div>
      if @is_still_editor == true and count_done(roll) == 0 {
        <button class="ghost" on.click={await take_back(exercise)}>"Take back to edit"</button>
      }
      <button class="primary" on.click={await close(exercise, roll)}>
        <Icon name={icons.scissors}/>"Close and reveal"
      </button>
    </div>
    if roll.is_empty() {
      <p class="empty">
        <span>
          "This class has no trainees yet. Give them "
          <a href="/classes/{exercise.class_id}">"its code"</a> "."
        </span>
      </p>
    } else {
      <div class="columns">
        for stage in Stage.all {
          <StageList stage={stage} entries={roll.filter(it => it.stage == stage)}/>
        }
      </div>
    }
  }
  <section class="stack">
    <header>
      <hgroup>
        <h2>"The answers"</h2>
        <p>"These are folded away in case the class can see your screen."</p>
      </hgroup>
      <button aria-expanded={@is_peeking} on.click={@is_peeking = not @is_peeking}>
        if @is_peeking { "Hide the answers" } else { "Show the answers" }
      </button>
    </header>
    if @is_peeking { <Peek id={exercise.id} headline={exercise.headline}/> }
  </section>
}

view Peek(id: Text, headline: Str) {
  live loaded = Server.desk.answers(id)

  if @loaded is some(answers) {
    story = benchmark_order(answers.paragraphs)
    <Chart story={story} limits={answers.limits}/>
    <ThreeCuts headline={headline} story={story} limits={answers.limits}/>
  }
}

fn count_done(roll: [RollEntry]) -> Int { roll.count(it => it.stage is :handed_in) }

fn close(exercise: ShownExercise, roll: List<RollEntry>) {
  missing = roll.size - count_done(roll)
  warning = if missing == 0 {
    ""
  } else {
    "{missing.with_noun("person hasn't", "people haven't")} handed in. "
  }

  detail = "{warning}Everyone will see the cuts, and no order can change. This can't be undone."
  question = "Close this exercise in {exercise.class_name}?"
  if await dialog.confirm(question, detail: detail, accept: "Close it") {
    await Server.desk.close(exercise.id)
  }
}

fn take_back(exercise: ShownExercise) {
  question = "Take this exercise back from {exercise.class_name}?"
  detail =
    "It becomes a draft again, and anyone who has begun arranging it will have to start over."
  if await dialog.confirm(question, detail: detail, accept: "Take it back") {
    draft_id = await Server.opening.take_back(exercise.id)
    router.replace("/drafts/{draft_id}/edit")
  }
}

table heading(stage: Stage) -> Str {
  :not_started => "Not started"
  :arranging   => "Arranging"
  :handed_in   => "Handed in"
}

view StageList(stage: Stage, entries: List<RollEntry>) {
  <section class="stage-{stage.name}">
    <h2>{heading(stage)} " " <span class="muted">"{entries.size}"</span></h2>
    <ul class="list">
      for entry in by_name(entries) {
        <li>
          <Avatar name={entry.name} aria-hidden="true"/>
          <div class="name"><PersonName name={entry.name}/></div>
        </li>
      }
    </ul>
    if entries.is_empty() { <p class="muted">"Nobody"</p> }
  </section>
}

fn by_name(take entries: List<RollEntry>) -> List<RollEntry> {
  locale.sort_by(edit entries, it => it.name)
  entries
}
