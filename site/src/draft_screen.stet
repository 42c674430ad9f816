// A draft as its editor checks it over, before the class gets it.
import calls
import icons { Icon }
import router
import widgets/dialog
import ../../share/cutting { benchmark }
import ../../src/drafts
import ../../src/opening
import ./chart { Chart }
import ./layout { Shell }
import ./three_cuts { ThreeCuts }

view DraftScreen(id: Text) at "/drafts/{id}" in Shell {
  live draft = await Server.drafts.get(id)
  live problems = @draft.problems()
  live decision = calls.deciding_on(@draft)

  fn open() {
    detail = "Everyone will be able to arrange it. Its paragraphs, importances and limits can't change while it's open."
    if await dialog.confirm("Open this exercise?", detail: detail, accept: "Open it") {
      exercise_id = await Server.opening.open(id, @decision.seen)
      router.replace("/exercises/{exercise_id}")
    }
  }

  <title>{@draft.headline}</title>
  <header>
    <hgroup>
      <h1>{@draft.headline}</h1>
      <p>"This is a draft, which only you can see."</p>
    </hgroup>
    <a class="button" href="/drafts/{id}/edit"><Icon name={icons.pencil}/>"Edit"</a>
    <button class="primary" disabled={not @problems.is_empty()} on.click={await open()}>
      "Open to the class"
    </button>
  </header>
  if @problems.is_empty() and @draft.limits() is some(limits) {
    story = benchmark(@draft.rated_paragraphs())
    <section class="stack">
      <hgroup>
        <h2>"With the most important first"</h2>
        <p>"This order is the benchmark that trainees are compared with."</p>
      </hgroup>
      <Chart story={story} limits={limits}/>
      <ThreeCuts headline={@draft.headline} story={story} limits={limits}/>
    </section>
  } else {
    <section>
      <h2>"Before you can open it"</h2>
      <ul class="list problems">
        for problem in @problems { <li><Icon name={icons.circle_dashed}/>{problem}</li> }
      </ul>
    </section>
  }
}
