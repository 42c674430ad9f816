// One exercise. What it shows depends on who is looking, and on whether it has been closed.
import icons { Icon }
import router
import ../../src/exercises
import ../../src/opening
import ./editors_desk { EditorsDesk }
import ./layout { Shell }
import ./reveal_tabs { RevealTabs, Tab }
import ./workbench { Workbench }
import ../../src/versions
import ../../src/results

view ExerciseScreen(id: Text, edit tab: Tab = :story) at "/exercises/{id}" in Shell {
  live exercise = await Server.exercises.get(id)
  live work = await Server.versions.mine(id)
  live results = await Server.results.get(id)

  <title>{@exercise.headline}</title>
  <header>
    <hgroup>
      <p class="in-class">{@exercise.class_name}</p>
      <h1>{@exercise.headline}</h1>
      if not @exercise.briefing.is_blank() { <p>{@exercise.briefing}</p> }
    </hgroup>
    if @exercise.may_use_again {
      <div class="row">
        <button on.click={await use_again(id)}>
          <Icon name={icons.copy_plus}/>"Use this story again"
        </button>
        // The rest of this screen is safe to put on a projector.
        if @exercise.closed_at is none {
          <small class="muted">"The draft shows the answers."</small>
        }
      </div>
    }
  </header>
  if @results is some(results) {
    <RevealTabs exercise={@exercise} results={results} work={@work} tab={edit @tab}/>
  } else if @exercise.is_mine {
    <EditorsDesk exercise={@exercise}/>
  } else {
    <Workbench exercise={@exercise} work={@work}/>
  }
}

fn use_again(id: Text) {
  draft_id = await Server.opening.use_again(id)
  router.push("/drafts/{draft_id}")
}
