// One exercise. What it shows depends on who is looking, and on whether it has been closed.
import ../../src/exercises
import ./editors_desk { EditorsDesk }
import ./layout { Shell }
import ./workbench { Workbench }
import ../../src/versions

view ExerciseScreen(id: Text) at "/exercises/{id}" in Shell {
  live exercise = await Server.exercises.get(id)
  live work = await Server.versions.mine(id)

  <title>{@exercise.headline}</title>
  <header>
    <hgroup>
      <h1>{@exercise.headline}</h1>
      if not @exercise.briefing.is_blank() { <p>{@exercise.briefing}</p> }
    </hgroup>
  </header>
  if @exercise.closed_at is not none {
    <p>"This exercise is closed."</p>
  } else if @exercise.is_mine {
    <EditorsDesk id={id}/>
  } else {
    <Workbench exercise={@exercise} work={@work}/>
  }
}
