// One exercise. What it shows depends on who is looking, and on whether it has been closed.
import ../../src/exercises
import ./editors_desk { EditorsDesk }
import ./layout { Shell }
import ./reveal_tabs { RevealTabs, Tab }
import ./workbench { Workbench }
import ../../src/versions
import ../../src/results

view ExerciseScreen(id: Text, edit tab: Tab = :story) at "/exercises/{id}" in Shell {
  live exercise = await Server.exercises.get(id)
  live work = await Server.versions.mine(id)
  live results = await Server.results.get(id)

  <title>{@exercise.headline}</title>
  <header>
    <hgroup>
      <p class="in-class">{@exercise.class_name}</p>
      <h1>{@exercise.headline}</h1>
      if not @exercise.briefing.is_blank() { <p>{@exercise.briefing}</p> }
    </hgroup>
  </header>
  if @results is some(results) {
    <RevealTabs exercise={@exercise} results={results} work={@work} tab={edit @tab}/>
  } else if @exercise.is_mine {
    <EditorsDesk exercise={@exercise}/>
  } else {
    <Workbench exercise={@exercise} work={@work}/>
  }
}
