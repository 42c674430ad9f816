// One exercise.
import ../../share/passage { letter }
import ../../src/exercises
import ./layout { Shell }

view ExerciseScreen(id: Text) at "/exercises/{id}" in Shell {
  live exercise = await Server.exercises.get(id)

  <title>{@exercise.headline}</title>
  <h1>{@exercise.headline}</h1>
  for place, passage in @exercise.passages key place {
    <p class="prose">"{letter(place)}. {passage.text}"</p>
  }
}
