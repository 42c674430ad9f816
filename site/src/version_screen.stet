// A classmate's version. The arrows are for an editor who is taking the class through them all.
import icons { Icon }
import ../../src/exercises
import ../../src/results { ClassVersion, Results }
import ./layout { Shell }
import ./person_name { PersonName }
import ./story_report { StoryReport }

view VersionScreen(id: Text, trainee_id: Text) at "/exercises/{id}/versions/{trainee_id}" in Shell {
  live exercise = await Server.exercises.get(id)
  live revealed = await Server.results.get(id)

  <title>{@exercise.headline}</title>
  <nav><a href="/exercises/{id}?tab=class">"← {@exercise.headline}"</a></nav>
  if @revealed is some(Results { answers, versions }) {
    if versions.find_where(it => it.trainee_id == trainee_id) is some(position) {
      <VersionHeader id={id} versions={versions} position={position}/>
      <StoryReport
        headline={@exercise.headline}
        story={answers.story(versions[position].order)}
        limits={answers.limits}
      />
    } else {
      <h1>"That person didn't hand in a version."</h1>
    }
  } else {
    <h1>"Versions stay hidden until the exercise is closed."</h1>
  }
}

view VersionHeader(id: Text, versions: List<ClassVersion>, position: Size) {
  <header>
    <hgroup>
      <h1><PersonName name={versions[position].name}/>"'s version"</h1>
      if versions[position].email is some(email) { <p class="email">{email}</p> }
    </hgroup>
    if versions.get(position - 1) is some(previous) {
      <a class="button" href="/exercises/{id}/versions/{previous.trainee_id}" rel="prev">
        <Icon name={icons.arrow_left}/><PersonName name={previous.name}/>
      </a>
    }
    if versions.get(position + 1) is some(next) {
      <a class="button" href="/exercises/{id}/versions/{next.trainee_id}" rel="next">
        <PersonName name={next.name}/><Icon name={icons.arrow_right}/>
      </a>
    }
  </header>
}
