// The first screen, which lists the exercises and the classes.
import icons { Icon }
import widgets/relative_time { RelativeTime }
import ../../src/account
import ../../src/classes
import ../../src/drafts
import ../../src/exercises { ListedExercise }
import ../../src/versions { Progress }
import ./class_list { ClassList }
import ./layout { Shell }
import ./person_name { PersonName }

view HomeScreen() at "/" in Shell {
  live is_editor = await Server.account.is_editor()
  live all = await Server.exercises.list()
  live classes = await Server.classes.list()
  live open = @all.filter(it => it.closed_at is none)
  live closed = @all.filter(it => it.closed_at is not none)

  <header>
    <hgroup>
      <h1>"Exercises"</h1>
      <p>"Stories are cut from the end. Put what matters first."</p>
    </hgroup>
    if @is_editor {
      <a class="button primary" href="/new"><Icon name={icons.plus}/>"New exercise"</a>
    }
  </header>
  <section class="open">
    <h2 class="kicker">"Open now"</h2>
    if @open.is_empty() {
      <p class="empty">
        if @is_editor {
          "Nothing is open. Write an exercise, and open it when the class is ready."
        } else if @classes.is_empty() {
          "Ask your editor for your class's code, and enter it below."
        } else {
          "Nothing is open. An exercise will appear here as soon as your editor opens it."
        }
      </p>
    } else {
      <div class="exercise-cards">
        for exercise in @open { <OpenCard exercise={exercise}/> }
      </div>
    }
  </section>
  <ClassList classes={@classes} is_editor={@is_editor}/>
  if @is_editor { <Drafts/> }
  if not @closed.is_empty() {
    <section class="closed">
      <h2 class="kicker">"Revealed"</h2>
      <ul class="list">
        for exercise in @closed { <ClosedRow exercise={exercise}/> }
      </ul>
    </section>
  }
}

view OpenCard(exercise: ListedExercise) {
  <a class="card" href="/exercises/{exercise.id}" aria-label={exercise.headline}>
    <small class="in-class">{exercise.class_name}</small>
    <h3>{exercise.headline}</h3>
    <small class="muted">
      "{exercise.paragraph_count} paragraphs from "
      <PersonName name={exercise.editor_name}/>
      ", opened "
      <RelativeTime at={exercise.opened_at} is_past={true}/>
    </small>
    if exercise.is_mine {
      <span class="badge">"Yours · {exercise.handed_in_count} handed in"</span>
    } else {
      <ProgressBadge progress={exercise.my_progress}/>
    }
  </a>
}

view ProgressBadge(progress: Progress) {
  match progress {
    :not_started => <span class="badge primary">"Not started"</span>
    :arranging => <span class="badge warning">"Not handed in yet"</span>
    :handed_in => <span class="badge success">"Handed in"</span>
    :changed_since => <span class="badge warning">"Changed since you handed in"</span>
  }
}

view ClosedRow(exercise: ListedExercise) {
  <li>
    <div>
      <small class="in-class">{exercise.class_name}</small>
      <h3><a href="/exercises/{exercise.id}">{exercise.headline}</a></h3>
      <small>
        "From " <PersonName name={exercise.editor_name}/> ", {exercise.handed_in_count} handed in"
        if exercise.closed_at is some(closed_at) {
          ", closed " <RelativeTime at={closed_at} is_past={true}/>
        }
      </small>
    </div>
    if exercise.my_mark is some(mark) {
      <span class="badge" class.success={mark.score >= mark.benchmark}>
        "You scored {mark.score} · benchmark {mark.benchmark}"
      </span>
    }
  </li>
}

view Drafts() {
  live mine = Server.drafts.list()

  if @mine is some(listed) and not listed.is_empty() {
    <section class="drafts">
      <h2 class="kicker">"Your drafts"</h2>
      <ul class="list">
        for draft in listed {
          <li>
            <div>
              <h3><a href="/drafts/{draft.id}">{draft.headline}</a></h3>
              <small>{draft.paragraph_count.with_noun("paragraph", "paragraphs")}</small>
            </div>
          </li>
        }
      </ul>
    </section>
  }
}
