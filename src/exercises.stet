// The exercises that have been opened, which only their own class can see.
import server/backend { User }
import ../share/cutting { benchmark_score, score }
import ../share/passage { Passage }
import ./access
import ./access_spec
import ./account
import ./answer_keys
import ./roles { Role }
import ./state { Exercise, State }
import ./versions { Progress }

pub data ShownExercise {
  key id: Text,
  class_id: Text,
  class_name: Text,
  headline: Text,
  briefing: Text,
  editor_name: Text,
  is_mine: Bool,
  may_use_again: Bool,
  passages: List<Passage>,
  opened_at: Moment,
  closed_at: Moment?,
}

export query get(user: User, db: State, id: Text) -> ShownExercise {
  claim succeeds == access_spec.may_see_exercise(db, user.id, id)
  claim if succeeds {
    db.exercises.row(id) is some(row) and db.classes.row(row.class_id)?.name == result.class_name
  }

  claim if succeeds {
    result.may_use_again
      == (user.role >= Role.editor.rank() and access_spec.may_see_answers(db, user.id, id))
  }

  exercise = access.exercise(db, user.id, id)
  Exercise { class_id, headline, briefing, passages, opened_at, closed_at, .. } = exercise
  ShownExercise {
    id,
    class_id,
    class_name: class_name(db, exercise),
    headline,
    briefing,
    editor_name: account.name_of(db, exercise.editor_id),
    is_mine: access.edits_exercise(exercise, user.id),
    may_use_again: access.may_use_again(user, exercise),
    passages,
    opened_at,
    closed_at,
  }
}

fn class_name(db: State, exercise: Exercise) -> Text {
  db.classes.get(exercise.class_id)?.name else panic("an exercise has a class")
}

// A score, beside the benchmark's.
pub data Mark { score: Int, benchmark: Int }

pub data ListedExercise {
  key id: Text,
  headline: Text,
  class_name: Text,
  editor_name: Text,
  is_mine: Bool,
  paragraph_count: Int,
  my_progress: Progress,
  handed_in_count: Int,
  my_mark: Mark?,
  opened_at: Moment,
  closed_at: Moment?,
}

// The newest come first.
export query list(user: User, db: State) -> List<ListedExercise> {
  claim succeeds and result.map(it => it.id) == access.exercise_ids(db, user.id).reversed()

  access.exercise_ids(db, user.id).reversed().map(id => {
    listed(db, user.id, id, db.exercises.get(id) else panic("that key was just listed"))
  })
}

pub fn listed(db: State, user_id: Str, id: Str, exercise: Exercise) -> ListedExercise {
  ListedExercise {
    id,
    headline: exercise.headline,
    class_name: class_name(db, exercise),
    editor_name: account.name_of(db, exercise.editor_id),
    is_mine: access.edits_exercise(exercise, user_id),
    paragraph_count: exercise.passages.size,
    my_progress: versions.progress(db, user_id, id),
    handed_in_count: db.handed_in.count_under(id),
    my_mark: mark(db, user_id, id, exercise),
    opened_at: exercise.opened_at,
    closed_at: exercise.closed_at,
  }
}

// This is none until the exercise is closed, since a score would give its answers away.
fn mark(db: State, user_id: Str, id: Str, exercise: Exercise) -> Mark? {
  version = try access.own_version(db, user_id, id)
  answers = try answer_keys.answers_for(db, user_id, id, exercise)
  Mark {
    score: score(answers.story(version.order), answers.limits),
    benchmark: benchmark_score(answers.paragraphs, answers.limits),
  }
}
