// Who may see and do what. Queries and mutations get their rows from these functions, and don't
// test the user themselves.
import calls
import server/private_rows { Private }
import ../share/exercise_draft { ExerciseDraft }
import ./state { Exercise, State }

// Returns none if the row is someone else's.
pub fn own<T>(user_id: Str, stored: Private<T>) -> read T? {
  from stored

  claim (result is not none) == (stored.owner == user_id)

  stored.read(private_rows.read_as(user_id))
}

// ## Drafts

// An editor's drafts with their ids, the newest first.
pub fn drafts(db: State, editor_id: Str) -> List<(Text, ExerciseDraft)> {
  var found = List<(Text, ExerciseDraft)>()
  for row in db.drafts.all().under(editor_id).reversed() {
    stored = row.value()
    if own(editor_id, stored) is some(draft) { found.push((row.key().1, draft)) }
  }

  found
}

pub fn draft(db: State, editor_id: Str, id: Str) -> ExerciseDraft {
  stored = db.drafts.get((editor_id, id))
    else fail calls.not_found("There's no such draft. It may have been opened or deleted.")
  own(editor_id, stored) else panic("a draft is kept under its owner's id")
}

// ## Exercises

// Everyone with an account may read an exercise, since its secrets are in other tables.
pub fn exercise(db: State, id: Str) -> Exercise {
  db.exercises.get(id) else fail calls.not_found("There's no such exercise.")
}

pub fn is_editor_of(exercise: Exercise, user_id: Str) -> Bool { exercise.editor_id == user_id }
