// Who may see and do what. Queries and mutations get their rows from these functions, and don't
// test the user themselves.
import server/backend { Staff }
import server/private_rows { Private }
import ../share/exercise_draft { ExerciseDraft }
import ./state { State }

// Returns none if the row is someone else's.
pub fn own<T>(user_id: Str, stored: Private<T>) -> read T? {
  from stored

  claim (result is not none) == (stored.owner == user_id)

  stored.read(private_rows.read_as(user_id))
}

// ## Drafts

// An editor's drafts with their ids, the newest first.
pub fn drafts(db: State, editor: Staff) -> List<(Text, ExerciseDraft)> {
  var found = List<(Text, ExerciseDraft)>()
  for row in db.drafts.all().under(editor.id).reversed() {
    stored = row.value()
    if own(editor.id, stored) is some(draft) { found.push((row.key().1, draft)) }
  }

  found
}
