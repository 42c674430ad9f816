// Who may see and do what. Queries and mutations get their rows from these functions, and don't
// test the user themselves.
//
// `is_editor` is only ever about a role. Whether a class or an exercise is someone's own is
// `edits_…`, which stays true if they're demoted. The claims are stated with access_spec.stet.
import calls
import server/backend { User }
import server/members { Members }
import server/private_rows { Private }
import ../share/exercise_draft { ExerciseDraft }
import ./access_spec
import ./roles { Role }
import ./state { AnswerKey, Class, Exercise, State, Version, inside }

// Returns none if the row is someone else's.
pub fn own<T>(user_id: Str, stored: Private<T>) -> read T? {
  from stored

  claim (result is not none) == (stored.owner == user_id)

  stored.read(private_rows.read_as(user_id))
}

// Whether the user is an editor or an admin today.
pub fn is_editor(user: User) -> Bool { user.role >= Role.editor.rank() }

// Returns none unless the user is an editor.
pub fn email(user: User, accounts: Members, member_id: Str) -> Text? {
  if not is_editor(user) { return none }
  accounts.get(member_id)?.name
}

// ## Classes

pub fn edits_class(class: Class, user_id: Str) -> Bool { class.editor_id == user_id }

pub fn is_member(db: State, user_id: Str, id: Str) -> Bool { db.memberships.has((id, user_id)) }

fn may_see_class(db: State, user_id: Str, id: Str) -> Bool {
  db.classes.get(id) is some(class) and (edits_class(class, user_id) or is_member(db, user_id, id))
}

pub fn class_ids(db: State, user_id: Str) -> List<Text> {
  claim every id: Text { result.has(id) == access_spec.may_see_class(db, user_id, id) }
  claim result.strictly_sorted((x, y) => x < y)

  db.classes.keys_in(:all).filter(id => may_see_class(db, user_id, id))
}

pub fn own_class(db: State, user_id: Str, id: Str) -> Class {
  claim succeeds == (db.classes.row(id)?.editor_id == user_id)
  claim if succeeds { db.classes.row(id) == result }

  if not may_see_class(db, user_id, id) { fail calls.not_found("There's no such class.") }
  class = db.classes.get(id) else panic("it was just read")
  if not edits_class(class, user_id) {
    fail calls.forbidden("Only this class's editor can do that.")
  }

  class
}

pub fn code(db: State, user_id: Str, id: Str) -> Text {
  _ = own_class(db, user_id, id)
  stored = db.codes.get(id) else panic("every class has a code")
  own(user_id, stored) else panic("a code is its editor's")
}

// ## Drafts

// An editor's drafts with their ids, the newest first.
pub fn drafts(db: State, editor_id: Str) -> List<(Text, ExerciseDraft)> {
  db.drafts.keys_in(:under(editor_id)).reversed().map(((_, id)) => {
    stored = db.drafts.get((editor_id, id)) else panic("that key was just listed")
    (id, own(editor_id, stored) else panic("a draft is kept under its owner's id"))
  })
}

pub fn draft(db: State, editor_id: Str, id: Str) -> ExerciseDraft {
  stored = db.drafts.get((editor_id, id))
    else fail calls.not_found("There's no such draft. It may have been opened or deleted.")
  own(editor_id, stored) else panic("a draft is kept under its owner's id")
}

// ## Exercises

// Its whole class may read an exercise, since its secrets are in other tables.
fn may_see_exercise(db: State, user_id: Str, id: Str) -> Bool {
  db.exercises.read(id, it => edits_exercise(it, user_id) or is_member(db, user_id, it.class_id))
    == true
}

// The ids of the exercises that a user can see, the oldest first.
pub fn exercise_ids(db: State, user_id: Str) -> List<Text> {
  claim every id: Text {
    result.has(id) == access_spec.may_see_exercise(db, user_id, id)
  }

  claim result.strictly_sorted((x, y) => x < y)

  db.exercises.keys_in(:all).filter(id => may_see_exercise(db, user_id, id))
}

pub fn exercise(db: State, user_id: Str, id: Str) -> Exercise {
  if not may_see_exercise(db, user_id, id) {
    fail calls.not_found("There's no such exercise. Its editor may have taken it back.")
  }

  db.exercises.get(id) else panic("it was just read")
}

pub fn edits_exercise(exercise: Exercise, user_id: Str) -> Bool { exercise.editor_id == user_id }

pub fn own_exercise(db: State, user_id: Str, id: Str) -> Exercise {
  found = exercise(db, user_id, id)
  if not edits_exercise(found, user_id) {
    fail calls.forbidden("Only this exercise's editor can do that.")
  }

  found
}

// The rules would all hold if every order were refused, so this claims exactly when one is taken.
pub fn exercise_to_work_on(db: State, user_id: Str, id: Str) -> Exercise {
  claim succeeds
    == (access_spec.may_see_exercise(db, user_id, id)
      and db.exercises.row(id) is some(row)
      and row.closed_at is none
      and row.editor_id != user_id)

  found = exercise(db, user_id, id)
  if edits_exercise(found, user_id) {
    fail calls.forbidden("You know the answers, so you can't take part in your own exercise.")
  }

  if found.closed_at is not none {
    fail calls.forbidden("This exercise has been closed, so the order can't change any more.")
  }

  found
}

// A draft has the answers, so only its own editor gets one from an exercise that's still open.
pub fn exercise_to_use_again(db: State, user_id: Str, id: Str) -> Exercise {
  found = exercise(db, user_id, id)
  if not may_see_answers(found, user_id) {
    fail calls.forbidden("This story's answers are hidden until its editor closes the exercise.")
  }

  found
}

// For the page's button. The mutation leaves the test of the role to its `Staff` parameter.
pub fn may_use_again(user: User, exercise: Exercise) -> Bool {
  is_editor(user) and may_see_answers(exercise, user.id)
}

// This takes an exercise that the user may see.
fn may_see_answers(exercise: Exercise, user_id: Str) -> Bool {
  edits_exercise(exercise, user_id) or exercise.closed_at is not none
}

// ## Answer keys

// Returns none while the key is hidden from this user.
pub fn answer_key(db: State, user_id: Str, id: Str) -> AnswerKey? {
  claim (result is not none)
    == (db.answer_keys.row(id) is some(row)
      and (row.owner == user_id or access_spec.is_closed(db, id)))

  stored = try db.answer_keys.get(id)
  is_revealed = db.exercises.get(id)?.closed_at is not none
  stored.read(private_rows.read_as(if is_revealed { stored.owner } else { user_id }))
}

// ## Versions

// Nobody else ever sees an order that hasn't been handed in.
pub fn in_progress(db: State, user_id: Str, id: Str) -> Version? {
  stored = try db.in_progress.get((id, user_id))
  own(user_id, stored)
}

pub fn own_version(db: State, user_id: Str, id: Str) -> Version? {
  stored = try db.handed_in.get((id, user_id))
  own(user_id, stored)
}

// All that was handed in, by trainee id. Returns none until the exercise is closed.
pub fn revealed_versions(db: State, id: Str) -> List<(Text, Version)>? {
  claim (result is not none) == access_spec.is_closed(db, id)
  claim if result is some(found) {
    found.strictly_sorted((x, y) => x.0 < y.0)
      and (every entry in found { inside(db.handed_in.row((id, entry.0))) == entry.1 })
      and (every trainee_id: Text {
        if inside(db.handed_in.row((id, trainee_id))) is some(version) {
          found.has((trainee_id, version))
        }
      })
  }

  if db.exercises.get(id)?.closed_at is none { return none }
  db.handed_in.keys_in(:under(id)).map(key => {
    stored = db.handed_in.get(key) else panic("that key was just listed")
    version = stored.read(private_rows.read_as(stored.owner)) else panic("that's its owner")
    (key.1, version)
  })
}

// Returns none until the exercise is closed.
pub fn revealed_version(db: State, id: Str, trainee_id: Str) -> Version? {
  claim result
    == if access_spec.is_closed(db, id) { inside(db.handed_in.row((id, trainee_id))) } else { none }

  if db.exercises.read(id, it => it.closed_at is not none) != true { return none }
  stored = try db.handed_in.get((id, trainee_id))
  stored.read(private_rows.read_as(stored.owner))
}
