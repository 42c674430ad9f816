// How data that an older release saved is brought up to date. Its form has changed twice, and one
// start can make both upgrades. before_bylines/ and before_classes/ have such data for the tests.
//
// 1. Bylines. Before them, a closed version was shown under its author's name of the day.
//    `add_missing_bylines` gives each the name that they have at the upgrade.
//
// 2. Classes. Before them, everyone with an account could see every exercise.
//    - As the store is opened, each `ExerciseV1` in state.stet becomes an `Exercise`. It gets its
//      editor's id as its class's, and no `closing_id`, so the marks put it first and go by the clock.
//    - `add_original_classes` then creates the classes that have those ids, with everyone in them.
//    - That sets `State.has_classes`, even on a new server, so that it never happens again. Only
//    the
//      change that sets it may add classes and members on nobody's behalf, which change_rules.stet
//      allows for with `is_upgrade_to_classes`.
//
// A release from before classes won't start on data that this one has opened.
import server/private_rows { Private }
import server/rules
import ./bylines
import ./codes
import ./state { Class, database, State }

// This has to run before any account is added, which would be put in the original classes, and
// before anyone is served, who could change their name first.
pub fn run() {
  add_original_classes()
  add_missing_bylines()
}

// This runs at every start, and leaves alone the versions that have one.
fn add_missing_bylines() {
  database.change(rules.no_caller(), (db, _) => {
    for id in db.exercises.keys_in(:all) {
      if db.exercises.get(id)?.closed_at is not none { bylines.record(edit db, id) }
    }
  })
}

fn add_original_classes() {
  database.change(rules.no_caller(), (db, _) => {
    if db.has_classes { return }
    db.has_classes = true
    for id in db.exercises.keys_in(:all) {
      exercise = db.exercises.get(id) else panic("that key was just listed")
      if not db.classes.has(exercise.editor_id) { add_original_class(edit db, exercise.editor_id) }
    }
  })
}

// An original class has its editor's id as its own.
fn add_original_class(edit db: State, editor_id: Str) {
  code = Private(editor_id, codes.draw())
  db.classes.insert(editor_id, Class { editor_id, name: "Original class" })
  db.codes.insert(editor_id, code)

  // Every account has a name.
  for user_id in db.names.keys_in(:all) {
    if user_id != editor_id { db.memberships.insert((editor_id, user_id), code) }
  }
}
