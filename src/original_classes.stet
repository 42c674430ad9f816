// Earlier releases had no classes, and everyone with an account could see every exercise.
import server/private_rows { Private }
import server/rules
import ./codes
import ./state { Class, database, State }

// This has to run before anyone is served or any account is added.
pub fn create_once() {
  database.change(rules.no_caller(), (db, _) => {
    if db.has_classes { return }
    db.has_classes = true
    for id in db.exercises.keys_in(:all) {
      exercise = db.exercises.get(id) else panic("that key was just listed")
      if not db.classes.has(exercise.editor_id) { create(edit db, exercise.editor_id) }
    }
  })
}

// An original class has its editor's id as its own.
fn create(edit db: State, editor_id: Str) {
  code = Private(editor_id, codes.draw())
  db.classes.insert(editor_id, Class { editor_id, name: "Original class" })
  db.codes.insert(editor_id, code)

  // Every account has a name.
  for user_id in db.names.keys_in(:all) {
    if user_id != editor_id { db.memberships.insert((editor_id, user_id), code) }
  }
}
