// Who may see what, as the claims put it. Nothing here runs, and access.stet has the code that
// does. Keep the two apart, so that a mistake in the code fails the claims.
import ./state { State }

pub spec fn edits_class(db: State, user_id: Text, id: Text) -> Bool {
  db.classes.row(id)?.editor_id == user_id
}

pub spec fn may_see_class(db: State, user_id: Text, id: Text) -> Bool {
  db.classes.row(id) is some(row)
    and (row.editor_id == user_id or db.memberships.row((id, user_id)) is not none)
}

pub spec fn may_see_exercise(db: State, user_id: Text, id: Text) -> Bool {
  db.exercises.row(id) is some(row)
    and (row.editor_id == user_id or db.memberships.row((row.class_id, user_id)) is not none)
}

pub spec fn may_see_answers(db: State, user_id: Text, id: Text) -> Bool {
  may_see_exercise(db, user_id, id)
    and (db.exercises.row(id)?.editor_id == user_id or is_closed(db, id))
}

pub spec fn is_closed(db: State, id: Str) -> Bool { db.exercises.row(id)?.closed_at is not none }
