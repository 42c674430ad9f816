// The name on each version. It's saved at the close, so that nobody can later pass their version
// off as a classmate's. Two versions may still have the same one.
import ./account
import ./state { State }

// Gives each version of a closed exercise its author's name, unless it already has one.
pub fn record(edit db: State, id: Str) {
  claim identical(db, State { ..old db, bylines: db.bylines })
  claim every key: (Text, Text) {
    is_recorded(db, old db, key, key.0 == id and db.handed_in.has(key))
  }

  keys = db.handed_in.keys_in(:under(id))
  for done, key in keys {
    invariant every other: (Text, Text) { is_recorded(db, old db, other, keys[..done].has(other)) }

    if not db.bylines.has(key) { db.bylines.put(key, account.name_of(db, key.1)) }
  }
}

spec fn is_recorded(after: State, before: State, key: (Text, Text), is_due: Bool) -> Bool {
  saved = before.bylines.row(key)
  if is_due and saved is none {
    after.bylines.row(key) == (before.names.row(key.1) else "")
  } else {
    after.bylines.row(key) == saved
  }
}
