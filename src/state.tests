// These tests break each rule in `State.rules` on purpose. The mutations never do, so nothing else
// would notice if a rule were weakened or removed.

// Eve and Ed are editors, and everyone else is a trainee.
fn is_allowed(before: State, user_id: Str, make_edit: fn(edit State)) -> Bool {
  role = if user_id is "eve" | "ed" { Role.editor } else { Role.trainee }
  var after = copy before, tx = saved_state.fake_tx(user_id, Moment.epoch(), role.rank())
  make_edit(edit after)
  saved_state.run_rules(before, after, edit tx)
  tx.broken_rule is none
}

test "only an editor can set someone else's name" {
  expect is_allowed(State {}, each("ann", "eve"), db => db.names.put("ann", "Ann"))
  expect not is_allowed(State {}, "bo", db => db.names.put("ann", "Ann"))
}

fn put_draft(edit db: State, editor_id: Str, owner: Str) {
  db.drafts.put((editor_id, "1"), Private(owner, ExerciseDraft { headline: "Fire" }))
}

test "only an editor has drafts, and only they change them" {
  expect is_allowed(State {}, "eve", db => put_draft(edit db, "eve", "eve"))
  expect not is_allowed(State {}, "ann", db => put_draft(edit db, "ann", "ann"))
  expect not is_allowed(State {}, "ed", db => put_draft(edit db, "eve", each("eve", "ed")))
  expect not is_allowed(State {}, "ed", db => put_draft(edit db, "ed", "eve"))

  var drafted = State {}
  put_draft(edit drafted, "eve", "eve")
  expect is_allowed(drafted, "eve", db => db.drafts.remove(("eve", "1")))
  expect not is_allowed(drafted, "ed", db => db.drafts.remove(("eve", "1")))
}
