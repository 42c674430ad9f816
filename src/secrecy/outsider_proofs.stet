// Proves that a class tells an outsider nothing. Each proof makes the same call on two States that
// may differ in anything that belongs to one class, and so in whether it exists. That an outsider
// changes nothing there is up to `State.rules`.
import server/backend { Tx, User }
import server/members { Member }
import ../access_spec
import ../codes
import ../desk
import ../exercises
import ../state { State, inside }
import ./call_list { Mutation, Query, dry_run, outcome, reply_to }
import ./listing_lemmas { same_class_ids, same_exercise_ids, same_marks, same_versions }

// This doesn't ask access.stet, so a mistake there fails the proofs.
spec fn is_outsider(db: State, user_id: Text, class_id: Text) -> Bool {
  db.classes.row(class_id)?.editor_id != user_id
    and db.memberships.row((class_id, user_id)) is none
    and every id: Text {
      if db.exercises.row(id) is some(it) and it.class_id == class_id { it.editor_id != user_id }
    }
}

spec fn is_in_or_absent(db: State, id: Text, class_id: Text) -> Bool {
  db.exercises.row(id) is none or db.exercises.row(id)?.class_id == class_id
}

// That the versions number the same follows from the rest, but the prover has to be told.
spec fn differ_only_in(a: State, b: State, class_id: Text) -> Bool {
  // A new table won't compile until it's listed here.
  State {
    names,
    classes: all_classes,
    codes: all_codes,
    memberships,
    has_classes: _,
    drafts,
    exercises,
    answer_keys,
    in_progress,
    handed_in,
    bylines,
  } = a

  identical(names, b.names)
    and identical(drafts, b.drafts)
    and (every id: Text {
      id == class_id
        or (identical(all_classes.row(id), b.classes.row(id))
          and identical(all_codes.row(id), b.codes.row(id)))
    })
    and (every key: (Text, Text) {
      key.0 == class_id or identical(memberships.row(key), b.memberships.row(key))
    })
    and (every id: Text {
      (is_in_or_absent(a, id, class_id) and is_in_or_absent(b, id, class_id))
        or (identical(exercises.row(id), b.exercises.row(id))
          and identical(answer_keys.row(id), b.answer_keys.row(id))
          and handed_in.count_in(:under(id)) == b.handed_in.count_in(:under(id)))
    })
    and (every key: (Text, Text) {
      (is_in_or_absent(a, key.0, class_id) and is_in_or_absent(b, key.0, class_id))
        or (identical(in_progress.row(key), b.in_progress.row(key))
          and identical(handed_in.row(key), b.handed_in.row(key))
          and identical(bylines.row(key), b.bylines.row(key)))
    })
}

spec fn is_hidden(a: State, b: State, class_id: Text, user_id: Text) -> Bool {
  differ_only_in(a, b, class_id)
    and is_outsider(a, user_id, class_id)
    and is_outsider(b, user_id, class_id)
}

pub fn queries_tell_outsiders_nothing(
  a: State,
  b: State,
  class_id: Text,
  query: Query,
) -> ProofOnly<Bool> fails nothing {
  proved require is_hidden(a, b, class_id, query.caller_id())
  claim result

  before = outcome(() => reply_to(a, query))
  after = outcome(() => reply_to(b, query))

  // These queries walk a table, so each is a step of its own, as query_proofs.stet explains.
  proof same_class_ids(a, b, query.caller_id())
  proof same_exercise_ids(a, b, query.caller_id())
  if query is :marks_get(user, id, accounts) {
    if id != class_id {
      proof same_marks(a, b, user, id, accounts)
    }

    prove identical(before, after)
  }

  if query is :results_get(user, id, _) {
    if a.exercises.get(id) is some(it) and it.class_id != class_id {
      proof same_versions(a, b, id)
    }

    prove identical(before, after)
  }

  if query is :exercises_list(user) {
    proof same_list(a, b, class_id, user)
    prove identical(before, after)
  }

  prove if query is :classes_list(_) { identical(before, after) }
  if query is :desk_roll(user, id, members) {
    proof same_roll(a, b, class_id, user, id, members)
    prove identical(before, after)
  }

  proof_only(identical(before, after))
}

proof fn same_list(a: State, b: State, class_id: Text, user: User) {
  require is_hidden(a, b, class_id, user.id)
  claim if exercises.list(user, a) returns x and exercises.list(user, b) returns y {
    identical(x, y)
  }

  same_exercise_ids(a, b, user.id)
  prove every id: Text {
    if access_spec.may_see_exercise(a, user.id, id)
        and a.exercises.row(id) is some(it)
        and exercises.listed(a, user.id, id, it) returns x
        and exercises.listed(b, user.id, id, it) returns y {
      identical(x, y)
    }
  }
}

proof fn same_roll(
  a: State,
  b: State,
  class_id: Text,
  user: User,
  id: Text,
  members: List<Member>,
) {
  require is_hidden(a, b, class_id, user.id)
  claim if desk.roll_of(user, a, id, members) returns x
      and desk.roll_of(user, b, id, members) returns y {
    identical(x, y)
  }

  if access_spec.may_see_exercise(a, user.id, id) and a.exercises.row(id) is some(it) {
    prove it.class_id != class_id and identical(a.exercises.row(id), b.exercises.row(id))
    prove every member in members {
      identical(
        desk.roll_entry(a, id, it.class_id, member),
        desk.roll_entry(b, id, it.class_id, member),
      )
    }
  }
}

spec fn enters_code(db: State, class_id: Text, mutation: Mutation) -> Bool {
  mutation is :classes_join(code) and inside(db.codes.row(class_id)) == codes.as_saved(code)
}

// The one exception is to enter the class's code.
pub fn mutations_tell_outsiders_nothing(
  a: State,
  b: State,
  class_id: Text,
  tx: Tx,
  mutation: Mutation,
) -> ProofOnly<Bool> fails nothing {
  proved require is_hidden(a, b, class_id, tx.user_id)
  proved require not enters_code(a, class_id, mutation) and not enters_code(b, class_id, mutation)
  claim result

  before = outcome(() => dry_run(a, tx, mutation).0)
  after = outcome(() => dry_run(b, tx, mutation).0)

  // The prover is slow on all the cases at once, so it's given those that read a class or an
  // exercise one by one. These are only hints, and a case that has no line is still covered.
  prove if mutation is :classes_create(_, _) { identical(before, after) }
  prove if mutation is :classes_rename(_, _, _) { identical(before, after) }
  prove if mutation is :classes_replace_code(_, _) { identical(before, after) }
  prove if mutation is :classes_remove(_, _) { identical(before, after) }
  prove if mutation is :classes_join(_) { identical(before, after) }
  prove if mutation is :desk_close(_) { identical(before, after) }
  prove if mutation is :opening_open(_, _) { identical(before, after) }
  if mutation is :opening_take_back(_, id) {
    prove access_spec.may_see_exercise(a, tx.user_id, id)
      == access_spec.may_see_exercise(b, tx.user_id, id)
    prove if access_spec.may_see_exercise(a, tx.user_id, id) {
      identical(a.exercises.row(id), b.exercises.row(id))
        and a.handed_in.count_in(:under(id)) == b.handed_in.count_in(:under(id))
    }

    prove (before is :replied(_)) == (after is :replied(_))
    prove if before is :refused(_) { identical(before, after) }
    prove identical(before, after)
  }

  prove if mutation is :opening_use_again(_, _) { identical(before, after) }
  prove if mutation is :versions_arrange(_, _) { identical(before, after) }
  prove if mutation is :versions_hand_in(_, _) { identical(before, after) }
  proof_only(identical(before, after))
}
