// Lemmas for the secrecy proofs. A query that walks a table sees that some row has changed, so each
// of these says which rows its reply really depends on.
import server/backend { User }
import server/members { Members }
import server/store
import ../access
import ../access_spec
import ../marks
import ../state { State }

pub proof fn same_keys_are_listed<V: Copy + Owned>(
  a: store.Table<(Text, Text), V>,
  b: store.Table<(Text, Text), V>,
  id: Text,
) {
  require every key: (Text, Text) { key.0 != id or (a.row(key) is none) == (b.row(key) is none) }
  claim identical(a.keys_in(:under(id)), b.keys_in(:under(id)))

  (xs, ys) = (a.keys_in(:under(id)), b.keys_in(:under(id)))
  prove every i in 1..xs.size { xs[i - 1] < xs[i] }
  prove xs.strictly_sorted((x, y) => x < y)
  prove ys.strictly_sorted((x, y) => x < y)
  prove every x in xs { ys.has(x) }
  prove every y in ys { xs.has(y) }
  same_members_sorted(xs, ys, (x, y) => x < y)
}

pub proof fn same_exercise_ids(a: State, b: State, user_id: Text) {
  require every id: Text {
    access_spec.may_see_exercise(a, user_id, id) == access_spec.may_see_exercise(b, user_id, id)
  }

  claim identical(access.exercise_ids(a, user_id), access.exercise_ids(b, user_id))

  same_members_sorted(
    access.exercise_ids(a, user_id),
    access.exercise_ids(b, user_id),
    (x, y) => x < y,
  )
}

pub proof fn same_versions(a: State, b: State, id: Text) {
  require every trainee_id: Text {
    identical(a.handed_in.row((id, trainee_id)), b.handed_in.row((id, trainee_id)))
  }

  require identical(a.exercises.row(id), b.exercises.row(id))
  claim if access.revealed_versions(a, id) returns x and access.revealed_versions(b, id) returns y {
    identical(x, y)
  }

  if access.revealed_versions(a, id) returns some(xs)
      and access.revealed_versions(b, id) returns some(ys) {
    prove every x in xs { ys.has(x) }
    prove every y in ys { xs.has(y) }
    same_members_sorted(xs, ys, (x, y) => x.0 < y.0)
  }
}

pub proof fn same_class_ids(a: State, b: State, user_id: Text) {
  require every id: Text {
    access_spec.may_see_class(a, user_id, id) == access_spec.may_see_class(b, user_id, id)
  }

  claim identical(access.class_ids(a, user_id), access.class_ids(b, user_id))

  same_members_sorted(access.class_ids(a, user_id), access.class_ids(b, user_id), (x, y) => x < y)
}

// Whether the user can see the same exercises, and the closed ones have the same keys and versions.
pub spec fn have_same_reveals(a: State, b: State, user_id: Text) -> Bool {
  every id: Text {
    access_spec.may_see_exercise(a, user_id, id) == access_spec.may_see_exercise(b, user_id, id)
      and if access_spec.may_see_exercise(a, user_id, id) {
        identical(a.exercises.row(id), b.exercises.row(id))
          and if a.exercises.row(id)?.closed_at is not none {
            identical(a.answer_keys.row(id), b.answer_keys.row(id)) and every trainee_id: Text {
              identical(a.handed_in.row((id, trainee_id)), b.handed_in.row((id, trainee_id)))
            }
          }
      }
  }
}

proof fn same_closed_ids(a: State, b: State, user_id: Text, class_id: Text) {
  require have_same_reveals(a, b, user_id)
  claim if marks.closed_ids(a, user_id, class_id) returns x
      and marks.closed_ids(b, user_id, class_id) returns y {
    identical(x, y)
  }

  if marks.closed_ids(a, user_id, class_id) returns xs
      and marks.closed_ids(b, user_id, class_id) returns ys {
    prove every x in xs { identical(a.exercises.row(x), b.exercises.row(x)) }
    prove every y in ys { xs.has(y) }
    same_members_sorted(xs, ys, (x, y) => marks.closed_before(a, x, y))
  }
}

proof fn same_column(a: State, b: State, user_id: Text, id: Text, members: [Text]) {
  require identical(a.exercises.row(id), b.exercises.row(id))
  require identical(a.answer_keys.row(id), b.answer_keys.row(id))
  require every trainee_id: Text {
    identical(a.handed_in.row((id, trainee_id)), b.handed_in.row((id, trainee_id)))
  }

  claim if marks.column(a, user_id, id, members) returns x
      and marks.column(b, user_id, id, members) returns y {
    identical(x, y)
  }
}

pub proof fn same_marks(a: State, b: State, user: User, class_id: Text, accounts: Members) {
  require have_same_reveals(a, b, user.id)
  require every id: Text {
    identical(a.names.row(id), b.names.row(id))
      and a.memberships.has((class_id, id)) == b.memberships.has((class_id, id))
  }

  claim if marks.marks_of(user, a, class_id, accounts) returns x
      and marks.marks_of(user, b, class_id, accounts) returns y {
    identical(x, y)
  }

  same_members_sorted(marks.member_ids(a, class_id), marks.member_ids(b, class_id), (x, y) => x < y)
  same_closed_ids(a, b, user.id, class_id)
  members = marks.member_ids(a, class_id)
  if marks.closed_ids(a, user.id, class_id) returns ids {
    prove every id in ids {
      if marks.column(a, user.id, id, members) returns x
          and marks.column(b, user.id, id, members) returns y {
        identical(x, y)
      }
    } by {
      same_column(a, b, user.id, id, members)
    }
  }
}
