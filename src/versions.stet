// A trainee's own work on an exercise.
import calls
import server/backend { Tx, User }
import server/private_rows { Private }
import ../share/order { Order, as_dealt, is_complete }
import ./access
import ./access_spec
import ./state { State, Version, Versions, inside }

pub data HandedIn { order: Order, at: Moment }

// `order` is as they last left it, which may not be what they handed in.
pub data MyWork { order: Order, handed_in: HandedIn?, progress: Progress }

export query mine(user: User, db: State, id: Text) -> MyWork {
  claim succeeds == access_spec.may_see_exercise(db, user.id, id)

  // It gives back what the user last saved and handed in, or the dealt order if they never moved.
  claim if succeeds {
    result.handed_in?.order == saved_by(db.handed_in, user.id, id)?.order
      and match saved_by(db.in_progress, user.id, id) {
        some(latest) => result.order == latest.order
        none => every i, place in result.order { place == i }
      }
  }

  exercise = access.exercise(db, user.id, id)
  MyWork {
    order: access.in_progress(db, user.id, id)?.order else as_dealt(exercise.passages.size),
    handed_in: access.own_version(db, user.id, id)
      .map(it => HandedIn { order: it.order, at: it.saved_at }),
    progress: progress(db, user.id, id),
  }
}

pub type Progress = not_started | arranging | handed_in | changed_since

pub fn progress(db: State, user_id: Str, id: Str) -> Progress {
  latest = access.in_progress(db, user_id, id) else return :not_started
  version = access.own_version(db, user_id, id) else return :arranging
  if version.order == latest.order { :handed_in } else { :changed_since }
}

// The page calls this after each move, so that work can go on from another device.
export mutation arrange(edit db: State, edit tx: Tx, id: Text, order: Order) {
  claim never panics
  claim succeeds == is_valid(old db, old tx.user_id, id, order)

  // It saves that order as the caller's, and leaves what they handed in, and all else, alone.
  claim if succeeds {
    is_saved(db.in_progress, old db.in_progress, old tx, id, order)
      and identical(db, State { ..old db, in_progress: db.in_progress })
  }

  db.in_progress.put((id, tx.user_id), checked_version(db, tx, id, order))
}

// This takes the order that's on the trainee's screen, since another tab may have saved a different
// one.
export mutation hand_in(edit db: State, edit tx: Tx, id: Text, order: Order) {
  claim never panics
  claim succeeds == is_valid(old db, old tx.user_id, id, order)

  // It saves that order as the caller's in both tables, and changes nothing else.
  claim if succeeds {
    is_saved(db.handed_in, old db.handed_in, old tx, id, order)
      and is_saved(db.in_progress, old db.in_progress, old tx, id, order)
      and identical(db, State { ..old db, in_progress: db.in_progress, handed_in: db.handed_in })
  }

  version = checked_version(db, tx, id, order)
  db.in_progress.put((id, tx.user_id), version)
  db.handed_in.put((id, tx.user_id), version)
}

fn checked_version(db: State, tx: Tx, id: Str, order: Order) -> Private<Version> {
  exercise = access.exercise_to_work_on(db, tx.user_id, id)
  if not is_complete(order, exercise.passages.size) {
    fail calls.invalid("A version has to have each paragraph exactly once.")
  }

  Private(tx.user_id, Version { order, saved_at: tx.now })
}

// The store's rules would all hold if every order were refused, so this says just when one isn't.
spec fn is_valid(db: State, user_id: Str, id: Str, order: Order) -> Bool {
  db.exercises.row(id) is some(exercise)
    and exercise.closed_at is none
    and exercise.editor_id != user_id
    and db.memberships.row((exercise.class_id, user_id)) is not none
    and is_complete(order, exercise.passages.size)
}

spec fn is_saved(after: Versions, before: Versions, tx: Tx, id: Text, order: Order) -> Bool {
  after.row((id, tx.user_id)) == Private(tx.user_id, Version { order, saved_at: tx.now })
    and after.differs_only_at(before, (id, tx.user_id))
}

spec fn saved_by(versions: Versions, user_id: Text, id: Text) -> Version? {
  row = versions.row((id, user_id))
  if row?.owner == user_id { inside(row) } else { none }
}
