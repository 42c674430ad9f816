// A trainee's own work on an exercise.
import calls
import server/backend { Tx, User }
import server/private_rows { Private }
import ../share/order { Order, as_dealt, is_complete }
import ./access
import ./state { State, Version }

pub data HandedIn { order: Order, at: Moment }

// `order` is as they last left it, which may not be what they handed in.
pub data MyWork { order: Order, handed_in: HandedIn?, progress: Progress }

export query mine(user: User, db: State, id: Text) -> MyWork {
  exercise = access.exercise(db, id)
  MyWork {
    order: access.in_progress(db, user.id, id)?.order else as_dealt(exercise.passages.size),
    handed_in: access.own_version(db, user.id, id)
      .map(it => HandedIn { order: it.order, at: it.saved_at }),
    progress: progress(db, user.id, id),
  }
}

pub type Progress = not_started | arranging | handed_in | changed_since

pub fn progress(db: State, user_id: Str, id: Str) -> Progress {
  latest = access.in_progress(db, user_id, id) else return :not_started
  version = access.own_version(db, user_id, id) else return :arranging
  if version.order == latest.order { :handed_in } else { :changed_since }
}

// The page calls this after each move, so that work can go on from another device.
export mutation arrange(edit db: State, edit tx: Tx, id: Text, order: Order) {
  db.in_progress.put((id, tx.user_id), checked_version(db, tx, id, order))
}

// This takes the order that's on the trainee's screen, since another tab may have saved a different
// one.
export mutation hand_in(edit db: State, edit tx: Tx, id: Text, order: Order) {
  version = checked_version(db, tx, id, order)
  db.in_progress.put((id, tx.user_id), version)
  db.handed_in.put((id, tx.user_id), version)
}

fn checked_version(db: State, tx: Tx, id: Str, order: Order) -> Private<Version> {
  exercise = access.exercise_to_work_on(db, tx.user_id, id)
  if not is_complete(order, exercise.passages.size) {
    fail calls.invalid("A version has to have each paragraph exactly once.")
  }

  Private(tx.user_id, Version { order, saved_at: tx.now })
}
