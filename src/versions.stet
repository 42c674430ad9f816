// A trainee's own work on an exercise.
import calls
import server/backend { Tx, User }
import server/private_rows { Private }
import ../share/order { Order, as_dealt, is_complete }
import ./access
import ./state { State, Version }

pub data MyWork { order: Order }

export query mine(user: User, db: State, id: Text) -> MyWork {
  exercise = access.exercise(db, id)
  MyWork { order: access.in_progress(db, user.id, id)?.order else as_dealt(exercise.passages.size) }
}

// The page calls this after each move, so that work can go on from another device.
export mutation arrange(edit db: State, edit tx: Tx, id: Text, order: Order) {
  db.in_progress.put((id, tx.user_id), checked_version(db, tx, id, order))
}

fn checked_version(db: State, tx: Tx, id: Str, order: Order) -> Private<Version> {
  exercise = access.exercise_to_work_on(db, tx.user_id, id)
  if not is_complete(order, exercise.passages.size) {
    fail calls.invalid("A version has to have each paragraph exactly once.")
  }

  Private(tx.user_id, Version { order, saved_at: tx.now })
}
