// What an editor does with an exercise while it's open. These take any `User`, so that someone who
// is no longer an editor can still finish what they began.
import server/backend { Tx, User }
import server/members { Member }
import ../share/answers { Answers }
import ./access
import ./account
import ./answer_keys
import ./bylines
import ./roles
import ./state { database, Exercise, State }

pub type Stage = not_started | arranging | handed_in
pub data RollEntry { key id: Text, name: Text, stage: Stage }

// Lists the class's trainees, any colleague in it who has joined in, and anyone who handed in
// before they were removed. It doesn't look inside their orders.
export query roll(user: User, id: Text) -> List<RollEntry> {
  roll_of(user, database.state(), id, database.members().list().items)
}

// The secrecy proofs can't call a query that reads the accounts, so put all of its logic here.
pub fn roll_of(user: User, db: State, id: Str, members: [Member]) -> List<RollEntry> {
  // Nobody who has handed in is left out, and the roll never waits for an outsider.
  claim if succeeds {
    every member in members {
      if db.handed_in.has((id, member.id)) {
        any entry in result { entry.id == member.id and entry.stage is :handed_in }
      }
    }
  }

  claim if succeeds and db.exercises.row(id) is some(row) {
    every entry in result {
      db.handed_in.has((id, entry.id)) or db.memberships.has((row.class_id, entry.id))
    }
  }

  exercise = access.own_exercise(db, user.id, id)
  members.map(member => roll_entry(db, id, exercise.class_id, member)).filter_map(entry => entry)
}

pub fn roll_entry(db: State, id: Str, class_id: Str, member: Member) -> RollEntry? {
  stage = stage_of(db, id, member.id)
  if stage is not :handed_in and not access.is_member(db, member.id, class_id) { return none }
  is_expected = roles.with_rank(member.role) is :trainee and not member.disabled
  if not is_expected and stage is :not_started { return none }
  RollEntry { id: member.id, name: account.name_of(db, member.id), stage }
}

fn stage_of(db: State, id: Str, trainee_id: Str) -> Stage {
  if db.handed_in.has((id, trainee_id)) { return :handed_in }
  if db.in_progress.has((id, trainee_id)) { :arranging } else { :not_started }
}

export query answers(user: User, db: State, id: Text) -> Answers {
  claim succeeds == (db.exercises.row(id)?.editor_id == user.id)
  claim if succeeds {
    db.exercises.row(id) is some(row) and answer_keys.are_answers(db, id, row, result)
  }

  exercise = access.own_exercise(db, user.id, id)
  answer_keys.answers_for(db, user.id, id, exercise)
    else panic("an editor can read their own answers")
}

export mutation close(edit db: State, edit tx: Tx, id: Text) {
  // Its editor can always close an exercise, and that closes no other.
  claim succeeds == (old db.exercises.row(id)?.editor_id == old tx.user_id)
  claim if succeeds { db.exercises.row(id)?.closed_at is not none }
  claim every other: Text {
    other == id or db.exercises.row(other) == (old db).exercises.row(other)
  }

  exercise = access.own_exercise(db, tx.user_id, id)
  if exercise.closed_at is none {
    closing_id = tx.new_id()
    db.exercises.put(id, Exercise { ..exercise, closed_at: tx.now, closing_id })
    bylines.record(edit db, id)
  }
}
