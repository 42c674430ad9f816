// Proves that a write tells its caller no secret, and copies none to where they could read it
// later. Each proof makes the same write on two States that differ in just one row. Nothing runs
// this code.
import calls { Edit, Seen }
import server/backend { Staff, Tx }
import server/private_rows { Private }
import ../share/entries { ClassName, Headline }
import ../share/exercise_draft { ExerciseDraft }
import ../share/order { Order }
import ./classes { Creation, Removal, Replacement }
import ./desk
import ./drafts
import ./opening { Opening }
import ./secrecy { Outcome, outcome }
import ./state { AnswerKey, Exercise, State, Version }
import ./versions

// A row that the caller doesn't own, with two things that it might hold.
pub type Secret =
  | answer_key(id: Text, one: AnswerKey, other: AnswerKey)
  | handed_in(id: Text, trainee_id: Text, one: Version, other: Version)
  | in_progress(id: Text, trainee_id: Text, one: Version, other: Version)
  | draft(editor_id: Text, id: Text, one: ExerciseDraft, other: ExerciseDraft)

pub data Trial { db: State, tx: Tx, secret: Secret }
type Verdict = ProofOnly<Bool>

// Every mutation of classes, exercises, orders or drafts has a proof here. Add one for each that's
// new.

pub fn arrange(trial: Trial, id: Text, order: Order) -> Verdict fails nothing {
  claim result

  tells_nothing(trial, (edit db, edit tx) => versions.arrange(edit db, edit tx, id, order))
}

pub fn hand_in(trial: Trial, id: Text, order: Order) -> Verdict fails nothing {
  claim result

  tells_nothing(trial, (edit db, edit tx) => versions.hand_in(edit db, edit tx, id, order))
}

pub fn close(trial: Trial, id: Text) -> Verdict fails nothing {
  claim result

  tells_nothing(trial, (edit db, edit tx) => desk.close(edit db, edit tx, id))
}

pub fn open(trial: Trial, editor: Staff, change: Opening) -> Verdict fails nothing {
  claim result

  tells_nothing(trial, (edit db, edit tx) => change.save(editor, edit db, edit tx))
}

// This one takes a long search, so after an edit to `take_back`, run `stet prove --thorough`.
pub fn take_back(trial: Trial, editor: Staff, id: Text) -> Verdict fails nothing {
  claim result

  tells_nothing(trial, (edit db, edit tx) => opening.take_back(editor, edit db, edit tx, id))
}

// This is meant to copy the key of the exercise that it names, once that's closed, but no other.
pub fn use_again(trial: Trial, editor: Staff, id: Text) -> Verdict fails nothing {
  claim result

  is_closed = trial.db.exercises.get(id)?.closed_at is not none
  if is_closed and trial.secret is :answer_key(at, _, _) and at == id { return proof_only(true) }
  tells_nothing(trial, (edit db, edit tx) => opening.use_again(editor, edit db, edit tx, id))
}

pub fn create(trial: Trial, editor: Staff, headline: Headline, pasted: Text) -> Verdict
    fails nothing {
  claim result

  tells_nothing(
    trial,
    (edit db, edit tx) => drafts.create(editor, edit db, edit tx, headline, pasted),
  )
}

pub fn create_sample(trial: Trial, editor: Staff) -> Verdict fails nothing {
  claim result

  tells_nothing(trial, (edit db, edit tx) => drafts.create_sample(editor, edit db, edit tx))
}

pub fn save(trial: Trial, editor: Staff, id: Text, change: Edit<ExerciseDraft>) -> Verdict
    fails nothing {
  claim result

  tells_nothing(trial, (edit db, edit tx) => drafts.save(editor, edit db, edit tx, id, change))
}

pub fn delete(trial: Trial, editor: Staff, id: Text, seen: Seen<ExerciseDraft>) -> Verdict
    fails nothing {
  claim result

  tells_nothing(trial, (edit db, edit tx) => drafts.delete(editor, edit db, edit tx, id, seen))
}

pub fn create_class(trial: Trial, editor: Staff, change: Creation) -> Verdict fails nothing {
  claim result

  tells_nothing(trial, (edit db, edit tx) => change.save(editor, edit db, edit tx))
}

pub fn rename(trial: Trial, editor: Staff, id: Text, change: Edit<ClassName>) -> Verdict
    fails nothing {
  claim result

  tells_nothing(trial, (edit db, edit tx) => classes.rename(editor, edit db, edit tx, id, change))
}

pub fn replace_code(trial: Trial, editor: Staff, change: Replacement) -> Verdict fails nothing {
  claim result

  tells_nothing(trial, (edit db, edit tx) => change.save(editor, edit db, edit tx))
}

pub fn remove(trial: Trial, editor: Staff, change: Removal) -> Verdict fails nothing {
  claim result

  tells_nothing(trial, (edit db, edit tx) => change.save(editor, edit db, edit tx))
}

pub fn join(trial: Trial, code: Text) -> Verdict fails nothing {
  claim result

  tells_nothing(trial, (edit db, edit tx) => classes.join(edit db, edit tx, code))
}

inline fn tells_nothing<R: Owned, E>(
  trial: Trial,
  write: fn(edit State, edit Tx) -> R fails E,
) -> Verdict {
  Trial { db, tx, secret } = trial
  var a = copy db, b = copy db
  match secret {
    :answer_key(id, one, other) => {
      Exercise { editor_id, .. } = db.exercises.get(id) else return proof_only(true)
      if editor_id == tx.user_id { return proof_only(true) }
      a.answer_keys.put(id, Private(editor_id, one))
      b.answer_keys.put(id, Private(editor_id, other))
    }
    :handed_in(id, trainee_id, one, other) => {
      if trainee_id == tx.user_id { return proof_only(true) }
      a.handed_in.put((id, trainee_id), Private(trainee_id, one))
      b.handed_in.put((id, trainee_id), Private(trainee_id, other))
    }
    :in_progress(id, trainee_id, one, other) => {
      if trainee_id == tx.user_id { return proof_only(true) }
      a.in_progress.put((id, trainee_id), Private(trainee_id, one))
      b.in_progress.put((id, trainee_id), Private(trainee_id, other))
    }
    :draft(editor_id, id, one, other) => {
      if editor_id == tx.user_id { return proof_only(true) }
      a.drafts.put((editor_id, id), Private(editor_id, one))
      b.drafts.put((editor_id, id), Private(editor_id, other))
    }
  }

  in_a = outcome(() => dry_run(a, tx, write))
  in_b = outcome(() => dry_run(b, tx, write))
  proof_only(are_alike(in_a, in_b, secret))
}

// Returns the reply, and what would be saved.
pub inline fn dry_run<R: Owned, E>(
  before: State,
  tx: Tx,
  write: fn(edit State, edit Tx) -> R fails E,
) -> (R, State) fails E {
  var after = copy before, own_tx = copy tx

  // allow(lost-edit): Nothing here is meant to be saved.
  reply = write(edit after, edit own_tx)
  (reply, after)
}

spec fn are_alike<R, E>(
  a: Outcome<(R, State), E>,
  b: Outcome<(R, State), E>,
  secret: Secret,
) -> Bool {
  match (a, b) {
    (:replied(x), :replied(y)) => identical(x.0, y.0) and differ_only_in(x.1, y.1, secret)
    (:refused(x), :refused(y)) => identical(x, y)
    else => false
  }
}

spec fn differ_only_in(a: State, b: State, secret: Secret) -> Bool {
  // A new table won't compile until it's listed here.
  State {
    names,
    classes,
    codes,
    memberships,
    has_classes,
    drafts,
    exercises,
    answer_keys,
    in_progress,
    handed_in,
    bylines,
  } = a

  has_classes == b.has_classes
    and (every id: Text {
      identical(names.row(id), b.names.row(id))
        and identical(classes.row(id), b.classes.row(id))
        and identical(codes.row(id), b.codes.row(id))
        and identical(exercises.row(id), b.exercises.row(id))
        and (identical(answer_keys.row(id), b.answer_keys.row(id))
          or (secret is :answer_key(at, _, _) and id == at))
    })
    and (every key: (Text, Text) {
      (identical(drafts.row(key), b.drafts.row(key))
          or (secret is :draft(x, y, _, _) and key == (x, y)))
        and (identical(in_progress.row(key), b.in_progress.row(key))
          or (secret is :in_progress(x, y, _, _) and key == (x, y)))
        and (identical(handed_in.row(key), b.handed_in.row(key))
          or (secret is :handed_in(x, y, _, _) and key == (x, y)))
        and identical(memberships.row(key), b.memberships.row(key))
        and identical(bylines.row(key), b.bylines.row(key))
    })
}
