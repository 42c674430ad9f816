// Proves that a mutation tells its caller no secret, and copies none to where they could read it
// later. It makes the same mutation on two States that differ in just one row.
import server/backend { Staff, Tx }
import server/private_rows { Private }
import ../../share/exercise_draft { ExerciseDraft }
import ../state { AnswerKey, Exercise, State, Version }
import ./call_list { Mutation, Outcome, dry_run, outcome }

// A row that the caller doesn't own, with two things that it might hold.
pub type Secret =
  | answer_key(id: Text, one: AnswerKey, other: AnswerKey)
  | handed_in(id: Text, trainee_id: Text, one: Version, other: Version)
  | in_progress(id: Text, trainee_id: Text, one: Version, other: Version)
  | draft(editor_id: Text, id: Text, one: ExerciseDraft, other: ExerciseDraft)

// Both give the same reply or refusal, and what they save differs only in that row.
pub fn mutations_tell_nothing(
  db: State,
  tx: Tx,
  secret: Secret,
  mutation: Mutation,
) -> ProofOnly<Bool> fails nothing {
  claim result

  if is_meant_to_copy(db, mutation, secret) { return proof_only(true) }

  if mutation is :opening_take_back(editor, id) {
    return take_back_tells_nothing(db, tx, secret, editor, id)
  }

  (a, b) = with_either(db, tx.user_id, secret) else return proof_only(true)
  in_a = outcome(() => dry_run(a, tx, mutation))
  in_b = outcome(() => dry_run(b, tx, mutation))

  // The prover runs out of time on all the cases at once, even with `cases mutation`, so it's given
  // them one by one. These are only hints, and a case that has no line is still covered.
  prove if mutation is :classes_create(_, _) { are_alike(in_a, in_b, secret) }
  prove if mutation is :classes_rename(_, _, _) { are_alike(in_a, in_b, secret) }
  prove if mutation is :classes_replace_code(_, _) { are_alike(in_a, in_b, secret) }
  prove if mutation is :classes_remove(_, _) { are_alike(in_a, in_b, secret) }
  prove if mutation is :classes_join(_) { are_alike(in_a, in_b, secret) }
  prove if mutation is :desk_close(_) { are_alike(in_a, in_b, secret) }
  prove if mutation is :drafts_create(_, _, _) { are_alike(in_a, in_b, secret) }
  prove if mutation is :drafts_create_sample(_) { are_alike(in_a, in_b, secret) }
  prove if mutation is :drafts_save(_, _, _) { are_alike(in_a, in_b, secret) }
  prove if mutation is :drafts_delete(_, _, _) { are_alike(in_a, in_b, secret) }
  prove if mutation is :opening_open(_, _) { are_alike(in_a, in_b, secret) }
  prove if mutation is :opening_use_again(_, _) { are_alike(in_a, in_b, secret) }
  prove if mutation is :versions_arrange(_, _) { are_alike(in_a, in_b, secret) }
  prove if mutation is :versions_hand_in(_, _) { are_alike(in_a, in_b, secret) }
  proof_only(are_alike(in_a, in_b, secret))
}

// The prover gets stuck on this case unless it has a function to itself, in which the call is
// known.
fn take_back_tells_nothing(
  db: State,
  tx: Tx,
  secret: Secret,
  editor: Staff,
  id: Text,
) -> ProofOnly<Bool> fails nothing {
  claim result

  (a, b) = with_either(db, tx.user_id, secret) else return proof_only(true)
  in_a = outcome(() => dry_run(a, tx, :opening_take_back(editor, id)))
  in_b = outcome(() => dry_run(b, tx, :opening_take_back(editor, id)))

  // It's refused alike in both, and otherwise it copies the caller's own key, which is no secret.
  prove a.handed_in.count_in(:under(id)) == b.handed_in.count_in(:under(id))
  prove (in_a is :replied(_)) == (in_b is :replied(_))
  prove if in_a is :refused(_) { identical(in_a, in_b) }
  prove if in_a is :replied(_) { identical(a.answer_keys.row(id), b.answer_keys.row(id)) }
  proof_only(are_alike(in_a, in_b, secret))
}

// The State with each of the secret's two rows. It's none if that row would be the caller's own, or
// the key to no exercise.
inline fn with_either(db: State, caller_id: Text, secret: Secret) -> (State, State)? {
  var a = copy db, b = copy db
  match secret {
    :answer_key(id, one, other) => {
      Exercise { editor_id, .. } = db.exercises.get(id) else return none
      if editor_id == caller_id { return none }
      a.answer_keys.put(id, Private(editor_id, one))
      b.answer_keys.put(id, Private(editor_id, other))
    }
    :handed_in(id, trainee_id, one, other) => {
      if trainee_id == caller_id { return none }
      a.handed_in.put((id, trainee_id), Private(trainee_id, one))
      b.handed_in.put((id, trainee_id), Private(trainee_id, other))
    }
    :in_progress(id, trainee_id, one, other) => {
      if trainee_id == caller_id { return none }
      a.in_progress.put((id, trainee_id), Private(trainee_id, one))
      b.in_progress.put((id, trainee_id), Private(trainee_id, other))
    }
    :draft(editor_id, id, one, other) => {
      if editor_id == caller_id { return none }
      a.drafts.put((editor_id, id), Private(editor_id, one))
      b.drafts.put((editor_id, id), Private(editor_id, other))
    }
  }

  (a, b)
}

// The one exception. Using a story again copies that exercise's key once it's closed, but no other.
fn is_meant_to_copy(db: State, mutation: Mutation, secret: Secret) -> Bool {
  mutation is :opening_use_again(_, id)
    and secret is :answer_key(at, _, _)
    and at == id
    and db.exercises.get(id)?.closed_at is not none
}

spec fn are_alike<R, E>(
  a: Outcome<(R, State), E>,
  b: Outcome<(R, State), E>,
  secret: Secret,
) -> Bool {
  match (a, b) {
    (:replied(x), :replied(y)) => identical(x.0, y.0) and differ_only_in(x.1, y.1, secret)
    (:refused(x), :refused(y)) => identical(x, y)
    else => false
  }
}

spec fn differ_only_in(a: State, b: State, secret: Secret) -> Bool {
  // A new table won't compile until it's listed here.
  State {
    names,
    classes,
    codes,
    memberships,
    has_classes,
    drafts,
    exercises,
    answer_keys,
    in_progress,
    handed_in,
    bylines,
  } = a

  has_classes == b.has_classes
    and (every id: Text {
      identical(names.row(id), b.names.row(id))
        and identical(classes.row(id), b.classes.row(id))
        and identical(codes.row(id), b.codes.row(id))
        and identical(exercises.row(id), b.exercises.row(id))
        and (identical(answer_keys.row(id), b.answer_keys.row(id))
          or (secret is :answer_key(at, _, _) and id == at))
    })
    and (every key: (Text, Text) {
      (identical(drafts.row(key), b.drafts.row(key))
          or (secret is :draft(x, y, _, _) and key == (x, y)))
        and (identical(in_progress.row(key), b.in_progress.row(key))
          or (secret is :in_progress(x, y, _, _) and key == (x, y)))
        and (identical(handed_in.row(key), b.handed_in.row(key))
          or (secret is :handed_in(x, y, _, _) and key == (x, y)))
        and identical(memberships.row(key), b.memberships.row(key))
        and identical(bylines.row(key), b.bylines.row(key))
    })
}
