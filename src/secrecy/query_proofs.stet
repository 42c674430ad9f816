// Proves that no query's reply depends on a secret that's hidden from its caller. Each proof makes
// the same call twice, on data that differs in just one secret.
//
// The proofs say who may know a secret without asking access.stet, so a mistake there fails them.
//
// Each proof is about every `Query`. The lines that single one out, such as `prove if query is …`,
// are only hints. A query that walks a table or a list is too much for the prover along with all
// the rest, so it's made a step of its own, after any lemma that it needs from listing_lemmas.stet.
import server/backend { User }
import server/members { Member, Members }
import server/private_rows { Private }
import ../../share/exercise_draft { ExerciseDraft }
import ../desk
import ../marks
import ../results
import ../roles { Role }
import ../state { AnswerKey, Class, Code, Exercise, State, Version }
import ./call_list { Query, outcome, reply_to }
import ./listing_lemmas {
  same_class_ids, same_exercise_ids, same_keys_are_listed, same_marks, same_versions,
}

// Until the close, only its editor can tell which importances, notes and limits an exercise has.
pub fn key_is_hidden(
  edit db: State,
  query: Query,
  id: Text,
  one: AnswerKey,
  other: AnswerKey,
) -> ProofOnly<Bool> fails nothing {
  claim result

  Exercise { editor_id, closed_at, .. } = db.exercises.get(id) else return proof_only(true)
  if query.caller_id() == editor_id or closed_at is not none { return proof_only(true) }

  db.answer_keys.put(id, Private(editor_id, one))
  before = outcome(() => reply_to(db, query))
  spec first = db
  db.answer_keys.put(id, Private(editor_id, other))
  after = outcome(() => reply_to(db, query))
  if query is :marks_get(user, class_id, accounts) {
    proof same_marks(first, db, user, class_id, accounts)
    prove identical(before, after)
  }

  proof_only(identical(before, after))
}

// Until the close, only a trainee can tell which order they handed in.
pub fn version_is_hidden(
  edit db: State,
  query: Query,
  id: Text,
  trainee_id: Text,
  one: Version,
  other: Version,
) -> ProofOnly<Bool> fails nothing {
  claim result

  is_closed = db.exercises.get(id)?.closed_at is not none
  if query.caller_id() == trainee_id or is_closed { return proof_only(true) }

  db.handed_in.put((id, trainee_id), Private(trainee_id, one))
  before = outcome(() => reply_to(db, query))
  spec first = db
  db.handed_in.put((id, trainee_id), Private(trainee_id, other))
  after = outcome(() => reply_to(db, query))

  // Another exercise's reveal walks the table that has changed, but finds the same rows.
  if query is :results_get(_, asked, _) {
    if asked != id {
      proof same_versions(first, db, asked)
    }

    prove identical(before, after)
  }

  if query is :marks_get(user, class_id, accounts) {
    proof same_marks(first, db, user, class_id, accounts)
    prove identical(before, after)
  }

  prove if query is :exercises_list(_) { identical(before, after) }
  prove if query is :desk_roll(_, _, _) { identical(before, after) }
  proof_only(identical(before, after))
}

// Only a trainee can tell how they last left the paragraphs, even after the close.
pub fn order_in_progress_is_hidden(
  edit db: State,
  query: Query,
  id: Text,
  trainee_id: Text,
  one: Version,
  other: Version,
) -> ProofOnly<Bool> fails nothing {
  claim result

  if query.caller_id() == trainee_id { return proof_only(true) }

  db.in_progress.put((id, trainee_id), Private(trainee_id, one))
  before = outcome(() => reply_to(db, query))
  db.in_progress.put((id, trainee_id), Private(trainee_id, other))
  after = outcome(() => reply_to(db, query))
  proof_only(identical(before, after))
}

// Only its author can tell that a draft was added, changed or removed.
pub fn draft_is_hidden(
  edit db: State,
  query: Query,
  editor_id: Text,
  id: Text,
  other: ExerciseDraft?,
) -> ProofOnly<Bool> fails nothing {
  claim result

  if query.caller_id() == editor_id { return proof_only(true) }

  before = outcome(() => reply_to(db, query))
  spec first = db
  match other {
    some(draft) => db.drafts.put((editor_id, id), Private(editor_id, draft))
    none => db.drafts.remove((editor_id, id))
  }

  after = outcome(() => reply_to(db, query))
  if query is :drafts_list(caller) {
    proof same_keys_are_listed(first.drafts, db.drafts, caller.id)
    prove identical(before, after)
  }

  proof_only(identical(before, after))
}

// Only a class's editor can tell what its code is, or was when someone joined.
pub fn code_is_hidden(
  edit db: State,
  query: Query,
  id: Text,
  member_id: Text,
  one: Text,
  other: Text,
) -> ProofOnly<Bool> fails nothing {
  claim result

  Class { editor_id, .. } = db.classes.get(id) else return proof_only(true)
  if query.caller_id() == editor_id { return proof_only(true) }

  put_code(edit db, id, member_id, Private(editor_id, one))
  before = outcome(() => reply_to(db, query))
  spec first = db
  put_code(edit db, id, member_id, Private(editor_id, other))
  after = outcome(() => reply_to(db, query))
  proof same_class_ids(first, db, query.caller_id())
  proof same_exercise_ids(first, db, query.caller_id())
  if query is :marks_get(user, class_id, accounts) {
    proof same_marks(first, db, user, class_id, accounts)
    prove identical(before, after)
  }

  prove if query is :exercises_list(_) { identical(before, after) }
  prove if query is :classes_list(_) { identical(before, after) }
  prove if query is :desk_roll(_, _, _) { identical(before, after) }
  proof_only(identical(before, after))
}

pub fn put_code(edit db: State, id: Text, member_id: Text, code: Code) {
  db.codes.put(id, code)
  if db.memberships.has((id, member_id)) { db.memberships.put((id, member_id), code) }
}

// A trainee gets the same reveal whatever the accounts hold.
pub fn reveal_hides_emails(
  db: State,
  user: User,
  id: Text,
  one: Members,
  other: Members,
) -> ProofOnly<Bool> fails nothing {
  claim result

  if user.role >= Role.editor.rank() { return proof_only(true) }

  before = outcome(() => results.results_of(user, db, id, one))
  after = outcome(() => results.results_of(user, db, id, other))
  proof_only(identical(before, after))
}

// An editor who was demoted still gets their marks, which are the same whatever the accounts hold.
pub fn marks_hide_emails(
  db: State,
  user: User,
  id: Text,
  one: Members,
  other: Members,
) -> ProofOnly<Bool> fails nothing {
  claim result

  if user.role >= Role.editor.rank() { return proof_only(true) }

  before = outcome(() => marks.marks_of(user, db, id, one))
  after = outcome(() => marks.marks_of(user, db, id, other))
  proof_only(identical(before, after))
}

// An editor who was demoted still gets their roll, which is the same whatever anyone's address is.
pub fn roll_hides_emails(db: State, user: User, id: Text, members: List<Member>) -> ProofOnly<Bool>
    fails nothing {
  claim result

  before = outcome(() => desk.roll_of(user, db, id, members))
  after = outcome(() => desk.roll_of(user, db, id, members.map(it => Member { ..it, name: "" })))

  proof_only(identical(before, after))
}
