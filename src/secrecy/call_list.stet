// The calls that the secrecy proofs cover, which are all the exports but those about accounts, in
// account.stet, people.stet and reset.stet. Nothing in this folder runs.
//
// Each proof makes one of these calls twice, on data that differs in a secret:
// - query_proofs.stet: a query tells no answers, order, draft, code or email address.
// - mutation_proofs.stet: a mutation neither tells nor copies any answers, order or draft.
// - outsider_proofs.stet: neither tells an outsider anything about a class.
//
// Give each new export a case here, named for its file and its function, and they all cover it.
// The cases are in the order that `grep ^export src/*.stet` prints, so a missing one stands out.
import calls { Edit, Seen }
import server/backend { Staff, Tx, User }
import server/members { Member, Members }
import ../../share/answers { Answers }
import ../../share/entries { ClassName, Headline }
import ../../share/exercise_draft { ExerciseDraft }
import ../../share/order { Order }
import ../classes { Creation, ListedClass, Removal, Replacement }
import ../desk { RollEntry }
import ../drafts { ListedDraft }
import ../exercises { ListedExercise, ShownExercise }
import ../marks { Marks }
import ../opening { Opening }
import ../results { Results }
import ../state { State }
import ../versions { MyWork }

// ## Queries

// A proof can't fetch the accounts, so the three queries that do are given them as an argument.
pub type Query =
  | classes_list(user: User)
  | classes_name(user: User, id: Text)
  | classes_code_stamp(user: User, id: Text)
  | classes_code(user: User, id: Text, stamp: Text?)
  | desk_roll(user: User, id: Text, members: List<Member>)
  | desk_answers(user: User, id: Text)
  | drafts_list(editor: Staff)
  | drafts_get(editor: Staff, id: Text)
  | exercises_get(user: User, id: Text)
  | exercises_list(user: User)
  | marks_get(user: User, id: Text, accounts: Members)
  | results_get(user: User, id: Text, accounts: Members)
  | versions_mine(user: User, id: Text)

pub fn Query.caller_id(self) -> Text {
  match self {
    :classes_list(user) | :classes_name(user, _) => user.id
    :classes_code_stamp(user, _) | :classes_code(user, _, _) => user.id
    :desk_roll(user, _, _) | :desk_answers(user, _) => user.id
    :drafts_list(editor) | :drafts_get(editor, _) => editor.id
    :exercises_get(user, _) | :exercises_list(user) => user.id
    :marks_get(user, _, _) | :results_get(user, _, _) | :versions_mine(user, _) => user.id
  }
}

pub type QueryReply =
  | class_list(List<ListedClass>)
  | text(Text)
  | roll(List<RollEntry>)
  | answers(Answers)
  | draft_list(List<ListedDraft>)
  | draft(ExerciseDraft)
  | exercise(ShownExercise)
  | exercise_list(List<ListedExercise>)
  | marks(Marks)
  | results(Results?)
  | my_work(MyWork)

pub fn reply_to(db: State, query: Query) -> QueryReply {
  match query {
    :classes_list(user) => :class_list(classes.list(user, db))
    :classes_name(user, id) => :text(classes.name(user, db, id))
    :classes_code_stamp(user, id) => :text(classes.code_stamp(user, db, id))
    :classes_code(user, id, stamp) => :text(classes.code(user, db, id, stamp: stamp))
    :desk_roll(user, id, members) => :roll(desk.roll_of(user, db, id, members))
    :desk_answers(user, id) => :answers(desk.answers(user, db, id))
    :drafts_list(editor) => :draft_list(drafts.list(editor, db))
    :drafts_get(editor, id) => :draft(drafts.get(editor, db, id))
    :exercises_get(user, id) => :exercise(exercises.get(user, db, id))
    :exercises_list(user) => :exercise_list(exercises.list(user, db))
    :marks_get(user, id, accounts) => :marks(marks.marks_of(user, db, id, accounts))
    :results_get(user, id, accounts) => :results(results.results_of(user, db, id, accounts))
    :versions_mine(user, id) => :my_work(versions.mine(user, db, id))
  }
}

// ## Mutations

// A proof can't draw a random number, so the four mutations that do are given the `change` that
// they would then save. The caller is the transaction's user.
pub type Mutation =
  | classes_create(editor: Staff, change: Creation)
  | classes_rename(editor: Staff, id: Text, change: Edit<ClassName>)
  | classes_replace_code(editor: Staff, change: Replacement)
  | classes_remove(editor: Staff, change: Removal)
  | classes_join(code: Text)
  | desk_close(id: Text)
  | drafts_create(editor: Staff, headline: Headline, pasted: Text)
  | drafts_create_sample(editor: Staff)
  | drafts_save(editor: Staff, id: Text, change: Edit<ExerciseDraft>)
  | drafts_delete(editor: Staff, id: Text, seen: Seen<ExerciseDraft>)
  | opening_open(editor: Staff, change: Opening)
  | opening_take_back(editor: Staff, id: Text)
  | opening_use_again(editor: Staff, id: Text)
  | versions_arrange(id: Text, order: Order)
  | versions_hand_in(id: Text, order: Order)

pub type MutationReply = empty | text(Text) | draft(ExerciseDraft)

fn apply(edit db: State, edit tx: Tx, mutation: Mutation) -> MutationReply {
  match mutation {
    :classes_create(editor, change) => return :text(change.save(editor, edit db, edit tx))
    :classes_rename(editor, id, change) => {
      return :text(classes.rename(editor, edit db, edit tx, id, change))
    }
    :classes_replace_code(editor, change) => change.save(editor, edit db, edit tx)
    :classes_remove(editor, change) => change.save(editor, edit db, edit tx)
    :classes_join(code) => return :text(classes.join(edit db, edit tx, code))
    :desk_close(id) => desk.close(edit db, edit tx, id)
    :drafts_create(editor, headline, pasted) => {
      return :text(drafts.create(editor, edit db, edit tx, headline, pasted))
    }
    :drafts_create_sample(editor) => return :text(drafts.create_sample(editor, edit db, edit tx))
    :drafts_save(editor, id, change) => {
      return :draft(drafts.save(editor, edit db, edit tx, id, change))
    }
    :drafts_delete(editor, id, seen) => drafts.delete(editor, edit db, edit tx, id, seen)
    :opening_open(editor, change) => return :text(change.save(editor, edit db, edit tx))
    :opening_take_back(editor, id) => return :text(opening.take_back(editor, edit db, edit tx, id))
    :opening_use_again(editor, id) => return :text(opening.use_again(editor, edit db, edit tx, id))
    :versions_arrange(id, order) => versions.arrange(edit db, edit tx, id, order)
    :versions_hand_in(id, order) => versions.hand_in(edit db, edit tx, id, order)
  }

  :empty
}

// Returns the reply, and what would be saved.
pub fn dry_run(before: State, tx: Tx, mutation: Mutation) -> (MutationReply, State) {
  var after = copy before, own_tx = copy tx

  // allow(lost-edit): Nothing here is meant to be saved.
  reply = apply(edit after, edit own_tx, mutation)
  (reply, after)
}

// ## Outcomes

// A refusal can give a secret away too, so those are compared as well.
pub type Outcome<T, E> = replied(T) | refused(E)

pub fn outcome<T, E>(call: fn() -> T fails E) -> Outcome<T, E> {
  :replied(call() catch refusal { return :refused(refusal) })
}
