// What the server saves, and the rules that it follows. Rows are held in memory, and each change is
// synced to a log on disk before the reply is sent.
import server/members
import server/private_rows { Private }
import server/saved_state
import server/store
import ../share/cutting { Limits }
import ../share/entries { ClassName, Importance }
import ../share/exercise_draft { ExerciseDraft }
import ../share/order { Order }
import ../share/passage { Passage }
import ./change_rules
import ./roles { Role }

// A form shows the message that follows each `where`.
pub type UserName = Text
  where not it.is_blank() and it.char_count() <= 100, "Enter a name of up to 100 characters."

pub data Class { editor_id: Text, name: ClassName }

// A code that lets someone into a class. The class's editor owns it.
pub type Code = Private<Text>

pub data CodeIndexes { code: store.Index<Text> }

pub CodeIndexes is store.Indexes<Text, Code> {
  fn add_keys(edit self, _class_id: Text, stored: Code) {
    @code.add_unique(copy stored.read_for_index(@code))
  }
}

// What the class is given. The passages were shuffled when it was opened.
pub data Exercise {
  class_id: Text,
  editor_id: Text,
  headline: Text,
  briefing: Text,
  passages: List<Passage>,
  opened_at: Moment,
  closed_at: Moment? = none,

  // This sorts in the order of closing, whatever the clock does. It's "" while the exercise is
  // open, or if it was closed before there were classes.
  closing_id: Text = "",
}

// An exercise from before classes goes in its editor's original class (see upgrades.stet).
pub Exercise is store.Row {
  version = 2

  fn upgrade(take old: ExerciseV1) -> Exercise {
    Exercise {
      class_id: old.editor_id,
      editor_id: old.editor_id,
      headline: old.headline,
      briefing: old.briefing,
      passages: old.passages,
      opened_at: old.opened_at,
      closed_at: old.closed_at,
    }
  }
}

// An exercise as it was saved before classes.
data ExerciseV1 {
  editor_id: Text,
  headline: Text,
  briefing: Text,
  passages: List<Passage>,
  opened_at: Moment,
  closed_at: Moment? = none,
}

pub ExerciseV1 is store.Row

pub data Rating { importance: Importance, note: Text }

// What's hidden from the class. It has a rating for each of the exercise's passages, in their
// order.
pub data AnswerKey { ratings: List<Rating>, limits: Limits }

pub data Version { order: Order, saved_at: Moment }

// By exercise id and trainee id.
pub type Versions = store.Table<(Text, Text), Private<Version>>

// Only access.stet can look inside a `Private` row.
pub type State {
  // By user id. Show these to trainees, and not email addresses.
  pub names: store.Table<Text, UserName> = store.Table(),

  // Both by class id.
  pub classes: store.Table<Text, Class> = store.Table(),
  pub codes: store.Table<Text, Code, store.InMemory, CodeIndexes> = store.Table(),

  // By class id and user id. Each has the code that was entered, for `rules` to check.
  pub memberships: store.Table<(Text, Text), Code> = store.Table(),

  // Whether the upgrade to classes has been made (see upgrades.stet).
  pub has_classes: Bool = false,

  // By editor and draft id.
  pub drafts: store.Table<(Text, Text), Private<ExerciseDraft>> = store.Table(),

  // Both by exercise id.
  pub exercises: store.Table<Text, Exercise> = store.Table(),
  pub answer_keys: store.Table<Text, Private<AnswerKey>> = store.Table(),

  // Each trainee's order as they last left it, and as they last handed it in. Only the second
  // counts.
  pub in_progress: Versions = store.Table(),
  pub handed_in: Versions = store.Table(),

  // The name on each version of a closed exercise, under the same key as the version.
  pub bylines: store.Table<(Text, Text), Text> = store.Table(),
}

pub State is store.Tables

// What's in a private row, whoever owns it. Only claims can call this.
pub spec fn inside<T: Copy>(row: Private<T>?) -> T? {
  stored = try row
  stored.read(private_rows.read_as(stored.owner))
}

pub const database = saved_state.Database<State>.new()

// Users sign in with an email address that they've shown is theirs. Their session is in a cookie.
pub const store_options: saved_state.Options = saved_state.Options {
  members: members.Options {
    token_transport: :cookie,
    names: :confirmed_emails,
    // This lets an admin who leaves be removed by another.
    top_role: Role.admin.rank(),
  },
}

pub State is saved_state.Stored {
  keeps_members = true
  keeps_jobs = true
  staff_role = Role.editor.rank()  // The lowest rank for an export that takes `Staff`.

  // This runs after every change, whichever mutation, job or sign-up made it. If a rule is broken,
  // nothing is saved. Each `proved require` shows that no mutation ever breaks its rule.
  fn rules(before: State, after: State, edit tx: saved_state.Tx) {
    // A new table won't compile until it's listed here, so give it a rule.
    State {
      names: _,
      classes: _,
      codes: _,
      memberships: _,
      has_classes: _,
      drafts: _,
      exercises: _,
      answer_keys: _,
      in_progress,
      handed_in,
      bylines: _,
    } = after

    author = change_rules.Author { id: tx.user_id, is_editor: tx.role >= Role.editor.rank() }

    kept_names = tx.keeps_rule(
      "only an editor can set someone else's name",
      change_rules.only_own_name(before, after, author),
    )
    proved require kept_names

    kept_upgrade = tx.keeps_rule(
      "the upgrade to classes is made only once",
      after.has_classes or not before.has_classes,
    )
    proved require kept_upgrade

    kept_classes = tx.keeps_rule(
      "only its editor creates or changes a class, and it's never deleted or handed over",
      change_rules.only_own_classes(before, after, author),
    )
    proved require kept_classes

    kept_codes = tx.keeps_rule(
      "a class has a code, which only its editor replaces",
      change_rules.only_own_codes(before, after, author),
    )
    proved require kept_codes

    kept_members = tx.keeps_rule(
      "a person only joins a class by entering its current code themselves",
      change_rules.only_join_by_code(before, after, author),
    )
    proved require kept_members

    kept_removals = tx.keeps_rule(
      "only its editor removes someone from a class, and that replaces its code",
      change_rules.removal_replaces_code(before, after, author),
    )
    proved require kept_removals

    kept_drafts = tx.keeps_rule(
      "only an editor has drafts, and only they change them",
      change_rules.only_own_drafts(before, after, author),
    )
    proved require kept_drafts

    kept_editors = tx.keeps_rule(
      "only its editor opens or closes an exercise",
      change_rules.only_own_exercises(before, after, author),
    )
    proved require kept_editors

    kept_places = tx.keeps_rule(
      "an exercise is opened in one of its editor's own classes",
      change_rules.opened_in_own_class(before, after),
    )
    proved require kept_places

    kept_exercises = tx.keeps_rule(
      "an exercise only ever changes by being closed",
      change_rules.exercises_only_close(before, after),
    )
    proved require kept_exercises

    kept_work = tx.keeps_rule(
      "an exercise is only taken back while it's open and nobody has handed in",
      change_rules.only_unanswered_are_removed(before, after),
    )
    proved require kept_work

    kept_keys = tx.keeps_rule(
      "an answer key comes with its exercise, and never changes",
      change_rules.keys_are_fixed(before, after),
    )
    proved require kept_keys

    kept_deadline = tx.keeps_rule(
      "no order changes once its exercise is closed",
      change_rules.only_while_open(before, after),
    )
    proved require kept_deadline

    kept_owners = tx.keeps_rule(
      "only a member of the class changes their order, and never the editor",
      change_rules.only_own_orders(before, after, author),
    )
    proved require kept_owners

    kept_bylines = tx.keeps_rule(
      "a byline is the name of a closed version's author, and never changes",
      change_rules.bylines_are_fixed(before, after),
    )
    proved require kept_bylines

    kept_credit = tx.keeps_rule(
      "closing an exercise gives each of its versions a byline",
      change_rules.closing_records_bylines(before, after),
    )
    proved require kept_credit

    // This looks inside private rows, which main.stet lets no helper do.
    orders_are_complete = in_progress.all_changes(before.in_progress, ((id, _), _, now) => {
      stored = now else return true
      change_rules.fits_exercise(after, id, stored.read(private_rows.read_as(stored.owner)))
    })

    versions_are_complete = handed_in.all_changes(before.handed_in, ((id, _), _, now) => {
      stored = now else return true
      change_rules.fits_exercise(after, id, stored.read(private_rows.read_as(stored.owner)))
    })

    kept_paragraphs = tx.keeps_rule(
      "an order has each paragraph exactly once",
      orders_are_complete and versions_are_complete,
    )
    proved require kept_paragraphs
  }

  // These run after every change too, and a new release tests them on the rows that it starts with.
  fn invariants(before: State, after: State, edit checks: saved_state.Checks) {
    // New rows are enough, since `rules` lets neither the passages nor the key change.
    keys_fit = after.exercises.all_changes(before.exercises, (id, was, now) => {
      (none, some(exercise)) = (was, now) else return true
      stored = after.answer_keys.get(id) else return false
      stored.read(private_rows.read_as(exercise.editor_id))?.ratings.size == exercise.passages.size
    })

    kept_ratings = checks.keeps_rule(
      "an exercise has its editor's key, with one rating for each paragraph",
      keys_fit,
    )
    proved require kept_ratings

    kept_size = checks.keeps_rule(
      "an exercise has 3 to 26 paragraphs",
      change_rules.sizes_are_allowed(before, after),
    )
    proved require kept_size

    kept_together = checks.keeps_rule(
      "an exercise's key and orders go when it does",
      change_rules.nothing_is_left_behind(before, after),
    )
    proved require kept_together
  }
}
