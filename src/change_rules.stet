// The tests behind `State.rules` and `State.invariants`. Each compares the State before a change
// with the State after it. A row is none before it's added, and after it's removed.
import ../share/order { is_complete }
import ./state { Exercise, State, Version, Versions }

// Who is making the change.
pub data Author { id: Text, is_editor: Bool }

pub fn only_own_name(before: State, after: State, author: Author) -> Bool {
  author.is_editor or after.names.all_changes(before.names, (user_id, _, _) => user_id == author.id)
}

pub fn only_own_drafts(before: State, after: State, author: Author) -> Bool {
  after.drafts.all_changes(before.drafts, ((editor_id, _), _, now) => {
    author.is_editor and editor_id == author.id and (now is none or now?.owner == editor_id)
  })
}

// ## Classes

// The one change that creates classes, codes and members on nobody's behalf (see upgrades.stet).
fn is_upgrade_to_classes(before: State, after: State) -> Bool {
  after.has_classes and not before.has_classes
}

pub fn only_own_classes(before: State, after: State, author: Author) -> Bool {
  after.classes.all_changes(before.classes, (_, was, now) => {
    if is_upgrade_to_classes(before, after) { return was is none }
    author.is_editor
      and now?.editor_id == author.id
      and (was is none or was?.editor_id == author.id)
  })
}

pub fn only_own_codes(before: State, after: State, author: Author) -> Bool {
  after.classes.all_changes(before.classes, (id, was, _) => was is not none or after.codes.has(id))
    and after.codes.all_changes(before.codes, (id, _, now) => {
      if is_upgrade_to_classes(before, after) { return not before.classes.has(id) }
      author.is_editor and now?.owner == author.id and after.classes.get(id)?.editor_id == author.id
    })
}

pub fn only_join_by_code(before: State, after: State, author: Author) -> Bool {
  after.memberships.all_changes(before.memberships, ((id, member_id), was, now) => {
    if is_upgrade_to_classes(before, after) { return not before.classes.has(id) }
    if now is none { return true }
    was is none
      and now == before.codes.get(id)
      and member_id == author.id
      and before.classes.get(id)?.editor_id != author.id
  })
}

pub fn removal_replaces_code(before: State, after: State, author: Author) -> Bool {
  after.memberships.all_changes(before.memberships, ((id, _), _, now) => {
    now is not none
      or (author.is_editor
        and before.classes.get(id)?.editor_id == author.id
        and after.codes.get(id) != before.codes.get(id))
  })
}

// ## Exercises

pub fn only_own_exercises(before: State, after: State, author: Author) -> Bool {
  after.exercises.all_changes(before.exercises, (_, was, now) => match was {
    some(exercise) => exercise.editor_id == author.id
    none => author.is_editor and now?.editor_id == author.id
  })
}

pub fn opened_in_own_class(before: State, after: State) -> Bool {
  after.exercises.all_changes(before.exercises, (_, was, now) => {
    (none, some(exercise)) = (was, now) else return true
    after.classes.get(exercise.class_id)?.editor_id == exercise.editor_id
  })
}

pub fn exercises_only_close(before: State, after: State) -> Bool {
  after.exercises.all_changes(before.exercises, (_, was, now) => {
    (some(previous), some(current)) = (was, now) else return true
    previous.closed_at is none
      and current
        == Exercise { ..previous, closed_at: current.closed_at, closing_id: current.closing_id }
  })
}

pub fn only_unanswered_are_removed(before: State, after: State) -> Bool {
  after.exercises.all_changes(before.exercises, (id, was, now) => {
    now is not none or (was?.closed_at is none and before.handed_in.count_under(id) == 0)
  })
}

pub fn keys_are_fixed(before: State, after: State) -> Bool {
  after.answer_keys.all_changes(before.answer_keys, (id, was, now) => {
    key = now else return not after.exercises.has(id)
    was is none and not before.exercises.has(id) and after.exercises.get(id)?.editor_id == key.owner
  })
}

pub fn sizes_are_allowed(before: State, after: State) -> Bool {
  after.exercises.all_new_values(before.exercises, it => it.passages.size, size => 3 <= size <= 26)
}

pub fn nothing_is_left_behind(before: State, after: State) -> Bool {
  after.exercises.all_changes(before.exercises, (id, _, now) => {
    now is not none
      or (not after.answer_keys.has(id)
        and after.in_progress.count_under(id) == 0
        and after.handed_in.count_under(id) == 0)
  })
}

// ## Orders
// These hold both for orders in progress and for those that have been handed in.

pub fn only_while_open(before: State, after: State) -> Bool {
  changed_while_open(before, before.in_progress, after.in_progress)
    and changed_while_open(before, before.handed_in, after.handed_in)
}

fn changed_while_open(db: State, before: Versions, after: Versions) -> Bool {
  after.all_changes(before, ((id, _), _, _) => {
    db.exercises.get(id) is some(exercise) and exercise.closed_at is none
  })
}

pub fn only_own_orders(before: State, after: State, author: Author) -> Bool {
  changed_by_owner(after, before.in_progress, after.in_progress, author)
    and changed_by_owner(after, before.handed_in, after.handed_in, author)
}

fn changed_by_owner(db: State, before: Versions, after: Versions, author: Author) -> Bool {
  after.all_changes(before, ((id, trainee_id), _, now) => {
    // An order is only removed along with its exercise.
    exercise = db.exercises.get(id) else return now is none
    trainee_id == author.id
      and now?.owner == author.id
      and exercise.editor_id != author.id
      and db.memberships.has((exercise.class_id, author.id))
  })
}

pub fn fits_exercise(db: State, id: Str, saved: Version?) -> Bool {
  db.exercises.get(id) is some(exercise)
    and saved is some(version)
    and is_complete(version.order, exercise.passages.size)
}

// ## Bylines

pub fn bylines_are_fixed(before: State, after: State) -> Bool {
  after.bylines.all_changes(before.bylines, ((id, trainee_id), was, now) => {
    was is none
      and now == (before.names.get(trainee_id) else "")
      and after.exercises.get(id)?.closed_at is not none
      and after.handed_in.has((id, trainee_id))
  })
}

// This isn't an invariant, since versions from before bylines only get theirs once the store is
// open.
pub fn closing_records_bylines(before: State, after: State) -> Bool {
  after.exercises.all_changes(before.exercises, (id, _, now) => {
    now?.closed_at is none or after.handed_in.keys_in(:under(id)).all(key => after.bylines.has(key))
  })
}
