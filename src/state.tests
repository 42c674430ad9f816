// These tests break each rule in `State.rules` and `State.invariants` on purpose. The mutations
// never do, so nothing else would notice if a rule were weakened or removed.

// Eve and Ed are editors, and everyone else is a trainee.
fn first_broken_rule(before: State, user_id: Str, make_edit: fn(edit State)) -> Text? {
  role = if user_id is "eve" | "ed" { Role.editor } else { Role.trainee }
  var after = copy before, tx = saved_state.fake_tx(user_id, Moment.epoch(), role.rank())
  make_edit(edit after)
  saved_state.run_rules(before, after, edit tx)
  tx.broken_rule.map(name => "{name}")
}

fn is_allowed(before: State, user_id: Str, make_edit: fn(edit State)) -> Bool {
  first_broken_rule(before, user_id, make_edit) is none
}

test "only an editor can set someone else's name" {
  expect is_allowed(State {}, each("ann", "eve"), db => db.names.put("ann", "Ann"))
  expect not is_allowed(State {}, "bo", db => db.names.put("ann", "Ann"))
}

fn put_class(edit db: State, id: Str, editor_id: Str, name: ClassName = "Monday") {
  db.classes.put(id, Class { editor_id, name })
  db.codes.put(id, Private(editor_id, id.upper_ascii()))
}

test "only its editor creates or changes a class, and it's never deleted or handed over" {
  expect is_allowed(State {}, "eve", db => put_class(edit db, "monday", "eve"))
  expect not is_allowed(State {}, "ann", db => put_class(edit db, "monday", "ann"))
  expect not is_allowed(State {}, "ed", db => put_class(edit db, "monday", "eve"))

  var created = State {}
  put_class(edit created, "monday", "eve")
  put_class(edit created, "demoted", "ann")
  expect is_allowed(created, "eve", db => put_class(edit db, "monday", "eve", name: "Friday"))
  expect not is_allowed(created, "ed", db => put_class(edit db, "monday", "eve", name: "Friday"))
  expect not is_allowed(created, "ann", db => put_class(edit db, "demoted", "ann", name: "Friday"))
  expect not is_allowed(created, each("eve", "ed"), db => put_class(edit db, "monday", "ed"))
  expect not is_allowed(created, "eve", db => db.classes.remove("monday"))
}

// Eve's class Monday has Ann in it, and its code is MONDAY. Ed's Friday is empty.
fn two_classes() -> State {
  var db = State {}
  put_class(edit db, "monday", "eve")
  put_class(edit db, "friday", "ed")
  put_member(edit db, "ann")
  db
}

fn put_member(edit db: State, member_id: Str, entered: Str = "MONDAY") {
  db.memberships.put(("monday", member_id), Private("eve", Text(entered)))
}

fn put_code(edit db: State, id: Str, owner: Str) { db.codes.put(id, Private(owner, Text("NEW"))) }

test "a class has a code, which only its editor replaces" {
  expect is_allowed(two_classes(), "eve", db => put_code(edit db, "monday", "eve"))
  other = each("ed", "ann")
  expect not is_allowed(two_classes(), other, db => put_code(edit db, "monday", each("eve", other)))
  expect not is_allowed(two_classes(), "eve", db => put_code(edit db, "monday", other))
  expect not is_allowed(two_classes(), "eve", db => put_code(edit db, "sunday", "eve"))
  expect not is_allowed(two_classes(), "eve", db => db.codes.remove("monday"))
  expect not is_allowed(State {}, "eve", db => {
    put_class(edit db, "monday", "eve")
    db.codes.remove("monday")
  })

  var demoted = State {}
  put_class(edit demoted, "monday", "ann")
  expect not is_allowed(demoted, "ann", db => put_code(edit db, "monday", "ann"))
}

test "a person only joins a class by entering its current code themselves" {
  newcomer = each("bo", "ed")
  expect is_allowed(two_classes(), newcomer, db => put_member(edit db, newcomer))
  expect not is_allowed(
    two_classes(),
    newcomer,
    db => put_member(edit db, newcomer, entered: "FRIDAY"),
  )
  expect not is_allowed(two_classes(), each("eve", "ann", ""), db => put_member(edit db, newcomer))
  expect not is_allowed(two_classes(), "eve", db => put_member(edit db, "eve"))

  var replaced = two_classes()
  put_code(edit replaced, "monday", "eve")
  expect not is_allowed(replaced, newcomer, db => put_member(edit db, newcomer))
}

fn remove_ann(edit db: State) {
  db.memberships.remove(("monday", "ann"))
  put_code(edit db, "monday", "eve")
}

test "only its editor removes someone from a class, and that replaces its code" {
  expect is_allowed(two_classes(), "eve", db => remove_ann(edit db))
  expect not is_allowed(two_classes(), each("ann", "ed"), db => remove_ann(edit db))
  expect not is_allowed(
    two_classes(),
    each("ann", "ed", "eve"),
    db => db.memberships.remove(("monday", "ann")),
  )
}

fn put_original_class(edit db: State) {
  db.has_classes = true
  put_class(edit db, "monday", "eve")
  put_member(edit db, "bo")
}

test "only the upgrade to classes puts people in a class, and it's made only once" {
  expect is_allowed(State {}, "", db => put_original_class(edit db))
  expect not is_allowed(two_classes(), "", db => put_original_class(edit db))

  started = State { has_classes: true }
  expect not is_allowed(started, each("", "eve"), db => put_original_class(edit db))
  expect not is_allowed(started, each("", "eve"), db => { db.has_classes = false })
}

fn put_draft(edit db: State, editor_id: Str, owner: Str) {
  db.drafts.put((editor_id, "1"), Private(owner, ExerciseDraft { headline: "Fire" }))
}

test "only an editor has drafts, and only they change them" {
  expect is_allowed(State {}, "eve", db => put_draft(edit db, "eve", "eve"))
  expect not is_allowed(State {}, "ann", db => put_draft(edit db, "ann", "ann"))
  expect not is_allowed(State {}, "ed", db => put_draft(edit db, "eve", each("eve", "ed")))
  expect not is_allowed(State {}, "ed", db => put_draft(edit db, "ed", "eve"))

  var drafted = State {}
  put_draft(edit drafted, "eve", "eve")
  expect is_allowed(drafted, "eve", db => db.drafts.remove(("eve", "1")))
  expect not is_allowed(drafted, "ed", db => db.drafts.remove(("eve", "1")))
}

fn put_key(edit db: State, id: Str, owner: Str, short: Int = 1, count: Size = 3) {
  ratings = List.filled(count, Rating { importance: :major, note: "" })
  db.answer_keys.put(id, Private(owner, AnswerKey {
    ratings,
    limits: Limits { short, medium: 5, long: 9 },
  }))
}

// Opens it in a class that has its editor's id.
fn open(edit db: State, id: Str, editor_id: Str, paragraphs: Size = 3) {
  if not db.classes.has(editor_id) { put_class(edit db, editor_id, editor_id) }
  passages = List.filled(paragraphs, Passage { text: "Two died.", words: 2 })
  db.exercises.put(id, Exercise {
    class_id: editor_id,
    editor_id,
    headline: "Fire",
    briefing: "",
    passages,
    opened_at: Moment.epoch(),
  })

  put_key(edit db, id, editor_id)
}

fn close_without_bylines(edit db: State, id: Str) {
  _ = db.exercises.update(id, exercise => { exercise.closed_at = Moment.epoch() })
}

fn close(edit db: State, id: Str) {
  close_without_bylines(edit db, id)
  db.bylines.put((id, "ann"), "Ann")
}

fn put_order(edit versions: Versions, id: Str, trainee_id: Str, order: Order, owner: Str? = none) {
  versions.put((id, trainee_id), Private(owner else trainee_id, Version {
    order,
    saved_at: Moment.epoch(),
  }))
}

// Eve has two exercises, whose ids are "open" and "closed". Ann has an order in each, and Bo is in
// the class too.
fn classroom() -> State {
  var db = State {}
  db.names.put("ann", "Ann")
  for editor_id in ["eve", "ed", "ann"] { put_class(edit db, editor_id, editor_id) }
  for member_id in ["ann", "bo"] {
    db.memberships.put(("eve", member_id), Private("eve", Text("EVE")))
  }

  for id in ["open", "closed"] { open(edit db, id, "eve") }
  for id in ["open", "closed"] { put_order(edit db.in_progress, id, "ann", [0, 1, 2]) }
  for id in ["open", "closed"] { put_order(edit db.handed_in, id, "ann", [0, 1, 2]) }
  close(edit db, "closed")
  db
}

test "only its editor opens or closes an exercise" {
  expect is_allowed(classroom(), "ed", db => open(edit db, "new", "ed"))
  expect not is_allowed(classroom(), "ed", db => open(edit db, "new", "eve"))
  expect not is_allowed(classroom(), "ann", db => open(edit db, "new", "ann"))
  expect is_allowed(classroom(), "eve", db => close(edit db, "open"))
  expect not is_allowed(classroom(), each("ed", "ann"), db => close(edit db, "open"))
}

fn move_to(edit db: State, id: Str, class_id: Str) {
  _ = db.exercises.update(id, exercise => { exercise.class_id = class_id })
}

test "an exercise is opened in one of its editor's own classes, and stays there" {
  var before = classroom()
  put_class(edit before, "friday", "eve")
  class_id = each("friday", "ed", "nowhere")
  expect (class_id == "friday") == is_allowed(before, "eve", db => {
    open(edit db, "new", "eve")
    move_to(edit db, "new", class_id)
  })

  expect not is_allowed(before, "eve", db => move_to(edit db, each("open", "closed"), class_id))
}

test "an exercise only ever changes by being closed" {
  id = each("open", "closed")
  expect first_broken_rule(classroom(), "eve", db => {
    _ = db.exercises.update(id, it => it.passages.truncate(2))
  }) == "an exercise only ever changes by being closed"

  expect not is_allowed(classroom(), "eve", db => open(edit db, "closed", "eve"))
  expect not is_allowed(classroom(), "eve", db => db.exercises.remove("closed"))
}

// Opens an exercise with this many paragraphs, and a key with this many ratings.
fn may_open(paragraphs: Size, ratings: Size) -> Bool {
  is_allowed(State {}, "eve", db => {
    open(edit db, "new", "eve", paragraphs: paragraphs)
    put_key(edit db, "new", "eve", count: ratings)
  })
}

test "an exercise has its editor's key, with one rating for each paragraph" {
  expect may_open(4, 4) and not may_open(4, each(0, 3, 5))
  expect not is_allowed(State {}, "eve", db => {
    open(edit db, "new", "eve")
    db.answer_keys.remove("new")
  })
}

test "an exercise has 3 to 26 paragraphs" {
  expect may_open(3, 3) and may_open(26, 26)
  expect not may_open(2, 2) and not may_open(27, 27)
}

test "an answer key comes with its exercise, and never changes" {
  id = each("open", "closed")
  expect not is_allowed(classroom(), "eve", db => put_key(edit db, id, "eve", short: 2))
  expect not is_allowed(classroom(), "eve", db => db.answer_keys.remove(id))
  expect not is_allowed(classroom(), "eve", db => put_key(edit db, "new", "eve"))
  expect first_broken_rule(classroom(), "eve", db => {
    open(edit db, "new", "eve")
    put_key(edit db, "new", "ann")
  }) == "an answer key comes with its exercise, and never changes"
}

// Returns whether the rules let `user_id` make this edit to the orders. Both tables have to agree.
fn may_edit_orders(user_id: Str, make_edit: fn(edit Versions)) -> Bool {
  verdict = is_allowed(classroom(), user_id, db => make_edit(edit db.in_progress))
  expect verdict == is_allowed(classroom(), user_id, db => make_edit(edit db.handed_in))
  verdict
}

test "no order changes once its exercise is closed" {
  name = each("ann", "bo")
  expect may_edit_orders(name, orders => put_order(edit orders, "open", name, [2, 1, 0]))
  expect not may_edit_orders(name, orders => put_order(edit orders, "closed", name, [2, 1, 0]))
  expect not may_edit_orders(each("ann", "eve"), orders => orders.remove(("closed", "ann")))
}

test "only a member of the class changes their order, and never the editor" {
  expect not may_edit_orders("cy", orders => put_order(edit orders, "open", "cy", [2, 1, 0]))
  other = each("bo", "eve")
  expect not may_edit_orders(
    other,
    orders => put_order(edit orders, "open", "ann", [2, 1, 0], owner: other),
  )
  expect not may_edit_orders(other, orders => orders.remove(("open", "ann")))
  expect not may_edit_orders(
    "ann",
    orders => put_order(edit orders, "open", "ann", [2, 1, 0], owner: other),
  )
  expect not may_edit_orders("eve", orders => put_order(edit orders, "open", "eve", [2, 1, 0]))
}

test "an order has each paragraph exactly once" {
  order: Order = each([0, 1], [0, 1, 1], [0, 1, 3])
  expect not may_edit_orders("ann", orders => put_order(edit orders, "open", "ann", order))
}

fn take_back(edit db: State, id: Str) {
  db.exercises.remove(id)
  db.answer_keys.remove(id)
  db.in_progress.remove((id, "ann"))
}

test "an exercise is only taken back while it's open and nobody has handed in" {
  // Ann's version would be left behind too, so this checks which rule refused.
  expect first_broken_rule(classroom(), "eve", db => take_back(edit db, "open"))
    == "an exercise is only taken back while it's open and nobody has handed in"

  var unanswered = classroom()
  unanswered.handed_in.clear()
  expect is_allowed(unanswered, "eve", db => take_back(edit db, "open"))
  expect not is_allowed(unanswered, "ed", db => take_back(edit db, "open"))
  unanswered.in_progress.clear()
  expect not is_allowed(unanswered, "eve", db => take_back(edit db, "closed"))
}

test "an exercise's key and orders go when it does" {
  var unanswered = classroom()
  unanswered.handed_in.clear()
  expect not is_allowed(unanswered, "eve", db => {
    db.exercises.remove("open")
    db.answer_keys.remove("open")
  })

  expect not is_allowed(unanswered, "eve", db => {
    db.exercises.remove("open")
    db.in_progress.remove(("open", "ann"))
  })
}

test "a byline is the name of a closed version's author, and never changes" {
  var renamed = classroom()
  renamed.names.put("ann", "Bo")
  user_id = each("ann", "eve", "")
  expect not is_allowed(renamed, user_id, db => db.bylines.put(("closed", "ann"), "Bo"))
  expect not is_allowed(renamed, user_id, db => db.bylines.remove(("closed", "ann")))

  // This is how a release from before bylines left it.
  var unnamed = classroom()
  unnamed.bylines.clear()
  unnamed.names.put("bo", "Bo")
  expect is_allowed(unnamed, user_id, db => db.bylines.put(("closed", "ann"), "Ann"))
  expect not is_allowed(unnamed, user_id, db => db.bylines.put(("closed", "ann"), "Bo"))
  expect not is_allowed(unnamed, user_id, db => db.bylines.put(("closed", "bo"), "Bo"))
  expect not is_allowed(unnamed, user_id, db => db.bylines.put(("open", "ann"), "Ann"))
}

test "closing an exercise gives each of its versions a byline" {
  expect first_broken_rule(classroom(), "eve", db => close_without_bylines(edit db, "open"))
    == "closing an exercise gives each of its versions a byline"
}
