import test_tabs { css }
import server/scenarios { TestClient }
import ./classes
import ./desk
import ./exercises
import ./main { play }
import ./results
import ./versions
import ./helpers/accounts { editor }
import ./helpers/classrooms { class_names, class_of, enroll, enrolled, join_class }
import ./helpers/lessons { opened, opened_in, write }
import ./helpers/stories { ignoring_order, largest_story, mill_fire }

with scenarios

test "an exercise reaches a trainee's screen when its editor opens it" with test_tabs {
  play(() => {
    eve = editor("eve")
    ann = enrolled("ann")
    (desk, class) = (eve.open_tab("/drafts/{write(eve, mill_fire)}"), ann.open_tab("/"))
    expect not class.is_visible("Mill fire")
    desk.click("Open to the class")
    desk.click("Open it")
    expect test_tabs.becomes_true(15s, () => class.texts(css(".open h3")) == ["Mill fire"])
    expect class.has_text(css(".open"), "5 paragraphs from eve")
    expect desk.address().starts_with("/exercises/") and eve.send(Server.drafts.list()).is_empty()
  })
}

fn classes_listed(reader: TestClient) -> List<Text> { reader.open_tab("/").texts(css(".in-class")) }

test "an editor picks one of their own classes for a draft, and the list names it" with test_tabs {
  play(() => {
    (eve, ed) = (editor("eve"), editor("ed"))
    _ = (eve.send(Server.classes.create("Thursday")), eve.send(Server.classes.create("Monday")))
    join_class(eve, ed, ed.send(Server.classes.create("Friday")))
    tab = eve.open_tab("/drafts/{write(eve, mill_fire)}")
    expect tab.texts(css("option")) == ["Choose a class", "Monday", "Thursday"]
    expect tab.is_disabled("Open to the class")
    tab.type("Class", "Thursday")
    tab.click("Open to the class")
    expect tab.has_text(css("dialog"), "Everyone in Thursday will be able to arrange it.")
    tab.click("Open it")
    expect classes_listed(eve) == ["Thursday"]

    // Once it's taken back, it can go to another.
    for button in ["Take back to edit", "Take it back", "Save and preview"] { tab.click(button) }
    tab.type("Class", "Monday")
    for button in ["Open to the class", "Open it", "Close and reveal", "Close it"] {
      tab.click(button)
    }

    expect classes_listed(eve) == ["Monday"]
  })
}

test "an editor can create a class as they open a draft" with test_tabs {
  play(() => {
    (eve, has_one) = (editor("eve"), each(false, true))
    if has_one { _ = class_of(eve) }
    tab = eve.open_tab("/drafts/{write(eve, mill_fire)}")
    if has_one {
      tab.click("New class")
      expect tab.is_disabled("Open to the class")
    }

    tab.type("Name of a new class", "Thursday")
    for button in ["Create class", "Open to the class", "Open it"] { tab.click(button) }
    expect classes_listed(eve) == ["Thursday"] and class_names(eve).last() == "Thursday"
  })
}

test "a draft can't be opened in someone else's class, even by its member" {
  play(() => {
    (eve, ed) = (editor("eve"), editor("ed"))
    expect opened_in(ed, each(class_of(eve), "nowhere")) fails e and e.kind is :not_found
    join_class(ed, eve, class_of(eve))
    expect opened_in(ed, class_of(eve)) fails e and e.kind is :forbidden
    expect eve.send(Server.exercises.list()).is_empty()
  })
}

test "the paragraphs are shuffled, so any of them can come first" {
  play(() => {
    eve = editor("eve")
    typed = mill_fire.paragraphs.map(it => Text(it.text)).sorted()
    var leads = Set<Text>()
    for _ in 0..80 {
      texts = eve.send(Server.exercises.get(opened(eve))).passages.map(it => it.text)
      expect texts.sorted() == typed
      leads.add(texts[0])
    }

    expect leads.size == 5
  })
}

test "each opening is shuffled afresh, so three paragraphs come in all six orders" {
  play(() => {
    eve = editor("eve")
    three = ExerciseDraft { ..mill_fire, paragraphs: mill_fire.paragraphs[..3] }
    var orders = Set<List<Text>>()
    for _ in 0..80 {
      orders.add(eve.send(Server.exercises.get(opened(eve, three))).passages.map(it => it.text))
    }

    expect orders.size == 6
  })
}

test "an exercise is opened once, even if the reply is lost" with test_tabs {
  play(() => {
    eve = editor("eve")
    _ = class_of(eve)
    tab = eve.open_tab("/drafts/{write(eve, mill_fire)}")
    tab.click("Open to the class")
    tab.set_network(each(:lost_request(1), :lost_reply(1), :repeat(5s)))
    tab.click("Open it")
    test_tabs.wait(45s)
    [only] = eve.send(Server.exercises.list()) else panic("there should be one exercise")
    expect tab.address() == "/exercises/{only.id}"
  })
}

test "an unfinished draft can't be opened" with test_tabs {
  play(() => {
    eve = editor("eve")
    var draft = copy mill_fire
    draft.paragraphs[2].importance = none
    (id, _) = (write(eve, draft), class_of(eve))
    expect eve.open_tab("/drafts/{id}").is_disabled("Open to the class")
    expect eve.send(Server.opening.open(id, class_of(eve), Seen.of(draft))) fails e
      and e.message == "Give paragraph 3 an importance."
  })
}

test "a draft is opened once, by its author, and as they last saw it" {
  play(() => {
    (eve, ed) = (editor("eve"), enroll(editor("ed")))
    id = write(eve, mill_fire)
    stale = Seen.of(ExerciseDraft { ..mill_fire, short_limit: 6 })
    expect eve.send(Server.opening.open(id, class_of(eve), stale)) fails e
      and e.code == "changed_elsewhere"

    opening = Server.opening.open(id, class_of(eve), Seen.of(mill_fire))
    expect ed.send(opening) fails e and e.kind is :not_found
    _ = eve.send(opening)
    expect eve.send(opening) fails e and e.kind is :not_found
    expect ed.send(Server.exercises.list()).size == 1
  })
}

test "an editor takes an exercise back, and gets all of it as a draft" with test_tabs {
  play(() => {
    (eve, ann) = (editor("eve"), enrolled("ann"))
    original = ExerciseDraft { ..mill_fire, briefing: "For the front page." }
    id = opened(eve, original)
    ann.send(Server.versions.arrange(id, [4, 3, 2, 1, 0]))
    (desk, class) = (eve.open_tab("/exercises/{id}"), ann.open_tab("/exercises/{id}"))
    desk.click("Take back to edit")
    desk.click("Take it back")

    draft_id = copy eve.send(Server.drafts.list())[0].id
    expect desk.address() == "/drafts/{draft_id}/edit"
    expect ignoring_order(eve.send(Server.drafts.get(draft_id))) == ignoring_order(original)
    expect test_tabs.becomes_true(
      15s,
      () => class.has_text(css("h1"), "Its editor may have taken it back."),
    )
  })
}

// The claims say nothing of a call that panics, as one might at the limit of a field.
test "the largest exercise can be taken back and opened again, with every rating in place" {
  play(() => {
    eve = editor("eve")
    largest = largest_story()
    draft_id = eve.send(Server.opening.take_back(opened(eve, largest)))
    draft = eve.send(Server.drafts.get(draft_id))
    expect ignoring_order(draft) == ignoring_order(largest)

    id = eve.send(Server.opening.open(draft_id, class_of(eve), Seen.of(draft)))
    eve.send(Server.desk.close(id))
    revealed = enrolled("ann").send(Server.results.get(id))?.answers.paragraphs else []
    expect revealed.sorted_by(it => it.text[..]).map(it => (it.text, some(it.importance), it.note))
      == largest.paragraphs.map(it => (Text(it.text), it.importance, Text(it.note)))
  })
}

test "an exercise can't be taken back by a colleague, after a hand-in or after the close"
    with test_tabs {
  play(() => {
    eve = editor("eve")
    (answered, closed) = (opened(eve), opened(eve))
    expect enroll(editor("ed")).send(Server.opening.take_back(answered)) fails e
      and e.kind is :forbidden

    enrolled("ann").send(Server.versions.hand_in(answered, [0, 1, 2, 3, 4]))
    expect not eve.open_tab("/exercises/{answered}").is_visible("Take back to edit")
    expect eve.send(Server.opening.take_back(answered)) fails e
      and e.message.starts_with("Someone has handed in")

    eve.send(Server.desk.close(closed))
    expect eve.send(Server.opening.take_back(closed)) fails e
      and e.message.contains("has been closed")
  })
}
