// Taking someone out of a class.
import calls { Edit }
import tasks
import test_tabs { becomes_true, css }
import server/scenarios { kill, start }
import ./classes
import ./desk
import ./exercises
import ./main { play }
import ./opening
import ./people
import ./versions
import ./helpers/accounts { editor, id_of, joined, signed_in }
import ./helpers/classrooms {
  class_names, class_of, code_of, enroll, enrolled, join_class, refusals, wrong_code,
}
import ./helpers/lessons { hand_in_as, opened }
import ./helpers/old_data { upgrade_from }
import ./helpers/screens { marks_tab, move_up, rows_on }
import ./helpers/stories { roads_first, two_essentials }

with scenarios

test "someone who is removed loses sight of the class, but their work stays" with test_tabs {
  set_time_limit(2m)
  play(() => {
    (eve, ann, bo, cy) = (editor("eve"), enrolled("ann"), enrolled("bo"), enrolled("cy"))
    (monday, id) = (class_of(eve), opened(eve, two_essentials))
    hand_in_as(bo, id, roads_first)
    cy.send(Server.versions.arrange(id, [1, 0, 2, 3]))
    (known, watching) = (code_of(eve, monday), cy.open_tab("/exercises/{id}"))

    tab = marks_tab(eve)
    for button in ["Show the code", "Remove ann", "Cancel"] { tab.click(button) }
    expect code_of(eve, monday) == known
    for button in ["Remove bo", "Remove them", "Remove cy", "Remove them"] { tab.click(button) }
    expect not tab.received_text().contains(code_of(eve, monday))
    expect becomes_true(1s, () => watching.has_text(css("h1"), "There's no such exercise."))
    for person in [copy bo, copy cy] {
      expect person.send(Server.exercises.list()).is_empty() and class_names(person).is_empty()
      expect refusals(person, monday, id) == refusals(person, "nothing", "nothing")
      expect person.send(Server.classes.join(known)) fails e and e.message == wrong_code
    }

    desk = eve.open_tab("/exercises/{id}")
    expect desk.is_visible("1 of 2 handed in") and desk.texts(css(".name")) == ["ann", "bo"]
    expect eve.send(Server.opening.take_back(id)) fails e
      and e.message.starts_with("Someone has handed in")
    eve.send(Server.desk.close(id))
    reveal_tab = ann.open_tab("/exercises/{id}?tab=class")
    reveal_tab.click("bo")
    expect reveal_tab.texts(css(".score .figure")) == ["20"]
    expect rows_on(marks_tab(eve)) == ["ann – –"]

    for person in [copy bo, copy cy] { join_class(person, eve, monday) }
    expect bo.open_tab("/exercises/{id}").texts(css(".score .figure")) == ["20"]
    expect cy.send(Server.versions.mine(id)).order == [1, 0, 2, 3]
    expect rows_on(marks_tab(eve)) == ["ann – –", "bo 20 20 of 28", "cy – –"]
  })
}

test "a hand-in from a page that was open at the removal is refused" with test_tabs {
  play(() => {
    (eve, bo) = (editor("eve"), enrolled("bo"))
    id = opened(eve)
    bo.send(Server.versions.hand_in(id, [0, 1, 2, 3, 4]))
    tab = bo.open_tab("/exercises/{id}")
    move_up(tab, "B")
    tab.set_network(:late_request(2s))
    tab.click("Hand in again")
    eve.send(Server.classes.remove(class_of(eve), id_of(eve, "bo")))
    expect becomes_true(10s, () => tab.has_text(css("body"), "There's no such exercise."))
    test_tabs.wait(10s)
    expect enroll(bo).send(Server.versions.mine(id)).handed_in?.order == [0, 1, 2, 3, 4]
  })
}

test "only its editor removes someone from a class, and only from that one" {
  play(() => {
    (eve, ann, ed) = (editor("eve"), enrolled("ann"), enroll(editor("ed")))
    (monday, thursday) = (class_of(eve), eve.send(Server.classes.create("Thursday")))
    join_class(ann, eve, thursday)
    removal = Server.classes.remove(monday, id_of(eve, "ann"))
    for member in [copy ann, ed] { expect member.send(removal) fails e and e.kind is :forbidden }
    expect signed_in("admin").send(removal) fails e and e.kind is :not_found

    other_code = code_of(eve, thursday)
    eve.send(removal)
    expect class_names(ann) == ["Thursday"] and code_of(eve, thursday) == other_code

    // A second press, as in another tab, doesn't spoil the code that she has since given out.
    new_code = code_of(eve, monday)
    expect eve.send(removal) fails e and e.message == "That person isn't in this class."
    expect code_of(eve, monday) == new_code
  })
}

test "an editor who was demoted sees their class, but can't create or change one" with test_tabs {
  set_time_limit(2m)
  play(() => {
    (eve, _, admin) = (editor("eve"), enrolled("ann"), signed_in("admin"))
    monday = class_of(eve)
    admin.send(Server.people.set_role(id_of(admin, "eve"), :trainee))
    for reply in [
      eve.post_call(Server.classes.create("Friday")),
      eve.post_call(Server.classes.rename(monday, Edit.of("Monday", "Friday"))),
      eve.post_call(Server.classes.replace_code(monday)),
      eve.post_call(Server.classes.remove(monday, id_of(admin, "ann"))),
    ] {
      expect reply.status() == 403
    }

    tab = eve.open_tab("/")
    expect not tab.is_visible("Create class")
    tab.click("Monday")
    expect rows_on(tab) == ["ann –"]
    for button in ["Rename", "Replace the code", "Remove ann"] { expect not tab.is_visible(button) }
  })
}

test "a restart doesn't put anyone back in an original class" {
  play(() => {
    upgrade_from(:before_classes)
    (eve, bo, cy) = (signed_in("eve"), signed_in("bo"), joined("cy"))
    eve.send(Server.classes.remove(class_of(eve), id_of(eve, "bo")))
    kill()
    start([])
    expect class_names(signed_in("admin")).size == 2 and class_names(cy).is_empty()
    expect bo.send(Server.classes.list()).map(it => it.editor_name) == ["ed"]
    expect bo.send(Server.exercises.list()).map(it => it.headline) == ["Still open"]
  })
}

test "however a removal races a hand-in and the old code, the person ends up outside" {
  play(() => {
    (eve, bo) = (editor("eve"), enrolled("bo"))
    (monday, id, bo_id) = (class_of(eve), opened(eve), id_of(eve, "bo"))
    known = code_of(eve, monday)
    simulate(only: [], () => {
      replies = tasks.map_index(3, i => match i {
        0 => bo.post_call(Server.versions.hand_in(id, [4, 3, 2, 1, 0]))
        1 => bo.post_call(Server.classes.join(known))
        else => eve.post_call(Server.classes.remove(monday, bo_id))
      })

      expect replies[2].status() == 200 and class_names(bo).is_empty()
      expect eve.send(Server.desk.roll(id)).size == (if replies[0].status() == 200 { 1 } else { 0 })
    })
  })
}

test "through crashes and disk failures, a removal and its new code are saved together" {
  play(() => {
    (eve, bo) = (editor("eve"), enrolled("bo"))
    (monday, bo_id) = (class_of(eve), id_of(eve, "bo"))
    known = code_of(eve, monday)
    reply = simulate(() => eve.post_call(Server.classes.remove(monday, bo_id)))
    kill()
    start([])
    is_out = class_names(bo).is_empty()
    expect is_out == (code_of(eve, monday) != known) and (is_out or reply.end is not :status(200))
  })
}
