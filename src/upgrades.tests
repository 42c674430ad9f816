import test_tabs { css }
import server/scenarios { kill, start, stored_rows }
import ./classes
import ./desk
import ./exercises
import ./main { play }
import ./results
import ./helpers/accounts { joined, rename, signed_in }
import ./helpers/classrooms { class_names, code_of }
import ./helpers/lessons { order_of }
import ./helpers/old_data { upgrade_from }
import ./helpers/screens { class_tab, marks_tab, rows_on }
import ./helpers/stories { buried_lead, strong_lead }

with scenarios

test "versions that were closed before bylines keep the names that they had at the upgrade"
    with test_tabs {
  play(() => {
    upgrade_from(:before_bylines)
    eve = signed_in("eve")
    [still_open, id] =
      eve.send(Server.exercises.list()).map(it => it.id) else panic("there were two")
    rename(signed_in("bo"), "Ann")
    if each(false, true) {
      kill()
      start([])
    }

    tab = class_tab(eve, id)
    expect tab.texts(css(".row-link")) == ["Ann", "Bo"]
      and tab.texts(css("td strong")) == ["33", "28"]
    expect eve.send(Server.results.get(id))?.versions.map(it => it.order)
      == [order_of(eve, id, strong_lead), order_of(eve, id, buried_lead)]

    // A version that was still open gets its name at its own close.
    eve.send(Server.desk.close(still_open))
    expect eve.send(Server.results.get(still_open))?.versions.map(it => it.name) == ["Ann"]
  })
}

fn editors_of_classes(name: Str) -> List<Text> {
  signed_in(name).send(Server.classes.list()).map(it => it.editor_name)
}

test "at the upgrade to classes, each editor with an exercise gets a class that everyone else is in" {
  play(() => {
    upgrade_from(:before_classes)
    cy = joined("cy")
    if each(false, true) {
      kill()
      start([])
    }

    for name in ["eve", "ed", "ann", "bo", "admin"] {
      expect class_names(signed_in(name)) == ["Original class", "Original class"]
      expect editors_of_classes(name) == ["eve", "ed"]
    }

    expect cy.send(Server.exercises.list()).is_empty()

    // Each has six of the seven accounts.
    expect class_names(cy).is_empty() and stored_rows("memberships").size == 12
    eve = signed_in("eve")
    [eves] = eve.send(Server.classes.list()).filter(it => it.is_mine) else panic("she has one")
    _ = cy.send(Server.classes.join(code_of(eve, eves.id)))
    expect editors_of_classes("cy") == ["eve"]
  })
}

// These are the answers that the last release before classes gave.
test "everyone's list, and the roll, are as they were before there were classes" {
  play(() => {
    upgrade_from(:before_classes)
    for (name, progress, score) in [
      ("ann", "handed_in handed_in", some(33)),
      ("bo", "arranging handed_in", some(28)),
      ("eve", "not_started not_started", none),
      ("ed", "not_started not_started", none),
      ("admin", "not_started not_started", none),
    ] {
      listed = signed_in(name).send(Server.exercises.list())
      expect listed.map(it => (it.headline, it.handed_in_count))
        == [("Still open", 1), ("Mill fire", 2)]
      expect listed.all(it => it.class_name == "Original class")
      expect listed.map(it => it.my_progress.name).join(" ") == progress
      expect listed.map(it => it.my_mark?.score) == [none, score]
    }

    ed = signed_in("ed")
    roll = ed.send(Server.desk.roll(ed.send(Server.exercises.list())[0].id))
    expect roll.map(it => (it.name, it.stage))
      == [("Ann", :handed_in), ("Bo", :arranging), ("Di", :not_started)]
  })
}

test "data from before bylines gets both upgrades at one start" with test_tabs {
  set_time_limit(2m)
  play(() => {
    upgrade_from(:before_bylines)
    (eve, bo) = (signed_in("eve"), signed_in("bo"))
    expect class_names(bo) == ["Original class"]
    expect rows_on(marks_tab(eve)) == ["Admin – –", "Ann 33 33 of 33", "Bo 28 28 of 33"]

    rename(bo, "Bob")
    tab = marks_tab(eve)
    expect rows_on(tab) == ["Admin – –", "Ann 33 33 of 33", "Bob 28 28 of 33"]
    tab.click("28")
    expect tab.texts(css("h1")) == ["Bo's version"]
  })
}
