// A class's code on one screen, while it's changed from another.
import calls { Edit }
import test_tabs { BrowserTab, becomes_true, css }
import server/scenarios { TestClient, wait }
import ./classes
import ./main { play }
import ./people
import ./helpers/accounts { editor, id_of, joined, signed_in }
import ./helpers/classrooms { class_of, code_of, enroll, enrolled }
import ./helpers/screens { marks_tab, rows_on }
import ./helpers/shuffling { shuffled_steps }

with scenarios, test_tabs

// Returns Eve, her class, which Ann is in, and a screen that shows its code.
fn on_projector() -> (TestClient, Text, BrowserTab) {
  (eve, _) = (editor("eve"), enrolled("ann"))
  id = class_of(eve)
  projector = eve.open_tab("/classes/{id}", browser: "projector")
  projector.click("Show the code")
  expect projector.texts(css(".code")) == [code_of(eve, id)]
  (eve, id, projector)
}

type Place = laptop | laptop_while_offline | projector

test "a code that changes folds away, and the new one waits for Show the code" {
  set_time_limit(2m)
  place = each(Place.all)
  buttons = each(["Remove ann", "Remove them"], ["Replace the code", "Replace it"])
  play(() => {
    (eve, id, projector) = on_projector()
    if place is :laptop_while_offline { projector.set_network(:offline) }
    tab = if place is :projector { projector } else { marks_tab(eve) }
    for button in buttons { tab.click(button) }
    wait(5s)
    projector.set_network(:ok)

    expect becomes_true(1m, () => projector.is_visible("Show the code"))
    expect projector.count(css(".code")) == 0 and projector.count(css("[role=alert]")) == 0
    expect not projector.received_text().contains(code_of(eve, id))
    wait(1s)
    projector.click("Show the code")
    expect projector.texts(css(".code")) == [code_of(eve, id)]
  })
}

test "a new member or a new name doesn't fold the code" {
  play(() => {
    (eve, id, projector) = on_projector()
    _ = (enrolled("bo"), eve.send(Server.classes.rename(id, Edit.of("Monday", "Tuesday"))))
    expect becomes_true(5s, () => projector.is_visible("bo") and projector.is_visible("Tuesday"))
    expect projector.texts(css(".code")) == [code_of(eve, id)]
  })
}

test "an editor who was demoted can still show the code, and it still lets people in" {
  play(() => {
    (eve, bo, admin) = (editor("eve"), joined("bo"), signed_in("admin"))
    id = class_of(eve)
    admin.send(Server.people.set_role(id_of(admin, "eve"), :trainee))
    tab = marks_tab(eve)
    tab.click("Show the code")
    [shown] = tab.texts(css(".code")) else panic("there's one code")
    expect shown == code_of(eve, id) and bo.send(Server.classes.join(shown)) == "Monday"
    expect becomes_true(5s, () => rows_on(tab) == ["bo –"])
    expect tab.texts(css(".code")) == [shown]
  })
}

type Step = press | slow_press | replace | remove | offline | online | hide_tab | wait(Duration)

const every_step: List<Step> = [
  :press,
  :slow_press,
  :replace,
  :remove,
  :offline,
  :online,
  :online,
  :hide_tab,
  :wait(1s),
  :wait(10s),
]

test "whatever happens, a screen is only sent a code that was current when it was asked for" {
  set_time_limit(5m)
  steps = shuffled_steps(every_step, 3, each(0..12))
  play(() => {
    (eve, id, projector) = on_projector()
    (ann, ann_id) = (signed_in("ann"), id_of(eve, "ann"))
    var codes: List<Text> = [code_of(eve, id)], asked_for = Set.of([code_of(eve, id)])
    for step in steps + [:online, :wait(1m)] {
      match step {
        :press | :slow_press => {
          if step is :slow_press {
            projector.set_network(:late_request(1500ms), only: "classes/code", optional: true)
          }

          if projector.is_visible("Show the code") { asked_for.add(code_of(eve, id)) }
          projector.click(css("button[aria-expanded]", showing: "the code"))
        }
        :replace => eve.send(Server.classes.replace_code(id))
        :remove => {
          _ = enroll(ann)
          eve.send(Server.classes.remove(id, ann_id))
        }
        :offline => projector.set_network(:offline, optional: true)
        :online => projector.set_network(:ok)
        :hide_tab => {
          projector.hide()
          projector.show()
        }
        :wait(time) => wait(time)
      }

      codes.push(code_of(eve, id))
      received = projector.received_text()
      expect codes.all(it => asked_for.has(it) or not received.contains(it))
    }

    expect projector.texts(css(".code")).all(it => it == code_of(eve, id))
  })
}
