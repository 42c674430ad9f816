// A class's code on one screen, while it's changed from another.
import calls { Edit }
import test_tabs { BrowserTab, becomes_true, css }
import server/scenarios { TestClient, wait }
import ./classes { class_of, code_of, enrolled }
import ./drafts { editor }
import ./main { play }
import ./marks { marks_tab }

with scenarios, test_tabs

// Returns Eve, her class, which Ann is in, and a screen that shows its code.
fn on_projector() -> (TestClient, Text, BrowserTab) {
  (eve, _) = (editor("eve"), enrolled("ann"))
  id = class_of(eve)
  projector = eve.open_tab("/classes/{id}", browser: "projector")
  projector.click("Show the code")
  expect projector.texts(css(".code")) == [code_of(eve, id)]
  (eve, id, projector)
}

type Place = laptop | laptop_while_offline | projector

test "a code that changes folds away, and the new one waits for Show the code" {
  set_time_limit(2m)
  place = each(Place.all)
  buttons = each(["Remove ann", "Remove them"], ["Replace the code", "Replace it"])
  play(() => {
    (eve, id, projector) = on_projector()
    if place is :laptop_while_offline { projector.set_network(:offline) }
    tab = if place is :projector { projector } else { marks_tab(eve) }
    for button in buttons { tab.click(button) }
    wait(5s)
    projector.set_network(:ok)

    expect becomes_true(1m, () => projector.is_visible("Show the code"))
    expect projector.count(css(".code")) == 0
    expect not projector.received_text().contains(code_of(eve, id))
    wait(1s)
    projector.click("Show the code")
    expect projector.texts(css(".code")) == [code_of(eve, id)]
  })
}

test "a new member or a new name doesn't fold the code" {
  play(() => {
    (eve, id, projector) = on_projector()
    _ = (enrolled("bo"), eve.send(Server.classes.rename(id, Edit.of("Monday", "Tuesday"))))
    expect becomes_true(5s, () => projector.is_visible("bo") and projector.is_visible("Tuesday"))
    expect projector.texts(css(".code")) == [code_of(eve, id)]
  })
}
