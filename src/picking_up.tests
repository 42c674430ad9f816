// A paragraph that has been picked up, and not yet put down.
import test_tabs { BrowserTab, css }
import server/scenarios
import ./main { play }
import ./outages { at_work }
import ./versions { counted_order, letters_on }

with scenarios, test_tabs

// The letters from the top of the screen down. A paragraph that's held is only drawn in its new
// place, so `letters_on` would still have it in the old one.
fn letters_as_drawn(tab: BrowserTab) -> Text {
  (letters, boxes) = (tab.texts(css(".slip .tag")), tab.bounding_boxes(css(".slip .tag")))
  List
    .filled_by(letters.size, i => i)
    .sorted_by(i => boxes[i].y.to_int_clamped(-9_999, 9_999))
    .map(i => letters[i])
    .join("")
}

fn hold_d_on_top(tab: BrowserTab) {
  if each(false, true) {
    tab.click("Move paragraph D")
  } else {
    tab.press_in("Move paragraph D", "space")
  }

  for _ in 0..3 { tab.press("up") }
  expect letters_as_drawn(tab) == "DABC"
}

const how_to_put_d_down = "Paragraph D is picked up. Press Space to put it down here, or choose another place. Escape puts it back."

type Press = click | tap | tab_and_enter

fn press_hand_in(tab: BrowserTab, how: Press) {
  button = css("aside .primary")
  match how {
    :click => tab.click(button)
    :tap => tab.tap(button)
    :tab_and_enter => {
      for _ in 0..12 {
        if not tab.is_focused(button) { tab.press("tab") }
      }

      tab.press_in(button, "enter")
    }
  }
}

test "handing in while a paragraph is picked up takes the order that's drawn" {
  set_time_limit(2m)
  play(() => {
    (_, ann, id, tab) = at_work()
    hold_d_on_top(tab)
    press_hand_in(tab, each(Press.all))
    expect counted_order(ann, id) == [3, 0, 1, 2]
    expect letters_as_drawn(tab) == "DABC" and tab.has_text(css(".hand-in"), "Handed in on")
    expect tab.has_text(css("body"), "Dropped paragraph D, 1 of 4")  // for a screen reader
  })
}

test "while a paragraph is picked up the screen says just that, and Escape puts it back" {
  set_time_limit(2m)
  play(() => {
    (_, ann, id, tab) = at_work()
    if each(false, true) { tab.click("Hand in") }
    before = tab.texts(css(".hand-in"))
    hold_d_on_top(tab)
    expect tab.texts(css(".hand-in")) == [how_to_put_d_down]
    tab.press("escape")
    expect letters_as_drawn(tab) == "ABCD" and tab.texts(css(".hand-in")) == before
    expect ann.send(Server.versions.mine(id)).order == [0, 1, 2, 3]
  })
}
