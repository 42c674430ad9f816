// A paragraph that has been picked up, and not yet put down.
import random
import test_tabs { BrowserTab, css }
import server/scenarios { TestClient, wait }
import ../share/passage { letter }
import ./desk
import ./main { play }
import ./sample { ferry_story }
import ./versions
import ./helpers/accounts { editor }
import ./helpers/classrooms { enrolled }
import ./helpers/lessons { counted_order, letters_of, opened }
import ./helpers/screens { at_work, letters_as_drawn, messages_on, move_up, not_saved }

with scenarios, test_tabs

fn hold_d_on_top(tab: BrowserTab) {
  if each(false, true) {
    tab.click("Move paragraph D")
  } else {
    tab.press_in("Move paragraph D", "space")
  }

  for _ in 0..3 { tab.press("up") }
  expect letters_as_drawn(tab) == "DABC"
}

const how_to_put_d_down = "Paragraph D is picked up. To put it down, press Space or click where it should go. Escape puts it back."

type Press = click | tap | tab_and_enter

fn press_hand_in(tab: BrowserTab, how: Press) {
  button = css("aside .primary")
  match how {
    :click => tab.click(button)
    :tap => tab.tap(button)
    :tab_and_enter => {
      for _ in 0..12 {
        if not tab.is_focused(button) { tab.press("tab") }
      }

      tab.press_in(button, "enter")
    }
  }
}

test "handing in while a paragraph is picked up takes the order that's drawn" {
  set_time_limit(2m)
  play(() => {
    (_, ann, id, tab) = at_work()
    hold_d_on_top(tab)
    press_hand_in(tab, each(Press.all))
    expect counted_order(ann, id) == [3, 0, 1, 2]
    expect letters_as_drawn(tab) == "DABC" and tab.has_text(css(".hand-in"), "Handed in on")
    expect tab.has_text(css("body"), "Dropped paragraph D, 1 of 4")  // for a screen reader
  })
}

test "while a paragraph is picked up the screen says just that, and Escape puts it back" {
  set_time_limit(2m)
  play(() => {
    (_, ann, id, tab) = at_work()
    if each(false, true) { tab.click("Hand in") }
    before = tab.texts(css(".hand-in"))
    hold_d_on_top(tab)
    expect tab.texts(css(".hand-in")) == [how_to_put_d_down]
    tab.press("escape")
    expect letters_as_drawn(tab) == "ABCD" and tab.texts(css(".hand-in")) == before
    expect ann.send(Server.versions.mine(id)).order == [0, 1, 2, 3]
  })
}

test "a failed hand-in and unsaved moves are still told while a paragraph is picked up" {
  set_time_limit(2m)
  play(() => {
    (_, _, _, tab) = at_work()
    tab.set_network(:offline)
    move_up(tab, "B")
    tab.click("Hand in")
    wait(45s)
    tab.press_in("Move paragraph D", "space")
    expect messages_on(tab) == ["Your story wasn't handed in.", not_saved, how_to_put_d_down]
    tab.press("escape")
    expect messages_on(tab) == ["Your story wasn't handed in.", not_saved]
  })
}

test "a paragraph that's still held at the close isn't a move, so there's no private reveal" {
  set_time_limit(2m)
  play(() => {
    (eve, _, id, tab) = at_work()
    tab.press_in("Move paragraph D", "space")
    tab.press("up")
    expect letters_as_drawn(tab) == "ABDC"
    eve.send(Server.desk.close(id))
    wait(1m)
    expect tab.texts(css(".results")) == ["You didn't hand in a version of this story."]
  })
}

test "on a phone, how to put a paragraph down is in view at the top of a long story" {
  play(() => {
    (id, ann) = (opened(editor("eve"), ferry_story()), enrolled("ann"))
    tab = ann.open_tab("/exercises/{id}")
    tab.resize(390, 700)
    tab.tap("Move paragraph A")
    hint = tab.bounding_box(css(".held"))
    expect 0.0 <= hint.y and hint.y + hint.height <= 700.0
    tab.hover(css(".held"))  // This fails if it's covered.
  })
}

type Step =
  | handle_by_key(Text)
  | handle_by_click(Text)
  | key(Text)
  | click_paragraph(Text)
  | click_elsewhere
  | drag_to_top(Text)
  | move_on_phone
  | hand_in(Press)

// Runs of steps, each of which begins by taking hold of a paragraph and moving it.
fn drawn_steps(seed: Int) -> List<Step> {
  var steps = List<Step>(), dice = random.new(seed)
  for _ in 0..8 {
    (one, other) = (letter(dice.below(4)), letter(dice.below(4)))
    steps.push(if dice.below(2) == 0 { :handle_by_key(one) } else { :handle_by_click(one) })
    steps += List.filled(1 + dice.below(3), :key(if dice.below(2) == 0 { "up" } else { "down" }))

    var next: List<Step> = [
      :key("space"), :key("escape"), :key("tab"), :key("shift+tab"), :click_paragraph(other),
      :click_elsewhere, :drag_to_top(other), :move_on_phone,
    ]
    next += Press.all.map(it => Step.hand_in(it))
    dice.shuffle(edit next)
    steps += next[..2]
  }

  steps
}

test "however she moves things, what's called saved or is handed in is what's drawn" {
  set_time_limit(5m)
  steps = drawn_steps(each(0..8))
  play(() => {
    (_, ann, id, tab) = at_work()
    for step in steps {
      seen = letters_as_drawn(tab)
      match step {
        :handle_by_key(label) => tab.press_in("Move paragraph {label}", "space")
        :handle_by_click(label) => tab.click("Move paragraph {label}")
        :key(name) => {
          if tab.count(css(".workbench li :focus")) == 1 { tab.press(name) }
        }
        :click_paragraph(label) => tab.click(css(".slip .tag", text: label))
        :click_elsewhere => tab.click(css("h1"))
        :drag_to_top(label) => {
          tab.hover(css(".slip .tag", text: label))
          tab.pointer_down()
          tab.point_at(css(".workbench ul"), 60.0, 0.0)
          expect_truth_about_holding(tab, ann, id)
          tab.pointer_up()
        }
        :move_on_phone => ann.send(Server.versions.arrange(id, [3, 2, 1, 0]))
        :hand_in(how) => {
          if tab.count(css("aside .primary")) == 1 { press_hand_in(tab, how) }
          expect counted_order(ann, id).map(it => letters_of(it)) == seen
        }
      }

      // A change has to reach the screen, and a press mustn't be taken for half of a double click.
      if step is :move_on_phone | :hand_in(_) { wait(1s) }
      expect_truth_about_holding(tab, ann, id)
    }
  })
}

// What's drawn may only differ from what's saved while the screen says that something is held.
fn expect_truth_about_holding(tab: BrowserTab, ann: TestClient, id: Str) {
  (said, drawn) = (tab.texts(css(".hand-in")).join(""), letters_as_drawn(tab))
  work = ann.send(Server.versions.mine(id))
  if letters_of(work.order) != drawn { expect said.contains("put it down") }
  if said.contains("are saved") { expect letters_of(work.order) == drawn }
  if said.contains("Handed in on") {
    expect work.handed_in.map(it => letters_of(it.order)) == drawn
  }
}
