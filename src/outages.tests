// A trainee's moves and hand-ins while the server is out of reach.
import test_tabs { BrowserTab, becomes_true, css }
import server/scenarios { TestClient, wait }
import ./classes { enrolled }
import ./desk
import ./drafts { editor }
import ./main { play }
import ./opening { opened }
import ./results { two_essentials }
import ./versions { counted_order, letters_on, move_up }

with scenarios, test_tabs

pub const saved = "Your moves are saved, but they only count once you hand in."
pub const not_saved = "Your moves aren't saved yet."

// Returns Eve, Ann, an exercise of four paragraphs, and Ann's tab on it.
pub fn at_work() -> (TestClient, TestClient, Text, BrowserTab) {
  (eve, ann) = (editor("eve"), enrolled("ann"))
  id = opened(eve, two_essentials)
  tab = ann.open_tab("/exercises/{id}")
  (eve, ann, id, tab)
}

fn move_each_up(tab: BrowserTab, labels: Str) {
  for label in labels.chars { move_up(tab, "{label}") }
}

test "moves that are made offline stay on the screen, and are saved when the connection returns" {
  play(() => {
    (eve, ann, id, tab) = at_work()
    tab.set_network(:offline)
    move_each_up(tab, "CCDDD")
    for time in [5s, 10m] {
      wait(time)
      expect letters_on(tab) == "DCAB" and tab.texts(css(".hand-in")) == [not_saved]
    }

    tab.set_network(:ok)
    expect becomes_true(1m, () => tab.texts(css(".hand-in")) == [saved])
    expect letters_on(ann.open_tab("/exercises/{id}", browser: "phone")) == "DCAB"
    expect eve.open_tab("/exercises/{id}").texts(css(".stage-arranging .name")) == ["ann"]
  })
}

test "a hand-in that fails keeps its order, and waits for another press" {
  play(() => {
    (eve, ann, id, tab) = at_work()
    tab.set_network(:offline)
    move_each_up(tab, "CCDDD")
    tab.click("Hand in")
    wait(45s)
    expect letters_on(tab) == "DCAB" and tab.has_text(css("body"), "Your story wasn't handed in.")

    tab.set_network(:ok)
    wait(1m)
    expect counted_order(ann, id) is none
    expect tab.has_text(css("body"), "Your story wasn't handed in.")
    tab.click("Hand in")
    expect not tab.has_text(css("body"), "Your story wasn't handed in.")
    eve.send(Server.desk.close(id))
    expect eve.send(Server.results.get(id))?.versions.map(it => it.order) == [[3, 2, 0, 1]]
  })
}

test "moves that miss the close aren't saved, and the reveal has what was handed in" {
  play(() => {
    (eve, ann, id, tab) = at_work()
    move_up(tab, "B")
    tab.click("Hand in")
    tab.set_network(:offline)
    move_each_up(tab, "ACCDDD")
    wait(2m)
    expect letters_on(tab) == "DCAB" and tab.has_text(css(".hand-in"), not_saved)
    eve.send(Server.desk.close(id))

    tab.set_network(:ok)
    expect becomes_true(1m, () => tab.is_visible("What the reader got"))
    wait(1m)
    expect tab.texts(css(".cut-long .tag")).join("") == "BACD"
    expect ann.send(Server.versions.mine(id)).order == [1, 0, 2, 3]
    expect counted_order(ann, id) == [1, 0, 2, 3]
  })
}
