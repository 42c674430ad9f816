import test_tabs { BrowserTab, css }
import server/scenarios { TestClient, wait }
import ./account { joined }
import ./drafts { editor }
import ./exercises
import ./main { play }
import ./opening { opened }

with scenarios

// The order whose paragraphs begin with these words, wherever the shuffle has put them.
pub fn order_of(reader: TestClient, id: Str, first_words: Str) -> Order {
  passages = reader.send(Server.exercises.get(id)).passages
  first_words.split_text(" ").list().map(word => {
    passages.find_where(it => it.text.starts_with(word)) else panic("no paragraph begins so")
  })
}

pub fn letters_on(tab: BrowserTab) -> Text { tab.texts(css(".slip .tag")).join("") }

// Moves a paragraph up by one place, with the keys.
pub fn move_up(tab: BrowserTab, label: Str) {
  tab.press_in("Move paragraph {label}", "space")
  tab.press("up")
  tab.press("space")
}

test "a trainee's moves are saved, and are there on another device" with test_tabs {
  play(() => {
    (id, ann) = (opened(editor("eve")), joined("ann"))
    tab = ann.open_tab("/exercises/{id}")
    expect letters_on(tab) == "ABCDE"
    move_up(tab, "C")
    move_up(tab, "E")
    expect letters_on(tab) == "ACBED"
    expect letters_on(ann.open_tab("/exercises/{id}", browser: "phone")) == "ACBED"
    expect letters_on(joined("bo").open_tab("/exercises/{id}")) == "ABCDE"
  })
}

test "each paragraph shows its length, and the story's length down to it" with test_tabs {
  play(() => {
    (id, ann) = (opened(editor("eve")), joined("ann"))
    ann.send(Server.versions.arrange(id, order_of(ann, id, "Ducks Two Built Roads Police")))
    tab = ann.open_tab("/exercises/{id}")
    expect tab.texts(css(".slip p"))[..2] == ["Ducks fled.", "Two workers died overnight."]
    expect tab.texts(css(".words")) == [2, 4, 8, 3, 6].map(count => "{count} words")
    expect tab.texts(css(".running-total")) == [2, 6, 14, 17, 23].map(count => "{count} so far")
  })
}

test "quick moves on a bad connection end in the order that was shown" with test_tabs {
  play(() => {
    (id, ann) = (opened(editor("eve")), joined("ann"))
    tab = ann.open_tab("/exercises/{id}")
    tab.set_network(each(:late_request(5s), :lost_request(1), :lost_reply(1), :repeat(5s)))
    move_up(tab, "C")
    tab.set_network(:ok)
    move_up(tab, "C")
    expect letters_on(tab) == "CABDE"
    wait(45s)
    expect letters_on(tab) == "CABDE"
      and ann.send(Server.versions.mine(id)).order == [2, 0, 1, 3, 4]
  })
}

test "an order that drops, repeats or invents a paragraph is refused" {
  play(() => {
    (id, ann) = (opened(editor("eve")), joined("ann"))
    bad_orders: List<Order> = [
      [],
      [0, 1, 2, 3],
      [0, 0, 1, 2, 3],
      [0, 1, 2, 3, 5],
      [0, 1, 2, 3, 4, 4],
    ]
    for order in bad_orders {
      expect ann.send(Server.versions.arrange(id, order)) fails e
        and e.message == "A version has to have each paragraph exactly once."
    }
  })
}

test "an editor can take part in a colleague's exercise, but not in their own" {
  play(() => {
    eve = editor("eve")
    arranging = Server.versions.arrange(opened(eve), [4, 3, 2, 1, 0])
    editor("ed").send(arranging)
    expect eve.send(arranging) fails e and e.kind is :forbidden
  })
}
