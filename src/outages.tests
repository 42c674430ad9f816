// A trainee's moves and hand-ins while the server is out of reach.
import test_server { NetworkMode, every_time }
import test_tabs { BrowserTab, becomes_true, css }
import server/scenarios { TestClient, wait }
import ./classes
import ./desk
import ./main { play }
import ./results
import ./versions
import ./helpers/accounts { id_of, sign_in_by_form, signed_in }
import ./helpers/classrooms { class_of, code_of }
import ./helpers/lessons { counted_order, letters_of }
import ./helpers/screens { at_work, letters_on, messages_on, move_up, not_saved }
import ./helpers/shuffling { shuffled_steps }

with scenarios, test_tabs

const saved = "Your moves are saved, but they only count once you hand in."
const moved_since = "You've moved things since you handed in. The earlier order still counts."

fn move_each_up(tab: BrowserTab, labels: Str) {
  for label in labels.chars { move_up(tab, "{label}") }
}

test "moves that are made offline stay on the screen, and are saved when the connection returns" {
  play(() => {
    (eve, ann, id, tab) = at_work()
    tab.set_network(:offline)
    move_each_up(tab, "CCDDD")
    for time in [5s, 10m] {
      wait(time)
      expect letters_on(tab) == "DCAB" and tab.texts(css(".hand-in")) == [not_saved]
    }

    tab.set_network(:ok)
    expect becomes_true(1m, () => tab.texts(css(".hand-in")) == [saved])
    expect letters_on(ann.open_tab("/exercises/{id}", browser: "phone")) == "DCAB"
    expect eve.open_tab("/exercises/{id}").texts(css(".stage-arranging .name")) == ["ann"]
  })
}

test "a hand-in that fails keeps its order, and waits for another press" {
  play(() => {
    (eve, ann, id, tab) = at_work()

    // In the second, the device can't tell that its line is dead.
    (mode, only) =
      each((NetworkMode.offline, ""), (NetworkMode.lost_request(every_time), "/_calls/"))
    tab.set_network(mode, only: only)
    move_each_up(tab, "CCDDD")
    tab.click("Hand in")
    wait(45s)
    expect letters_on(tab) == "DCAB" and tab.has_text(css("body"), "Your story wasn't handed in.")

    tab.set_network(:ok)
    wait(1m)
    expect counted_order(ann, id) is none
    expect tab.has_text(css("body"), "Your story wasn't handed in.")
    tab.click("Hand in")
    expect not tab.has_text(css("body"), "Your story wasn't handed in.")
    eve.send(Server.desk.close(id))
    expect eve.send(Server.results.get(id))?.versions.map(it => it.order) == [[3, 2, 0, 1]]
  })
}

test "while a later hand-in may have arrived, the earlier one isn't said to count" {
  play(() => {
    (_, ann, id, tab) = at_work()
    tab.click("Hand in")
    move_up(tab, "B")
    tab.set_network(:lost_reply(every_time), only: "/_calls/")
    tab.click("Hand in again")
    move_up(tab, "A")
    for _ in 0..10 {
      expect letters_on(tab) == "ABCD" and not tab.has_text(css(".hand-in"), "Handed in on")
      wait(9s)
    }

    expect counted_order(ann, id) == [1, 0, 2, 3]
    expect tab.has_text(css(".hand-in"), "Your last hand-in may not have arrived.")
    tab.set_network(:ok)
    wait(1m)
    expect letters_on(tab) == "ABCD" and tab.texts(css(".hand-in")) == [moved_since]
  })
}

test "a hand-in that's slow but arrives raises no doubt, even for a moment" {
  play(() => {
    (_, _, _, tab) = at_work()
    move_up(tab, "B")
    tab.set_network(each(:ok, :late_reply(5s), :lost_reply(1), :lost_request(2)))
    always(
      () => letters_on(tab) == "BACD"
        and tab.count(css(".hand-in .warning, .hand-in .danger")) == 0,
      () => {
        tab.click("Hand in")
        wait(40s)
      },
    )

    expect tab.has_text(css(".hand-in"), "Handed in on")
  })
}

test "moves that are made as her session ends are saved once she has signed in again" {
  play(() => {
    (_, ann, id, tab) = at_work()
    tab.set_network(:offline)
    move_up(tab, "B")
    expect ann.post("/_calls/sign_out", "").status() == 204
    tab.set_network(:ok)
    expect becomes_true(1m, () => tab.is_visible("Your session has ended."))
    sign_in_by_form(tab, "ann", "a-password")
    expect becomes_true(10s, () => tab.texts(css(".hand-in")) == [saved])
    expect signed_in("ann").send(Server.versions.mine(id)).order == [1, 0, 2, 3]
  })
}

test "once her moves are saved, the screen follows her other devices again" {
  play(() => {
    (_, ann, id, tab) = at_work()
    move_up(tab, "B")
    ann.send(Server.versions.arrange(id, [3, 2, 1, 0]))
    wait(1m)
    expect letters_on(tab) == "DCBA" and tab.texts(css(".hand-in")) == [saved]
  })
}

test "moves that miss the close aren't saved, and the reveal has what was handed in" {
  play(() => {
    (eve, ann, id, tab) = at_work()
    move_up(tab, "B")
    tab.click("Hand in")
    tab.set_network(:offline)
    move_each_up(tab, "ACCDDD")
    wait(2m)
    expect letters_on(tab) == "DCAB" and tab.has_text(css(".hand-in"), not_saved)
    eve.send(Server.desk.close(id))

    tab.set_network(:ok)
    expect becomes_true(1m, () => tab.is_visible("What the reader got"))
    wait(1m)
    expect tab.texts(css(".cut-long .tag")).join("") == "BACD"
    expect ann.send(Server.versions.mine(id)).order == [1, 0, 2, 3]
    expect counted_order(ann, id) == [1, 0, 2, 3]
  })
}

test "an undo that's made offline is called unsaved, though it's the order that was handed in" {
  play(() => {
    (_, _, _, tab) = at_work()
    tab.click("Hand in")
    [handed_in] = messages_on(tab) else panic("there's one message")
    expect handed_in.starts_with("Handed in on")
    tab.set_network(:offline)
    move_up(tab, "B")
    expect letters_on(tab) == "BACD" and messages_on(tab) == [not_saved, moved_since]

    tab.click("Undo my changes")
    wait(40s)
    expect letters_on(tab) == "ABCD" and messages_on(tab) == [not_saved, handed_in]
    expect tab.count(css("aside button")) == 0

    tab.set_network(:ok)
    wait(1m)
    expect messages_on(tab) == [handed_in] and tab.count(css("aside button")) == 0
  })
}

test "moves that miss her removal aren't saved, and she rejoins to the order that was" {
  play(() => {
    (eve, ann, id, tab) = at_work()
    move_up(tab, "B")
    expect messages_on(tab) == [saved]
    tab.set_network(:offline)
    move_up(tab, "D")
    expect letters_on(tab) == "BADC"
    eve.send(Server.classes.remove(class_of(eve), id_of(eve, "ann")))

    tab.set_network(:ok)
    wait(1m)
    expect tab.texts(css("h1")) == ["There's no such exercise. Its editor may have taken it back."]
    tab.click("Go to the exercises")
    tab.type("Class code", code_of(eve, class_of(eve)))
    for target in ["Join class", "Mill fire"] { tab.click(target) }
    wait(1m)
    expect letters_on(tab) == "BACD" and ann.send(Server.versions.mine(id)).order == [1, 0, 2, 3]
  })
}

type Step =
  | move_up(position: Size)
  | hand_in
  | undo
  | network(NetworkMode, only: Text)
  | wait(Duration)

const every_step: List<Step> = [
  :move_up(1),
  :move_up(1),
  :move_up(2),
  :move_up(3),
  :hand_in,
  :hand_in,
  :undo,
  :network(:ok, ""),
  :network(:offline, ""),
  :network(:late_request(20s), ""),
  :network(:lost_reply(every_time), ""),
  :network(:lost_reply(every_time), "/_calls/"),
  :network(:lost_request(every_time), "/_calls/"),
  :wait(3s),
  :wait(20s),
  :wait(50s),
]

// Whatever the screen says about the order on it has to be so on the server.
fn expect_truth_about_saving(tab: BrowserTab, shown: Str, ann: TestClient, id: Str) {
  (said, work) = (tab.texts(css(".hand-in")).join(""), ann.send(Server.versions.mine(id)))
  counted = work.handed_in.map(it => letters_of(it.order))
  if said.contains("are saved") { expect letters_of(work.order) == shown }
  if letters_of(work.order) != shown { expect said.contains(not_saved) }
  if said.contains("Handed in on") { expect counted == shown }
}

test "whatever the network does, her order stays, and the screen tells the truth about it" {
  set_time_limit(5m)
  steps = shuffled_steps(every_step, 2, each(0..12))
  play(() => {
    (_, ann, id, tab) = at_work()
    var chosen = "ABCD"

    // What may count: the orders that she has pressed for, unless she was told that it failed.
    var may_count: List<Text?> = [none]
    for step in steps {
      match step {
        :move_up(position) => {
          move_up(tab, chosen[position..position + 1])
          var moved = chosen.into_bytes()
          moved.swap(position - 1, position)
          chosen = moved.utf8_lossy()
        }
        :hand_in => {
          if tab.count(css("aside .primary:not([aria-busy])")) == 0 { continue }
          tab.click(css("aside .primary"))
          may_count.push(chosen)
        }
        :undo => {
          if not tab.is_visible("Undo my changes") { continue }
          tab.click("Undo my changes")
          chosen = letters_on(tab)
          expect may_count.has(chosen)
        }
        :network(mode, only) => tab.set_network(mode, only: only, optional: true)
        :wait(time) => wait(time)
      }

      expect letters_on(tab) == chosen
      expect_truth_about_saving(tab, chosen, ann, id)
      expect may_count.has(counted_order(ann, id).map(it => letters_of(it)))
      if tab.has_text(css(".hand-in"), "wasn't handed in") {
        may_count = [counted_order(ann, id).map(it => letters_of(it))]
      }
    }

    tab.set_network(:ok)
    wait(1m)
    expect letters_on(tab) == chosen
      and letters_of(ann.send(Server.versions.mine(id)).order) == chosen
    expect not tab.has_text(css(".hand-in"), not_saved)
    expect may_count.has(counted_order(ann, id).map(it => letters_of(it)))
  })
}
