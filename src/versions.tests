import test_tabs { css }
import server/scenarios { kill, start, wait }
import ./main { play }
import ./helpers/accounts { editor }
import ./helpers/classrooms { enroll, enrolled }
import ./helpers/lessons { counted_order, opened, order_of }
import ./helpers/screens { letters_on, move_up }

with scenarios

test "a trainee's moves are saved, and are there on another device" with test_tabs {
  play(() => {
    (id, ann) = (opened(editor("eve")), enrolled("ann"))
    tab = ann.open_tab("/exercises/{id}")
    expect letters_on(tab) == "ABCDE"
    move_up(tab, "C")
    move_up(tab, "E")
    expect letters_on(tab) == "ACBED"
    expect letters_on(ann.open_tab("/exercises/{id}", browser: "phone")) == "ACBED"
    expect letters_on(enrolled("bo").open_tab("/exercises/{id}")) == "ABCDE"
  })
}

test "each paragraph shows its length, and the story's length down to it" with test_tabs {
  play(() => {
    (id, ann) = (opened(editor("eve")), enrolled("ann"))
    ann.send(Server.versions.arrange(id, order_of(ann, id, "Ducks Two Built Roads Police")))
    tab = ann.open_tab("/exercises/{id}")
    expect tab.texts(css(".slip p"))[..2] == ["Ducks fled.", "Two workers died overnight."]
    expect tab.texts(css(".words")) == [2, 4, 8, 3, 6].map(count => "{count} words")
    expect tab.texts(css(".running-total")) == [2, 6, 14, 17, 23].map(count => "{count} so far")
  })
}

test "quick moves on a bad connection end in the order that was shown" with test_tabs {
  play(() => {
    (id, ann) = (opened(editor("eve")), enrolled("ann"))
    tab = ann.open_tab("/exercises/{id}")
    tab.set_network(each(:late_request(5s), :lost_request(1), :lost_reply(1), :repeat(5s)))
    move_up(tab, "C")
    tab.set_network(:ok)
    move_up(tab, "C")
    expect letters_on(tab) == "CABDE"
    wait(45s)
    expect letters_on(tab) == "CABDE"
      and ann.send(Server.versions.mine(id)).order == [2, 0, 1, 3, 4]
  })
}

test "a paragraph can be dragged with the mouse" with test_tabs {
  play(() => {
    (id, ann) = (opened(editor("eve")), enrolled("ann"))
    tab = ann.open_tab("/exercises/{id}")
    tab.hover(css(".slip .tag", text: "D"))
    tab.pointer_down()
    tab.point_at(css(".slip .tag", text: "A"), 5.0, 0.0)
    tab.pointer_up()
    expect letters_on(tab) == "DABCE"
      and ann.send(Server.versions.mine(id)).order == [3, 0, 1, 2, 4]
  })
}

test "an order that drops, repeats or invents a paragraph is refused" {
  play(() => {
    (id, ann) = (opened(editor("eve")), enrolled("ann"))
    bad_orders: List<Order> = [
      [],
      [0, 1, 2, 3],
      [0, 0, 1, 2, 3],
      [0, 1, 2, 3, 5],
      [0, 1, 2, 3, 4, 4],
    ]
    for order in bad_orders {
      expect ann.send(
        each(Server.versions.arrange(id, order), Server.versions.hand_in(id, order))
      ) fails e and e.message == "A version has to have each paragraph exactly once."
    }
  })
}

test "an editor can take part in a colleague's exercise, but not in their own" {
  play(() => {
    eve = editor("eve")
    (id, order) = (opened(eve), as_dealt(5))
    working = each(Server.versions.arrange(id, order), Server.versions.hand_in(id, order))
    enroll(editor("ed")).send(working)
    expect eve.send(working) fails e and e.kind is :forbidden
  })
}

test "what was handed in counts until the trainee hands in again" with test_tabs {
  play(() => {
    (id, ann) = (opened(editor("eve")), enrolled("ann"))
    tab = ann.open_tab("/exercises/{id}")
    move_up(tab, "B")
    expect counted_order(ann, id) is none
    tab.click("Hand in")
    expect tab.has_text(css(".hand-in"), "Handed in") and counted_order(ann, id) == [1, 0, 2, 3, 4]

    move_up(tab, "E")
    expect tab.has_text(css(".hand-in"), "The earlier order still counts.")
    expect counted_order(ann, id) == [1, 0, 2, 3, 4]
    tab.click("Undo my changes")
    expect letters_on(tab) == "BACDE" and not tab.is_visible("Hand in again")

    move_up(tab, "D")
    tab.click("Hand in again")
    expect counted_order(ann, id) == [1, 0, 3, 2, 4]
  })
}

test "handing in takes the order on the screen, even if its moves are still on their way"
    with test_tabs {
  play(() => {
    (id, ann) = (opened(editor("eve")), enrolled("ann"))
    tab = ann.open_tab("/exercises/{id}")
    tab.set_network(each(:late_request(5s), :lost_request(1), :lost_reply(1)))
    move_up(tab, "C")
    tab.set_network(:ok)
    move_up(tab, "C")
    tab.click("Hand in")
    wait(45s)
    expect counted_order(ann, id) == [2, 0, 1, 3, 4]
    expect letters_on(tab) == "CABDE" and tab.has_text(css(".hand-in"), "Handed in on")
  })
}

test "a trainee who is offline is never told that they've handed in" with test_tabs {
  play(() => {
    (id, ann) = (opened(editor("eve")), enrolled("ann"))
    tab = ann.open_tab("/exercises/{id}")
    tab.set_network(:offline)
    tab.click("Hand in")
    wait(1m)
    expect tab.has_text(css("body"), "The server can't be reached")
    expect not tab.has_text(css(".hand-in"), "Handed in") and counted_order(ann, id) is none
  })
}

test "the list tells each person how far they've got" with test_tabs {
  play(() => {
    (eve, ann) = (editor("eve"), enrolled("ann"))
    (_, started, done, changed) = (opened(eve), opened(eve), opened(eve), opened(eve))
    for id in [copy done, copy changed] { ann.send(Server.versions.hand_in(id, [0, 1, 2, 3, 4])) }
    for id in [started, changed] { ann.send(Server.versions.arrange(id, [4, 3, 2, 1, 0])) }
    enrolled("bo").send(Server.versions.hand_in(done, [0, 1, 2, 3, 4]))

    expect ann.open_tab("/").texts(css(".open .badge"))
      == ["Changed since you handed in", "Handed in", "Not handed in yet", "Not started"]
    expect eve.open_tab("/").texts(css(".open .badge"))
      == [1, 2, 0, 0].map(count => "Yours · {count} handed in")
  })
}

test "a version outlasts a crash, and a repeat of an old request doesn't replace it" {
  play(() => {
    (id, ann) = (opened(editor("eve")), enrolled("ann"))
    first_try = ann.with_header("idempotency-key", "first")
    first_try.send(Server.versions.hand_in(id, [0, 1, 2, 3, 4]))
    ann.send(Server.versions.hand_in(id, [4, 3, 2, 1, 0]))
    kill()
    start([])
    first_try.send(Server.versions.hand_in(id, [0, 1, 2, 3, 4]))
    expect counted_order(ann, id) == [4, 3, 2, 1, 0]
  })
}
