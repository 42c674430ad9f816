import calls { Edit }
import tasks
import test_tabs { becomes_true, css }
import server/scenarios { kill, start, wait }
import ../share/order { Order }
import ./classes
import ./exercises
import ./main { play }
import ./opening
import ./people
import ./results
import ./roles { Role }
import ./versions
import ./helpers/accounts { editor, invited, signed_in }
import ./helpers/classrooms { class_of, enroll, enrolled }
import ./helpers/lessons { opened, opened_in }

with scenarios

const too_late = "This exercise has been closed, so the order can't change any more."

test "the editor watches the class hand in, and is warned before closing early" with test_tabs {
  play(() => {
    (eve, ed, _) = (editor("eve"), enroll(editor("ed")), enroll(editor("idle")))
    id = opened(eve)
    (cy, bo, ann, _) = (enrolled("cy"), enrolled("bo"), enrolled("ann"), enrolled("di"))
    (gone, gone_id) = invited("gone")
    _ = enroll(gone)
    eve.send(Server.people.set_disabled(gone_id, true))
    tab = eve.open_tab("/exercises/{id}")
    expect tab.is_visible("0 of 4 handed in")

    bo.send(Server.versions.arrange(id, [4, 3, 2, 1, 0]))
    for trainee in [cy, ed, ann] { trainee.send(Server.versions.hand_in(id, [0, 1, 2, 3, 4])) }
    expect becomes_true(15s, () => tab.is_visible("3 of 5 handed in"))
    expect tab.texts(css(".stage-not_started .name")) == ["di"]
    expect tab.texts(css(".stage-arranging .name")) == ["bo"]
    expect tab.texts(css(".stage-handed_in .name")) == ["ann", "cy", "ed"]

    tab.click("Close and reveal")
    expect tab.has_text(css("dialog"), "2 people haven't handed in.")
    tab.click("Close it")
    expect eve.send(Server.exercises.get(id)).closed_at is not none
  })
}

test "an exercise's screen and its questions name its class, as that's called today"
    with test_tabs {
  set_time_limit(2m)
  play(() => {
    (eve, ann) = (editor("eve"), enrolled("ann"))
    id = opened(eve)
    tabs = [eve.open_tab("/exercises/{id}"), ann.open_tab("/exercises/{id}")]
    for tab in tabs {
      expect tab.texts(css("main > header hgroup > *")) == ["Monday", "Mill fire"]
    }

    other = eve.open_tab("/exercises/{opened_in(eve, eve.send(Server.classes.create("Thursday")))}")
    expect other.texts(css("main > header hgroup > *")) == ["Thursday", "Mill fire"]
    other.click("Close and reveal")
    expect other.is_visible("Close this exercise in Thursday?")
    for button in ["Cancel", "Take back to edit"] { other.click(button) }
    expect other.is_visible("Take this exercise back from Thursday?")

    eve.send(Server.desk.close(id))
    widest = "W".repeat(60)
    _ = eve.send(Server.classes.rename(class_of(eve), Edit.of("Monday", widest)))
    for tab in tabs {
      expect becomes_true(15s, () => tab.texts(css(".in-class")) == [widest])
      expect tab.is_visible("Answer key")
      tab.resize(390, 800)
      expect not tab.overflows_horizontally(css("html"))
    }
  })
}

test "the answers stay off the editor's screen until they ask" with test_tabs {
  play(() => {
    eve = editor("eve")
    tab = eve.open_tab("/exercises/{opened(eve)}")
    expect not tab.has_text(css("main"), "words") and not tab.has_text(css("main"), "Essential")
    tab.click("Show the answers")
    expect tab.texts(css(".cuts h3")) == ["Short: 7 words", "Medium: 12 words", "Long: 21 words"]
    expect tab.texts(css(".cut-short .printed p"))
      == ["Two workers died overnight.", "Roads are shut."]
  })
}

test "nobody else can close an exercise, or see its roll or its answers" {
  play(() => {
    id = opened(editor("eve"))
    for other in [enrolled("ann"), enroll(editor("ed")), enroll(signed_in("admin"))] {
      expect other.send(Server.desk.close(id)) fails e and e.kind is :forbidden
      expect other.send(Server.desk.roll(id)) fails e and e.kind is :forbidden
      expect other.send(Server.desk.answers(id)) fails e and e.kind is :forbidden
    }
  })
}

test "an editor who has been demoted can still close their exercise, and twice does no harm" {
  play(() => {
    (eve, eve_id) = invited("eve", :editor)
    id = opened(eve)
    signed_in("admin").send(Server.people.set_role(eve_id, :trainee))
    eve.send(Server.desk.close(id))
    first = eve.send(Server.exercises.get(id))
    wait(1h)
    eve.send(Server.desk.close(id))
    expect first.closed_at is not none and eve.send(Server.exercises.get(id)) == first
  })
}

test "an editor who has been demoted isn't offered a take-back that would be refused"
    with test_tabs {
  play(() => {
    (eve, eve_id) = invited("eve", :editor)
    id = opened(eve)
    signed_in("admin").send(Server.people.set_role(eve_id, :trainee))
    tab = eve.open_tab("/exercises/{id}")
    expect tab.is_visible("Close and reveal") and not tab.is_visible("Take back to edit")
  })
}

test "the desk offers a take-back exactly when the server would allow it" with test_tabs {
  play(() => {
    ((eve, eve_id), ann) = (invited("eve", :editor), enrolled("ann"))
    id = opened(eve)
    tab = eve.open_tab("/exercises/{id}")
    signed_in("admin").send(Server.people.set_role(eve_id, each(Role.all)))
    if each(false, true) {
      order: Order = [4, 3, 2, 1, 0]
      ann.send(each(Server.versions.arrange(id, order), Server.versions.hand_in(id, order)))
    }

    wait(5s)
    is_offered = tab.is_visible("Take back to edit")
    expect is_offered == (eve.post_call(Server.opening.take_back(id)).status() == 200)
  })
}

test "an exercise whose editor has left stays open, with its secrets hidden" {
  play(() => {
    ((eve, eve_id), ann) = (invited("eve", :editor), enrolled("ann"))
    (ed, admin) = (enroll(editor("ed")), enroll(signed_in("admin")))
    id = opened(eve)
    admin.send(Server.people.set_disabled(eve_id, true))
    expect eve.post_call(Server.desk.close(id)).status() == 401
    ann.send(Server.versions.hand_in(id, [4, 3, 2, 1, 0]))
    for other in [ann, ed, admin] {
      expect other.send(Server.desk.close(id)) fails e and e.kind is :forbidden
      expect other.send(Server.desk.answers(id)) fails e and e.kind is :forbidden
      expect other.send(Server.results.get(id)) is none
      expect other.send(Server.exercises.get(id)).closed_at is none
    }
  })
}

test "no order changes after the close" {
  play(() => {
    (eve, ann, bo) = (editor("eve"), enrolled("ann"), enrolled("bo"))
    id = opened(eve)
    ann.send(Server.versions.hand_in(id, [0, 1, 2, 3, 4]))
    eve.send(Server.desk.close(id))
    for trainee in [ann, bo] {
      expect trainee.send(Server.versions.arrange(id, [4, 3, 2, 1, 0])) fails e
        and e.message == too_late
      expect trainee.send(Server.versions.hand_in(id, [4, 3, 2, 1, 0])) fails e
        and e.message == too_late
    }
  })
}

test "a close and its versions survive crashes and disk failures" {
  play(() => {
    (eve, ann) = (editor("eve"), enrolled("ann"))
    id = opened(eve)
    ann.send(Server.versions.hand_in(id, [4, 3, 2, 1, 0]))
    reply = simulate(() => eve.post_call(Server.desk.close(id)))

    // A crash can leave no reply at all. If there was a 200, it has to hold without a second try.
    if reply.end is not :status(200) { eve.send(Server.desk.close(id)) }

    kill()
    start([])
    expect ann.send(Server.versions.hand_in(id, [0, 1, 2, 3, 4])) fails e and e.message == too_late
    expect ann.send(Server.results.get(id)) is some(revealed)
      and revealed.versions.size == 1
      and revealed.versions[0].order == [4, 3, 2, 1, 0]
  })
}

test "a trainee whose hand-in is overtaken by the close is told so" with test_tabs {
  play(() => {
    (eve, ann) = (editor("eve"), enrolled("ann"))
    id = opened(eve)
    tab = ann.open_tab("/exercises/{id}")
    tab.set_network(:late_request(2s))
    tab.click("Hand in")
    eve.send(Server.desk.close(id))
    expect becomes_true(10s, () => tab.has_text(css("body"), too_late))
    expect ann.send(Server.versions.mine(id)).handed_in is none
  })
}

test "when hand-ins race the close, exactly those that were accepted count" {
  play(() => {
    eve = editor("eve")
    id = opened(eve)
    trainees = ["ann", "bo", "cy", "di"].map(name => enrolled(name))
    simulate(only: [], () => {
      replies = tasks.map_index(trainees.size + 1, i => match trainees.get(i) {
        some(trainee) => trainee.post_call(Server.versions.hand_in(id, [4, 3, 2, 1, 0]))
        none => eve.post_call(Server.desk.close(id))
      })

      closed_at = eve.send(Server.exercises.get(id)).closed_at else panic("it wasn't closed")
      for i, trainee in trainees {
        match trainee.send(Server.versions.mine(id)).handed_in {
          some(version) => expect replies[i].status() == 200 and version.at <= closed_at
          none => expect replies[i].contains(too_late)
        }
      }
    })
  })
}
