import test_tabs { css }
import server/scenarios { move_clock }
import ../share/entries { Headline }
import ../share/exercise_draft { ExerciseDraft }
import ./classes
import ./desk
import ./main { play }
import ./people
import ./versions
import ./helpers/accounts { editor, id_of, joined, rename, signed_in }
import ./helpers/classrooms { class_of, enroll, enrolled, join_class, joined_as }
import ./helpers/lessons { hand_in_as, opened, opened_in }
import ./helpers/old_data { upgrade_from }
import ./helpers/screens { class_tab, marks_tab, rows_on }
import ./helpers/stories { news_first, roads_first, two_essentials, with_limits }

with scenarios, test_tabs

fn titled(headline: Headline) -> ExerciseDraft { ExerciseDraft { ..two_essentials, headline } }

test "the marks have each member's scores and total, in the order of closing" {
  set_time_limit(2m)
  play(() => {
    (eve, di, bo, ann) = (editor("eve"), enrolled("di"), joined_as("bo", "Bo"), enrolled("ann"))
    x = opened(eve, with_limits(titled("X"), (3, 7, 16)))

    (y, z) = (opened(eve, titled("Y")), opened(eve, titled("Z")))
    hand_in_as(ann, y, news_first)
    hand_in_as(bo, y, roads_first)
    hand_in_as(ann, x, roads_first)
    bo.send(Server.versions.arrange(x, [1, 0, 2, 3]))
    for member in [copy ann, bo, di] { hand_in_as(member, z, news_first) }

    thursday = eve.send(Server.classes.create("Thursday"))
    for member in [copy ann, joined("cy")] { join_class(member, eve, thursday) }
    elsewhere = opened_in(eve, thursday, titled("Elsewhere"))
    hand_in_as(ann, elsewhere, news_first)
    for id in [y, x, elsewhere] { eve.send(Server.desk.close(id)) }

    tab = marks_tab(eve)
    expect tab.texts(css("th.exercise")) == ["Y Benchmark 28", "X Benchmark 19"]
    expect rows_on(tab) == ["ann 28 25 53 of 47", "Bo 20 – 20 of 28", "di – – –"]
    tab.click("25")
    expect tab.is_visible("← X") and tab.is_visible("ann's version")
    expect tab.texts(css(".score .figure")) == ["25"]
  })
}

test "the list, the reveal, the class's tab and the marks agree on the benchmark's score" {
  set_time_limit(2m)
  play(() => {
    (eve, ann, bo) = (editor("eve"), joined_as("ann", "Ann"), joined_as("bo", "Bo"))
    id = opened(eve, with_limits(two_essentials, (3, 7, 16)))
    hand_in_as(ann, id, roads_first)
    hand_in_as(bo, id, news_first)
    eve.send(Server.desk.close(id))

    anns = ann.open_tab("/")
    expect anns.texts(css(".closed .badge")) == ["You scored 25 · benchmark 19"]
    anns.click("Mill fire")
    expect anns.texts(css(".comparison")) == ["6 above the benchmark of 19."]
    expect bo.open_tab("/exercises/{id}").texts(css(".comparison")) == ["Level with the benchmark."]
    expect class_tab(eve, id).texts(css(".stats > div"))
      == ["Handed in 2", "Average score 22.0", "Benchmark 19", "Reached the benchmark 2"]

    tab = marks_tab(eve)
    expect tab.texts(css("th.exercise")) == ["Mill fire Benchmark 19"]
    expect rows_on(tab) == ["Ann 25 25 of 19", "Bo 19 19 of 19"]
  })
}

test "the columns keep the order of closing, even if the clock is set back" {
  play(() => {
    eve = editor("eve")
    ids = [opened(eve), opened(eve), opened(eve)]
    for i in [1, 2, 0] {
      eve.send(Server.desk.close(ids[i]))
      move_clock(each(-10s, -1h))
    }

    expect eve.send(Server.marks.get(class_of(eve))).columns.map(it => it.id)
      == [ids[1], ids[2], ids[0]]
  })
}

test "a version that scores nothing still counts toward the total" {
  set_time_limit(2m)
  play(() => {
    (eve, ann) = (editor("eve"), enrolled("ann"))
    id = opened(eve, with_limits(two_essentials, (2, 3, 4)))

    hand_in_as(ann, id, "Ducks Two Residents Roads")
    eve.send(Server.desk.close(id))
    expect rows_on(marks_tab(eve)) == ["ann 0 0 of 5"]
  })
}

test "a class with no members or no closed exercises says so" {
  set_time_limit(2m)
  play(() => {
    eve = editor("eve")
    tab = marks_tab(eve)
    expect tab.is_visible("Nobody has joined yet. Give your trainees the code.")
    hand_in_as(enrolled("ann"), opened(eve, two_essentials), news_first)
    expect test_tabs.becomes_true(15s, () => rows_on(tab) == ["ann –"])
  })
}

test "the marks tell today's namesakes apart, but not for an editor who was demoted" {
  set_time_limit(2m)
  play(() => {
    (eve, admin) = (editor("eve"), signed_in("admin"))
    (ann, bo, cy) = (joined_as("ann", "Ann"), joined_as("bo", "Bo"), joined_as("cy", "Cy"))
    id = opened(eve, two_essentials)
    for member in [ann, cy] { hand_in_as(member, id, news_first) }
    hand_in_as(bo, id, roads_first)
    eve.send(Server.desk.close(id))
    rename(bo, "ann")
    rename(joined("outsider"), "Cy")

    tab = marks_tab(eve)
    expect rows_on(tab)
      == ["ann bo@example.com 20 20 of 28", "Ann ann@example.com 28 28 of 28", "Cy 28 28 of 28"]
    tab.click("20")
    expect tab.is_visible("Bo's version") and not tab.received_text().contains("cy@")

    another = opened(eve, two_essentials)
    admin.send(Server.people.set_role(id_of(admin, "eve"), :trainee))
    eve.send(Server.desk.close(another))

    // Her first browser was sent the addresses while she was an editor.
    demoted = eve.open_tab("/classes/{class_of(eve)}", browser: "phone")
    expect rows_on(demoted) == ["ann 20 – 20 of 28", "Ann 28 – 28 of 28", "Cy 28 – 28 of 28"]
    expect not demoted.received_text().contains("@example.com")
  })
}

test "no member is sent the marks, whatever their role" {
  play(() => {
    monday = class_of(editor("eve"))
    for member in [enrolled("ann"), enroll(editor("ed")), enroll(signed_in("admin"))] {
      expect member.send(Server.marks.get(monday)) fails e and e.kind is :forbidden
    }
  })
}

test "an original class has its earlier marks, and no row for an invitation that's withdrawn" {
  set_time_limit(2m)
  play(() => {
    upgrade_from(:before_classes)
    eve = signed_in("eve")
    expect rows_on(marks_tab(eve))
      == ["Admin – –", "Ann 33 33 of 33", "Bo 28 28 of 33", "Di – –", "ed – –", "flo – –"]

    eve.send(Server.people.withdraw(id_of(eve, "di")))
    eve.send(Server.desk.close(opened(eve, two_essentials)))
    marks = eve.send(Server.marks.get(class_of(eve)))
    expect marks.rows.map(it => it.name).sorted() == ["Admin", "Ann", "Bo", "ed", "flo"]
    expect marks.columns.map(it => it.benchmark) == [33, 28]
  })
}
