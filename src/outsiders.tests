// What a class keeps from everyone who isn't in it.
import calls
import test_tabs { css }
import server/scenarios { TestClient }
import ./classes
import ./desk
import ./exercises
import ./main { play }
import ./helpers/accounts { editor, id_of, joined, signed_in }
import ./helpers/classrooms { code_of, join_class, refusals }
import ./helpers/lessons { hand_in_as, opened_in, write }
import ./helpers/stories { mill_fire, news_first, two_essentials }

with scenarios, test_tabs

// Ann is in Monday, Cy is in Thursday, and Bo is in both. `id` is open in Monday.
data School {
  eve: TestClient,
  ann: TestClient,
  bo: TestClient,
  cy: TestClient,
  monday: Text,
  id: Text,
}

fn school() -> School {
  (eve, ann, bo, cy) = (editor("eve"), joined("ann"), joined("bo"), joined("cy"))
  monday = eve.send(Server.classes.create("Monday"))
  thursday = eve.send(Server.classes.create("Thursday"))
  for person in [copy ann, copy bo] { join_class(person, eve, monday) }
  for person in [copy bo, copy cy] { join_class(person, eve, thursday) }
  School { eve, ann, bo, cy, monday, id: opened_in(eve, monday, two_essentials) }
}

test "an exercise is listed for its own class, and its roll waits for nobody else" {
  play(() => {
    School { eve, ann, bo, cy, monday, id } = school()
    for member in [copy ann, copy bo] {
      tab = member.open_tab("/")
      expect tab.texts(css(".open h3")) == ["Mill fire"]
        and tab.texts(css(".in-class")) == ["Monday"]
    }

    expect bo.open_tab("/").texts(css(".class-name")) == ["Monday", "Thursday"]
    for outsider in [cy, editor("ed"), signed_in("admin")] {
      expect outsider.send(Server.exercises.list()).is_empty()
    }

    for person in [ann, copy eve] {
      expect eve.open_tab("/exercises/{id}").is_visible("0 of 2 handed in")
      join_class(person, eve, monday)
    }

    expect eve.send(Server.desk.roll(id)).map(it => it.name) == ["ann", "bo"]
  })
}

test "an empty roll leads to the class's code" {
  play(() => {
    (eve, _) = (editor("eve"), joined("ann"))
    tab = eve.open_tab("/exercises/{opened_in(eve, eve.send(Server.classes.create("Monday")))}")
    expect tab.is_visible("0 of 0 handed in")
    tab.click("its code")
    expect tab.texts(css("h1")) == ["Monday"]
  })
}

fn screens(reader: TestClient, class_id: Str, id: Str, author_id: Str) -> List<List<Text>> {
  tab = reader.open_tab("/")
  ["/exercises/{id}", "/exercises/{id}/versions/{author_id}", "/classes/{class_id}"].map(
    address => {
      tab.visit(address)
      tab.texts(css("main"))
    }
  )
}

test "to an outsider, a class and its exercise look as if they didn't exist" {
  set_time_limit(2m)
  play(() => {
    School { eve, ann, cy, monday, id, .. } = school()
    hand_in_as(ann, id, news_first)
    (ed, admin, ann_id, nothing) =
      (editor("ed"), signed_in("admin"), id_of(eve, "ann"), "0".repeat(32))
    outsiders = [
      (cy, Text("")),
      (joined("new"), ""),
      (ed, write(ed, mill_fire)),
      (admin, write(admin, mill_fire)),
    ]
    for is_closed in [false, true] {
      if is_closed { eve.send(Server.desk.close(id)) }
      for (outsider, draft_id) in outsiders {
        expect refusals(outsider, monday, id, draft_id)
          == refusals(outsider, nothing, nothing, draft_id)
        expect screens(outsider, monday, id, ann_id) == screens(outsider, nothing, nothing, ann_id)
      }
    }
  })
}

test "someone who joins late sees the earlier reveals, but no member is sent the code" {
  set_time_limit(2m)
  play(() => {
    School { eve, ann, cy, monday, id, .. } = school()
    hand_in_as(ann, id, news_first)
    eve.send(Server.desk.close(id))
    join_class(cy, eve, monday)
    for member in [ann, cy] {
      tab = member.open_tab("/")
      for link in ["Mill fire", "The class", "ann"] { tab.click(link) }
      expect tab.is_visible("ann's version") and tab.texts(css(".score .figure")) == ["28"]
      tab.visit("/classes/{monday}")
      expect tab.texts(css("h1")) == ["Only this class's editor can do that."]
      expect not tab.received_text().contains(code_of(eve, monday))
    }
  })
}
