// Telling apart people who have the same name.
import test_tabs { BrowserTab, css }
import server/scenarios { TestClient }
import ./account { UserName }
import ./classes
import ./desk
import ./main { play }
import ./people
import ./results
import ./versions
import ./helpers/accounts { editor, id_of, rename, signed_in }
import ./helpers/classrooms { class_of, enroll, enrolled, joined_as }
import ./helpers/lessons { hand_in_as, opened }
import ./helpers/screens { class_tab, marks_tab, rows_on }
import ./helpers/stories {
  buried_lead, news_first, roads_first, roads_last, strong_lead, two_essentials,
}

with scenarios

// Returns a closed exercise of Eve's, and its three trainees in the order of their scores. Their
// addresses are ann@, bo@ and cy@example.com, whatever their names.
fn class_named(eve: TestClient, names: [UserName]) -> (Text, List<TestClient>) {
  id = opened(eve)
  trainees = List.filled_by(3, i => joined_as(["ann", "bo", "cy"][i], names[i]))
  for i, trainee in trainees {
    hand_in_as(trainee, id, [strong_lead, buried_lead, roads_last][i])
  }

  eve.send(Server.desk.close(id))
  (id, trainees)
}

// What each row of the class's table has in this part, or "" if it has no such part.
fn in_each_row(tab: BrowserTab, part: Str) -> List<Text> {
  List.filled_by(tab.count(css(".row-link")), i => {
    tab.texts(css("tr:nth-child({i + 1} of :has(.row-link)) {part}")).join(" ")
  })
}

test "editors can tell namesakes apart by address, and trainees can find their own row"
    with test_tabs {
  set_time_limit(2m)
  play(() => {
    eve = editor("eve")
    (id, trainees) = class_named(eve, ["Ann Lee", "ann  lee", "Cy"])
    for reader in [eve, enroll(editor("ed")), enroll(signed_in("admin"))] {
      tab = class_tab(reader, id)
      expect in_each_row(tab, ".email") == ["ann@example.com", "bo@example.com", ""]
      expect in_each_row(tab, ".you") == ["", "", ""]
      tab.click("Ann Lee")
      expect tab.texts(css("hgroup .email")) == ["ann@example.com"]
      tab.click(css("a[rel=next]"))
      expect tab.texts(css("hgroup .email")) == ["bo@example.com"]
      tab.click(css("a[rel=next]"))
      expect tab.is_visible("Cy's version") and not tab.screen().contains("@")
      expect not tab.received_text().contains("cy@")
    }

    for place, trainee in trainees {
      tab = class_tab(trainee, id)
      expect in_each_row(tab, ".you")
        == List.filled_by(3, i => Text(if i == place { "You" } else { "" }))
      tab.click("Ann Lee")
      expect tab.is_visible("Ann Lee's version")
        and not tab.received_text().contains("@example.com")
    }
  })
}

// Two names, and whether they count as the same.
const pairs: List<(UserName, UserName, Bool)> = [
  ("Ann", "Ann", true),
  ("ANN", "ann", true),
  ("  Ann Lee", "Ann Lee ", true),
  ("Ann   Lee", "Ann\u{a0}Lee", true),
  ("ÉLODIE", "élodie", true),
  ("Élodie", "E\u{301}lodie", true),
  ("Élodie", "Elodie", false),
  ("Ann Lee", "AnnLee", false),
  ("Ann", "Anne", false),
  ("Ann", "\u{410}nn", false),
  ("You", "You Cy", false),
]

// Changes Eve into a trainee and Cy into an editor. What counts is the reader's role today, and not
// who opened the exercise or took part.
fn swap_roles() {
  admin = signed_in("admin")
  admin.send(Server.people.set_role(id_of(admin, "eve"), :trainee))
  admin.send(Server.people.set_role(id_of(admin, "cy"), :editor))
}

fn emails_sent(reader: TestClient, id: Str) -> List<Text>? {
  reader.send(Server.results.get(id))?.versions.filter_map(it => it.email)
}

test "an address is sent just to a current editor, and just for a namesake" {
  (one, other, are_same) = each(pairs)
  play(() => {
    eve = editor("eve")
    (id, trainees) = class_named(eve, [one, "Cy", other])
    addresses: List<Text> = if are_same { ["ann@example.com", "cy@example.com"] } else { [] }

    // Later names neither add a namesake nor hide one.
    rename(trainees[0], "Cy")
    expect emails_sent(eve, id) == addresses

    swap_roles()
    expect emails_sent(trainees[2], id) == addresses
    for reader in [eve, copy trainees[0], copy trainees[1]] {
      expect not reader.post_call(Server.results.get(id)).contains("@example.com")
    }
  })
}

test "only the reader's own row is marked You, whatever their role and whatever the names"
    with test_tabs {
  set_time_limit(2m)
  play(() => {
    eve = editor("eve")
    (id, trainees) = class_named(eve, ["You", "You Cy", "you"])
    swap_roles()
    promoted = class_tab(trainees[2], id)
    expect in_each_row(promoted, ".email") == ["ann@example.com", "", "cy@example.com"]
    expect in_each_row(promoted, ".you") == ["", "", "You"]
    expect in_each_row(class_tab(trainees[1], id), ".you") == ["", "You", ""]

    demoted = class_tab(eve, id)
    expect in_each_row(demoted, ".you") == ["", "", ""]
    expect not demoted.received_text().contains("@example.com")
  })
}

test "a namesake who didn't hand in to this exercise doesn't bring out an address" {
  play(() => {
    (eve, ann, other) = (editor("eve"), joined_as("ann", "Ann"), joined_as("bo", "Ann"))
    (id, elsewhere) = (opened(eve), opened(eve))
    hand_in_as(ann, id, strong_lead)
    hand_in_as(other, elsewhere, strong_lead)
    other.send(Server.versions.arrange(id, [4, 3, 2, 1, 0]))
    for exercise_id in [copy id, elsewhere] { eve.send(Server.desk.close(exercise_id)) }
    reply = eve.post_call(Server.results.get(id))
    expect reply.contains("Ann") and not reply.contains("@example.com")
  })
}

test "the marks find namesakes among today's members, and a reveal among its versions"
    with test_tabs {
  set_time_limit(2m)
  play(() => {
    (eve, ann, bo) = (editor("eve"), joined_as("ann", "Ann"), joined_as("bo", "ANN"))
    (cy, id) = (enrolled("cy"), opened(eve, two_essentials))
    hand_in_as(ann, id, news_first)
    hand_in_as(bo, id, roads_first)
    eve.send(Server.desk.close(id))
    rename(cy, "ann")
    expect marks_tab(eve).texts(css(".email")).sorted()
      == ["ann@example.com", "bo@example.com", "cy@example.com"]
    expect in_each_row(class_tab(eve, id), ".email") == ["ann@example.com", "bo@example.com"]

    for login in ["bo", "cy"] {
      eve.send(Server.classes.remove(class_of(eve), id_of(eve, login)))
    }

    expect rows_on(marks_tab(eve)) == ["Ann 28 28 of 28"]
    expect in_each_row(class_tab(eve, id), ".email") == ["ann@example.com", "bo@example.com"]
  })
}
