// Nothing in a person's name may change how the text around it reads.
import test_tabs { BrowserTab, css }
import server/scenarios
import ./account { UserName }
import ./desk
import ./main { play }
import ./people
import ./versions
import ./helpers/accounts { editor, id_of, rename, signed_in }
import ./helpers/classrooms { joined_as }
import ./helpers/lessons { opened }
import ./helpers/screens { marks_tab }

with scenarios, test_tabs

// This ends with the invisible character that turns all the text after it round.
const reversing: UserName = "Ed Smith \u{202e}"

test "People has each address on a line of its own, whatever the name looks like" {
  set_time_limit(2m)
  play(() => {
    admin = signed_in("admin")
    admin.send(Server.people.invite(reversing, "moc.elpmaxe@htims.de", :trainee))
    admin.send(Server.people.invite("Ed Smith (ed.smith@example.com)", "x@example.org", :trainee))
    tab = admin.open_tab("/people")
    expect tab.texts(css(".address")).sorted()
      == ["admin@example.com", "moc.elpmaxe@htims.de", "x@example.org"]
    for width in [1280, 390] {
      tab.resize(width, 800)
      (names, addresses) =
        (tab.bounding_boxes(css("li .person")), tab.bounding_boxes(css(".address")))
      for i, name in names { expect name.y + name.height <= addresses[i].y }
    }
  })
}

test "a name is set apart in the question about removing its owner, and in their version's heading" {
  set_time_limit(2m)
  name = each(reversing, "سارة")
  play(() => {
    eve = editor("eve")
    id = opened(eve)
    for login in ["ed", "twin"] {
      joined_as(login, name).send(Server.versions.hand_in(id, [0, 1, 2, 3, 4]))
    }

    eve.send(Server.desk.close(id))
    tab = marks_tab(eve)
    tab.click("Remove {name} (ed@example.com)")
    expect tab.texts(css("dialog bdi.person")) == [name]
    expect tab.has_text(css("dialog"), "{name} (ed@example.com) will lose sight of this class")

    tab.visit("/exercises/{id}/versions/{id_of(eve, "ed")}")
    expect tab.texts(css("h1 bdi.person")) == [name]
      and tab.texts(css("h1")) == ["{name}'s version"]
  })
}

test "an editor's name doesn't turn round the line that says when an exercise was closed" {
  play(() => {
    eve = editor("eve")
    rename(eve, reversing)
    eve.send(Server.desk.close(opened(eve)))
    tab = eve.open_tab("/")
    turned = tab.bounding_box(css(".closed time"))
    rename(eve, "Ed Smith")
    tab.reload()

    // The space before the invisible character may take a few pixels.
    expect (turned.x - tab.bounding_box(css(".closed time")).x).abs() < 5.0
  })
}

// Everyone in the next test has this name.
const marker = "Zed"

fn expect_names_set_apart(tab: BrowserTab) {
  on_screen = tab.texts(css("body")).join("").split_text(marker).list().size - 1
  expect on_screen > 0 and tab.texts(css("bdi.person")) == List.filled(on_screen, Text(marker))
}

test "on every screen, each name is in a box of its own" {
  set_time_limit(5m)
  play(() => {
    eve = editor("eve")
    for person in [copy eve, signed_in("admin")] { rename(person, marker) }
    trainees = ["ann", "bo", "cy"].map(login => joined_as(login, marker))
    (id, still_open) = (opened(eve), opened(eve))
    for trainee in trainees { trainee.send(Server.versions.hand_in(id, [0, 1, 2, 3, 4])) }
    eve.send(Server.desk.close(id))

    version = "/exercises/{id}/versions/{id_of(eve, "bo")}"
    for reader in [copy trainees[0], copy eve] {
      tab = reader.open_tab("/")
      for path in ["/", "/exercises/{still_open}", "/exercises/{id}?tab=class", copy version] {
        tab.visit(path)
        expect_names_set_apart(tab)
      }
    }

    expect_names_set_apart(eve.open_tab("/people"))
    tab = marks_tab(eve)
    expect_names_set_apart(tab)
    tab.click("Remove {marker} (bo@example.com)")
    expect_names_set_apart(tab)
  })
}

// All the characters that set, end or hint at a direction, those that end a paragraph, and letters
// and digits that run from right to left.
const directing = "\u{202a}\u{202b}\u{202c}\u{202d}\u{202e}\u{2066}\u{2067}\u{2068}\u{2069}\u{200e}\u{200f}\u{61c}\u{2029}\u{85}\u{5d0}\u{661}"

// How far to the right of the editor's name the end of its line begins.
fn distance_to_time(tab: BrowserTab) -> F64 {
  name = tab.bounding_box(css(".closed .person"))
  tab.bounding_box(css(".closed time")).x - (name.x + name.width)
}

test "whatever directions are in that box, the text after it stays where it was" {
  set_time_limit(5m)
  play(() => {
    eve = editor("eve")
    eve.send(Server.desk.close(opened(eve)))
    tab = eve.open_tab("/")
    usual = distance_to_time(tab)
    for first in directing.chars {
      for second in directing.chars {
        name = UserName.of("Ed{first}{second}.") else panic("that's a name")
        rename(eve, name)
        expect test_tabs.becomes_true(
          5s,
          () => tab.attribute(css("header .avatar"), "title") == name,
        )
        expect (distance_to_time(tab) - usual).abs() < 1.0
      }
    }
  })
}
