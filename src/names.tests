// Nothing in a person's name may change how the text around it reads.
import test_tabs { BoundingBox, BrowserTab, css }
import server/scenarios { TestClient }
import ./account { UserName, signed_in }
import ./bylines { joined_as, rename }
import ./desk
import ./drafts { editor }
import ./main { play }
import ./marks { marks_tab }
import ./opening { opened }
import ./people
import ./versions

with scenarios, test_tabs

// This ends with the invisible character that turns all the text after it round.
const reversing: UserName = "Ed Smith \u{202e}"

test "People has each address on a line of its own, whatever the name looks like" {
  set_time_limit(2m)
  play(() => {
    admin = signed_in("admin")
    admin.send(Server.people.invite(reversing, "moc.elpmaxe@htims.de", :trainee))
    admin.send(Server.people.invite("Ed Smith (ed.smith@example.com)", "x@example.org", :trainee))
    tab = admin.open_tab("/people")
    expect tab.texts(css(".address")).sorted()
      == ["admin@example.com", "moc.elpmaxe@htims.de", "x@example.org"]
    for width in [1280, 390] {
      tab.resize(width, 800)
      (names, addresses) =
        (tab.bounding_boxes(css("li .person")), tab.bounding_boxes(css(".address")))
      for i, name in names { expect name.y + name.height <= addresses[i].y }
    }
  })
}

test "a name is set apart in the question about removing its owner, and in their version's heading" {
  set_time_limit(2m)
  name = each(reversing, "سارة")
  play(() => {
    eve = editor("eve")
    id = opened(eve)
    for login in ["ed", "twin"] {
      joined_as(login, name).send(Server.versions.hand_in(id, [0, 1, 2, 3, 4]))
    }

    eve.send(Server.desk.close(id))
    tab = marks_tab(eve)
    tab.click("Remove {name} (ed@example.com)")
    expect tab.texts(css("dialog bdi.person")) == [name]
    expect tab.has_text(css("dialog"), "{name} (ed@example.com) will lose sight of this class")

    tab.visit("/exercises/{id}/versions/{people.id_of(eve, "ed")}")
    expect tab.texts(css("h1 bdi.person")) == [name]
      and tab.texts(css("h1")) == ["{name}'s version"]
  })
}

test "an editor's name doesn't turn round the line that says when an exercise was closed" {
  play(() => {
    eve = editor("eve")
    rename(eve, reversing)
    eve.send(Server.desk.close(opened(eve)))
    tab = eve.open_tab("/")
    turned = tab.bounding_box(css(".closed time"))
    rename(eve, "Ed Smith")
    tab.reload()

    // The space before the invisible character may take a few pixels.
    expect (turned.x - tab.bounding_box(css(".closed time")).x).abs() < 5.0
  })
}
