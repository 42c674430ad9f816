import test_tabs { css }
import server/scenarios
import ./account { joined, signed_in }
import ./drafts { editor }
import ./main { play }

with scenarios

test "an editor or an admin creates classes, and renames one" with test_tabs {
  play(() => {
    tab = (if each(false, true) { editor("eve") } else { signed_in("admin") }).open_tab("/")
    expect tab.is_visible("You aren't in a class yet.")
    for typed in ["Thursday", "Tuesday"] {
      tab.visit("/")
      tab.type("Name of a new class", typed)
      tab.click("Create class")
      expect tab.texts(css("h1")) == [typed]
    }

    tab.click("Rename")
    tab.type("Name of the class", "Monday")
    tab.click("Save")
    expect tab.texts(css("h1")) == ["Monday"] and tab.count(css("dialog[open]")) == 0
    tab.click("Exercises")
    expect tab.texts(css(".class-name")) == ["Monday", "Thursday"]
    tab.click("Thursday")
    expect tab.texts(css("h1")) == ["Thursday"]
  })
}

test "a class's name isn't blank, and has up to 60 characters" with test_tabs {
  play(() => {
    eve = editor("eve")
    id = eve.send(Server.classes.create("É".repeat(60)))
    tab = eve.open_tab("/")
    for refused in [" ", "\u{a0}", "É".repeat(61)] {
      tab.paste("Name of a new class", refused)
      tab.click("Create class")
      expect tab.is_visible("Enter a name of up to 60 characters.")
      tab.type("Name of a new class", "")

      // The page never sends these, but another program might.
      keyed = eve.with_header("idempotency-key", "try-{refused.size}")
      expect keyed.post("/_calls/classes/create", "\{\"name\":\"{refused}\"}").status() == 400
    }

    expect eve.send(Server.classes.list()).map(it => (it.id, it.name)) == [(id, "É".repeat(60))]
  })
}

test "a trainee can't create a class" with test_tabs {
  play(() => {
    ann = joined("ann")
    expect not ann.open_tab("/").is_visible("Create class")
    expect ann.send(Server.classes.create("Monday")) fails e and e.kind is :forbidden
  })
}

test "only its editor renames a class, and not from a screen that's out of date" {
  play(() => {
    eve = editor("eve")
    id = eve.send(Server.classes.create("Monday"))
    renaming = Server.classes.rename(id, Edit.of("Monday", "Friday"))
    for other in [editor("ed"), signed_in("admin")] {
      expect other.send(renaming) fails e and e.kind is :not_found
      expect other.send(Server.classes.list()).is_empty()
    }

    _ = eve.send(Server.classes.rename(id, Edit.of("Monday", "Tuesday")))
    expect eve.send(renaming) fails e and e.code == "changed_elsewhere"
    expect eve.send(Server.classes.name(id)) == "Tuesday"
  })
}
