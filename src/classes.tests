import test_tabs { css }
import server/scenarios { kill, start, stored_rows }
import ./main { play }
import ./helpers/accounts { editor, joined, signed_in }
import ./helpers/classrooms { class_names, code_of, join_class, wrong_code }

with scenarios

test "an editor or an admin creates classes, and renames one" with test_tabs {
  play(() => {
    tab = (if each(false, true) { editor("eve") } else { signed_in("admin") }).open_tab("/")
    expect tab.is_visible("You aren't in a class yet.")
    for typed in ["Thursday", "Tuesday"] {
      tab.visit("/")
      tab.type("Name of a new class", typed)
      tab.click("Create class")
      expect tab.texts(css("h1")) == [typed]
    }

    tab.click("Rename")
    tab.type("Name of the class", "Monday")
    tab.click("Save")
    expect tab.texts(css("h1")) == ["Monday"] and tab.count(css("dialog[open]")) == 0
    tab.click("Exercises")
    expect tab.texts(css(".class-name")) == ["Monday", "Thursday"]
    tab.click("Thursday")
    expect tab.texts(css("h1")) == ["Thursday"]
  })
}

test "a class's name isn't blank, and has up to 60 characters" with test_tabs {
  play(() => {
    eve = editor("eve")
    id = eve.send(Server.classes.create("É".repeat(60)))
    tab = eve.open_tab("/")
    for refused in [" ", "\u{a0}", "É".repeat(61)] {
      tab.paste("Name of a new class", refused)
      tab.click("Create class")
      expect tab.is_visible("Enter a name of up to 60 characters.")
      tab.type("Name of a new class", "")

      // The page never sends these, but another program might.
      keyed = eve.with_header("idempotency-key", "try-{refused.size}")
      expect keyed.post("/_calls/classes/create", "\{\"name\":\"{refused}\"}").status() == 400
    }

    expect eve.send(Server.classes.list()).map(it => (it.id, it.name)) == [(id, "É".repeat(60))]
  })
}

test "a trainee can't create a class" with test_tabs {
  play(() => {
    ann = joined("ann")
    expect not ann.open_tab("/").is_visible("Create class")
    expect ann.send(Server.classes.create("Monday")) fails e and e.kind is :forbidden
  })
}

test "only its editor renames a class, and not from a screen that's out of date" {
  play(() => {
    eve = editor("eve")
    id = eve.send(Server.classes.create("Monday"))
    renaming = Server.classes.rename(id, Edit.of("Monday", "Friday"))
    for other in [editor("ed"), signed_in("admin")] {
      expect other.send(renaming) fails e and e.kind is :not_found
      expect other.send(Server.classes.list()).is_empty()
    }

    _ = eve.send(Server.classes.rename(id, Edit.of("Monday", "Tuesday")))
    expect eve.send(renaming) fails e and e.code == "changed_elsewhere"
    expect eve.send(Server.classes.name(id)) == "Tuesday"
  })
}

test "the code is folded away until it's asked for, and lets a trainee in" with test_tabs {
  play(() => {
    eve = editor("eve")
    id = eve.send(Server.classes.create("Monday"))
    (projector, tab) = (eve.open_tab("/classes/{id}"), joined("ann").open_tab("/"))
    expect not projector.received_text().contains(code_of(eve, id))
    projector.click("Show the code")
    [shown] = projector.texts(css(".code")) else panic("there's one code")
    projector.click("Hide the code")
    expect not projector.screen().contains(shown)

    expect tab.is_visible("Ask your editor for your class's code, and enter it below.")
    tab.type("Class code", shown[1..])
    tab.click("Join class")
    expect tab.is_visible(wrong_code) and tab.is_visible("You aren't in a class yet.")
    tab.type("Class code", "{shown[..5]} {shown[5..]}".lower_ascii())
    tab.click("Join class")
    expect tab.texts(css(".classes li")) == ["Monday With eve"] and tab.value("Class code") == ""

    tab.visit("/classes/{id}")
    expect tab.texts(css("h1")) == ["Only this class's editor can do that."]
    expect not tab.received_text().contains(shown)
  })
}

test "no part of a code will do, and nor will more than one" {
  play(() => {
    (eve, ann) = (editor("eve"), joined("ann"))
    id = eve.send(Server.classes.create("Monday"))
    right = code_of(eve, id)
    for typed in [Text(""), " ", right[..11], right + "A", right + right, id, "é".repeat(40_000)] {
      expect ann.send(Server.classes.join(typed)) fails e and e.message == wrong_code
    }

    expect class_names(ann).is_empty()
  })
}

test "entering the code of a class that you're in, or edit, changes nothing" {
  play(() => {
    (eve, ann) = (editor("eve"), joined("ann"))
    id = eve.send(Server.classes.create("Monday"))
    join_class(ann, eve, id)
    eve.send(Server.classes.replace_code(id))
    before = stored_rows("memberships")
    for person in [copy eve, ann] { join_class(person, eve, id) }
    expect before.size == 1 and stored_rows("memberships") == before
  })
}

test "a code that's replaced stops working, and the members stay" with test_tabs {
  play(() => {
    (eve, ann, bo) = (editor("eve"), joined("ann"), joined("bo"))
    id = eve.send(Server.classes.create("Monday"))
    join_class(ann, eve, id)
    old_code = code_of(eve, id)
    tab = eve.open_tab("/classes/{id}")
    for button in ["Show the code", "Replace the code", "Replace it", "Show the code"] {
      tab.click(button)
    }

    [new_code] = tab.texts(css(".code")) else panic("there's one code")
    if each(false, true) {
      kill()
      start([])
    }

    expect bo.send(Server.classes.join(old_code)) fails e and e.message == wrong_code
    expect class_names(bo).is_empty() and bo.send(Server.classes.join(new_code)) == "Monday"
    kill()
    start([])
    expect class_names(ann) == ["Monday"] and class_names(bo) == ["Monday"]
  })
}

test "nobody else can get a class's code or replace it" {
  play(() => {
    (eve, ed, admin) = (editor("eve"), editor("ed"), signed_in("admin"))
    id = eve.send(Server.classes.create("Monday"))
    join_class(ed, eve, id)
    before = code_of(eve, id)
    expect code_of(ed, id) fails e and e.kind is :forbidden
    expect ed.send(Server.classes.code_stamp(id)) fails e and e.kind is :forbidden
    expect ed.send(Server.classes.replace_code(id)) fails e and e.kind is :forbidden
    expect code_of(admin, id) fails e and e.kind is :not_found
    expect admin.send(Server.classes.replace_code(id)) fails e and e.kind is :not_found
    expect code_of(eve, id) == before
  })
}
