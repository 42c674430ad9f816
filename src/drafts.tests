import test_tabs { css, in_row }
import server/scenarios { TestClient }
import ./account { joined }
import ./main { play }
import ./people { invited }

with scenarios

pub fn editor(name: Str) -> TestClient { invited(name, :editor).0 }

test "an editor pastes a story, and each line becomes a paragraph" with test_tabs {
  play(() => {
    tab = editor("eve").open_tab("/")
    tab.click("New exercise")
    tab.type("Headline", "Mill fire")
    tab.paste("Paragraphs", "Two died.\n\nThe mill is old.\n* * *\nRoads are shut.")
    tab.click("Create draft")
    tab.visit("/")
    expect tab.texts(css(".drafts h3")) == ["Mill fire"]
    expect tab.texts(css(".drafts small")) == ["3 paragraphs"]
  })
}

test "an editor can start from the sample story" with test_tabs {
  play(() => {
    tab = editor("eve").open_tab("/new")
    tab.click("Use a sample story")
    expect tab.value("Headline") == "Ferry hits pier at Port Ellery"
    expect tab.is_visible("10 paragraphs, 222 words")
  })
}

test "a paste that's too long is refused with the reason" {
  play(() => {
    eve = editor("eve")
    _ = eve.send(Server.drafts.create("Full", "Word.\n".repeat(26)))
    expect eve.send(Server.drafts.create("Long", "Word.\n".repeat(27))) fails e
      and e.message == "That's 27 paragraphs, and an exercise can have up to 26."
    expect eve.send(Server.drafts.create("Wide", "One.\n" + "x".repeat(1_001))) fails e
      and e.message == "Paragraph 2 is over 1,000 characters."
  })
}

test "a trainee can't write an exercise" with test_tabs {
  play(() => {
    ann = joined("ann")
    expect not ann.open_tab("/").is_visible("New exercise")
    expect ann.send(Server.drafts.create("Mill fire", "")) fails e and e.kind is :forbidden
  })
}

test "an editor rates the paragraphs, adds and removes some, and picks the limits" with test_tabs {
  play(() => {
    eve = editor("eve")
    id = eve.send(Server.drafts.create("Mill fire", "Two died.\nThe mill is old."))
    tab = eve.open_tab("/drafts/{id}/edit")
    expect tab.is_visible("2 paragraphs, 6 words")

    tab.click(in_row("Importance of paragraph 1", "Essential"))
    tab.type("Why paragraph 1 matters", "Lives come first.")
    tab.click("Remove paragraph 2")
    tab.click("Add a paragraph")
    tab.type("Paragraph 2", "Roads are shut — for now.")
    tab.type("Short cut", "3")
    expect tab.texts(css(".word-count")) == ["2 words", "5 words"]
    expect tab.is_visible("2 paragraphs, 7 words")
    tab.click("Save draft")

    saved = eve.send(Server.drafts.get(id))
    expect saved.paragraphs.map(it => (it.text, it.importance, it.note)) == [
      ("Two died.", some(:essential), "Lives come first."),
      ("Roads are shut — for now.", none, ""),
    ]
    expect saved.short_limit == 3 and saved.medium_limit is none
  })
}

test "a mistake in a draft is explained at its field, and nothing is saved" with test_tabs {
  play(() => {
    eve = editor("eve")
    id = eve.send(Server.drafts.create("Mill fire", "Two died."))
    tab = eve.open_tab("/drafts/{id}/edit")
    tab.type("Paragraph 1", "…")
    tab.type("Long cut", "0")
    tab.click("Save draft")
    expect tab.is_visible("Enter a paragraph of up to 1,000 characters.")
    expect tab.is_visible("Choose a limit from 1 to 10,000 words.")
    expect eve.send(Server.drafts.get(id)).paragraphs[0].text == "Two died."
  })
}

test "a screen that's out of date can't overwrite or delete a draft" {
  play(() => {
    eve = editor("eve")
    id = eve.send(Server.drafts.create("Mill fire", "Two died."))
    stale = eve.send(Server.drafts.get(id))
    _ = eve.send(Server.drafts.save(id, Edit.of(stale, ExerciseDraft {
      ..stale,
      headline: "Blaze",
    })))

    late = Edit.of(stale, ExerciseDraft { ..stale, headline: "Inferno" })
    expect eve.send(Server.drafts.save(id, late)) fails e and e.code == "changed_elsewhere"
    expect eve.send(Server.drafts.delete(id, Seen.of(stale))) fails e
      and e.code == "changed_elsewhere"
  })
}

test "only its author can read or delete a draft" with test_tabs {
  play(() => {
    (eve, ed) = (editor("eve"), editor("ed"))
    id = eve.send(Server.drafts.create("Mill fire", "Two died."))
    seen = Seen.of(eve.send(Server.drafts.get(id)))
    expect ed.send(Server.drafts.get(id)) fails e and e.kind is :not_found
    expect ed.send(Server.drafts.delete(id, seen)) fails e and e.kind is :not_found

    tab = eve.open_tab("/drafts/{id}/edit")
    tab.click("Delete draft")
    tab.click("Delete")
    expect tab.address() == "/" and eve.send(Server.drafts.list()).is_empty()
  })
}
