import test_tabs { BrowserTab, css, in_row }
import server/scenarios { TestClient }
import ../share/entries { Importance }
import ./main { play }
import ./helpers/accounts { editor, joined }
import ./helpers/lessons { saved_ratings, write }
import ./helpers/screens { choice }
import ./helpers/stories { mill_fire, rated, with_limits }

with scenarios

test "an editor pastes a story, and each line becomes a paragraph" with test_tabs {
  play(() => {
    tab = editor("eve").open_tab("/")
    tab.click("New exercise")
    tab.type("Headline", "Mill fire")
    tab.paste("Paragraphs", "Two died.\n\nThe mill is old.\n* * *\nRoads are shut.")
    tab.click("Create draft")
    tab.visit("/")
    expect tab.texts(css(".drafts h3")) == ["Mill fire"]
    expect tab.texts(css(".drafts small")) == ["3 paragraphs"]
  })
}

test "an editor can start from the sample story" with test_tabs {
  play(() => {
    tab = editor("eve").open_tab("/new")
    expect tab.is_visible("Every editor can see this story's answers.")
    tab.click("Use a sample story")
    expect tab.value("Headline") == "Ferry hits pier at Port Ellery"
    expect tab.is_visible("10 paragraphs, 220 words")
  })
}

test "a paste that's too long is refused with the reason" {
  play(() => {
    eve = editor("eve")
    _ = eve.send(Server.drafts.create("Full", "Word.\n".repeat(26)))
    expect eve.send(Server.drafts.create("Long", "Word.\n".repeat(27))) fails e
      and e.message == "That's 27 paragraphs, and an exercise can have up to 26."
    expect eve.send(Server.drafts.create("Wide", "One.\n" + "x".repeat(1_001))) fails e
      and e.message == "Paragraph 2 is over 1,000 characters."
  })
}

test "a trainee can't write an exercise" with test_tabs {
  play(() => {
    ann = joined("ann")
    expect not ann.open_tab("/").is_visible("New exercise")
    expect ann.send(Server.drafts.create("Mill fire", "")) fails e and e.kind is :forbidden
  })
}

test "an editor rates the paragraphs, adds and removes some, and picks the limits" with test_tabs {
  play(() => {
    eve = editor("eve")
    id = eve.send(Server.drafts.create("Mill fire", "Two died.\nThe mill is old."))
    tab = eve.open_tab("/drafts/{id}/edit")
    expect tab.is_visible("2 paragraphs, 6 words")

    tab.click(in_row("Importance of paragraph 1", "Essential"))
    tab.type("Why paragraph 1 matters", "Lives come first.")
    tab.click("Remove paragraph 2")
    tab.click("Add a paragraph")
    tab.type("Paragraph 2", "Roads are shut — for now.")
    tab.type("Short limit", "3")
    expect tab.texts(css(".word-count")) == ["2 words", "5 words"]
    expect tab.is_visible("2 paragraphs, 7 words")
    tab.click("Save and preview")

    saved = eve.send(Server.drafts.get(id))
    expect saved.paragraphs.map(it => (it.text, it.importance, it.note)) == [
      ("Two died.", some(:essential), "Lives come first."),
      ("Roads are shut — for now.", none, ""),
    ]
    expect saved.short_limit == 3 and saved.medium_limit is none
  })
}

// Only Chromium moves between radio buttons as a person's browser does. Asking about the layout
// sends a test there.
fn rating_tab(author: TestClient, id: Str) -> BrowserTab {
  tab = author.open_tab("/drafts/{id}/edit")
  expect not tab.overflows_horizontally(css("html"))
  tab
}

test "an arrow key past Essential doesn't rate the next paragraph" with test_tabs {
  play(() => {
    eve = editor("eve")
    id = write(eve, mill_fire)
    tab = rating_tab(eve, id)
    tab.press_in(choice(1, :essential), "right")
    tab.click("Save and preview")
    expect saved_ratings(eve, id)[1] == :major
  })
}

fn shown_ratings(tab: BrowserTab) -> List<Text> { tab.texts(css("label:has(input:checked)")) }

test "the arrow keys go round one paragraph's ratings, and leave every other's alone"
    with test_tabs {
  play(() => {
    eve = editor("eve")
    id = write(eve, mill_fire)
    tab = rating_tab(eve, id)

    // These renumber the paragraphs, and add two that the server doesn't know.
    tab.click("Remove paragraph 2")
    for number in 5..=6 {
      tab.click("Add a paragraph")
      tab.paste("Paragraph {number}", "More follows.")
      tab.click(choice(number, :useful))
    }

    var ratings: List<Importance> = [:essential, :major, :background, :filler, :useful, :useful]
    for i in 0..ratings.size {
      tab.focus(choice(i + 1, ratings[i]))
      for (arrow, step) in [("right", 1), ("up", -1)] {
        for _ in Importance.all {
          tab.press(arrow)
          ratings[i] = Importance.all[(Int(ratings[i]) + step).floor_mod(Importance.all.size)]
          expect shown_ratings(tab) == ratings.map(it => Text(it.label))
        }
      }

      tab.press("tab")
      expect tab.is_focused("Why paragraph {i + 1} matters")
    }

    tab.click("Save and preview")
    expect saved_ratings(eve, id) == ratings.map(it => some(it))
  })
}

test "a mistake in a draft is explained at its field, and nothing is saved" with test_tabs {
  play(() => {
    eve = editor("eve")
    id = eve.send(Server.drafts.create("Mill fire", "Two died."))
    tab = eve.open_tab("/drafts/{id}/edit")
    tab.type("Paragraph 1", "…")
    tab.type("Long limit", "0")
    tab.click("Save and preview")
    expect tab.is_visible("Enter a paragraph of up to 1,000 characters.")
    expect tab.is_visible("Choose a limit from 1 to 10,000 words.")
    expect eve.send(Server.drafts.get(id)).paragraphs[0].text == "Two died."
  })
}

test "a screen that's out of date can't overwrite or delete a draft" {
  play(() => {
    eve = editor("eve")
    id = eve.send(Server.drafts.create("Mill fire", "Two died."))
    stale = eve.send(Server.drafts.get(id))
    _ = eve.send(Server.drafts.save(id, Edit.of(stale, ExerciseDraft {
      ..stale,
      headline: "Blaze",
    })))

    late = Edit.of(stale, ExerciseDraft { ..stale, headline: "Inferno" })
    expect eve.send(Server.drafts.save(id, late)) fails e and e.code == "changed_elsewhere"
    expect eve.send(Server.drafts.delete(id, Seen.of(stale))) fails e
      and e.code == "changed_elsewhere"
  })
}

test "only its author can read or delete a draft" with test_tabs {
  play(() => {
    (eve, ed) = (editor("eve"), editor("ed"))
    id = eve.send(Server.drafts.create("Mill fire", "Two died."))
    seen = Seen.of(eve.send(Server.drafts.get(id)))
    expect ed.send(Server.drafts.get(id)) fails e and e.kind is :not_found
    expect ed.send(Server.drafts.delete(id, seen)) fails e and e.kind is :not_found

    tab = eve.open_tab("/drafts/{id}/edit")
    tab.click("Delete draft")
    tab.click("Delete")
    expect tab.address() == "/" and eve.send(Server.drafts.list()).is_empty()
  })
}

test "the preview lists what's still missing" with test_tabs {
  play(() => {
    eve = editor("eve")
    paragraphs = [rated(0, "Two died.", :major), DraftParagraph { id: 1, text: "Ducks fled." }]
    unfinished = ExerciseDraft {
      ..mill_fire,
      paragraphs,
      medium_limit: each(none, some(7), some(21), some(22)),
    }

    expect eve.open_tab("/drafts/{write(eve, unfinished)}").texts(css(".problems li")) == [
      "Write at least 3 paragraphs.",
      "Give paragraph 2 an importance.",
      "Pick three word limits, each longer than the last.",
    ]
  })
}

test "the preview cuts the story with its most important paragraphs first" with test_tabs {
  play(() => {
    eve = editor("eve")
    tab = eve.open_tab("/drafts/{write(eve, mill_fire)}")
    expect tab.texts(css(".cuts h3")) == ["Short: 7 words", "Medium: 12 words", "Long: 21 words"]
    expect tab.texts(css(".cut-short .printed p"))
      == ["Two workers died overnight.", "Roads are shut."]
    expect tab.texts(css(".cut-medium .lost .tag")) == ["2", "4", "5"]
    expect tab.texts(css(".cut-long .printed .tag")) == ["1", "3", "2", "4"]
    expect tab.texts(css(".points")) == ["9 of 16 points", "9 of 16 points", "15 of 16 points"]
    expect tab.texts(css(".scissors")) == [
      "7 words printed, 0 to spare",
      "7 words printed, 5 to spare",
      "21 words printed, 0 to spare",
    ]
  })
}

test "the preview says when a cut keeps nothing, or loses nothing" with test_tabs {
  play(() => {
    eve = editor("eve")
    extreme = ExerciseDraft { ..mill_fire, short_limit: 3, long_limit: 10_000 }
    tab = eve.open_tab("/drafts/{write(eve, extreme)}")
    expect tab.has_text(css(".cut-short"), "Nothing ran. The first paragraph didn't fit.")
    expect tab.has_text(css(".cut-long"), "Nothing was lost.")
  })
}

test "the chart's slider cuts the story at any length" with test_tabs {
  play(() => {
    eve = editor("eve")
    tab = eve.open_tab("/drafts/{write(eve, mill_fire)}")
    expect tab.count(css(".bar.faded")) == 0

    tab.type("Try any length", "12")
    expect tab.texts(css(".bar.faded")) == ["2", "4", "5"]
    expect tab.texts(css("figcaption")) == [
      "12 words: 2 of 5 paragraphs, 9 of 16 points. Worst loss, 2: Police suspect arson at the mill.",
    ]
    tab.type("Try any length", "13")
    expect tab.texts(css(".bar.faded")) == ["4", "5"]
    tab.type("Try any length", "23")
    expect tab.has_text(css("figcaption"), "16 of 16 points. Nothing is lost.")
  })
}

test "the chart draws each bar and limit to scale" with test_tabs {
  play(() => {
    eve = editor("eve")
    var draft = with_limits(mill_fire, (5, 12, 21))
    draft.paragraphs[3].text = "It was built in 1890."  // That makes 20 words in all.
    tab = eve.open_tab("/drafts/{write(eve, draft)}")
    styles = ["1", "2", "5"].map(label => tab.attribute(css(".bar", text: label), "style"))
    expect styles
      == ["width: 20%; height: 100%;", "width: 30%; height: 80%;", "width: 10%; height: 20%;"]
    expect tab.attribute(css("polyline"), "points")
      == "0,0 4,0 4,1 7,1 7,1 13,1 13,3 18,3 18,4 20,4"

    // The long limit is past the end of the story.
    expect tab.texts(css(".limit")) == ["Short 5", "Medium 12"]
    expect tab.attribute(css(".limit", text: "Medium 12"), "style") == "left: 60%;"
    tab.visit("/drafts/{write(eve, ExerciseDraft { ..draft, long_limit: 20 })}")
    expect tab.attribute(css(".limit", text: "Long 20"), "style") == "left: 100%;"
  })
}
