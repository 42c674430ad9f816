// What happens to an editor's work before they've saved it.
import calls { Seen }
import test_tabs { BrowserTab, css }
import server/scenarios { TestClient, wait }
import ./desk
import ./drafts
import ./exercises
import ./main { play }
import ./opening
import ./helpers/accounts { editor, sign_in_by_form }
import ./helpers/classrooms { class_of }
import ./helpers/lessons { saved_ratings, write }
import ./helpers/screens { choice }
import ./helpers/stories { mill_fire, two_essentials }

with scenarios, test_tabs

test "ratings that haven't been saved are still there after a look at the exercises" {
  play(() => {
    eve = editor("eve")
    id = eve.send(Server.drafts.create("Mill fire", "Two died.\nDucks fled."))
    tab = eve.open_tab("/drafts/{id}/edit")
    tab.click(choice(1, :essential))
    tab.click(choice(2, :filler))
    for link in ["Exercises", "Mill fire", "Edit"] { tab.click(link) }
    tab.click("Save and preview")
    expect saved_ratings(eve, id) == [some(:essential), some(:filler)]
  })
}

type Interruption = reload | back | links | closed_tab | sample_story

// Returns a tab that's at the same screen as before.
fn interrupt(
  author: TestClient,
  tab: BrowserTab,
  how: Interruption,
  links_back: [Str],
) -> BrowserTab {
  address = tab.address()
  wait(2s)
  match how {
    :reload => tab.reload()
    :back => {
      tab.click("People")
      tab.back()
    }
    :links => {
      tab.click("Exercises")
      for link in links_back { tab.click(link) }
    }
    :closed_tab => {
      tab.close()
      return author.open_tab(address)
    }
    :sample_story => {
      if address != "/new" { tab.visit("/new") }
      tab.click("Use a sample story")
      tab.visit(address)
    }
  }

  tab
}

test "every kind of edit to a draft outlasts every way of leaving it" {
  play(() => {
    eve = editor("eve")
    id = write(eve, mill_fire)
    tab = eve.open_tab("/drafts/{id}/edit")
    tab.type("Headline", "Blaze")
    tab.type("Briefing", "For the front page.")
    tab.type("Paragraph 1", "Three died.")
    tab.click(choice(2, :essential))
    tab.click(choice(5, :useful))
    tab.type("Why paragraph 5 matters", "Readers like ducks.")
    tab.click("Remove paragraph 3")
    tab.click("Add a paragraph")
    tab.type("Paragraph 5", "More follows.")
    tab.click(choice(5, :major))
    tab.type("Short limit", "3")
    tab.type("Long limit", "")

    resumed = interrupt(eve, tab, each(Interruption.all), ["Mill fire", "Edit"])
    resumed.click("Save and preview")
    saved = eve.send(Server.drafts.get(id))
    expect saved.headline == "Blaze" and saved.briefing == "For the front page."
    expect saved.short_limit == 3 and saved.medium_limit == 12 and saved.long_limit is none
    expect saved.paragraphs.map(it => (it.text, it.importance, it.note)) == [
      ("Three died.", some(:essential), "Lives come first."),
      ("Police suspect arson at the mill.", some(:essential), ""),
      ("Built in 1890, it once employed six hundred.", some(:background), ""),
      ("Ducks fled.", some(:useful), "Readers like ducks."),
      ("More follows.", some(:major), ""),
    ]
  })
}

test "a story that's typed into a new exercise outlasts every way of leaving it" {
  play(() => {
    eve = editor("eve")
    tab = eve.open_tab("/new")
    tab.type("Headline", "Mill fire")
    tab.paste("Paragraphs", "Two died.\nDucks fled.")

    resumed = interrupt(eve, tab, each(Interruption.all), ["New exercise"])
    expect resumed.value("Headline") == "Mill fire"
    expect resumed.value("Paragraphs") == "Two died.\nDucks fled."

    // Once it's a draft, it mustn't be offered again.
    resumed.click("Create draft")
    resumed.visit("/new")
    expect resumed.value("Headline") == "" and resumed.value("Paragraphs") == ""
  })
}

fn with_unsaved_rating(author: TestClient) -> BrowserTab {
  tab = author.open_tab("/drafts/{write(author, mill_fire)}/edit")
  tab.click(choice(2, :filler))
  wait(2s)
  expect tab.stored_keys(:unsent).size == 1
  tab
}

test "signing out asks before it erases unsaved ratings, and leaves none for the next person" {
  play(() => {
    tab = with_unsaved_rating(editor("eve"))
    if each(false, true) { tab.click("Exercises") }
    tab.click("Sign out")
    tab.click("Cancel")
    expect tab.stored_keys(:unsent).size == 1

    wait(1s)
    tab.click("Sign out")
    tab.click("Erase them")
    expect tab.is_visible("Sign in")
    for area in test_tabs.TabStorageArea.all { expect tab.stored_keys(area).is_empty() }

    // A visitor isn't shown an account's keys, so only signing in again tells that they're gone.
    sign_in_by_form(tab, "eve", "a-password")
    expect tab.is_visible("Sign out") and tab.stored_keys(:unsent).is_empty()
  })
}

test "once a draft is saved or deleted, nothing is kept, and signing out doesn't ask" {
  play(() => {
    tab = with_unsaved_rating(editor("eve"))
    for button in each(["Save and preview"][..], ["Delete draft", "Delete"][..]) {
      tab.click(button)
    }

    wait(2s)
    expect tab.stored_keys(:unsent).is_empty()
    tab.click("Sign out")
    expect tab.is_visible("Sign in")
  })
}

test "unsaved work can still be read if its draft is opened elsewhere" {
  play(() => {
    eve = editor("eve")
    id = write(eve, mill_fire)
    tab = eve.open_tab("/drafts/{id}/edit")
    tab.type("Why paragraph 2 matters", "It points to a cause.")
    _ = eve.send(Server.opening.open(id, class_of(eve), Seen.of(mill_fire)))
    wait(5s)
    expect tab.has_text(css("h1"), "There's no such draft.")
    expect tab.has_text(css("body"), "It points to a cause.")
  })
}

const warning = "You have edits that aren't saved."

// On a draft's screen, expects both warnings or neither. It leaves the question unanswered.
fn expect_warnings(tab: BrowserTab, are_due: Bool) {
  expect tab.has_text(css("main"), warning) == are_due
  tab.click("Open to the class")
  expect tab.has_text(css("dialog"), "{warning} The exercise will open without them.") == are_due
}

test "a draft warns of unsaved edits, and opens without them unless they're saved first" {
  set_time_limit(2m)
  saves_first = each(false, true)
  play(() => {
    eve = editor("eve")
    (_, id) = (class_of(eve), write(eve, two_essentials))
    tab = eve.open_tab("/drafts/{id}/edit")
    tab.type("Short limit", "3")
    for link in ["Exercises", "Mill fire"] { tab.click(link) }
    if each(false, true) { tab.reload() }
    expect_warnings(tab, true)
    if saves_first {
      for button in ["Cancel", "Go to your edits", "Save and preview"] { tab.click(button) }
      expect_warnings(tab, false)
    }

    tab.click("Open it")
    limits = eve.send(Server.desk.answers(eve.send(Server.exercises.list())[0].id)).limits
    expect (limits.short, limits.medium, limits.long) == (if saves_first { 3 } else { 6 }, 9, 12)
  })
}

test "another draft with the same headline isn't warned of those edits" {
  play(() => {
    eve = editor("eve")
    (_, tab) = (class_of(eve), with_unsaved_rating(eve))
    tab.visit("/drafts/{write(eve, mill_fire)}")
    expect_warnings(tab, false)
  })
}

type Change = headline | paragraph | rating | limit | added_row | removed_row | undone | nothing

fn make_change(tab: BrowserTab, change: Change) {
  match change {
    :headline => tab.type("Headline", "Blaze")
    :paragraph => tab.type("Paragraph 1", "")  // This one can't even be saved.
    :rating => tab.click(choice(2, :filler))
    :limit => tab.type("Long limit", "")
    :added_row => tab.click("Add a paragraph")
    :removed_row => tab.click("Remove paragraph 3")
    :undone => {
      for typed in ["3", "7"] { tab.type("Short limit", typed) }
    }
    :nothing => {}
  }
}

type Route = links | back | address | closed_tab | new_tab | tab_that_was_open | other_browser

test "however a draft is edited and reached, it warns just when this browser has edits to it" {
  set_time_limit(5m)
  (change, route) = (each(Change.all), each(Route.all))
  play(() => {
    eve = editor("eve")
    (_, path) = (class_of(eve), "/drafts/{write(eve, mill_fire)}")
    (earlier, form) = (eve.open_tab(path), eve.open_tab(path))
    form.click("Edit")
    make_change(form, change)
    match route {
      :links => {
        for link in ["Exercises", "Mill fire"] { form.click(link) }
      }
      :back => form.back()
      :address => form.visit(path)
      :closed_tab => form.close()
      else => wait(2s)
    }

    tab = match route {
      :links | :back | :address => form
      :closed_tab | :new_tab => eve.open_tab(path)
      :tab_that_was_open => earlier
      :other_browser => eve.open_tab(path, browser: "phone")
    }

    expect_warnings(tab, change is not :undone | :nothing and route is not :other_browser)
  })
}
