import test_tabs { css }
import server/scenarios { TestClient }
import ./account { joined }
import ./drafts { editor, mill_fire, write }
import ./main { play }
import ./exercises

with scenarios

// Opens an exercise with these contents, and returns its id.
pub fn opened(author: TestClient, draft: ExerciseDraft = mill_fire) -> Text {
  author.send(Server.opening.open(write(author, draft), Seen.of(draft)))
}

test "an exercise reaches a trainee's screen when its editor opens it" with test_tabs {
  play(() => {
    eve = editor("eve")
    (desk, class) = (eve.open_tab("/drafts/{write(eve, mill_fire)}"), joined("ann").open_tab("/"))
    expect not class.is_visible("Mill fire")
    desk.click("Open to the class")
    desk.click("Open it")
    expect test_tabs.becomes_true(15s, () => class.texts(css(".open h3")) == ["Mill fire"])
    expect class.has_text(css(".open"), "5 paragraphs from eve")
    expect desk.address().starts_with("/exercises/") and eve.send(Server.drafts.list()).is_empty()
  })
}

test "the paragraphs are shuffled, so any of them can come first" {
  play(() => {
    eve = editor("eve")
    typed = mill_fire.paragraphs.map(it => Text(it.text)).sorted()
    var leads = Set<Text>()
    for _ in 0..80 {
      texts = eve.send(Server.exercises.get(opened(eve))).passages.map(it => it.text)
      expect texts.sorted() == typed
      leads.add(texts[0])
    }

    expect leads.size == 5
  })
}

test "an unfinished draft can't be opened" with test_tabs {
  play(() => {
    eve = editor("eve")
    var draft = copy mill_fire
    draft.paragraphs[2].importance = none
    id = write(eve, draft)
    expect eve.open_tab("/drafts/{id}").is_disabled("Open to the class")
    expect eve.send(Server.opening.open(id, Seen.of(draft))) fails e
      and e.message == "Give paragraph 3 an importance."
  })
}

test "a draft is opened once, by its author, and as they last saw it" {
  play(() => {
    (eve, ed) = (editor("eve"), editor("ed"))
    id = write(eve, mill_fire)
    stale = Seen.of(ExerciseDraft { ..mill_fire, short_limit: 6 })
    expect eve.send(Server.opening.open(id, stale)) fails e and e.code == "changed_elsewhere"

    opening = Server.opening.open(id, Seen.of(mill_fire))
    expect ed.send(opening) fails e and e.kind is :not_found
    _ = eve.send(opening)
    expect eve.send(opening) fails e and e.kind is :not_found
    expect ed.send(Server.exercises.list()).size == 1
  })
}
