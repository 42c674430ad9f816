import test_tabs { css }
import server/scenarios { TestClient }
import ./account { joined }
import ./main { play }
import ./people { invited }

with scenarios

pub fn editor(name: Str) -> TestClient { invited(name, :editor).0 }

test "an editor pastes a story, and each line becomes a paragraph" with test_tabs {
  play(() => {
    tab = editor("eve").open_tab("/")
    tab.click("New exercise")
    tab.type("Headline", "Mill fire")
    tab.paste("Paragraphs", "Two died.\n\nThe mill is old.\n* * *\nRoads are shut.")
    tab.click("Create draft")
    tab.visit("/")
    expect tab.texts(css(".drafts h3")) == ["Mill fire"]
    expect tab.texts(css(".drafts small")) == ["3 paragraphs"]
  })
}

test "a paste that's too long is refused with the reason" {
  play(() => {
    eve = editor("eve")
    _ = eve.send(Server.drafts.create("Full", "Word.\n".repeat(26)))
    expect eve.send(Server.drafts.create("Long", "Word.\n".repeat(27))) fails e
      and e.message == "That's 27 paragraphs, and an exercise can have up to 26."
    expect eve.send(Server.drafts.create("Wide", "One.\n" + "x".repeat(1_001))) fails e
      and e.message == "Paragraph 2 is over 1,000 characters."
  })
}

test "a trainee can't write an exercise" with test_tabs {
  play(() => {
    ann = joined("ann")
    expect not ann.open_tab("/").is_visible("New exercise")
    expect ann.send(Server.drafts.create("Mill fire", "")) fails e and e.kind is :forbidden
  })
}
