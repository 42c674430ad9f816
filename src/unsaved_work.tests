// What happens to an editor's work before they've saved it.
import test_tabs { BrowserTab, css, in_row }
import server/scenarios
import ./drafts { choice, editor, saved_ratings }
import ./main { play }

with scenarios, test_tabs

test "ratings that haven't been saved are still there after a look at the exercises" {
  play(() => {
    eve = editor("eve")
    id = eve.send(Server.drafts.create("Mill fire", "Two died.\nDucks fled."))
    tab = eve.open_tab("/drafts/{id}/edit")
    tab.click(choice(1, :essential))
    tab.click(choice(2, :filler))
    for link in ["Exercises", "Mill fire", "Edit"] { tab.click(link) }
    tab.click("Save and preview")
    expect saved_ratings(eve, id) == [some(:essential), some(:filler)]
  })
}
