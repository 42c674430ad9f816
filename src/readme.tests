// The example in README.md, press by press.
import test_tabs { BrowserTab, becomes_true, css, open_tab }
import server/scenarios { checkpoint, wait }
import ../share/entries { Importance }
import ./main { play }
import ./helpers/accounts { mailed_code, sign_in_by_form }
import ./helpers/screens { choice }
import ./helpers/stories { two_essentials }

fn click_each(tab: BrowserTab, targets: [Str]) {
  for target in targets { tab.click(target) }
}

// Returns the class's code.
fn open_mill_fire(desk: BrowserTab) -> Text {
  desk.click("New exercise")
  desk.type("Headline", "Mill fire")
  desk.paste("Paragraphs", two_essentials.paragraphs.map(it => Text(it.text)).join("\n"))
  desk.click("Create draft")
  for i, importance in [Importance.essential, :essential, :useful, :filler] {
    desk.click(choice(i + 1, importance))
  }

  for (field, limit) in [("Short limit", "3"), ("Medium limit", "7"), ("Long limit", "16")] {
    desk.type(field, limit)
  }

  desk.click("Save and preview")
  desk.type("Name of a new class", "Monday")
  click_each(desk, ["Create class", "Open to the class", "Open it", "its code", "Show the code"])
  [code] = desk.texts(css(".code")) else panic("there's one code")
  code
}

fn create_anns_account(tab: BrowserTab) {
  tab.click("Create an account")
  tab.type("Email", "ann@example.com")
  tab.type("Name", "Ann")
  tab.type("Password", "another-long-password")
  since = checkpoint()
  tab.click("Join")
  tab.type("Code", mailed_code("ann", since))
  tab.click("Join")
}

fn drag_to_top(tab: BrowserTab, first_word: Str) {
  place = tab.texts(css(".slip p")).find_where(it => it.starts_with(first_word))
    else panic("no paragraph begins so")
  label = copy tab.texts(css(".slip .tag"))[place]
  tab.hover(css(".slip .tag", text: label))
  tab.pointer_down()
  tab.point_at(css(".workbench ul"), 60.0, 0.0)
  tab.pointer_up()
  wait(1s)
}

test "the README's example ends in the score that it gives" with scenarios, test_tabs {
  set_time_limit(2m)
  play(() => {
    (desk, ann) = (open_tab("/"), open_tab("/", browser: "private"))
    sign_in_by_form(desk, "admin", "a-password")
    code = open_mill_fire(desk)

    create_anns_account(ann)
    ann.type("Class code", code)
    click_each(ann, ["Join class", "Mill fire"])
    for first_word in ["Residents", "Ducks", "Two", "Roads"] { drag_to_top(ann, first_word) }
    ann.click("Hand in")

    click_each(desk, ["Exercises", "Mill fire", "Close and reveal", "Close it"])
    expect becomes_true(15s, () => ann.texts(css(".score .figure")) == ["25"])
    expect ann.is_visible("6 above the benchmark of 19.")
    expect ann.texts(css(".points")) == [3, 8, 14].map(points => "{points} of 14 points")
  })
}
