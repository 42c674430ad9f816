// Opening, working and reading the screens that several files test.
import test_tabs { BrowserTab, css, in_row }
import server/scenarios { TestClient }
import ../../share/entries { Importance }
import ./accounts { editor }
import ./classrooms { class_of, enrolled }
import ./lessons { opened }
import ./stories { two_essentials }

// ## A trainee's workbench

// Returns Eve, Ann, an exercise of four paragraphs, and Ann's tab on it.
pub fn at_work() -> (TestClient, TestClient, Text, BrowserTab) {
  (eve, ann) = (editor("eve"), enrolled("ann"))
  id = opened(eve, two_essentials)
  tab = ann.open_tab("/exercises/{id}")
  (eve, ann, id, tab)
}

pub fn letters_on(tab: BrowserTab) -> Text { tab.texts(css(".slip .tag")).join("") }

// The letters from the top of the screen down. A paragraph that's held is only drawn in its new
// place, so `letters_on` would still have it in the old one.
pub fn letters_as_drawn(tab: BrowserTab) -> Text {
  (letters, boxes) = (tab.texts(css(".slip .tag")), tab.bounding_boxes(css(".slip .tag")))
  List
    .filled_by(letters.size, i => i)
    .sorted_by(i => boxes[i].y.to_int_clamped(-9_999, 9_999))
    .map(i => letters[i])
    .join("")
}

// Moves a paragraph up by one place, with the keys.
pub fn move_up(tab: BrowserTab, label: Str) {
  tab.press_in("Move paragraph {label}", "space")
  tab.press("up")
  tab.press("space")
}

// What's said below the buttons, from the top down.
pub fn messages_on(tab: BrowserTab) -> List<Text> { tab.texts(css(".hand-in p")) }

pub const not_saved = "Your moves aren't saved yet."

// ## A draft's form

// The radio button that gives a paragraph this importance.
pub fn choice(number: Int, importance: Importance) -> Text {
  in_row("Importance of paragraph {number}", importance.label)
}

// ## The reveal and the marks

pub fn class_tab(reader: TestClient, id: Str) -> BrowserTab {
  reader.open_tab("/exercises/{id}?tab=class")
}

// The screen of this editor's first class.
pub fn marks_tab(owner: TestClient) -> BrowserTab { owner.open_tab("/classes/{class_of(owner)}") }

pub fn rows_on(tab: BrowserTab) -> List<Text> { tab.texts(css("tbody tr:has(.member)")) }
