// What has to fit on a wide screen and on a phone.
import test_tabs { BoundingBox, BrowserTab, css }
import server/scenarios { TestClient }
import ../share/entries { WordLimit }
import ../share/exercise_draft { ExerciseDraft }
import ./classes
import ./desk
import ./main { play }
import ./results
import ./sample { ferry_story }
import ./versions
import ./helpers/accounts { editor, joined, rename }
import ./helpers/classrooms { join_class, joined_as }
import ./helpers/lessons { opened, opened_in, write }
import ./helpers/stories { mill_fire, rated, with_limits }

with scenarios, test_tabs

fn is_inside(inner: BoundingBox, outer: BoundingBox) -> Bool {
  outer.x <= inner.x
    and inner.x + inner.width <= outer.x + outer.width
    and outer.y <= inner.y
    and inner.y + inner.height <= outer.y + outer.height
}

// Expects this many labels, each above its own line, inside the chart's card and clear of other
// words.
fn expect_readable_labels(tab: BrowserTab, count: Int) {
  (card, labels) = (tab.bounding_box(css("figure")), tab.bounding_boxes(css(".limit > span")))
  (lines, axis) =
    (tab.bounding_boxes(css(".limit")), tab.bounding_boxes(css(".importance-axis span")))
  expect labels.size == count
  for i, label in labels {
    expect is_inside(label, card)
    expect not (axis + labels[..i]).any(other => other.overlaps(label))
    expect label.x <= lines[i].x + lines[i].width and lines[i].x <= label.x + label.width
  }
}

test "the chart's labels can be read when the limits are close" {
  set_time_limit(2m)
  play(() => {
    eve = editor("eve")
    tab = eve.open_tab("/")
    for limits in [(100, 105, 110), (1, 2, 3), (218, 219, 220)] {
      tab.visit("/drafts/{write(eve, with_limits(ferry_story(), limits))}")
      for width in [1280, 390] {
        tab.resize(width, 800)
        expect_readable_labels(tab, 3)
      }
    }
  })
}

// The longest has limits of five digits, which make the widest labels.
fn story_of_length(words: Int) -> ExerciseDraft {
  paragraphs = List.filled_by(20, id => rated(id, "a ".repeat(words / 20), :useful))
  ExerciseDraft { headline: "Long", paragraphs }
}

test "every limit that the chart marks has a readable label, wherever it falls" {
  set_time_limit(5m)
  total = each(20, 10_000)
  play(() => {
    eve = editor("eve")
    tab = eve.open_tab("/")
    for gap in [1, total / 7, total / 3] {
      for short in [1, total / 3, total - 2 * gap, total - gap, total] {
        limits = (short, short + gap, short + 2 * gap)
        if WordLimit.of(limits.2) is none { continue }
        tab.visit("/drafts/{write(eve, with_limits(story_of_length(total), limits))}")

        // At 641 pixels the labels only just have their words.
        for width in [1280, 641, 390, 320] {
          tab.resize(width, 800)
          expect_readable_labels(tab, [limits.0, limits.1, limits.2].count(limit => limit <= total))
        }
      }
    }
  })
}

const widest_name = "W".repeat(100)

// Expects a page that's no wider than its window, with this many arrows to other versions in view.
fn expect_to_fit(tab: BrowserTab, arrows: Int = 0) {
  for width in [1280, 390] {
    tab.resize(width, 800)
    expect not tab.overflows_horizontally(css("html"))

    // The class's table would hide what sticks out of it.
    for part in [".row-link", ".email", ".you"] {
      if tab.count(css(part)) == 0 { continue }
      expect tab.bounding_boxes(css(part)).all(it => it.x + it.width <= F64(width))
    }

    expect tab.count(css("a[rel]")) == arrows
    if arrows == 0 { continue }
    (buttons, icons) = (tab.bounding_boxes(css("a[rel]")), tab.bounding_boxes(css("a[rel] svg")))
    expect icons.size == arrows
    for i, icon in icons {
      expect icon.width >= 12.0 and is_inside(icon, buttons[i])
      expect 0.0 <= buttons[i].x and buttons[i].x + buttons[i].width <= F64(width)
    }
  }
}

test "the button that leads to a version fits, with its arrow, however long its name is" {
  set_time_limit(2m)
  play(() => {
    eve = editor("eve")
    id = opened(eve)
    for trainee in [joined_as("ann", "Ann"), joined_as("bo", widest_name)] {
      trainee.send(Server.versions.hand_in(id, [0, 1, 2, 3, 4]))
    }

    eve.send(Server.desk.close(id))
    tab = eve.open_tab("/exercises/{id}")
    tab.click("Ann")
    expect_to_fit(tab, arrows: 1)
    tab.click(css("a[rel]"))
    expect tab.is_visible("{widest_name}'s version")
    expect_to_fit(tab, arrows: 1)
  })
}

// Everyone is a namesake, so the longest addresses are shown too.
test "every screen that shows a name fits, when everyone has the widest" {
  set_time_limit(5m)
  screen = each("list", "workbench", "roll", "people", "account", "class", "versions")
  play(() => {
    eve = editor("eve")
    rename(eve, widest_name)
    trainees = ["a", "b", "c"].map(letter => joined_as("w".repeat(63) + letter, widest_name))
    (id, still_open) = (opened(eve), opened(eve))
    for trainee in trainees { trainee.send(Server.versions.hand_in(id, [0, 1, 2, 3, 4])) }
    eve.send(Server.desk.close(id))
    match screen {
      "list" => expect_to_fit(trainees[0].open_tab("/"))
      "workbench" => expect_to_fit(trainees[0].open_tab("/exercises/{still_open}"))
      "roll" => expect_to_fit(eve.open_tab("/exercises/{still_open}"))
      "class" => {
        expect_to_fit(eve.open_tab("/exercises/{id}"))
        expect_to_fit(trainees[0].open_tab("/exercises/{id}?tab=class"))
      }
      "versions" => {
        for i, version in eve.send(Server.results.get(id))?.versions else [] {
          tab = eve.open_tab("/exercises/{id}/versions/{version.trainee_id}")
          expect_to_fit(tab, arrows: [1, 2, 1][i])
        }
      }
      else => expect_to_fit(eve.open_tab("/{screen}"))
    }
  })
}

test "the questions that name an exercise's class fit, when it has the widest name" {
  set_time_limit(2m)
  play(() => {
    eve = editor("eve")
    class_id = eve.send(Server.classes.create("W".repeat(60)))
    tab = eve.open_tab("/exercises/{opened_in(eve, class_id)}")
    expect_to_fit(tab)
    for button in ["Close and reveal", "Take back to edit"] {
      tab.click(button)
      expect_to_fit(tab)
      expect not tab.overflows_horizontally(css("dialog[open]"))
      tab.click("Cancel")
    }
  })
}

// Returns Eve, her class, and its member who has the widest name. There are 40 members, who have
// all handed in to each of 30 closed exercises, and there's one that's open.
fn full_class() -> (TestClient, Text, TestClient) {
  eve = editor("eve")
  class_id = eve.send(Server.classes.create("W".repeat(60)))
  members = List.filled_by(40, i => joined("member{i.zero_pad(2)}"))
  rename(members[39], widest_name)
  for member in members { join_class(member, eve, class_id) }
  for i in 0..30 {
    id = opened(eve, ExerciseDraft {
      ..mill_fire,
      headline: if i == 1 { "W".repeat(120) } else { "Mill fire" },
    })

    for member in members { member.send(Server.versions.hand_in(id, [0, 1, 2, 3, 4])) }
    eve.send(Server.desk.close(id))
  }

  _ = opened(eve, ExerciseDraft { ..mill_fire, headline: "W".repeat(120) })
  (eve, class_id, copy members[39])
}

// Expects this part of a member's row to be within the table's width, with their name in view to
// its left.
fn expect_beside_name(tab: BrowserTab, name: Str, part: Str) {
  target = css("tr:has([aria-label='Remove {name}']) {part}")
  tab.hover(target)  // This scrolls to it, and fails if it's covered.
  (box, found) = (tab.bounding_box(css(".marks")), tab.bounding_box(target))
  label = tab.bounding_box(css(".member", text: name))
  expect box.x <= label.x
    and label.x + label.width <= found.x
    and found.x + found.width <= box.x + box.width
  expect label.y < found.y + found.height and found.y < label.y + label.height
}

test "a full class with the widest names fits, and all of its table can be reached" {
  set_time_limit(10m)
  play(() => {
    (eve, class_id, widest) = full_class()
    for tab in [
      widest.open_tab("/"),
      eve.open_tab("/"),
      eve.open_tab("/drafts/{write(eve, mill_fire)}"),
    ] {
      expect_to_fit(tab)
    }

    for width in [1280, 390] {
      tab = eve.open_tab("/classes/{class_id}")
      tab.resize(width, 800)
      tab.click("Show the code")
      expect tab.count(css("th.exercise")) == 30
      for name in ["member00", "member20", "member38", widest_name] {
        // Only the rows near those in view are drawn.
        while tab.count(css(".member", text: name)) == 0 {
          tab.scroll_by(css(".marks"), 0.0, 300.0)
        }

        for part in [
          "button", "td:nth-child(3) a", "td:nth-child(4) a", "td:nth-child(32) a", "strong",
        ] {
          expect_beside_name(tab, name, part)
        }

        expect not tab.overflows_horizontally(css("html"))
      }

      tab.click("Remove {widest_name}")
      expect not tab.overflows_horizontally(css("html"))
        and not tab.overflows_horizontally(css("dialog[open]"))
      tab.close()
    }
  })
}
