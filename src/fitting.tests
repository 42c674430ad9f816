// What has to fit on a wide screen and on a phone.
import test_tabs { BoundingBox, BrowserTab, css }
import server/scenarios
import ../share/entries { WordLimit }
import ../share/exercise_draft { ExerciseDraft }
import ./bylines { joined_as, rename }
import ./desk
import ./drafts { editor, rated, write }
import ./main { play }
import ./opening { opened }
import ./sample { ferry_story }
import ./versions
import ./results

with scenarios, test_tabs

fn is_inside(inner: BoundingBox, outer: BoundingBox) -> Bool {
  outer.x <= inner.x
    and inner.x + inner.width <= outer.x + outer.width
    and outer.y <= inner.y
    and inner.y + inner.height <= outer.y + outer.height
}

// Expects this many labels, each above its own line, inside the chart's card and clear of other
// words.
fn expect_readable_labels(tab: BrowserTab, count: Int) {
  (card, labels) = (tab.bounding_box(css("figure")), tab.bounding_boxes(css(".limit > span")))
  (lines, axis) =
    (tab.bounding_boxes(css(".limit")), tab.bounding_boxes(css(".importance-axis span")))
  expect labels.size == count
  for i, label in labels {
    expect is_inside(label, card)
    expect not (axis + labels[..i]).any(other => other.overlaps(label))
    expect label.x <= lines[i].x + lines[i].width and lines[i].x <= label.x + label.width
  }
}

fn with_limits(story: ExerciseDraft, limits: (Int, Int, Int)) -> ExerciseDraft {
  ExerciseDraft { ..story, short_limit: limits.0, medium_limit: limits.1, long_limit: limits.2 }
}

test "the chart's labels can be read when the limits are close" {
  set_time_limit(2m)
  play(() => {
    eve = editor("eve")
    tab = eve.open_tab("/")
    for limits in [(100, 105, 110), (1, 2, 3), (218, 219, 220)] {
      tab.visit("/drafts/{write(eve, with_limits(ferry_story(), limits))}")
      for width in [1280, 390] {
        tab.resize(width, 800)
        expect_readable_labels(tab, 3)
      }
    }
  })
}

// The longest has limits of five digits, which make the widest labels.
fn story_of_length(words: Int) -> ExerciseDraft {
  paragraphs = List.filled_by(20, id => rated(id, "a ".repeat(words / 20), :useful))
  ExerciseDraft { headline: "Long", paragraphs }
}

test "every limit that the chart marks has a readable label, wherever it falls" {
  set_time_limit(5m)
  total = each(20, 10_000)
  play(() => {
    eve = editor("eve")
    tab = eve.open_tab("/")
    for gap in [1, total / 7, total / 3] {
      for short in [1, total / 3, total - 2 * gap, total - gap, total] {
        limits = (short, short + gap, short + 2 * gap)
        if WordLimit.of(limits.2) is none { continue }
        tab.visit("/drafts/{write(eve, with_limits(story_of_length(total), limits))}")

        // At 641 pixels the labels only just have their words.
        for width in [1280, 641, 390, 320] {
          tab.resize(width, 800)
          expect_readable_labels(tab, [limits.0, limits.1, limits.2].count(limit => limit <= total))
        }
      }
    }
  })
}

const widest_name = "W".repeat(100)

// Expects a page that's no wider than its window, with this many arrows to other versions in view.
fn expect_to_fit(tab: BrowserTab, arrows: Int = 0) {
  for width in [1280, 390] {
    tab.resize(width, 800)
    expect not tab.overflows_horizontally(css("html"))

    // The class's table would hide what sticks out of it.
    for part in [".row-link", ".email", ".you"] {
      if tab.count(css(part)) == 0 { continue }
      expect tab.bounding_boxes(css(part)).all(it => it.x + it.width <= F64(width))
    }

    expect tab.count(css("a[rel]")) == arrows
    if arrows == 0 { continue }
    (buttons, icons) = (tab.bounding_boxes(css("a[rel]")), tab.bounding_boxes(css("a[rel] svg")))
    expect icons.size == arrows
    for i, icon in icons {
      expect icon.width >= 12.0 and is_inside(icon, buttons[i])
      expect 0.0 <= buttons[i].x and buttons[i].x + buttons[i].width <= F64(width)
    }
  }
}

test "the button that leads to a version fits, with its arrow, however long its name is" {
  set_time_limit(2m)
  play(() => {
    eve = editor("eve")
    id = opened(eve)
    for trainee in [joined_as("ann", "Ann"), joined_as("bo", widest_name)] {
      trainee.send(Server.versions.hand_in(id, [0, 1, 2, 3, 4]))
    }

    eve.send(Server.desk.close(id))
    tab = eve.open_tab("/exercises/{id}")
    tab.click("Ann")
    expect_to_fit(tab, arrows: 1)
    tab.click(css("a[rel]"))
    expect tab.is_visible("{widest_name}'s version")
    expect_to_fit(tab, arrows: 1)
  })
}

// Everyone is a namesake, so the longest addresses are shown too.
test "every screen that shows a name fits, when everyone has the widest" {
  set_time_limit(5m)
  screen = each("list", "workbench", "roll", "people", "account", "class", "versions")
  play(() => {
    eve = editor("eve")
    rename(eve, widest_name)
    trainees = ["a", "b", "c"].map(letter => joined_as("w".repeat(63) + letter, widest_name))
    (id, still_open) = (opened(eve), opened(eve))
    for trainee in trainees { trainee.send(Server.versions.hand_in(id, [0, 1, 2, 3, 4])) }
    eve.send(Server.desk.close(id))
    match screen {
      "list" => expect_to_fit(trainees[0].open_tab("/"))
      "workbench" => expect_to_fit(trainees[0].open_tab("/exercises/{still_open}"))
      "roll" => expect_to_fit(eve.open_tab("/exercises/{still_open}"))
      "class" => {
        expect_to_fit(eve.open_tab("/exercises/{id}"))
        expect_to_fit(trainees[0].open_tab("/exercises/{id}?tab=class"))
      }
      "versions" => {
        for i, version in eve.send(Server.results.get(id))?.versions else [] {
          tab = eve.open_tab("/exercises/{id}/versions/{version.trainee_id}")
          expect_to_fit(tab, arrows: [1, 2, 1][i])
        }
      }
      else => expect_to_fit(eve.open_tab("/{screen}"))
    }
  })
}
