// What has to fit on a wide screen and on a phone.
import test_tabs { BoundingBox, BrowserTab, css }
import server/scenarios
import ../share/exercise_draft { ExerciseDraft }
import ./drafts { editor, write }
import ./main { play }
import ./sample { ferry_story }

with scenarios, test_tabs

fn is_inside(inner: BoundingBox, outer: BoundingBox) -> Bool {
  outer.x <= inner.x
    and inner.x + inner.width <= outer.x + outer.width
    and outer.y <= inner.y
    and inner.y + inner.height <= outer.y + outer.height
}

// Expects this many labels, all inside the chart's card, and none over another.
fn expect_readable_labels(tab: BrowserTab, count: Int) {
  (card, labels) = (tab.bounding_box(css("figure")), tab.bounding_boxes(css(".limit > span")))
  expect labels.size == count
  for i, label in labels {
    expect is_inside(label, card)
    expect not labels[..i].any(other => other.overlaps(label))
  }
}

fn with_limits(story: ExerciseDraft, limits: (Int, Int, Int)) -> ExerciseDraft {
  ExerciseDraft { ..story, short_limit: limits.0, medium_limit: limits.1, long_limit: limits.2 }
}

test "the chart's labels can be read when the limits are close" {
  play(() => {
    eve = editor("eve")
    tab = eve.open_tab("/")
    for limits in [(100, 105, 110), (1, 2, 3), (218, 219, 220)] {
      tab.visit("/drafts/{write(eve, with_limits(ferry_story(), limits))}")
      for width in [1280, 390] {
        tab.resize(width, 800)
        expect_readable_labels(tab, 3)
      }
    }
  })
}
