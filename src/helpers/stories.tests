// Stories that are small enough to cut by hand, and orders for them. An order is written as the
// first word of each paragraph, since opening an exercise shuffles the letters.
import ../../share/entries { Importance, ParagraphText }
import ../../share/exercise_draft { DraftParagraph, ExerciseDraft }

pub fn rated(
  id: Int,
  text: ParagraphText,
  importance: Importance,
  note: Str = "",
) -> DraftParagraph {
  DraftParagraph { id, text, importance, note }
}

// Each paragraph begins with a different word, and they have 4, 6, 3, 8 and 2 words.
pub const mill_fire = ExerciseDraft {
  headline: "Mill fire",
  paragraphs: [
    rated(0, "Two workers died overnight.", :essential, note: "Lives come first."),
    rated(1, "Police suspect arson at the mill.", :major),
    rated(2, "Roads are shut.", :major),
    rated(3, "Built in 1890, it once employed six hundred.", :background),
    rated(4, "Ducks fled.", :filler),
  ],
  short_limit: 7,
  medium_limit: 12,
  long_limit: 21,
}

// Orders for `mill_fire`, which score 33, 28 and 27. The first is the benchmark's. In the second,
// the paragraphs end at 2, 5, 11, 15 and 23 words, and are worth 1, 4, 4, 5 and 2 points.
pub const strong_lead = "Two Roads Police Built Ducks"
pub const buried_lead = "Ducks Roads Police Two Built"
pub const roads_last = "Two Police Ducks Built Roads"

// These paragraphs have 4, 4, 3 and 5 words, so the short cut can't hold both essential facts.
pub const two_essentials = ExerciseDraft {
  headline: "Mill fire",
  briefing: "For the morning edition.",
  paragraphs: [
    rated(0, "Two workers died overnight.", :essential, note: "The lead."),
    rated(1, "Residents must leave now.", :essential),
    rated(2, "Roads are shut.", :useful),
    rated(3, "Ducks fled the pond today.", :filler, note: "Only color."),
  ],
  short_limit: 6,
  medium_limit: 9,
  long_limit: 12,
}

// Orders for `two_essentials`, which score 28 and 20. The first is the benchmark's.
pub const news_first = "Two Residents Roads Ducks"
pub const roads_first = "Roads Two Ducks Residents"

// Every field is at its limit, in letters of two bytes. No two texts or notes are the same.
pub fn largest_story() -> ExerciseDraft {
  ExerciseDraft {
    headline: "É".repeat(120),
    briefing: "é".repeat(500),
    paragraphs: List.filled_by(26, id => {
      number = id.zero_pad(2)
      rated(id, number + "é".repeat(998), Importance.all[id % 5], note: number + "é".repeat(498))
    }),
    short_limit: 1,
    medium_limit: 9_999,
    long_limit: 10_000,
  }
}

pub fn with_limits(story: ExerciseDraft, limits: (Int, Int, Int)) -> ExerciseDraft {
  ExerciseDraft { ..story, short_limit: limits.0, medium_limit: limits.1, long_limit: limits.2 }
}

pub fn ignoring_order(take draft: ExerciseDraft) -> ExerciseDraft {
  draft.paragraphs.sort_by(it => (it.text[..], it.note[..]))
  for edit paragraph in draft.paragraphs { paragraph.id = 0 }
  draft
}
