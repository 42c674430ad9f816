// An exercise that its editor is still writing. Any part of it may be missing until it's opened.
import json { Json }
import ./entries { Headline, Importance, Note, ParagraphText, WordLimit }

// Each paragraph gets a letter when the exercise is opened.
pub const max_paragraphs = 26

// `id` only tells the rows of the editor's form apart. `note` says why the paragraph matters.
pub data DraftParagraph {
  key id: Int,
  text: ParagraphText,
  importance: Importance? = none,
  note: Note = "",
}

pub data ExerciseDraft {
  headline: Headline,
  briefing: Note = "",
  paragraphs: List<DraftParagraph> = [],
  short_limit: WordLimit? = none,
  medium_limit: WordLimit? = none,
  long_limit: WordLimit? = none,
} where paragraphs.size <= max_paragraphs, "An exercise can have up to 26 paragraphs."

// A draft's editor may see and set all of it. Its owner is kept outside it.
pub ExerciseDraft is Json
