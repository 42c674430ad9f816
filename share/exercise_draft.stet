// An exercise that its editor is still writing. Any part of it may be missing until it's opened.
import json { Json }
import ./cutting { Limits, Paragraph }
import ./entries { Headline, Importance, Note, ParagraphText, WordLimit }
import ./words { count_words }

pub const min_paragraphs = 3

// Each paragraph gets a letter when the exercise is opened.
pub const max_paragraphs = 26

// `id` only tells the rows of the editor's form apart. `note` says why the paragraph matters.
pub data DraftParagraph {
  key id: Int,
  text: ParagraphText,
  importance: Importance? = none,
  note: Note = "",
}

pub data ExerciseDraft {
  headline: Headline,
  briefing: Note = "",
  paragraphs: List<DraftParagraph> = [],
  short_limit: WordLimit? = none,
  medium_limit: WordLimit? = none,
  long_limit: WordLimit? = none,
} where paragraphs.size <= max_paragraphs, "An exercise can have up to 26 paragraphs."

// A draft's editor may see and set all of it. Its owner is kept outside it.
pub ExerciseDraft is Json

// What the editor still has to do before this can be opened.
pub fn ExerciseDraft.problems(self) -> List<Text> {
  var problems = List<Text>()
  if @paragraphs.size < min_paragraphs {
    problems.push("Write at least {min_paragraphs} paragraphs.")
  }

  for i, paragraph in @paragraphs {
    if paragraph.importance is none { problems.push("Give paragraph {i + 1} an importance.") }
  }

  if @limits() is none {
    problems.push("Pick three word limits, each longer than the last.")
  }

  problems
}

pub fn ExerciseDraft.limits(self) -> Limits? {
  (short, medium, long) = (try @short_limit, try @medium_limit, try @long_limit)
  if short < medium < long { Limits { short, medium, long } } else { none }
}

// The paragraphs that have an importance, in the order that they were typed.
pub fn ExerciseDraft.rated_paragraphs(self) -> List<Paragraph> {
  var rated = List<Paragraph>()
  for i, paragraph in @paragraphs {
    DraftParagraph { text, note, .. } = paragraph
    importance = paragraph.importance else continue
    rated.push(Paragraph { label: "{i + 1}", text, words: count_words(text), importance, note })
  }

  rated
}
