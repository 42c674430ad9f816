// The things that an editor enters. A form shows the message that follows each `where`.
import ./words { count_words }

pub table Importance | points: Int | label: Str {
  filler             | 1           | "Filler"
  background         | 2           | "Background"
  useful             | 3           | "Useful"
  major              | 4           | "Major"
  essential          | 5           | "Essential"
}

pub type ClassName = Text
  where not it.is_blank() and it.char_count() <= 60, "Enter a name of up to 60 characters."

pub type Headline = Text
  where not it.is_blank() and it.char_count() <= 120, "Enter a headline of up to 120 characters."

pub type ParagraphText = Text
  where count_words(it) > 0 and it.char_count() <= 1_000,
    "Enter a paragraph of up to 1,000 characters."

pub type Note = Text where it.char_count() <= 500, "Keep this to 500 characters."

pub type WordLimit = Int where 1 <= it <= 10_000, "Choose a limit from 1 to 10,000 words."
