// The small pieces that every screen shows a paragraph with.
import ../../share/cutting { Paragraph }
import ../../share/entries { Importance }

pub fn word_count(words: Int) -> Text { words.with_noun("word", "words") }

// A paragraph's letter, in the color of its importance.
pub view Tag(paragraph: Paragraph) {
  <span class="tag importance-{paragraph.importance.points}" title={paragraph.importance.label}>
    {paragraph.label}
  </span>
}

pub view ImportanceBadge(importance: Importance) {
  <span class="badge toned importance-{importance.points}">{importance.label}</span>
}
