// How text is measured. The editor's form and the cuts both count with this, so they always agree.
import unicode

// A dash or an ampersand that stands by itself isn't a word.
pub fn count_words(text: Str) -> Size {
  unicode.words(text).count(word => has_letter_or_digit(word))
}

fn has_letter_or_digit(text: Str) -> Bool {
  for c in text.chars {
    if unicode.is_letter(c) or unicode.is_digit(c) { return true }
  }

  false
}

// Takes each line of pasted text as a paragraph, apart from blank ones and dividers such as * * *.
pub fn split_paragraphs(text: Str) -> List<Text> {
  text.lines().filter(line => count_words(line) > 0).map(line => Text(unicode.trim(line)))
}

expect count_words("") == 0
expect count_words("  A well-known  baker,\t61, said\nno. ") == 6
expect count_words("Smith & Sons — “closed” for £4.5m") == 5
expect count_words("10\u{a0}km до Києва") == 4
expect split_paragraphs(" One two.\r\n\r\n* * *\nThree.\n") == ["One two.", "Three."]
