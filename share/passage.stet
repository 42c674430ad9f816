// A paragraph as trainees get it, with nothing to say how much it matters.
import json { Json }

// `words` is saved, so that a change to how words are counted can't alter an old exercise's cuts.
pub data Passage { text: Text, words: Size }

pub Passage is Json

const alphabet = "ABCDEFGHIJKLMNOPQRSTUVWXYZ"

// What the class calls the paragraph that has this place in its exercise.
pub fn letter(place: Size) -> Text { "{Char(alphabet[place])}" }

expect letter(0) == "A" and letter(25) == "Z"
