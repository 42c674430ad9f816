// An exercise's paragraphs with their ratings and limits. Its editor gets those at any time, and
// its class once it's closed.
import ../share/answers { Answers }
import ../share/cutting { Paragraph }
import ../share/passage { Passage, letter }
import ./access
import ./state { Exercise, Rating, State, inside }

// Returns none if they're still hidden from this user.
pub fn answers_for(db: State, user_id: Str, id: Str, exercise: Exercise) -> Answers? {
  claim if result is some(answers) { are_answers(db, id, exercise, answers) }

  key = try access.answer_key(db, user_id, id)
  paragraphs = List.filled_by(exercise.passages.size, place => {
    (passage, rating) = (exercise.passages[place], key.ratings[place])
    Paragraph {
      label: letter(place),
      text: passage.text,
      words: passage.words,
      importance: rating.importance,
      note: rating.note,
    }
  })

  Answers { paragraphs, limits: key.limits }
}

// Whether these are the exercise's limits, and its paragraphs, each with its own letter and rating.
pub spec fn are_answers(db: State, id: Text, exercise: Exercise, answers: Answers) -> Bool {
  key = inside(db.answer_keys.row(id)) else return false
  answers.limits == key.limits
    and answers.paragraphs.size == exercise.passages.size
    and (every place, paragraph in answers.paragraphs {
      exercise.passages[place] == Passage { text: paragraph.text, words: paragraph.words }
        and key.ratings.get(place)
          == Rating { importance: paragraph.importance, note: paragraph.note }
        and paragraph.label.size == 1
        and paragraph.label[0] == 'A' + place
    })
}
