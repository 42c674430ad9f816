// What everyone gets once an exercise is closed. The page does the cutting, with
// share/cutting.stet.
import server/backend { User }
import ../share/answers { Answers }
import ../share/cutting { Paragraph }
import ../share/order { Order }
import ../share/passage { letter }
import ./access
import ./account
import ./state { Exercise, State }

pub data ClassVersion { key trainee_id: Text, name: Text, order: Order }
pub data Results { answers: Answers, versions: List<ClassVersion> }

// This is none while the exercise is open, even for its editor.
export query get(user: User, db: State, id: Text) -> Results? {
  exercise = access.exercise(db, id)
  revealed = try access.revealed_versions(db, id)
  Results {
    answers: try answers_for(db, user.id, id, exercise),
    versions: revealed.map(((trainee_id, version)) => ClassVersion {
      trainee_id,
      name: account.name_of(db, trainee_id),
      order: version.order,
    }),
  }
}

// Returns none if they're still hidden from this user.
pub fn answers_for(db: State, user_id: Str, id: Str, exercise: Exercise) -> Answers? {
  key = try access.answer_key(db, user_id, id)
  paragraphs = List.filled_by(exercise.passages.size, place => {
    (passage, rating) = (exercise.passages[place], key.ratings[place])
    Paragraph {
      label: letter(place),
      text: passage.text,
      words: passage.words,
      importance: rating.importance,
      note: rating.note,
    }
  })

  Answers { paragraphs, limits: key.limits }
}
