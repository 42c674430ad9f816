// What the class gets once an exercise is closed. The page does the cutting, with
// share/cutting.stet.
import server/backend { User }
import server/members { Members }
import ../share/answers { Answers }
import ../share/cutting { Paragraph }
import ../share/order { Order }
import ../share/passage { Passage, letter }
import ./access
import ./namesakes { name_key }
import ./roles { Role }
import ./state { database, Exercise, Rating, State, inside }

// Only a namesake's version has an `email`.
pub data ClassVersion {
  key trainee_id: Text,
  name: Text,
  email: Text? = none,
  is_mine: Bool,
  order: Order,
}

pub data Results { answers: Answers, versions: List<ClassVersion> }

// This is none while the exercise is open, even for its editor.
export query get(user: User, id: Text) -> Results? {
  results_of(user, database.state(), id, database.members())
}

// The secrecy proofs can't call a query that reads the accounts, so put all of its logic here.
pub fn results_of(user: User, db: State, id: Text, accounts: Members) -> Results? {
  claim succeeds == access.may_see(db, user.id, id)
  claim if succeeds {
    (result is not none) == (db.exercises.row(id)?.closed_at is not none and db.answer_keys.has(id))
  }

  // Each paragraph comes with its own rating.
  claim if succeeds and result is some(results) {
    db.exercises.row(id) is some(exercise) and are_answers(db, id, exercise, results.answers)
  }

  // Each version that's shown was handed in to this exercise, and has the byline that was saved.
  claim if succeeds and result is some(results) {
    every shown in results.versions {
      inside(db.handed_in.row((id, shown.trainee_id)))?.order == shown.order
        and db.bylines.row((id, shown.trainee_id)) == shown.name
        and shown.is_mine == (shown.trainee_id == user.id)
    }
  }

  // No version is left out, and none is shown twice.
  claim if succeeds and result is some(results) {
    every trainee_id: Text {
      if db.handed_in.has((id, trainee_id)) {
        any shown in results.versions { shown.trainee_id == trainee_id }
      }
    }
  }

  claim if succeeds and result is some(results) {
    results.versions.size == db.handed_in.count_under(id)
  }

  claim if succeeds and result is some(results) {
    every shown in results.versions {
      shown.email == email_due(user, accounts, results.versions, shown)
    }
  }

  exercise = access.exercise(db, user.id, id)
  revealed = try access.revealed_versions(db, id)
  versions = revealed.map(((trainee_id, version)) => ClassVersion {
    trainee_id,
    name: db.bylines.get((id, trainee_id)) else panic("a closed version has a byline"),
    is_mine: trainee_id == user.id,
    order: version.order,
  })

  prove every trainee_id: Text {
    if db.handed_in.has((id, trainee_id)) {
      any shown in versions { shown.trainee_id == trainee_id }
    }
  }

  Results {
    answers: try answers_for(db, user.id, id, exercise),
    versions: with_emails(user, accounts, versions),
  }
}

fn with_emails(user: User, accounts: Members, versions: [ClassVersion]) -> List<ClassVersion> {
  claim result.size == versions.size
  claim every i, version in versions {
    result[i] == ClassVersion { ..version, email: email_due(user, accounts, result, version) }
  }

  shared = namesakes.among(versions.map(it => it.name))
  versions.map(version => ClassVersion {
    ..version,
    email: shared.email(user, accounts, version.trainee_id, version.name),
  })
}

// An editor gets the author's address just where another version has the same name.
spec fn email_due(
  user: User,
  accounts: Members,
  versions: [ClassVersion],
  version: ClassVersion,
) -> Text? {
  is_shared = versions.count(it => name_key(it.name) == name_key(version.name)) > 1
  if is_shared and user.role >= Role.editor.rank() {
    accounts.get(version.trainee_id)?.name
  } else {
    none
  }
}

// Returns none if they're still hidden from this user.
pub fn answers_for(db: State, user_id: Str, id: Str, exercise: Exercise) -> Answers? {
  claim if result is some(answers) { are_answers(db, id, exercise, answers) }

  key = try access.answer_key(db, user_id, id)
  paragraphs = List.filled_by(exercise.passages.size, place => {
    (passage, rating) = (exercise.passages[place], key.ratings[place])
    Paragraph {
      label: letter(place),
      text: passage.text,
      words: passage.words,
      importance: rating.importance,
      note: rating.note,
    }
  })

  Answers { paragraphs, limits: key.limits }
}

// Whether these are the exercise's limits, and its paragraphs, each with its own letter and rating.
pub spec fn are_answers(db: State, id: Text, exercise: Exercise, answers: Answers) -> Bool {
  key = inside(db.answer_keys.row(id)) else return false
  answers.limits == key.limits
    and answers.paragraphs.size == exercise.passages.size
    and (every place, paragraph in answers.paragraphs {
      exercise.passages[place] == Passage { text: paragraph.text, words: paragraph.words }
        and key.ratings.get(place)
          == Rating { importance: paragraph.importance, note: paragraph.note }
        and paragraph.label.size == 1
        and paragraph.label[0] == 'A' + place
    })
}
