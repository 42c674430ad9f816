// What the class gets once an exercise is closed. The page does the cutting, with
// share/cutting.stet.
import server/backend { User }
import server/members { Members }
import ../share/answers { Answers }
import ../share/order { Order }
import ./access
import ./access_spec
import ./answer_keys
import ./namesakes { name_key }
import ./roles { Role }
import ./state { database, State, inside }

// Only a namesake's version has an `email`.
pub data ClassVersion {
  key trainee_id: Text,
  name: Text,
  email: Text? = none,
  is_mine: Bool,
  order: Order,
}

pub data Results { answers: Answers, versions: List<ClassVersion> }

// This is none while the exercise is open, even for its editor.
export query get(user: User, id: Text) -> Results? {
  results_of(user, database.state(), id, database.members())
}

// The secrecy proofs can't call a query that reads the accounts, so put all of its logic here.
pub fn results_of(user: User, db: State, id: Text, accounts: Members) -> Results? {
  claim succeeds == access_spec.may_see_exercise(db, user.id, id)
  claim if succeeds {
    (result is not none) == (db.exercises.row(id)?.closed_at is not none and db.answer_keys.has(id))
  }

  // Each paragraph comes with its own rating.
  claim if succeeds and result is some(results) {
    db.exercises.row(id) is some(exercise)
      and answer_keys.are_answers(db, id, exercise, results.answers)
  }

  // Each version that's shown was handed in to this exercise, and has the byline that was saved.
  claim if succeeds and result is some(results) {
    every shown in results.versions {
      inside(db.handed_in.row((id, shown.trainee_id)))?.order == shown.order
        and db.bylines.row((id, shown.trainee_id)) == shown.name
        and shown.is_mine == (shown.trainee_id == user.id)
    }
  }

  // No version is left out, and none is shown twice.
  claim if succeeds and result is some(results) {
    every trainee_id: Text {
      if db.handed_in.has((id, trainee_id)) {
        any shown in results.versions { shown.trainee_id == trainee_id }
      }
    }
  }

  claim if succeeds and result is some(results) {
    results.versions.size == db.handed_in.count_under(id)
  }

  claim if succeeds and result is some(results) {
    every shown in results.versions {
      shown.email == email_due(user, accounts, results.versions, shown)
    }
  }

  exercise = access.exercise(db, user.id, id)
  revealed = try access.revealed_versions(db, id)
  versions = revealed.map(((trainee_id, version)) => ClassVersion {
    trainee_id,
    name: db.bylines.get((id, trainee_id)) else panic("a closed version has a byline"),
    is_mine: trainee_id == user.id,
    order: version.order,
  })

  prove every trainee_id: Text {
    if db.handed_in.has((id, trainee_id)) {
      any shown in versions { shown.trainee_id == trainee_id }
    }
  }

  Results {
    answers: try answer_keys.answers_for(db, user.id, id, exercise),
    versions: with_emails(user, accounts, versions),
  }
}

fn with_emails(user: User, accounts: Members, versions: [ClassVersion]) -> List<ClassVersion> {
  claim result.size == versions.size
  claim every i, version in versions {
    result[i] == ClassVersion { ..version, email: email_due(user, accounts, result, version) }
  }

  shared = namesakes.among(versions.map(it => it.name))
  versions.map(version => ClassVersion {
    ..version,
    email: shared.email(user, accounts, version.trainee_id, version.name),
  })
}

// An editor gets the author's address just where another version has the same name.
spec fn email_due(
  user: User,
  accounts: Members,
  versions: [ClassVersion],
  version: ClassVersion,
) -> Text? {
  is_shared = versions.count(it => name_key(it.name) == name_key(version.name)) > 1
  if is_shared and user.role >= Role.editor.rank() {
    accounts.get(version.trainee_id)?.name
  } else {
    none
  }
}
