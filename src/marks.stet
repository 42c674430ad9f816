// A class's scores in its closed exercises, for its editor.
part marks_proofs

import server/backend { User }
import server/members { Members }
import ../share/cutting { benchmark_order, benchmark_score, score }
import ./access
import ./access_spec
import ./account
import ./answer_keys
import ./exercises { Mark }
import ./namesakes { name_key }
import ./results { Results }
import ./roles { Role }
import ./state { database, State, inside }

// There's a score for each row, which is none if that member didn't hand in.
pub data MarksColumn { key id: Text, headline: Text, benchmark: Int, scores: List<Int?> }

// Only a namesake's row has an `email`, as at a reveal.
pub data MarksRow { key member_id: Text, name: Text, email: Text?, total: Mark? }

pub data Marks { columns: List<MarksColumn>, rows: List<MarksRow> }

// This takes any `User`, since a demoted editor still sees their classes.
export query get(user: User, id: Text) -> Marks {
  marks_of(user, database.state(), id, database.members())
}

// The secrecy proofs can't call a query that reads the accounts, so put all of its logic here.
pub fn marks_of(user: User, db: State, class_id: Text, accounts: Members) -> Marks {
  claim succeeds == access_spec.edits_class(db, user.id, class_id)

  claim if succeeds {
    result.rows.map(it => it.member_id) == member_ids(db, class_id)
  }

  claim if succeeds {
    result.columns.map(it => it.id) == closed_ids(db, user.id, class_id)
  }

  // Each cell and benchmark is right, and each total is its own row's.
  claim if succeeds {
    every shown in result.columns { is_scored(db, user.id, shown, member_ids(db, class_id)) }
  }

  claim if succeeds {
    every i, row in result.rows { row.total == total(result.columns, i) }
  }

  // An editor gets a member's address just where another member has the same name today.
  claim if succeeds {
    every row in result.rows {
      is_shared = result.rows.count(it => name_key(it.name) == name_key(row.name)) > 1
      db.names.row(row.member_id) == row.name
        and row.email
          == if is_shared and user.role >= Role.editor.rank() {
            accounts.get(row.member_id)?.name
          } else {
            none
          }
    }
  }

  _ = access.own_class(db, user.id, class_id)
  members = member_ids(db, class_id)
  columns = closed_ids(db, user.id, class_id).map(id => column(db, user.id, id, members))
  names = members.map(it => account.name_of(db, it))
  shared = namesakes.among(names)
  rows = List.filled_by(members.size, i => MarksRow {
    member_id: members[i],
    name: names[i],
    email: shared.email(user, accounts, members[i], names[i]),
    total: total(columns, i),
  })

  Marks { columns, rows }
}

// An original class may have an invitation that has since been withdrawn, which has no name.
pub fn member_ids(db: State, class_id: Text) -> List<Text> {
  claim every id: Text {
    result.has(id) == (db.memberships.has((class_id, id)) and db.names.has(id))
  }

  claim result.strictly_sorted((x, y) => x < y)

  keys = db.memberships.keys_in(:under(class_id))
  ids = keys.map(it => it.1)
  prove every i in 1..keys.size { keys[i - 1] < keys[i] and keys[i - 1].0 == keys[i].0 }
  prove every i in 1..ids.size { ids[i - 1] < ids[i] }
  prove ids.strictly_sorted((x, y) => x < y)
  ids.filter(it => db.names.has(it))
}

// In the order of closing.
pub fn closed_ids(db: State, user_id: Text, class_id: Text) -> List<Text> {
  claim every id: Text { result.has(id) == is_marked(db, user_id, class_id, id) }
  claim result.strictly_sorted((x, y) => closed_before(db, x, y))

  access.exercise_ids(db, user_id)
    .filter(
      id => db.exercises.read(id, it => it.class_id == class_id and it.closed_at is not none)
        == true
    )
    .sorted_by(id => place_in_closing(db, id))
}

fn place_in_closing(db: State, id: Text) -> (Text, Moment, Text) {
  exercise = db.exercises.get(id) else panic("that key was just listed")
  (exercise.closing_id, exercise.closed_at else panic("it's closed"), id)
}

pub fn column(db: State, user_id: Text, id: Text, members: [Text]) -> MarksColumn {
  claim result.id == id
  claim if db.exercises.row(id)?.closed_at is not none { is_scored(db, user_id, result, members) }

  exercise = db.exercises.get(id) else panic("that key was just listed")
  answers = answer_keys.answers_for(db, user_id, id, exercise) else panic("it's closed")
  MarksColumn {
    id,
    headline: exercise.headline,
    benchmark: benchmark_score(answers.paragraphs, answers.limits),
    scores: members.map(member_id => {
      version = try access.revealed_version(db, id, member_id)
      score(answers.story(version.order), answers.limits)
    }),
  }
}

// Only the exercises that they handed in count, and it's none if there aren't any.
fn total(columns: [MarksColumn], row: Size) -> Mark? {
  spec counted = columns.filter(it => it.scores[row] is not none)
  claim (result is none) == counted.is_empty()
  claim if result is some(mark) {
    mark.score == counted.sum(it => it.scores[row] else 0)
      and mark.benchmark == counted.sum(it => it.benchmark)
  }

  if columns.all(it => it.scores[row] is none) { return none }
  Mark {
    score: columns.sum(it => it.scores[row] else 0),
    benchmark: columns.sum(it => if it.scores[row] is none { 0 } else { it.benchmark }),
  }
}
