// The claims in marks.stet are stated with these. Nothing here runs.
part of marks

spec fn is_marked(db: State, user_id: Text, class_id: Text, id: Text) -> Bool {
  access_spec.may_see_exercise(db, user_id, id)
    and db.exercises.row(id) is some(it)
    and it.class_id == class_id
    and it.closed_at is not none
}

// Those that were closed before there were classes have no `closing_id`, so they come first, and go
// by the clock.
pub spec fn closed_before(db: State, one: Text, other: Text) -> Bool {
  (x, y) = (db.exercises.row(one), db.exercises.row(other))
  (x?.closing_id else "", x?.closed_at else Moment.epoch(), one)
    < (y?.closing_id else "", y?.closed_at else Moment.epoch(), other)
}

spec fn is_scored(db: State, user_id: Text, shown: MarksColumn, members: [Text]) -> Bool {
  exercise = db.exercises.row(shown.id) else return false
  answers = answer_keys.answers_for(db, user_id, shown.id, exercise) else return false
  shown.headline == exercise.headline
    and shown.benchmark == score(benchmark_order(answers.paragraphs), answers.limits)
    and shown.scores.size == members.size
    and every i, member_id in members {
      match inside(db.handed_in.row((shown.id, member_id))) {
        some(version) => shown.scores[i] == score(answers.story(version.order), answers.limits)
        none => shown.scores[i] is none
      }
    }
}

// Every column has a reveal, which anyone in the class may have asked for. A cell has the score
// that the page works out from it, and is a dash just if it has no version by that member.
pub proof fn marks_match_reveals(
  db: State,
  editor: User,
  reader: User,
  class_id: Text,
  accounts: Members,
  place: Size,
  row: Size,
) {
  claim if marks_of(editor, db, class_id, accounts) returns marks
      and marks.columns.get(place) is some(shown)
      and marks.rows.get(row) is some(member)
      and results.results_of(reader, db, shown.id, accounts) returns revealed {
    revealed is some(Results { answers, versions })
      and shown.benchmark == score(benchmark_order(answers.paragraphs), answers.limits)
      and (shown.scores[row] is none)
        == (every version in versions { version.trainee_id != member.member_id })
      and every version in versions {
        if version.trainee_id == member.member_id {
          shown.scores[row] == score(answers.story(version.order), answers.limits)
        }
      }
  }
}
