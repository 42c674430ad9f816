// Turning a draft into an exercise that the class can work on, and back again.
import calls { Seen }
import server/backend { After, Staff, Tx }
import server/private_rows { Private }
import ../share/exercise_draft { DraftParagraph, ExerciseDraft }
import ../share/passage { Passage }
import ../share/words { count_words }
import ./access
import ./dealing { deal }
import ./drafts
import ./state { AnswerKey, Exercise, Rating, State }

// Returns the exercise's id. A transaction can't draw a random number, so this does that first.
// allow(mass-assignment): `seen` is only compared.
export mutation open(_: Staff, draft_id: Text, seen: Seen<ExerciseDraft>) -> After<Opening, Text> {
  After(Opening { draft_id, seen, seed: Random.below(Int.max_value()) })
}

data Opening { draft_id: Text, seen: Seen<ExerciseDraft>, seed: Int }

Opening is backend.Change {
  fn save(self, _: Staff, edit db: State, edit tx: Tx) -> Text {
    draft = access.draft(db, tx.user_id, @draft_id)
    @seen.check_unchanged(draft)
    if draft.problems().first() is some(problem) { fail calls.invalid(problem) }
    limits = draft.limits() else panic("a draft with no problems has its limits")

    cards = deal(draft, @seed)
    exercise = Exercise {
      editor_id: tx.user_id,
      headline: draft.headline,
      briefing: draft.briefing,
      passages: cards.map(it => Passage { text: it.text, words: count_words(it.text) }),
      opened_at: tx.now,
    }

    ratings = cards.map(it => Rating {
      importance: it.importance else panic("a draft with no problems is fully rated"),
      note: it.note,
    })

    id = tx.new_id()
    db.exercises.insert(id, exercise)
    db.answer_keys.insert(id, Private(tx.user_id, AnswerKey { ratings, limits }))
    db.drafts.remove((tx.user_id, @draft_id))
    id
  }
}

// For an exercise that was opened with a mistake in it. Returns the new draft's id.
export mutation take_back(_: Staff, edit db: State, edit tx: Tx, id: Text) -> Text {
  exercise = access.own_exercise(db, tx.user_id, id)
  if exercise.closed_at is not none {
    fail calls.invalid("This exercise has been closed, so it can't be taken back.")
  }

  if db.handed_in.count_under(id) > 0 {
    fail calls.invalid("Someone has handed in, so this exercise can't be taken back.")
  }

  key = access.answer_key(db, tx.user_id, id) else panic("an editor can read their own key")
  db.exercises.remove(id)
  db.answer_keys.remove(id)
  for started in db.in_progress.keys_in(:under(id)) { db.in_progress.remove(started) }
  drafts.add(edit db, edit tx, as_draft(exercise, key))
}

fn as_draft(exercise: Exercise, key: AnswerKey) -> ExerciseDraft {
  ExerciseDraft {
    headline: exercise.headline,
    briefing: exercise.briefing,
    paragraphs: List.filled_by(exercise.passages.size, id => {
      Rating { importance, note } = key.ratings[id]
      DraftParagraph { id, text: exercise.passages[id].text, importance, note }
    }),
    short_limit: key.limits.short,
    medium_limit: key.limits.medium,
    long_limit: key.limits.long,
  }
}
