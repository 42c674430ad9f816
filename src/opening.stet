// Turning a draft into an exercise that the class can work on.
import calls { Seen }
import random
import server/backend { After, Staff, Tx }
import server/private_rows { Private }
import ../share/exercise_draft { ExerciseDraft }
import ../share/passage { Passage }
import ./access
import ./state { AnswerKey, Exercise, Rating, State }

// Returns the exercise's id. A transaction can't draw a random number, so this does that first.
// allow(mass-assignment): `seen` is only compared.
export mutation open(_: Staff, draft_id: Text, seen: Seen<ExerciseDraft>) -> After<Opening, Text> {
  After(Opening { draft_id, seen, seed: Random.below(Int.max_value()) })
}

data Opening { draft_id: Text, seen: Seen<ExerciseDraft>, seed: Int }

Opening is backend.Change {
  fn save(self, _: Staff, edit db: State, edit tx: Tx) -> Text {
    draft = access.draft(db, tx.user_id, @draft_id)
    @seen.check_unchanged(draft)
    if draft.problems().first() is some(problem) { fail calls.invalid(problem) }
    limits = draft.limits() else panic("a draft with no problems has its limits")

    // Editors tend to type the best paragraph first, so their order is thrown away here.
    var paragraphs = draft.rated_paragraphs(), shuffler = random.new(@seed)
    shuffler.shuffle(edit paragraphs)

    exercise = Exercise {
      editor_id: tx.user_id,
      headline: draft.headline,
      briefing: draft.briefing,
      passages: paragraphs.map(it => Passage { text: it.text, words: it.words }),
      opened_at: tx.now,
    }

    ratings = paragraphs.map(it => Rating { importance: it.importance, note: it.note })

    id = tx.new_id()
    db.exercises.insert(id, exercise)
    db.answer_keys.insert(id, Private(tx.user_id, AnswerKey { ratings, limits }))
    db.drafts.remove((tx.user_id, @draft_id))
    id
  }
}
