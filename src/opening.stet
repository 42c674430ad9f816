// Turning a draft into an exercise that the class can work on, and back again.
import calls { Seen }
import server/backend { After, Staff, Tx }
import server/private_rows { Private }
import ../share/exercise_draft { DraftParagraph, ExerciseDraft }
import ../share/passage { Passage }
import ../share/words { count_words }
import ./access
import ./access_spec
import ./dealing { Card, deal, typed_cards }
import ./drafts
import ./state { AnswerKey, Exercise, Rating, State, inside }

// Returns the exercise's id. A transaction can't draw a random number, so this does that first.
// allow(mass-assignment): `seen` is only compared.
export mutation open(
  _: Staff,
  draft_id: Text,
  class_id: Text,
  seen: Seen<ExerciseDraft>,
) -> After<Opening, Text> {
  After(Opening { draft_id, class_id, seen, seed: Random.below(Int.max_value()) })
}

pub data Opening { draft_id: Text, class_id: Text, seen: Seen<ExerciseDraft>, seed: Int }

pub Opening is backend.Change {
  fn save(self, _: Staff, edit db: State, edit tx: Tx) -> Text {
    spec row = old db.drafts.row((old tx.user_id, @draft_id))

    // A draft is opened just if it's the caller's, it's finished, it's as they last saw it, and the
    // class is theirs.
    claim succeeds
      == (inside(row) is some(typed)
        and typed == @seen.value
        and is_finished(typed)
        and old db.classes.row(@class_id)?.editor_id == old tx.user_id)

    // The exercise and its key are the cards as they were dealt, and each keeps its own rating.
    claim if succeeds {
      inside(row) is some(typed) and holds(db, result, typed, deal(typed, @seed))
    }

    // It starts out open in that class, and each paragraph's length is that of its own text.
    claim if succeeds {
      db.exercises.row(result) is some(opened)
        and opened.closed_at is none
        and opened.class_id == @class_id
        and (every passage in opened.passages { passage.words == count_words(passage.text) })
    }

    // No earlier exercise is touched, such as the one that the draft came from.
    claim if succeeds {
      (old db).exercises.row(result) is none and leaves_others_alone(db, old db, result)
    }

    draft = access.draft(db, tx.user_id, @draft_id)
    @seen.check_unchanged(draft)
    _ = access.own_class(db, tx.user_id, @class_id)
    if draft.problems().first() is some(problem) { fail calls.invalid(problem) }
    limits = draft.limits() else panic("a draft with no problems has its limits")

    cards = deal(draft, @seed)
    exercise = Exercise {
      class_id: @class_id,
      editor_id: tx.user_id,
      headline: draft.headline,
      briefing: draft.briefing,
      passages: cards.map(it => Passage { text: it.text, words: count_words(it.text) }),
      opened_at: tx.now,
    }

    ratings = cards.map(it => Rating {
      importance: it.importance else panic("a draft with no problems is fully rated"),
      note: it.note,
    })

    id = tx.new_id()
    db.exercises.insert(id, exercise)
    db.answer_keys.insert(id, Private(tx.user_id, AnswerKey { ratings, limits }))
    db.drafts.remove((tx.user_id, @draft_id))
    id
  }
}

// For an exercise that was opened with a mistake in it. Returns the new draft's id.
export mutation take_back(_: Staff, edit db: State, edit tx: Tx, id: Text) -> Text {
  claim succeeds
    == (old db.exercises.row(id) is some(open)
      and open.editor_id == old tx.user_id
      and open.closed_at is none
      and old db.handed_in.count_in(:under(id)) == 0)

  // The new draft has all that the exercise did, and each paragraph keeps its own rating.
  claim if succeeds {
    inside(db.drafts.row((old tx.user_id, result))) is some(draft)
      and holds(old db, id, draft, typed_cards(draft))
  }

  // The exercise goes with its orders in progress, and no other exercise's orders are touched.
  claim if succeeds {
    db.exercises.row(id) is none and every key: (Text, Text) {
      identical(
        db.in_progress.row(key),
        if key.0 == id { none } else { (old db).in_progress.row(key) },
      )
    }
  }

  claim if succeeds { leaves_others_alone(db, old db, id) }

  exercise = access.own_exercise(db, tx.user_id, id)
  if exercise.closed_at is not none {
    fail calls.invalid("This exercise has been closed, so it can't be taken back.")
  }

  if db.handed_in.count_under(id) > 0 {
    fail calls.invalid("Someone has handed in, so this exercise can't be taken back.")
  }

  key = access.answer_key(db, tx.user_id, id) else panic("an editor can read their own key")
  db.exercises.remove(id)
  db.answer_keys.remove(id)
  _ = db.in_progress.remove_range(:under(id))
  drafts.add(edit db, edit tx, as_draft(exercise, key))
}

// Makes a draft of the caller's own from an exercise, which stays as it is. Returns the draft's id.
export mutation use_again(_: Staff, edit db: State, edit tx: Tx, id: Text) -> Text {
  claim succeeds == access_spec.may_see_answers(old db, old tx.user_id, id)

  // The draft has each paragraph once, in the order of their letters, and with its own rating.
  claim if succeeds {
    inside(db.drafts.row((old tx.user_id, result))) is some(draft)
      and holds(old db, id, draft, typed_cards(draft))
  }

  // It's a new draft, and nothing else changes. A refusal leaves none.
  claim identical(db, State { ..old db, drafts: db.drafts })
  claim if fails { identical(db, old db) }
  claim if succeeds {
    (old db).drafts.row((old tx.user_id, result)) is none
      and db.drafts.differs_only_at(old db.drafts, (old tx.user_id, result))
  }

  exercise = access.exercise_to_use_again(db, tx.user_id, id)
  key = access.answer_key(db, tx.user_id, id)
    else panic("it's their own key, or it's been revealed")
  drafts.add(edit db, edit tx, as_draft(exercise, key))
}

fn as_draft(exercise: Exercise, key: AnswerKey) -> ExerciseDraft {
  ExerciseDraft {
    headline: exercise.headline,
    briefing: exercise.briefing,
    paragraphs: List.filled_by(exercise.passages.size, id => {
      Rating { importance, note } = key.ratings[id]
      DraftParagraph { id, text: exercise.passages[id].text, importance, note }
    }),
    short_limit: key.limits.short,
    medium_limit: key.limits.medium,
    long_limit: key.limits.long,
  }
}

spec fn is_finished(draft: ExerciseDraft) -> Bool {
  draft.paragraphs.size >= 3
    and (every paragraph in draft.paragraphs { paragraph.importance is not none })
    and (draft.short_limit, draft.medium_limit, draft.long_limit)
      is (some(short), some(medium), some(long))
    and short < medium < long
}

// Whether every exercise but `id` is as it was, with its key, its orders and their bylines.
spec fn leaves_others_alone(after: State, before: State, id: Text) -> Bool {
  after.exercises.differs_only_at(before.exercises, id)
    and after.answer_keys.differs_only_at(before.answer_keys, id)
    and identical(after.handed_in, before.handed_in)
    and identical(after.bylines, before.bylines)
    and (every key: (Text, Text) {
      key.0 == id or identical(after.in_progress.row(key), before.in_progress.row(key))
    })
}

// Whether exercise `id` has this draft's headline, briefing and limits, and these cards in order.
spec fn holds(db: State, id: Text, draft: ExerciseDraft, cards: [Card]) -> Bool {
  exercise = db.exercises.row(id) else return false
  key = inside(db.answer_keys.row(id)) else return false
  exercise.headline == draft.headline
    and exercise.briefing == draft.briefing
    and draft.short_limit == key.limits.short
    and draft.medium_limit == key.limits.medium
    and draft.long_limit == key.limits.long
    and exercise.passages.size == cards.size
    and (every i, card in cards {
      exercise.passages[i].text == card.text
        and key.ratings.get(i) is some(rating)
        and card.importance == rating.importance
        and card.note == rating.note
    })
}
