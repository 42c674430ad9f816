// The proofs would all hold if nothing were shuffled, so these test that it is, and fairly.
import ../share/exercise_draft { DraftParagraph, max_paragraphs }

fn draft_of(count: Size) -> ExerciseDraft {
  ExerciseDraft {
    headline: "Fire",
    paragraphs: List.filled_by(count, id => DraftParagraph { id, text: "Fact {id}." }),
  }
}

// Each count in these tests should be near 1,000, with a standard deviation of 31.
fn is_fair(times: Int) -> Bool { 850 < times < 1_150 }

test "each order of four paragraphs is dealt about as often as any other" {
  draft = draft_of(4)
  var dealt = Map<List<Text>, Int>()
  for seed in 0..24_000 {
    dealt.get_or_insert(deal(draft, seed).map(it => it.text), 0) += 1
  }

  expect dealt.size == 24 and dealt.all((_, times) => is_fair(times))
}

test "in the largest exercise, each paragraph gets each letter about as often as any other" {
  var dealt = Map<(Size, Size), Int>()
  for seed in 0..max_paragraphs * 1_000 {
    for letter, place in shuffled_order(max_paragraphs, seed) {
      dealt.get_or_insert((letter, place), 0) += 1
    }
  }

  expect dealt.size == 26 * 26 and dealt.all((_, times) => is_fair(times))
}

test "two paragraphs with the same words are dealt alike, whichever was typed first" (seed: Int) {
  var draft = draft_of(3)
  draft.paragraphs[0] = DraftParagraph { id: 0, text: "Two died.", importance: :major }
  draft.paragraphs[2] = each(
    DraftParagraph { id: 2, text: "Two died.", importance: :filler },
    DraftParagraph { id: 2, text: "Two died.", importance: :major, note: "Again." },
  )

  backwards = ExerciseDraft { ..draft, paragraphs: draft.paragraphs.reversed() }
  expect deal(draft, seed) == deal(backwards, seed)
}
