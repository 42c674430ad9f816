// Shuffling a draft's paragraphs. Editors tend to type the best one first, so no trace of their
// order may be left.
part dealing_proofs

import random
import ../share/entries { Importance }
import ../share/exercise_draft { ExerciseDraft }
import ../share/order { Order, as_dealt }

// A paragraph with its rating, and nothing to say where it was typed.
pub data Card { text: Text, importance: Importance?, note: Text }

pub spec fn typed_cards(draft: ExerciseDraft) -> List<Card> {
  draft.paragraphs.map(it => Card { text: it.text, importance: it.importance, note: it.note })
}

pub fn deal(draft: ExerciseDraft, seed: Int) -> List<Card> {
  claim is_permutation(result, typed_cards(draft))

  // A shuffle alone would give the typed order away to anyone who worked out its seed.
  cards = sorted_cards(draft)
  order = shuffled_order(cards.size, seed)
  proof reordering_keeps_cards(cards, order)
  order.map(place => cards[place])
}

fn sorted_cards(draft: ExerciseDraft) -> List<Card> {
  claim is_permutation(result, typed_cards(draft)) and result.sorted(is_before)

  draft.paragraphs
    .map(it => Card { text: it.text, importance: it.importance, note: it.note })
    .sorted_by(it => (it.text[..], it.importance?.points else 0, it.note[..]))
}

fn shuffled_order(count: Size, seed: Int) -> Order {
  claim result.size == count and (every place in result { place < count })
  claim is_permutation(result.map(place => Int(place)), range_list(0, count))

  var order = as_dealt(count), shuffler = random.new(seed)
  spec unshuffled = order
  prove order.map(place => Int(place)) == range_list(0, count)
  shuffler.shuffle(edit order)
  proof permutation_map(order, unshuffled, place => Int(place))
  order
}
