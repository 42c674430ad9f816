// Proves that the order in which the class gets the paragraphs gives nothing away.
part of dealing

// The same paragraphs are dealt in the same way, whichever order they were typed in.
pub proof fn typed_order_is_forgotten(a: ExerciseDraft, b: ExerciseDraft, seed: Int) {
  require is_permutation(typed_cards(a), typed_cards(b))
  claim deal(a, seed) == deal(b, seed)

  permutation_sorted(sorted_cards(a), sorted_cards(b), is_before)
}

// Where a paragraph is dealt says nothing about its importance or its note.
pub proof fn ratings_move_no_text(a: ExerciseDraft, b: ExerciseDraft, seed: Int) {
  require is_permutation(typed_cards(a).map(it => it.text), typed_cards(b).map(it => it.text))
  claim deal(a, seed).map(it => it.text) == deal(b, seed).map(it => it.text)

  permutation_map(sorted_cards(a), typed_cards(a), it => it.text)
  permutation_map(sorted_cards(b), typed_cards(b), it => it.text)
  permutation_sorted(
    sorted_cards(a).map(it => it.text),
    sorted_cards(b).map(it => it.text),
    (x, y) => x < y,
  )
}

spec fn is_before(a: Card, b: Card) -> Bool {
  (a.text[..], a.importance?.points else 0, a.note[..])
    < (b.text[..], b.importance?.points else 0, b.note[..])
}

proof fn reordering_keeps_cards(cards: [Card], order: [Size]) {
  require every place in order { place < cards.size }
  require is_permutation(order.map(place => Int(place)), range_list(0, cards.size))
  claim is_permutation(order.map(place => cards[place]), cards)

  spec blank = Card { text: "", importance: none, note: "" }
  permutation_map(
    order.map(place => Int(place)),
    range_list(0, cards.size),
    i => cards.get(i) else blank,
  )
  prove range_list(0, cards.size).map(i => cards.get(i) else blank) == cards
  prove order.map(place => Int(place)).map(i => cards.get(i) else blank)
    == order.map(place => cards[place])
}
