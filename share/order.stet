// An order lists the places of an exercise's paragraphs, from the top of the story down.
pub type Order = List<Size>

// The order that everyone starts from.
pub fn as_dealt(count: Size) -> Order {
  claim is_complete(result, count)

  List.filled_by(count, place => place)
}

// Whether an order has each of `count` paragraphs exactly once.
pub fn is_complete(order: [Size], count: Size) -> Bool {
  claim result
    == (order.size == count
      and (every place in order { place < count })
      and (every i in 0..count {
        every j in 0..i { order[i] != order[j] }
      }))

  if order.size != count { return false }
  for i, place in order {
    if place >= count or order[..i].has(place) { return false }
  }

  true
}

expect is_complete([2, 0, 1], 3)
expect not is_complete([0, 1], 3) and not is_complete([0, 1, 2, 0], 3)
expect not is_complete([0, 1, 1], 3) and not is_complete([0, 1, 3], 3)
