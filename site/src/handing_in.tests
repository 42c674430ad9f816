const earlier = HandedIn { order: [1, 0, 2], at: Moment.epoch() }

test "an order is only done if it's the one that was handed in" {
  expect state_of([1, 0, 2], none, false, false) == :not_yet
  expect state_of([1, 0, 2], earlier, false, false) == :done(earlier.at)
  expect state_of([0, 1, 2], earlier, false, false) == :moved_since([1, 0, 2])
}

test "nothing is said to count while a later hand-in may have arrived" {
  drawn: Order = each([1, 0, 2], [0, 1, 2])
  handed_in = each(none, some(earlier))
  expect state_of(drawn, handed_in, true, each(false, true)) == :sending
  expect state_of(drawn, handed_in, false, true) == :in_doubt
}
