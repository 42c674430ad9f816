// For tests that play a list of steps in many orders.
import random

// Every step this many times, in an order that the seed picks.
pub fn shuffled_steps<T: Copy + Owned>(steps: [T], times: Size, seed: Int) -> List<T> {
  var all = List<T>(), shuffler = random.new(seed)
  for _ in 0..times { all.extend(steps) }
  shuffler.shuffle(edit all)
  all
}
