// Counts how many cards of one hand can each beat a different card of another.
//
// Pick any rank. In every such pair, either the higher card is above that rank or the lower card is
// below it. So there are no more pairs than cards of those two kinds, and by König's theorem the
// least of those sums is the answer. With a byte for each rank, all sixteen are worked out at once.
import ./cards { Tally }

// Takes the higher hand's `above_each_rank`, and the lower hand's `below_each_rank`.
pub inline fn most_pairs(higher: Tally, lower: Tally) -> Int {
  var least = u8(255)

  // Two full hands have 224 cards, so no sum wraps.
  for lane in 0..cards.max_ranks { least = min(least, higher[lane] +% lower[lane]) }
  least
}
