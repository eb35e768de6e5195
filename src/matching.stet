// Counts how many cards of one hand can each beat a different card of another.
//
// Pick any rank. In every such pair, either the higher card is above that rank or the lower card is
// below it. So there are no more pairs than cards of those two kinds, and by König's theorem the
// least of those sums is the answer. With a byte for each rank, all sixteen are worked out at once.
import ./cards { Cards }

const low_halves: u64 = 0x0f0f_0f0f_0f0f_0f0f
const one_in_each_byte: u64 = 0x0101_0101_0101_0101

// A byte for each even rank, and one for each odd rank.
pub type Tally { even: u64, odd: u64 }

// Returns the number of cards at or below each rank.
inline fn running_total(hand: Cards) -> Tally {
  odd = (hand >> 4) & low_halves
  through_odd = ((hand & low_halves) + odd) *% one_in_each_byte
  Tally { even: through_odd - odd, odd: through_odd }
}

pub inline fn total(hand: Cards) -> Int { Int(running_total(hand).odd >> 56) }

pub inline fn above_each_rank(hand: Cards) -> Tally {
  through = running_total(hand)
  whole = (through.odd >> 56) * one_in_each_byte
  Tally { even: whole - through.even, odd: whole - through.odd }
}

pub inline fn below_each_rank(hand: Cards) -> Tally {
  through = running_total(hand)
  Tally { even: through.odd <<% 8, odd: through.even }
}

// Takes the higher hand's `above_each_rank`, and the lower hand's `below_each_rank`.
pub inline fn most_pairs(higher: Tally, lower: Tally) -> Int {
  even = (higher.even + lower.even).le_bytes()
  odd = (higher.odd + lower.odd).le_bytes()
  var least = u8(255)
  for lane in 0..8 { least = min(least, min(even[lane], odd[lane])) }
  least
}
