// Counts how many cards of one hand can each beat a different card of another.
//
// Pick any rank. In every such pair, either the higher card is above that rank or the lower card is
// below it. So there are no more pairs than cards of those two kinds, and by König's theorem the
// least of those sums is the answer. With a byte for each rank, all sixteen are worked out at once.
import ./cards { Cards }

const low_halves: u64 = 0x0f0f_0f0f_0f0f_0f0f
const one_in_each_byte: u64 = 0x0101_0101_0101_0101

// A byte for each rank.
pub type Tally = [u8; cards.max_ranks]

inline fn tally(even: u64, odd: u64) -> Tally {
  var halves = [u8(0); cards.max_ranks], bytes = [u8(0); cards.max_ranks]
  halves.store_le64(0, even)
  halves.store_le64(8, odd)
  for rank in 0..cards.max_ranks { bytes[rank] = halves[rank / 2 + 8 * (rank % 2)] }
  bytes
}

// Returns the number of cards at or below each even rank, and each odd one.
inline fn running_total(hand: Cards) -> (u64, u64) {
  odd = (hand >> 4) & low_halves
  through_odd = ((hand & low_halves) + odd) *% one_in_each_byte
  (through_odd - odd, through_odd)
}

pub inline fn total(hand: Cards) -> Int { Int(running_total(hand).1 >> 56) }

pub inline fn above_each_rank(hand: Cards) -> Tally {
  (even, odd) = running_total(hand)
  whole = (odd >> 56) * one_in_each_byte
  tally(whole - even, whole - odd)
}

pub inline fn below_each_rank(hand: Cards) -> Tally {
  (even, odd) = running_total(hand)
  tally(odd <<% 8, even)
}

// Takes the higher hand's `above_each_rank`, and the lower hand's `below_each_rank`.
pub inline fn most_pairs(higher: Tally, lower: Tally) -> Int {
  var least = u8(255)

  // Two full hands have 224 cards, so no sum wraps.
  for lane in 0..cards.max_ranks { least = min(least, higher[lane] +% lower[lane]) }
  least
}

// Returns the four bits of each rank.
pub inline fn each_digit(word: u64) -> Tally {
  claim every rank in 0..16 { result[rank] == (word >> (4 * rank)) & 15 }

  tally(word & low_halves, (word >> 4) & low_halves)
}
