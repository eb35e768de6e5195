// A hand of cards in one word, and the shifts and subtractions that look at all its ranks at once.
//
// Each rank has four bits, with the lowest rank at the bottom. Three of them count its cards. The
// fourth is a guard, which a subtraction sets first, so that no rank can borrow from the next.

pub const max_ranks = 16
pub const max_copies = 7

pub type Rank = Int where 0 <= it < max_ranks
pub type Copies = Int where 1 <= it <= max_copies
pub type RunLength = Int where 1 <= it <= max_ranks

// A count for each rank. Its guard bits are clear.
pub type Cards = u64

// A set of ranks, as their guard bits.
pub type Ranks = u64

pub const all_ranks: Ranks = 0x8888_8888_8888_8888
const one_of_each: Cards = 0x1111_1111_1111_1111

pub inline fn one_card(rank: Rank) -> Cards { u64(1) << (4 * rank) }
pub inline fn one_rank(rank: Rank) -> Ranks { u64(8) << (4 * rank) }
pub inline fn count(cards: Cards, rank: Rank) -> Int { Int((cards >> (4 * rank)) & 7) }
pub inline fn has(ranks: Ranks, rank: Rank) -> Bool { ranks & one_rank(rank) != 0 }

// Returns the lowest rank in some Cards or Ranks.
pub inline fn lowest(word: u64) -> Rank {
  require word != 0

  word.trailing_zeros() / 4
}

pub inline fn highest(word: u64) -> Rank {
  require word != 0

  (word.bit_width() - 1) / 4
}

// Returns the hand's cards of those ranks.
pub inline fn only(hand: Cards, ranks: Ranks) -> Cards { hand & (ranks - (ranks >> 3)) }

// Removes the lowest of the ranks, and returns it.
pub inline fn take_lowest(edit ranks: Ranks) -> Rank {
  require ranks != 0
  claim if is_rank_set(old ranks) {
    is_rank_set(ranks) and has(old ranks, result) and every rank in 0..16 {
      has(ranks, rank) == (has(old ranks, rank) and rank != result)
    }
  } by bits

  rank = lowest(ranks)
  ranks &= ranks - 1
  rank
}

pub inline fn each_rank(ranks: Ranks, visit: fn(Rank)) {
  var remaining = ranks
  while remaining != 0 {
    visit(lowest(remaining))
    remaining &= remaining - 1
  }
}

pub inline fn ranks_above(rank: Rank) -> Ranks {
  claim every other in 0..16 { has(result, other) == (other > rank) } by bits

  (all_ranks <<% 4) <<% (4 * rank)
}

// Returns the ranks at which the hand has at least as many cards as are wanted.
inline fn ranks_covered(hand: Cards, wanted: Cards) -> Ranks {
  ((hand | all_ranks) -% wanted) & all_ranks
}

pub inline fn holds(hand: Cards, wanted: Cards) -> Bool {
  claim if is_packed(hand) and is_packed(wanted) {
    result == every rank in 0..16 { count(wanted, rank) <= count(hand, rank) }
  } by bits

  ranks_covered(hand, wanted) == all_ranks
}

pub inline fn without(hand: Cards, played: Cards) -> Cards {
  require holds(hand, played)
  claim if is_packed(hand) and is_packed(played) {
    is_packed(result) and every rank in 0..16 {
      count(result, rank) == count(hand, rank) - count(played, rank)
    }
  } by bits

  hand - played
}

// Returns none if the rank's count is full.
pub fn with_one_more(hand: Cards, rank: Rank) -> Cards? {
  claim (result is none) == (count(hand, rank) == max_copies)
  claim if is_packed(hand) and result is some(larger) {
    is_packed(larger) and every other in 0..16 {
      count(larger, other) == count(hand, other) + Int(other == rank)
    }
  } by bits

  if count(hand, rank) == max_copies { none } else { hand + one_card(rank) }
}

// Returns the ranks of which the hand has that many copies, or more.
pub inline fn ranks_with(hand: Cards, copies: Copies) -> Ranks {
  claim every rank in 0..16 { has(result, rank) == (count(hand, rank) >= copies) } by bits

  ranks_covered(hand, one_of_each * u64(copies))
}

// Returns the lowest rank of each run that has `length` ranks, with `copies` cards of each. A run
// can go on from a rank to the next only if that rank is in `joins`.
pub inline fn run_starts(hand: Cards, joins: Ranks, copies: Copies, length: RunLength) -> Ranks {
  claim is_rank_set(result) by bits
  claim every rank in 0..16 {
    has(result, rank) == is_run(hand, joins, copies, length, rank)
  } by bits

  enough = ranks_with(hand, copies)
  var starts = enough
  for _ in 1..length {
    if starts == 0 { break }

    // A run that's one longer starts just below a run that has been found.
    starts = enough & joins & (starts >> 4)
  }

  starts
}

const low_halves: u64 = 0x0f0f_0f0f_0f0f_0f0f
const one_in_each_byte: u64 = 0x0101_0101_0101_0101

// A byte for each rank.
pub type Tally = [u8; max_ranks]

inline fn tally(even: u64, odd: u64) -> Tally {
  var halves = [u8(0); max_ranks], bytes = [u8(0); max_ranks]
  halves.store_le64(0, even)
  halves.store_le64(8, odd)
  for rank in 0..max_ranks { bytes[rank] = halves[rank / 2 + 8 * (rank % 2)] }
  bytes
}

// Returns the number of cards at or below each even rank, and each odd one.
inline fn running_total(hand: Cards) -> (u64, u64) {
  odd = (hand >> 4) & low_halves
  through_odd = ((hand & low_halves) + odd) *% one_in_each_byte
  (through_odd - odd, through_odd)
}

// Returns how many cards the hand has.
pub inline fn total(hand: Cards) -> Int { Int(running_total(hand).1 >> 56) }

// These two count the cards that are higher, or lower, than each rank.
pub inline fn above_each_rank(hand: Cards) -> Tally {
  (even, odd) = running_total(hand)
  whole = (odd >> 56) * one_in_each_byte
  tally(whole - even, whole - odd)
}

pub inline fn below_each_rank(hand: Cards) -> Tally {
  (even, odd) = running_total(hand)
  tally(odd <<% 8, even)
}

// Returns the four bits of each rank.
pub inline fn each_digit(word: u64) -> Tally {
  claim every rank in 0..16 { result[rank] == (word >> (4 * rank)) & 15 }

  tally(word & low_halves, (word >> 4) & low_halves)
}

// Guesses how awkward a hand is to play out. Each rank that's held counts 2, and a lone card counts
// 1 more.
pub inline fn clutter(hand: Cards) -> Int {
  3 * ranks_with(hand, 1).count_ones() - ranks_with(hand, 2).count_ones()
}

pub spec fn is_rank_set(ranks: Ranks) -> Bool { ranks & ~all_ranks == 0 }
pub spec fn is_packed(cards: Cards) -> Bool { cards & all_ranks == 0 }

// What a run is, a rank at a time.
pub spec fn is_run(hand: Cards, joins: Ranks, copies: Int, length: Int, start: Int) -> Bool {
  start + length <= 16 and every rank in 0..16 {
    if start <= rank < start + length {
      count(hand, rank) >= copies and (rank == start + length - 1 or has(joins, rank))
    }
  }
}

pub spec fn are_run_starts(
  starts: Ranks,
  hand: Cards,
  joins: Ranks,
  copies: Int,
  length: Int,
) -> Bool {
  is_rank_set(starts) and every rank in 0..16 {
    has(starts, rank) == is_run(hand, joins, copies, length, rank)
  }
}

// Taking away cards that a hand holds sets no guard bit.
pub proof fn stays_packed(hand: Cards, pattern: Cards, rank: Rank) {
  require is_packed(hand), is_packed(pattern), holds(hand, pattern <<% (4 * rank))
  claim is_packed(hand -% (pattern <<% (4 * rank))) by bits
}

// A run that's one longer starts just below a run that has been found.
pub proof fn one_longer(
  starts: Ranks,
  hand: Cards,
  joins: Ranks,
  copies: Copies,
  length: RunLength,
) {
  require are_run_starts(starts, hand, joins, copies, length)
  claim are_run_starts(
    ranks_with(hand, copies) & joins & (starts >> 4),
    hand,
    joins,
    copies,
    length + 1,
  ) by bits
}
