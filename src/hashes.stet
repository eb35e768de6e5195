// The hashes that the program's tables use. They only affect speed, and never an answer.
import ./cards { Cards }
import ./game { MoveId }

// This is 2^64 over the golden ratio. Its multiples are spread evenly over a word's values.
const golden_factor: u64 = 0x9e37_79b9_7f4a_7c15

// The same for 32 bits.
pub const short_golden_factor = u32(golden_factor >> 32)

// Every bit of the result depends on the whole word.
pub inline fn mix(word: u64) -> u64 { (word *% golden_factor) ^ word.mul_high(golden_factor) }

// Picks a place in a table of that size, with less work than `mix`. It goes by the product's top
// bits, since only those depend on every rank.
pub inline fn place_of_hand(hand: Cards, size: Size) -> Int {
  Int((hand *% golden_factor).mul_high(u64(size)))
}

pub inline fn of_position(mover: Cards, waiter: Cards, last_move: MoveId) -> u64 {
  mix(mix(mover ^ (u64(last_move) <<% 40)) ^ waiter)
}
