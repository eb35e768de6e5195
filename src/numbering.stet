// Numbers the positions of a proof from 1, in the order in which they come up.
import ./cards { Cards }
import ./game { MoveId }
import ./hashes

// A position that the loser faces, after a move of the winner's.
pub data Spot { loser: Cards, winner: Cards, last_move: MoveId }

// A slot has a number in its low bits, under some bits of the spot's hash. An empty one is 0.
const number_mask: u64 = (1 << 48) - 1

pub type Numbering { pub readonly spots: List<Spot> = [], slots: List<u64> = List.filled(256, 0) }

pub fn Numbering.new() -> Numbering { Numbering {} }

inline fn Spot.hash_code(self) -> u64 { hashes.of_position(@loser, @winner, @last_move) }

inline fn Numbering.home(self, hash: u64) -> Int { Int(hash & u64(@slots.size - 1)) }

pub inline fn Numbering.prefetch(self, spot: Spot) { @slots.prefetch(@home(spot.hash_code())) }

pub inline fn Numbering.number_of(edit self, spot: Spot) -> Int {
  hash = spot.hash_code()
  var place = @home(hash)
  while @slots[place] != 0 {
    number = @slots[place] ^ (hash & ~number_mask)
    if number <= number_mask and @spots[Int(number) - 1] == spot { return Int(number) }
    place = (place + 1) & (@slots.size - 1)
  }

  @spots.push(spot)
  @slots[place] = (hash & ~number_mask) | u64(@spots.size)
  if 2 * @spots.size > @slots.size { @grow() }
  @spots.size
}

fn Numbering.grow(edit self) {
  size = 2 * @slots.size

  // The slots are rebuilt from the spots, so the old ones are freed first, to lower the peak
  // memory.
  @slots = []
  @slots = List.filled(size, 0)
  for index, spot in @spots {
    if @spots.get(index + 16) is some(later) { @prefetch(later) }
    hash = spot.hash_code()
    var place = @home(hash)
    while @slots[place] != 0 { place = (place + 1) & (size - 1) }
    @slots[place] = (hash & ~number_mask) | u64(index + 1)
  }
}
