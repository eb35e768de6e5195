// Remembers who wins the positions that have been solved.
//
// A play is only ever compared with the other player's. So a position comes down to the outline of
// each hand, and to how the ranks of one interleave with those of the other. Positions with the
// same outlines share a key. Among those, a win stays a win if the winner's ranks move up past the
// loser's, since the winner keeps every move and the loser gains none.
import ./cards { Cards }
import ./game { Position }
import ./outline { Bonds, Outline }
import ./rules { Rules }

const initial_slots = 1 << 10

// An entry is always within this many slots of the one that its key hashes to.
const window = 24

data Key {
  mover: Outline,
  waiter: Outline,
  named: u64,  // Which named combinations are held, and where they are in the outlines.
  trick: u64,  // The shape on the table, and the mover's lowest play of that shape that beats it.
}

// For each rank in the mover's outline, 2 for each lower rank of the waiter's and 1 for a tie.
type Heights = [u8; cards.max_ranks]

// All that decides who wins a position.
pub type Essence { key: Key, heights: Heights }

pub inline fn Essence.new(rules: Rules, bonds: Bonds, position: Position) -> Essence {
  Position { mover, waiter, .. } = position
  key = Key {
    mover: bonds.outline(mover),
    waiter: bonds.outline(waiter),
    named: named_marks(bonds, mover) | (named_marks(bonds, waiter) >> 2),
    trick: trick_code(rules, position),
  }

  Essence { key, heights: heights(mover, waiter) }
}

// Each rank of a named combination is marked twice: at its real place, and at its place in the
// outline. That takes the top two bits of each four.
inline fn named_marks(bonds: Bonds, hand: Cards) -> u64 {
  ranks = bonds.named_ranks(hand)
  if ranks == 0 { return 0 }
  ranks | ((outline.close_gaps(hand | ranks) & cards.all_ranks) >> 1)
}

inline fn trick_code(rules: Rules, position: Position) -> u64 {
  last = position.on_table else return 0
  replies = rules.starts(rules.shapes[last.shape], position.mover) & cards.ranks_above(last.rank)
  lowest_reply = if replies == 0 {
    cards.max_ranks
  } else {
    ranks_below(cards.ranks_with(position.mover, 1), cards.lowest(replies))
  }

  u64((last.shape + 1) * (cards.max_ranks + 1) + lowest_reply)
}

inline fn heights(mover: Cards, waiter: Cards) -> Heights {
  rivals = cards.ranks_with(waiter, 1)
  var found = [u8(0); cards.max_ranks], place = 0
  cards.each_rank(cards.ranks_with(mover, 1), rank => {
    found[place] = u8(2 * ranks_below(rivals, rank) + Int(cards.has(rivals, rank)))
    place += 1
  })

  found
}

// The product has a running total in each four bits.
inline fn ranks_below(ranks: cards.Ranks, rank: cards.Rank) -> Int {
  Int((((ranks >> 3) *% 0x1111_1111_1111_1110) >> (4 * rank)) & 15)
}

inline fn is_at_least(high: Heights, low: Heights) -> Bool {
  var shortfalls: u8 = 0
  for place in 0..cards.max_ranks { shortfalls |= u8(high[place] < low[place]) }
  shortfalls == 0
}

// `effort` is the bit width of the number of positions that were searched. It's 0 in an empty slot.
type Entry { essence: Essence, mover_wins: Bool, effort: u8 }

const empty = Entry {
  essence: Essence { key: Key { mover: 0, waiter: 0, named: 0, trick: 0 }, heights: [0; 16] },
  mover_wins: false,
  effort: 0,
}

// Says whether the other position must end as this entry's did.
inline fn Entry.settles(self, other: Essence) -> Bool {
  if @essence.key != other.key { return false }
  if @mover_wins {
    is_at_least(other.heights, @essence.heights)
  } else {
    is_at_least(@essence.heights, other.heights)
  }
}

// A hash table with open addressing. Where it's crowded, it forgets what's cheapest to solve again.
pub type Memo { slots: List<Entry>, used: Size, max_slots: Size }

pub fn Memo.new(max_slots: Size) -> Memo {
  require max_slots.is_power_of_two()

  Memo { slots: List.filled(min(initial_slots, max_slots), empty), used: 0, max_slots }
}

pub inline fn Memo.mover_wins(self, essence: Essence) -> Bool? {
  home = @home_slot(essence.key)
  for step in 0..window {
    entry = @slots[(home + step) & (@slots.size - 1)]
    if entry.effort == 0 { break }
    if entry.settles(essence) { return entry.mover_wins }
  }

  none
}

pub fn Memo.record(edit self, essence: Essence, mover_wins: Bool, positions_searched: Int) {
  require positions_searched > 0

  @insert(Entry { essence, mover_wins, effort: u8(u64(positions_searched).bit_width()) })
  if @used > @slots.size / 2 and @slots.size < @max_slots { @grow() }
}

fn Memo.insert(edit self, new: Entry) {
  home = @home_slot(new.essence.key)
  var chosen = home
  for step in 0..window {
    slot = (home + step) & (@slots.size - 1)
    entry = @slots[slot]
    if entry.effort == 0 or new.settles(entry.essence) {
      chosen = slot
      break
    }

    if entry.effort < @slots[chosen].effort { chosen = slot }
  }

  if @slots[chosen].effort == 0 { @used += 1 }
  @slots[chosen] = new
}

fn Memo.grow(edit self) {
  larger = List.filled(2 * @slots.size, empty)
  entries = replace(edit @slots, larger)
  @used = 0
  for entry in entries {
    if entry.effort != 0 { @insert(entry) }
  }
}

inline fn Memo.home_slot(self, key: Key) -> Int {
  Int(mix(mix(mix(key.mover) ^ key.waiter) ^ key.named ^ key.trick) & u64(@slots.size - 1))
}

// The factor is 2^64 over the golden ratio.
inline fn mix(word: u64) -> u64 {
  factor = u64(0x9e37_79b9_7f4a_7c15)
  (word *% factor) ^ word.mul_high(factor)
}
