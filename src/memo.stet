// Remembers positions that the mover loses. A win is known by a move that leads to one of them.
//
// A play is only ever compared with the other player's. So a position comes down to the outline of
// each hand, and to how the ranks of one interleave with those of the other. Positions with the
// same outlines share a key. Among those, a loss stays a loss if the loser's ranks move down past
// the winner's, since the winner keeps every move and the loser gains none.
import masks
import ./batch { Batch, MoveDetails }
import ./cards { Cards }
import ./lanes { Row, Words, row }
import ./matching { Tally }
import ./outline { Bonds, Marked, Outline, SortedOutline }
import ./splits { Splitter }

// A byte for each place in the mover's outline. It has 2 for each lower rank of the waiter's and 1
// for a tie, plus `can_reply` if the cards there could answer the play on the table.
type Heights = [u8; cards.max_ranks]

const can_reply: u8 = 64

data Entry { mover: Outline, waiter: Outline, heights: Heights }

// All that decides who wins a position. The tag is the outlines' hash plus a multiple of the
// trick's code, so with the same outlines, the same tag means the same trick.
pub type Essence { entry: Entry, pub readonly tag: u32 }

// Different essences seldom have the same fingerprint.
pub inline fn Essence.fingerprint(self) -> u64 {
  mix(@entry.heights.load_le64(0) ^ u64(@tag)) ^ @entry.heights.load_le64(8)
}

// The part of an essence that the waiter's cards don't change.
pub type Mover { sorted: SortedOutline, hash: u64, top_runs: Tally }

// `top_runs` is as in a Summary.
pub inline fn Mover.new(bonds: Bonds, marked: Marked, top_runs: Tally) -> Mover {
  sorted = bonds.sorted_outline(marked)
  Mover { sorted, hash: mix(sorted.outline), top_runs }
}

// The positions that a batch of the waiter's moves lead to.
pub type Essences { mover: Outline, hash: u64, waiters: Words, heights: Row, replies: u64 }

pub inline fn Mover.facing(self, bonds: Bonds, waiters: Batch) -> Essences {
  held = row(lane => min(waiters.counts[lane], 1))
  below = lanes.total_below(held)
  by_rank = row(lane => below[lane] +% below[lane] +% held[lane])
  (ranks, counts) = (lanes.repeated(@sorted.ranks), lanes.repeated(@sorted.counts))

  // Each higher rank in a run is marked as a reply to a run, unless it's known that there's none.
  // That's safe, since a position only settles those whose marks it has too.
  (beaten, copies) = (waiters.fact(:beaten_above), waiters.fact(:copies))
  (slot, is_run) = (waiters.fact(:slot), waiters.fact(:is_run))
  marks = row(lane => {
    is_reply = (ranks[lane] > beaten[lane])
      & (counts[lane] >= copies[lane])
      & (@sorted.is_linked[lane % 16] >= is_run[lane])
      & ((slot[lane] == 0) | (@top_runs[Int(slot[lane] & 15)] > beaten[lane]))
    if is_reply { can_reply } else { 0 }
  })

  Essences {
    mover: @sorted.outline,
    hash: @hash,
    waiters: lanes.words(index => bonds.outline(waiters.marks.get(index))),
    heights: row(lane => {
      if counts[lane] == 0 { 0 } else { lanes.at(by_rank, lane, ranks[lane]) | marks[lane] }
    }),
    replies: masks.bitmask_x64(lane => marks[lane] != 0),
  }
}

pub inline fn Essences.has_reply(self, index: Int) -> Bool {
  (@replies >> (16 * index)) & 0xffff != 0
}

pub inline fn Essences.get(self, index: Int, move: MoveDetails) -> Essence {
  waiter = @waiters[index]
  Essence {
    entry: Entry { mover: @mover, waiter, heights: lanes.part(@heights, index) },
    tag: u32.wrap(mix(@hash ^ waiter)) +% move.tricks[Int(@has_reply(index))] *% 0x9e37_79b9,
  }
}

pub const no_essence = Essence { entry: Entry { mover: 0, waiter: 0, heights: [0; 16] }, tag: 0 }

// Works out one position by itself.
pub inline fn essence_of(
  edit splitter: Splitter,
  mover: Cards,
  waiter: Cards,
  move: MoveDetails,
) -> Essence {
  marked = splitter.bonds.mark(mover)
  top_runs = splitter.summary(marked.bonded()).top_runs
  waiters = Batch.after(edit splitter, waiter, move)
  Mover.new(splitter.bonds, marked, top_runs).facing(splitter.bonds, waiters).get(0, move)
}

// The factor is 2^64 over the golden ratio.
pub inline fn mix(word: u64) -> u64 {
  factor = u64(0x9e37_79b9_7f4a_7c15)
  (word *% factor) ^ word.mul_high(factor)
}

// Says whether the other mover must lose if this one does, given the same trick.
inline fn Entry.settles(self, other: Entry) -> Bool {
  gains = masks.bitmask_x16(place => {
    (own, others) = (@heights[place], other.heights[place])
    (others > own) | (others & ~can_reply > own & ~can_reply)
  })

  (@mover ^ other.mover) | (@waiter ^ other.waiter) | u64(gains) == 0
}

const bucket_size = 8
const initial_buckets = 1 << 7

// A hash table in buckets. Where it's crowded, it forgets what's cheapest to solve again.
pub type Memo {
  tags: List<[u32; bucket_size]>,
  efforts: List<[u8; bucket_size]>,  // An empty slot has 0.
  entries: List<Entry>,
  recorded: Int = 0,
  used: Int = 0,
  max_slots: Size,
}

pub fn Memo.new(max_slots: Size) -> Memo {
  require max_slots.is_power_of_two(), max_slots >= bucket_size

  Memo.with_buckets(min(initial_buckets, max_slots / bucket_size), max_slots)
}

fn Memo.with_buckets(count: Size, max_slots: Size) -> Memo {
  Memo {
    tags: List.filled(count, [0; bucket_size]),
    efforts: List.filled(count, [0; bucket_size]),
    entries: List.filled(count * bucket_size, no_essence.entry),
    max_slots,
  }
}

inline fn Memo.bucket_of(self, tag: u32) -> Int { Int((u64(tag) << 32).mul_high(u64(@tags.size))) }

// Returns a bit for each slot of the bucket that has the tag.
inline fn Memo.slots_tagged(self, bucket: Int, tag: u32) -> u32 {
  tags = @tags[bucket]
  var found: u32 = 0
  for slot in 0..bucket_size {
    found |= if tags[slot] == tag { u32(1) << slot } else { 0 }
  }

  found
}

pub inline fn Memo.prefetch(self, essence: Essence) { @tags.prefetch(@bucket_of(essence.tag)) }

pub inline fn Memo.is_lost(self, essence: Essence) -> Bool {
  bucket = @bucket_of(essence.tag)
  var slots = @slots_tagged(bucket, essence.tag)
  while slots != 0 {
    if @entries[bucket * bucket_size + slots.trailing_zeros()].settles(essence.entry) {
      return true
    }

    slots &= slots - 1
  }

  false
}

pub inline fn Memo.record_loss(edit self, essence: Essence, positions_searched: Int) {
  require positions_searched > 0

  @insert(essence, u8(u64(positions_searched).bit_width()))
  if 2 * @used > @entries.size and @entries.size < @max_slots { @grow() }
}

inline fn Memo.insert(edit self, essence: Essence, effort: u8) {
  bucket = @bucket_of(essence.tag)
  var slots = @slots_tagged(bucket, essence.tag)
  while slots != 0 {
    slot = slots.trailing_zeros()
    if essence.entry.settles(@entries[bucket * bucket_size + slot]) {
      @entries[bucket * bucket_size + slot] = essence.entry
      @efforts[bucket][slot] = max(@efforts[bucket][slot], effort)
      return
    }

    slots &= slots - 1
  }

  // Slots with the least effort take turns to go.
  @recorded += 1
  turn = @recorded & (bucket_size - 1)
  efforts = @efforts[bucket]
  var least = u16.max_value()
  for slot in 0..bucket_size {
    least = min(least, (u16(efforts[slot]) << 3) | u16(slot ^ turn))
  }

  chosen = Int(least & 7) ^ turn
  @used += Int(least < 8)
  @tags[bucket][chosen] = essence.tag
  @efforts[bucket][chosen] = effort
  @entries[bucket * bucket_size + chosen] = essence.entry
}

simd fn Memo.grow(edit self) {
  larger = Memo.with_buckets(2 * @tags.size, @max_slots)
  smaller = replace(edit self, larger)
  for bucket, efforts in smaller.efforts {
    for slot, effort in efforts {
      if effort == 0 { continue }
      entry = smaller.entries[bucket * bucket_size + slot]
      @insert(Essence { entry, tag: smaller.tags[bucket][slot] }, effort)
    }
  }
}
