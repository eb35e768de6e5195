// Remembers positions that the mover loses. A win is known by a move that leads to one of them.
//
// A play is only ever compared with the other player's. So a position comes down to the outline of
// each hand, and to how the ranks of one interleave with those of the other. Positions with the
// same outlines share a key. Among those, a loss stays a loss if the loser's ranks move down past
// the winner's, since the winner keeps every move and the loser gains none.
import masks
import ./batch { Batch, MoveDetails }
import ./cards { Cards, Tally }
import ./hashes { mix }
import ./lanes { Row, Words, row }
import ./outline { Bonds, Marked, Outline, SortedOutline, outlines }
import ./rules { Rules }
import ./splits { Splitter }

// A byte for each place in the mover's outline. It has 2 for each lower rank of the waiter's and 1
// for a tie, plus `can_reply` if the cards there could answer the play on the table.
type Heights = [u8; cards.max_ranks]

const can_reply: u8 = 64

data Entry { mover: Outline, waiter: Outline, heights: Heights }

// The first seven heights, up to 15, in four bits each. Most entries that won't do can be ruled out
// by their sketches, without being fetched.
type Sketch = u32

const sketch_bits = 28
const sketch_mask: Sketch = (1 << sketch_bits) - 1

// Takes a byte for each height, and puts the later four between the first four.
inline fn sketch_of(heights: u64) -> Sketch {
  (u32.wrap(heights) | (u32.wrap(heights >> 32) <<% 4)) & sketch_mask
}

// Says whether none of the other's heights is greater, by a guarded subtraction of each half.
inline fn covers(own: Sketch, other: Sketch) -> Bool {
  (half, guards) = (u32(0x0f0f_0f0f), u32(0x8080_8080))
  low = ((own & half) | guards) -% (other & half)
  high = (((own >> 4) & half) | guards) -% ((other >> 4) & half)
  low & high & guards == guards
}

// All that decides who wins a position. The tag is the outlines' hash plus a multiple of the
// trick's code, so with the same outlines, the same tag means the same trick.
pub type Essence { entry: Entry, pub readonly tag: u32, sketch: Sketch }

// Says whether what's stored for each hand has just the cards and the runs of that hand.
pub spec fn Essence.has_outlines_of(self, rules: Rules, mover: Cards, waiter: Cards) -> Bool {
  outlines(@entry.mover, rules, mover) and outlines(@entry.waiter, rules, waiter)
}

// Different essences seldom have the same fingerprint.
pub inline fn Essence.fingerprint(self) -> u64 {
  mix(@entry.heights.load_le64(0) ^ u64(@tag)) ^ @entry.heights.load_le64(8)
}

// The part of an essence that the waiter's cards don't change.
pub type Mover { sorted: SortedOutline, hash: u64, top_runs: Tally }

pub spec fn Mover.is_of(self, rules: Rules, hand: Cards) -> Bool {
  outlines(@sorted.outline, rules, hand)
}

// `top_runs` is as in a Summary.
pub inline fn Mover.new(bonds: Bonds, marked: Marked, top_runs: Tally) -> Mover {
  claim if outline.are_links(marked.links, bonds.rules, marked.hand) {
    result.is_of(bonds.rules, marked.hand)
  }

  sorted = bonds.sorted_outline(marked)
  Mover { sorted, hash: mix(sorted.outline), top_runs }
}

// The positions that a batch of the waiter's moves lead to.
pub type Essences {
  mover: Outline,
  hash: u64,
  waiters: Words,
  heights: Row,
  sketches: Row,
  replies: u64,
}

pub inline fn Mover.facing(self, bonds: Bonds, waiters: Batch) -> Essences {
  claim result.mover == @sorted.outline
  claim every index in 0..4 {
    if outline.are_links(waiters.marks.links[index], bonds.rules, waiters.marks.hands[index]) {
      outlines(result.waiters[index], bonds.rules, waiters.marks.hands[index])
    }
  }

  held = row(lane => min(waiters.counts[lane], 1))
  below = lanes.total_below(held)
  by_rank = row(lane => below[lane] +% below[lane] +% held[lane])
  (ranks, counts) = (lanes.repeated(@sorted.ranks), lanes.repeated(@sorted.counts))

  // Each higher rank in a run is marked as a reply to a run, unless it's known that there's none.
  // That's safe, since a position only settles those whose marks it has too.
  (beaten, copies) = (waiters.fact(:beaten_above), waiters.fact(:copies))
  (slot, is_run) = (waiters.fact(:slot), waiters.fact(:is_run))
  marks = row(lane => {
    is_reply = (ranks[lane] > beaten[lane])
      & (counts[lane] >= copies[lane])
      & (@sorted.is_linked[lane % 16] >= is_run[lane])
      & ((slot[lane] == 0) | (@top_runs[Int(slot[lane] & 15)] > beaten[lane]))
    if is_reply { can_reply } else { 0 }
  })

  heights = row(lane => if counts[lane] == 0 { 0 } else { lanes.at(by_rank, lane, ranks[lane]) })
  Essences {
    mover: @sorted.outline,
    hash: @hash,
    waiters: lanes.words(index => bonds.outline(waiters.marks.get(index))),
    heights: row(lane => if counts[lane] == 0 { 0 } else { heights[lane] | marks[lane] }),
    sketches: row(lane => min(heights[lane], 15)),
    replies: masks.bitmask_x64(lane => marks[lane] != 0),
  }
}

pub inline fn Essences.has_reply(self, index: Int) -> Bool {
  (@replies >> (16 * index)) & 0xffff != 0
}

pub inline fn Essences.get(self, index: Int, move: MoveDetails) -> Essence {
  waiter = @waiters[index]
  Essence {
    entry: Entry { mover: @mover, waiter, heights: lanes.part(@heights, index) },
    tag: u32.wrap(mix(@hash ^ waiter))
      +% move.tricks[Int(@has_reply(index))] *% hashes.short_golden_factor,
    sketch: sketch_of(@sketches.load_le64(lanes.width * index)),
  }
}

pub const no_essence = Essence {
  entry: Entry { mover: 0, waiter: 0, heights: [0; 16] },
  tag: 0,
  sketch: 0,
}

// Works out one position by itself.
pub inline fn essence_of(
  edit splitter: Splitter,
  mover: Cards,
  waiter: Cards,
  move: MoveDetails,
) -> Essence {
  claim result.has_outlines_of(splitter.bonds.rules, mover, waiter)

  marked = splitter.bonds.mark(mover)
  top_runs = splitter.summary(marked.bonded()).top_runs
  waiters = Batch.after(edit splitter, waiter, move)
  Mover.new(splitter.bonds, marked, top_runs).facing(splitter.bonds, waiters).get(0, move)
}

// Says whether the other mover must lose if this one does, given the same trick.
inline fn Entry.settles(self, other: Entry) -> Bool {
  gains = masks.bitmask_x16(place => {
    (own, others) = (@heights[place], other.heights[place])
    (others > own) | (others & ~can_reply > own & ~can_reply)
  })

  (@mover ^ other.mover) | (@waiter ^ other.waiter) | u64(gains) == 0
}

const bucket_size = 8
const initial_buckets = 1 << 7

// Above each sketch is the logarithm of the effort that the loss took. An empty slot has 0.
data Bucket {
  tags: [u32; bucket_size] = [0; bucket_size],
  sketches: [u32; bucket_size] = [0; bucket_size],
}

// Returns a bit for each slot that has the tag, and whose sketch is wanted.
inline fn Bucket.slots_with(self, tag: u32, is_wanted: fn(Sketch) -> Bool) -> u32 {
  var found: u32 = 0
  for slot in 0..bucket_size {
    found |= if (@tags[slot] == tag) & is_wanted(@sketches[slot]) { u32(1) << slot } else { 0 }
  }

  found
}

inline fn Bucket.effort(self, slot: Int) -> u32 { @sketches[slot] >> sketch_bits }

// A hash table in buckets. Where it's crowded, it forgets what's cheapest to solve again.
pub type Memo {
  buckets: List<Bucket>,
  entries: List<Entry>,
  recorded: Int = 0,
  used: Int = 0,
  max_slots: Size,
}

pub fn Memo.new(max_slots: Size) -> Memo {
  require max_slots.is_power_of_two(), max_slots >= bucket_size

  count = min(initial_buckets, max_slots / bucket_size)
  Memo {
    buckets: List.filled(count, Bucket {}),
    entries: List.filled(count * bucket_size, no_essence.entry),
    max_slots,
  }
}

inline fn Memo.bucket_of(self, tag: u32) -> Int {
  Int((u64(tag) << 32).mul_high(u64(@buckets.size)))
}

pub inline fn Memo.prefetch(self, essence: Essence) { @buckets.prefetch(@bucket_of(essence.tag)) }

pub inline fn Memo.is_lost(self, essence: Essence) -> Bool {
  bucket = @bucket_of(essence.tag)
  var slots = @buckets[bucket].slots_with(essence.tag, sketch => covers(sketch, essence.sketch))
  while slots != 0 {
    if @entries[bucket * bucket_size + slots.trailing_zeros()].settles(essence.entry) {
      return true
    }

    slots &= slots - 1
  }

  false
}

pub inline fn Memo.record_loss(edit self, essence: Essence, positions_searched: Int) {
  require positions_searched > 0

  @insert(essence, u32(min(u64(positions_searched).bit_width(), 15)))
  if 4 * @used > 3 * @entries.size and @entries.size < @max_slots { @grow() }
}

inline fn Memo.insert(edit self, essence: Essence, effort: u32) {
  index = @bucket_of(essence.tag)
  edit bucket = @buckets[index]
  edit entries = @entries[index * bucket_size..(index + 1) * bucket_size]
  var slots = bucket.slots_with(essence.tag, sketch => covers(essence.sketch, sketch & sketch_mask))
  while slots != 0 {
    slot = slots.trailing_zeros()
    if essence.entry.settles(entries[slot]) {
      entries[slot] = essence.entry
      bucket.sketches[slot] = essence.sketch | (max(bucket.effort(slot), effort) << sketch_bits)
      return
    }

    slots &= slots - 1
  }

  // Slots with the least effort take turns to go.
  @recorded += 1
  turn = @recorded & (bucket_size - 1)
  var least = u32.max_value()
  for slot in 0..bucket_size {
    least = min(least, (bucket.effort(slot) << 3) | u32(slot ^ turn))
  }

  chosen = Int(least & 7) ^ turn
  @used += Int(least < 8)
  bucket.tags[chosen] = essence.tag
  bucket.sketches[chosen] = essence.sketch | (effort << sketch_bits)
  entries[chosen] = essence.entry
}

// Splits each bucket in two, from the last down, so that no second table is needed.
simd fn Memo.grow(edit self) {
  count = @buckets.size
  @buckets.grow_to(2 * count, Bucket {})
  @entries.grow_to(2 * count * bucket_size, no_essence.entry)
  for done in 0..count {
    index = count - 1 - done
    bucket = replace(edit @buckets[index], Bucket {})
    for slot in 0..bucket_size {
      if bucket.effort(slot) == 0 { continue }
      half = @bucket_of(bucket.tags[slot])
      @buckets[half].tags[slot] = bucket.tags[slot]
      @buckets[half].sketches[slot] = bucket.sketches[slot]

      // An empty slot's tag of 0 can be matched, so its entry mustn't settle anything.
      entry = replace(edit @entries[index * bucket_size + slot], no_essence.entry)
      @entries[half * bucket_size + slot] = entry
    }
  }
}
