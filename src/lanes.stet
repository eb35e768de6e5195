// Rows of bytes for four moves at once. Each move has sixteen lanes, for its ranks or its plans.
//
// A count of cards is at most 112, and a lane holds at most the sum of two counts and a few more.
// So the sums and differences in lanes never wrap, and are written with +% and -% to stay in
// vectors.
part proofs/sorting

import ./cards { Tally }

pub const batch_size = 4
pub const width = 16

pub type Lane = Int where 0 <= it < batch_size * width
pub type Row = [u8; batch_size * width]

// A word for each move of a batch.
pub type Words = [u64; batch_size]

pub inline fn row(value: fn(Lane) -> u8) -> Row {
  var made = [u8(0); batch_size * width]
  for lane in 0..batch_size * width { made[lane] = value(lane) }
  made
}

pub inline fn words(value: fn(Int) -> u64) -> Words {
  var made = [u64(0); batch_size]
  for move in 0..batch_size { made[move] = value(move) }
  made
}

pub inline fn join(a: Tally, b: Tally, c: Tally, d: Tally) -> Row {
  var joined = [u8(0); batch_size * width]
  joined[0..16].copy_from(a)
  joined[16..32].copy_from(b)
  joined[32..48].copy_from(c)
  joined[48..64].copy_from(d)
  joined
}

pub inline fn repeated(tally: Tally) -> Row { row(lane => tally[lane % width]) }

pub inline fn part(joined: Row, move: Int) -> Tally {
  var tally = [u8(0); width]
  tally.copy_from(joined[width * move..width * move + width])
  tally
}

pub inline fn rank(lane: Lane) -> u8 { u8(lane % width) }

// Returns the byte at that place among the sixteen of the lane's own move.
pub inline fn at(joined: Row, lane: Lane, place: u8) -> u8 { joined[(lane & 48) + Int(place & 15)] }

inline fn lower(joined: Row, lane: Lane, by: Int) -> u8 {
  if lane % width >= by { joined[(lane - by) & 63] } else { 0 }
}

inline fn higher(joined: Row, lane: Lane, by: Int) -> u8 {
  if lane % width + by < width { joined[(lane + by) & 63] } else { 0 }
}

// Adds up the counts below each rank.
pub inline fn total_below(counts: Row) -> Row {
  one = row(lane => lower(counts, lane, 1) +% lower(counts, lane, 2))
  two = row(lane => one[lane] +% lower(one, lane, 2))
  four = row(lane => two[lane] +% lower(two, lane, 4))
  row(lane => four[lane] +% lower(four, lane, 8))
}

pub inline fn total_above(counts: Row) -> Row {
  one = row(lane => higher(counts, lane, 1) +% higher(counts, lane, 2))
  two = row(lane => one[lane] +% higher(one, lane, 2))
  four = row(lane => two[lane] +% higher(two, lane, 4))
  row(lane => four[lane] +% higher(four, lane, 8))
}

pub inline fn most_above(counts: Row) -> Row {
  one = row(lane => max(higher(counts, lane, 1), higher(counts, lane, 2)))
  two = row(lane => max(one[lane], higher(one, lane, 2)))
  four = row(lane => max(two[lane], higher(two, lane, 4)))
  row(lane => max(four[lane], higher(four, lane, 8)))
}

// Gives each lane its move's total.
pub inline fn total(counts: Row) -> Row {
  one = row(lane => counts[lane] +% counts[lane ^ 8])
  two = row(lane => one[lane] +% one[lane ^ 4])
  four = row(lane => two[lane] +% two[lane ^ 2])
  row(lane => four[lane] +% four[lane ^ 1])
}

// Halves each group of `2 * kept` lanes, keeping the lesser of each two. A move's first eight lanes
// come from one row, and its last eight from the other.
inline fn fold(first: Row, second: Row, kept: Int) -> Row {
  low = row(lane => {
    from = (lane & 48) + lane % 8 / kept * 2 * kept + lane % kept
    if lane % width < 8 { first[from] } else { second[from] }
  })

  high = row(lane => {
    from = (lane & 48) + lane % 8 / kept * 2 * kept + lane % kept + kept
    if lane % width < 8 { first[from] } else { second[from] }
  })

  row(lane => min(low[lane], high[lane]))
}

// For each move, returns the least byte of each of the eight rows, at twice that row's index.
pub inline fn least_of_each(rows: [Row; 8]) -> Row {
  low = fold(fold(rows[0], rows[1], 8), fold(rows[2], rows[3], 8), 4)
  high = fold(fold(rows[4], rows[5], 8), fold(rows[6], rows[7], 8), 4)
  twos = fold(low, high, 2)
  row(lane => min(twos[lane], twos[lane ^ 1]))
}

// Sorts sixteen bytes with a bitonic network.
pub inline fn sorted(bytes: Tally) -> Tally {
  claim has_same_bytes(result, bytes)
  claim every later in 0..16 {
    every place in 0..later { result[place] <= result[later] }
  }

  fours = order(order(order(bytes, 1), 3), 1)
  eights = order(order(order(fours, 7), 2), 1)
  whole = order(order(order(order(eights, 15), 4), 2), 1)

  // Each stage has done to the masks what `sorted_bits` does.
  prove every least: u8 {
    reaching(whole, least) == sorted_bits(reaching(bytes, least))
  }

  proof masks_decide(whole, bytes)
  whole
}

// Puts each byte in order with the one whose place differs by those bits.
inline fn order(bytes: Tally, bits: Place) -> Tally {
  proved require bits > 0
  claim has_same_bytes(result, bytes)
  claim every least: u8 {
    reaching(result, least) == order_bits(reaching(bytes, least), bits)
  } by {
    ordering_bits(result, bytes, bits, least)
  }

  var ordered = [u8(0); width]
  for place in 0..width {
    (own, other) = (bytes[place], bytes[(place ^ bits) & 15])
    ordered[place] = if place < place ^ bits { min(own, other) } else { max(own, other) }
  }

  proof ordering_keeps_bytes(ordered, bytes, bits)
  ordered
}

// Each has all the bytes of the other, and the first has no repeats unless the second does.
pub spec fn has_same_bytes(moved: Tally, bytes: Tally) -> Bool {
  (every place in 0..16 {
    any other in 0..16 { moved[place] == bytes[other] }
  })
    and (every place in 0..16 {
      any other in 0..16 { moved[other] == bytes[place] }
    })
    and if all_differ(bytes) { all_differ(moved) }
}

pub spec fn all_differ(bytes: Tally) -> Bool {
  every place in 0..16 {
    every other in 0..16 { place == other or bytes[place] != bytes[other] }
  }
}

pub inline fn each_move(visit: fn(Int)) {
  visit(0)
  visit(1)
  visit(2)
  visit(3)
}
