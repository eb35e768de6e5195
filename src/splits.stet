// The ways to take runs and named combinations out of a hand.
//
// Only the bonded ranks matter, which are those of such combinations. Many hands have the same
// cards there, so what's found is cached, and is worked out from what's cached for fewer cards.
import ./cards { Cards, Copies, Rank, Tally, below_each_rank }
import ./catalog { Catalog, Climb, Kind }
import ./hashes
import ./lanes { Row }
import ./outline { Bonds }
import ./rules { Rules }

pub const ways_kept = 4
pub const runs_listed = 3

// With more bonded cards than this, there are too many ways to try, and only one is followed.
pub const most_cards_tried = 28

// One way to take combinations out of some cards.
pub data Way {
  rest: Cards = 0,
  // Ordinary runs, each as 16 times its slot plus its rank, or 0.
  runs: [u8; runs_listed] = [0; runs_listed],
  unlisted: u8 = 0,  // The ordinary runs that have no slot, or no room in that list.
  overrides: u8 = 0,
  plays: u8 = 0,
  clutter: u8 = 0,  // Lower is tidier.
}

// Where each number is in a Summary's totals. Each has the name and the place of its row in
// `promise.Factor`, whose even places are taken.
pub table Total  | place: u8 {
  tidiest_plays  | 1
  least_clutter  | 3
  most_overrides | 5
  fewest_plays   | 7
  links          | 9
}

// What the search needs to know about each hand that it looks at. The fewest and the most are
// bounds that hold however the cards are played, and aren't always reached.
pub data Summary {
  counts: Tally = zeros,          // Of the cards, plus 16 times those that the tidiest way leaves.
  fewest_singles: Tally = zeros,  // Below each rank.
  top_runs: Tally = zeros,        // The highest rank of a run of each slot, or 0.
  totals: Tally = zeros,
}

const zeros: Tally = [0; cards.max_ranks]

pub inline fn Summary.total(self, total: Total) -> edit u8 { @totals[total.place] }

pub data Splits {
  bonded: Cards = 0,
  summary: Summary = Summary {},
  // The bytes of each way that's kept, the tidiest first. The last may be repeated.
  ways: Row = [0; ways_kept * lanes.width],
}

// Where a Way's fields are among its sixteen bytes. `rest` has the first eight.
pub const runs_place = 8
pub const unlisted_place = 11
pub const overrides_place = 12
const plays_place = 13
const clutter_place = 14

pub inline fn Splits.way(self, index: Int) -> Way {
  bytes = lanes.part(@ways, index)
  Way {
    rest: bytes.load_le64(0),
    runs: [bytes[runs_place], bytes[runs_place + 1], bytes[runs_place + 2]],
    unlisted: bytes[unlisted_place],
    overrides: bytes[overrides_place],
    plays: bytes[plays_place],
    clutter: bytes[clutter_place],
  }
}

inline fn Splits.set_way(edit self, index: Int, way: Way) {
  edit bytes = @ways[lanes.width * index..]
  bytes.store_le64(0, way.rest)
  bytes[runs_place..runs_place + runs_listed].copy_from(way.runs)
  bytes[unlisted_place] = way.unlisted
  bytes[overrides_place] = way.overrides
  bytes[plays_place] = way.plays
  bytes[clutter_place] = way.clutter
}

// The tidiest ways that have been found so far, in order.
type Tidiest { ways: [Way; ways_kept] = [Way {}; ways_kept], kept: Int = 0 }

pub type Splitter {
  pub readonly catalog: Catalog,
  pub readonly bonds: Bonds,
  pub readonly cache: List<Splits>,
  // The smallest set, apart from the ordinary single. Fewer cards of a rank than this are singles.
  smallest_set: Copies?,
}
  claim @bonds.rules == @catalog.rules

pub fn Splitter.new(rules: Rules, cache_size: Size) -> Splitter {
  require cache_size > 0
  claim result.catalog.rules == rules

  catalog = Catalog.new(rules)
  sets = catalog.kinds.filter(kind => kind.is_set() and (kind.copies > 1 or kind.tier > 0))
  Splitter {
    catalog,
    bonds: Bonds.new(rules),
    cache: List.filled(cache_size, Splits {}),
    smallest_set: sets.map(kind => kind.copies).min(),
  }
}

// Returns the cards that are too few to make a set.
inline fn Splitter.singles_in(self, hand: Cards) -> Cards {
  copies = @smallest_set else return hand
  hand - cards.only(hand, cards.ranks_with(hand, copies))
}

// Returns where the splits of a hand's bonded cards are in the cache, until the next call.
pub inline fn Splitter.find(edit self, bonded: Cards) -> Size {
  place = hashes.place_of_hand(bonded, @cache.size)
  if @cache[place].bonded != bonded { @fill(place, bonded) }
  place
}

pub inline fn Splitter.summary(edit self, bonded: Cards) -> Summary {
  place = @find(bonded)
  @cache[place].summary
}

// Either some combination starts at the lowest rank, or that rank's cards are left over.
simd fn Splitter.fill(edit self, place: Size, bonded: Cards) {
  if bonded == 0 {
    @cache[place] = Splits {}
    return
  }

  var found = Splits { bonded, summary: Summary { fewest_singles: [255; cards.max_ranks] } }
  found.summary.total(:fewest_plays) = 255
  var openers = List<Size>(), tidiest = Tidiest {}, has_override = false
  rank = cards.lowest(bonded)
  var climb = Climb.new(@catalog.joins, bonded)
  while @catalog.spanning.next_held(edit climb) is some((rung, starts)) {
    kind = @catalog.spanning.kinds[rung]
    if kind.slot > 0 {
      found.summary.top_runs[kind.slot] = u8(cards.highest(starts))
    }

    if cards.has(starts, rank) { openers.push(kind.shape) }
    has_override = has_override or kind.tier > 0
  }

  if cards.total(bonded) <= most_cards_tried {
    @add_ways(edit found, edit tidiest, cards.only(bonded, cards.one_rank(rank)), none)
    for shape in openers {
      @add_ways(edit found, edit tidiest, 0, copy @catalog.kinds[shape])
    }
  } else {
    longest = openers.max_by(shape => @catalog.kinds[shape].size) else panic("it isn't bonded")
    @add_ways(edit found, edit tidiest, 0, copy @catalog.kinds[longest])
    found.summary.fewest_singles = [0; cards.max_ranks]
    found.summary.total(:fewest_plays) = 1
    found.summary.total(:most_overrides) = if has_override { u8(cards.total(bonded)) } else { 0 }
  }

  for index in 0..ways_kept {
    found.set_way(index, tidiest.ways[min(index, tidiest.kept - 1)])
  }

  best = tidiest.ways[0]
  (counts, left) = (cards.each_digit(bonded), cards.each_digit(best.rest))
  for at in 0..cards.max_ranks { found.summary.counts[at] = counts[at] | (left[at] <<% 4) }
  found.summary.total(:tidiest_plays) = best.plays
  found.summary.total(:least_clutter) = best.clutter
  found.summary.total(:links) = u8(@bonds.links(bonded).count_ones())
  @cache[place] = found
}

// Adds the ways that begin with leaving some cards over, or with a play from the lowest rank.
inline fn Splitter.add_ways(
  edit self,
  edit found: Splits,
  edit tidiest: Tidiest,
  left_over: Cards,
  opener: Kind?,
) {
  rank = cards.lowest(found.bonded)
  played = if opener is some(kind) { kind.cards_at(rank) } else { 0 }
  others = found.bonded - left_over - played
  bonded = @bonds.mark(others).bonded()
  freed = others - bonded + left_over
  place = @find(bonded)
  smaller = @cache[place]

  singles = below_each_rank(@singles_in(freed))
  for at in 0..cards.max_ranks {
    found.summary.fewest_singles[at] =
      min(found.summary.fewest_singles[at], smaller.summary.fewest_singles[at] +% singles[at])
  }

  plays = smaller.summary.total(:fewest_plays)
    + u8(cards.ranks_with(freed, 1).count_ones())
    + u8(played != 0)
  found.summary.total(:fewest_plays) = min(found.summary.total(:fewest_plays), plays)
  is_override = opener is some(kind) and kind.tier > 0
  found.summary.total(:most_overrides) = max(
    found.summary.total(:most_overrides),
    smaller.summary.total(:most_overrides) + u8(is_override),
  )
  for index in 0..ways_kept {
    var way = smaller.way(index)
    way.rest += freed
    way.clutter += u8(cards.clutter(freed))
    if opener is some(kind) { way.add(kind, rank) }
    if not tidiest.offer(way) { break }
  }
}

inline fn Way.add(edit self, kind: Kind, rank: Rank) {
  @plays += 1
  if kind.tier > 0 {
    @overrides += 1
    return
  }

  @clutter += 2
  if kind.named != 0 { return }  // Only an override beats it.
  if kind.slot == 0 or @runs[runs_listed - 1] != 0 {
    @unlisted += 1
  } else {
    @runs = [u8(16 * kind.slot + rank), @runs[0], @runs[1]]
  }
}

// Keeps only one of the ways that leave the same cards. Returns false
// if there's no room for a way as cluttered as this.
inline fn Tidiest.offer(edit self, way: Way) -> Bool {
  if @kept == ways_kept and not way.is_tidier(@ways[ways_kept - 1]) { return false }
  var place = 0
  while place < @kept and @ways[place].rest != way.rest { place += 1 }
  if place < @kept and not way.is_tidier(@ways[place]) { return true }
  if place == @kept { @kept = min(@kept + 1, ways_kept) }
  place = min(place, ways_kept - 1)
  while place > 0 and way.is_tidier(@ways[place - 1]) {
    @ways[place] = @ways[place - 1]
    place -= 1
  }

  @ways[place] = way
  true
}

// A tie goes to the way that leaves higher cards.
inline fn Way.is_tidier(self, other: Way) -> Bool {
  @clutter < other.clutter or (@clutter == other.clutter and @rest > other.rest)
}
