// The ways to take runs and named combinations out of a hand.
//
// Only the bonded ranks matter, which are those of such combinations. Many hands have the same
// cards there, so what's found is cached, and is worked out from what's cached for fewer cards.
import hint
import ./cards { Cards, Copies, Rank }
import ./catalog { Catalog, Kind, slot_count }
import ./matching { Tally, below_each_rank }
import ./outline { Bonds }
import ./rules { Rules }

pub const ways_kept = 4
pub const runs_listed = 3

// With more bonded cards than this, there are too many ways to try, and only one is followed.
const most_cards_tried = 28

// One way to take combinations out of some cards.
pub data Way {
  rest: Cards = 0,
  // Ordinary runs, each as 16 times its slot plus its rank, or 0.
  runs: [u8; runs_listed] = [0; runs_listed],
  unlisted: u8 = 0,  // The ordinary runs that have no slot, or no room in that list.
  overrides: u8 = 0,
  plays: u8 = 0,
  clutter: u8 = 0,  // Lower is tidier.
}

pub data Splits {
  bonded: Cards = 0,
  // These three hold however the cards are played, and aren't always reached.
  fewest_singles: Tally = [0; cards.max_ranks],  // Below each rank.
  fewest_plays: u8 = 0,
  most_overrides: u8 = 0,
  top_runs: [u8; slot_count] = [0; slot_count],  // The highest rank of a run of each slot, or 0.
  ways: [Way; ways_kept] = [Way {}; ways_kept],  // The tidiest first. The last may be repeated.
}

pub type Splitter {
  pub readonly catalog: Catalog,
  pub readonly bonds: Bonds,
  pub readonly cache: List<Splits>,
  // The smallest set, apart from the ordinary single. Fewer cards of a rank than this are singles.
  smallest_set: Copies?,
}

pub fn Splitter.new(rules: Rules, cache_size: Size) -> Splitter {
  require cache_size.is_power_of_two()

  catalog = Catalog.new(rules)
  sets = catalog.kinds.filter(kind => kind.is_set() and (kind.copies > 1 or kind.tier > 0))
  Splitter {
    catalog,
    bonds: Bonds.new(rules),
    cache: List.filled(cache_size, Splits {}),
    smallest_set: sets.map(kind => kind.copies).min(),
  }
}

// Returns the cards that are too few to make a set.
pub inline fn Splitter.singles_in(self, hand: Cards) -> Cards {
  copies = @smallest_set else return hand
  hand - cards.only(hand, cards.ranks_with(hand, copies))
}

// Returns where the splits of a hand's bonded cards are in the cache, until the next call.
pub inline fn Splitter.find(edit self, bonded: Cards) -> Size {
  place = Int(((bonded *% 0x9e37_79b9_7f4a_7c15) >> 40) & u64(@cache.size - 1))
  if @cache[place].bonded != bonded { @fill(place, bonded) }
  place
}

pub inline fn Splitter.find_for_hand(edit self, hand: Cards) -> Size {
  @find(cards.only(hand, @bonds.bonded_ranks(hand)))
}

// Each rank that's held counts 2, and a lone card counts 1 more.
pub inline fn clutter(hand: Cards) -> Int {
  3 * cards.ranks_with(hand, 1).count_ones() - cards.ranks_with(hand, 2).count_ones()
}

// Either some combination starts at the lowest rank, or that rank's cards are left over.
simd fn Splitter.fill(edit self, place: Size, bonded: Cards) {
  hint.no_inline()
  if bonded == 0 {
    @cache[place] = Splits {}
    return
  }

  var found = Splits { bonded, fewest_singles: [255; cards.max_ranks], fewest_plays: 255 }
  var openers = List<Size>(), kept = 0, has_override = false
  rank = cards.lowest(bonded)
  @catalog.spanning.each_held(bonded, (kind, starts) => {
    if kind.slot > 0 { found.top_runs[kind.slot] = u8(cards.highest(starts)) }
    if cards.has(starts, rank) { openers.push(kind.shape) }
    has_override = has_override or kind.tier > 0
  })

  if matching.total(bonded) <= most_cards_tried {
    @add_ways(edit found, edit kept, cards.only(bonded, cards.one_rank(rank)), none)
    for shape in openers {
      @add_ways(edit found, edit kept, 0, copy @catalog.kinds[shape])
    }
  } else {
    longest = openers.max_by(shape => @catalog.kinds[shape].size) else panic("it isn't bonded")
    @add_ways(edit found, edit kept, 0, copy @catalog.kinds[longest])
    found.fewest_singles = [0; cards.max_ranks]
    found.fewest_plays = 1
    found.most_overrides = if has_override { u8(matching.total(bonded)) } else { 0 }
  }

  for index in kept..ways_kept { found.ways[index] = found.ways[kept - 1] }
  @cache[place] = found
}

// Adds the ways that begin with leaving some cards over, or with a play from the lowest rank.
inline fn Splitter.add_ways(
  edit self,
  edit found: Splits,
  edit kept: Int,
  left_over: Cards,
  opener: Kind?,
) {
  rank = cards.lowest(found.bonded)
  played = if opener is some(kind) { kind.cards_at(rank) } else { 0 }
  others = found.bonded - left_over - played
  bonded = cards.only(others, @bonds.bonded_ranks(others))
  freed = others - bonded + left_over
  place = @find(bonded)
  smaller = @cache[place]

  singles = below_each_rank(@singles_in(freed))
  for at in 0..cards.max_ranks {
    found.fewest_singles[at] =
      min(found.fewest_singles[at], smaller.fewest_singles[at] +% singles[at])
  }

  plays = smaller.fewest_plays + u8(cards.ranks_with(freed, 1).count_ones()) + u8(played != 0)
  found.fewest_plays = min(found.fewest_plays, plays)
  is_override = opener is some(kind) and kind.tier > 0
  found.most_overrides = max(found.most_overrides, smaller.most_overrides + u8(is_override))
  for earlier in smaller.ways {
    var way = Way { ..earlier, rest: earlier.rest + freed }
    way.clutter += u8(clutter(freed))
    if opener is some(kind) { way.add(kind, rank) }
    if not keep_if_tidy(edit found.ways, edit kept, way) { break }
  }
}

inline fn Way.add(edit self, kind: Kind, rank: Rank) {
  @plays += 1
  if kind.tier > 0 {
    @overrides += 1
    return
  }

  @clutter += 2
  if kind.named != 0 { return }  // Only an override beats it.
  if kind.slot == 0 or @runs[runs_listed - 1] != 0 {
    @unlisted += 1
  } else {
    @runs = [u8(16 * kind.slot + rank), @runs[0], @runs[1]]
  }
}

// Keeps the tidiest ways in order, and only one of those that leave the same cards. Returns false
// if there's no room for a way as cluttered as this.
inline fn keep_if_tidy(edit ways: [Way; ways_kept], edit kept: Int, way: Way) -> Bool {
  if kept == ways_kept and not way.is_tidier(ways[ways_kept - 1]) { return false }
  var place = 0
  while place < kept and ways[place].rest != way.rest { place += 1 }
  if place < kept and not way.is_tidier(ways[place]) { return true }
  if place == kept { kept = min(kept + 1, ways_kept) }
  place = min(place, ways_kept - 1)
  while place > 0 and way.is_tidier(ways[place - 1]) {
    ways[place] = ways[place - 1]
    place -= 1
  }

  ways[place] = way
  true
}

// A tie goes to the way that leaves higher cards.
inline fn Way.is_tidier(self, other: Way) -> Bool {
  @clutter < other.clutter or (@clutter == other.clutter and @rest > other.rest)
}
