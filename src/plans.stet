// Finds wins without a search, by trying sixteen plans for a hand at once, one in each lane.
//
// It counts stoppers against threats as tempo.stet does, and that file says why such a win is sure.
// A plan divides the hand into plays, and may keep one of them for last. The count here is made
// with the planner to move, so that it needs no list of their moves, and it finds more wins:
// - The rival's loose cards are the fewest singles that any way of playing their runs would leave.
// - An override stops any ordinary play, as long as the rival must make another one after it.
// - A higher pair covers a pair that's been beaten, so the lead isn't lost. That needs the rival to
//   have a loose card, or they might go out with their pair.
import masks
import ./batch { Batch }
import ./cards { Cards, Rank }
import ./catalog { Catalog }
import ./lanes { Row, at, row }
import ./splits { Splits, Total, runs_listed, ways_kept }

const plan_count = 16
const most_cards: u8 = cards.max_ranks * cards.max_copies

// A number for each plan.
type Lanes = [u8; plan_count]

// The top rank stands in for a play that a plan lacks, since nothing is above it.
const top_rank: u8 = cards.max_ranks - 1

// How many sets each plan splits into singles, from the highest down. A hand with runs has four
// plans for each way of taking those out.
const splits_with_runs: Lanes = [0, 0, 0, 0, 1, 1, 1, 1, 2, 2, 2, 2, 3, 3, 3, 3]
const splits_without_runs: Lanes = [0, 1, 2, 3, 4, 5, 6, 7, 8, 9, 10, 11, 12, 13, 14, 16]

// This is more than any plan splits.
const never_split: u8 = 31

// The ordinary sets of one rank that aren't among a plan's three highest pairs, as each plan's
// number of cards there, or 0.
data SetRow { copies: Lanes = [0; plan_count], rank: u8 = 0 }

// The three highest pairs of each plan, from the lowest up.
data Pairs { first: Lanes, second: Lanes, third: Lanes, count: Lanes, top: Lanes }

const zeros: Lanes = [0; plan_count]
const absent: Lanes = [top_rank; plan_count]

type RowCount = Int where 0 <= it <= cards.max_ranks

pub type Plans {
  // The ranks that are held, from the highest down, and how many singles are above each. One more
  // row has all of the singles.
  ranks: [u8; cards.max_ranks] = [0; cards.max_ranks],
  rank_count: RowCount = 0,
  singles_above: [Lanes; cards.max_ranks + 1] = [zeros; cards.max_ranks + 1],
  single_count: Lanes = zeros,
  lowest_single: Lanes = absent,
  pairs: Pairs = Pairs { first: absent, second: absent, third: absent, count: zeros, top: zeros },
  set_rows: [SetRow; cards.max_ranks] = [SetRow {}; cards.max_ranks],
  set_row_count: RowCount = 0,
  runs: [Lanes; runs_listed] = [zeros; runs_listed],  // As in a Way.
  unlisted: Lanes = zeros,
  overrides: Lanes = zeros,
}

pub fn Plans.new() -> Plans { Plans {} }

// Takes a row with sixteen bytes for each way, and gives each plan its way's byte at that place.
inline fn by_way(ways: Row, place: Int) -> Lanes {
  var picked = zeros
  for plan in 0..plan_count {
    picked[plan] = ways[Int((u8(lanes.width * (plan % ways_kept)) +% u8.wrap(place)) & 63)]
  }

  picked
}

// Replaces the plans with those for this hand.
pub inline fn Plans.draw_up(edit self, catalog: Catalog, hand: Cards, found: Splits) {
  free = cards.each_digit(hand - found.bonded)
  packed = row(lane => found.ways[(lane & 48) + lane % lanes.width / 2])
  counts = row(lane => {
    free[lane % lanes.width] | if lane % 2 == 0 { packed[lane] & 15 } else { packed[lane] >> 4 }
  })

  // Each rank's count, plus 8 times the number of splits that make singles of its cards.
  is_set = row(lane => catalog.is_ordinary_set[Int(counts[lane] & 15)])
  is_override = row(lane => catalog.is_overriding_set[Int(counts[lane] & 15)])
  sets_above = lanes.total_above(is_set)
  groups = row(lane => {
    needed = if is_set[lane] != 0 { sets_above[lane] +% 1 } else { 0 }
    counts[lane] | if is_override[lane] != 0 { never_split << 3 } else { needed <<% 3 }
  })

  // A group is split in a plan if it's no more than this.
  var limits = if found.bonded == 0 { splits_without_runs } else { splits_with_runs }
  for plan in 0..plan_count { limits[plan] = (limits[plan] <<% 3) | 7 }
  @list_singles(hand, groups, limits)
  @list_sets(hand, groups, limits)

  overriding_sets = lanes.total(is_override)
  @overrides =
    by_way(row(lane => found.ways[lane] +% overriding_sets[lane]), splits.overrides_place)
  @unlisted = by_way(found.ways, splits.unlisted_place)
  for index in 0..runs_listed { @runs[index] = by_way(found.ways, splits.runs_place + index) }
}

inline fn each_rank_down(ranks: cards.Ranks, visit: fn(Rank)) {
  var remaining = ranks
  while remaining != 0 {
    bit = 63 - remaining.leading_zeros()
    visit(bit >> 2)
    remaining ^= u64(1) << bit
  }
}

inline fn Plans.list_singles(edit self, hand: Cards, groups: Row, limits: Lanes) {
  var singles = zeros, lowest = absent, index = 0
  each_rank_down(cards.ranks_with(hand, 1), rank => {
    group = by_way(groups, rank)
    for plan in 0..plan_count {
      here = if group[plan] <= limits[plan] { group[plan] & 7 } else { 0 }
      singles[plan] +%= here
      lowest[plan] = if here == 0 { lowest[plan] } else { u8(rank) }
    }

    @ranks[index] = u8(rank)
    index += 1
    @singles_above[index] = singles
  })

  @rank_count = index
  @single_count = singles
  @lowest_single = lowest
}

inline fn Plans.list_sets(edit self, hand: Cards, groups: Row, limits: Lanes) {
  var first = absent, second = absent, third = absent, count = zeros, top = zeros
  var seen = 0, kept = 0
  each_rank_down(cards.ranks_with(hand, 2), rank => {
    group = by_way(groups, rank)
    var others = zeros
    for plan in 0..plan_count {
      is_whole = (group[plan] > limits[plan]) & (group[plan] < never_split << 3)
      is_pair = is_whole & (group[plan] & 7 == 2) & (count[plan] < 3)
      third[plan] = if is_pair { second[plan] } else { third[plan] }
      second[plan] = if is_pair { first[plan] } else { second[plan] }
      first[plan] = if is_pair { u8(rank) } else { first[plan] }
      top[plan] = max(top[plan], if is_pair { u8(rank) } else { 0 })
      count[plan] +%= u8(is_pair)
      others[plan] = if is_whole & (not is_pair) { group[plan] & 7 } else { 0 }
    }

    // A row that can only be empty is overwritten by the next.
    @set_rows[kept] = SetRow { copies: others, rank: u8(rank) }
    seen += 1
    kept += Int((cards.count(hand, rank) > 2) | (seen > 3))
  })

  @pairs = Pairs { first, second, third, count, top }
  @set_row_count = kept
}

// The rival has made each move of the batch, and has cards left. Returns a bit for each plan that's
// then sure to win, so sixteen bits for each move.
pub inline fn Plans.wins_against(self, catalog: Catalog, rivals: Batch) -> u64 {
  free_singles = lanes.total_below(row(lane => catalog.singles[Int(rivals.free[lane] & 15)]))
  loose = row(lane => free_singles[lane] +% rivals.fewest_singles[lane])
  singles = @count_singles(rivals, loose)
  pairs = @count_pairs(rivals)
  (others_beaten, follows) = @count_others(rivals)
  limits = Limits.new(rivals, loose)
  played_pair = rivals.fact(:pair)

  masks.bitmask_x64(lane => {
    plan = lane % plan_count
    stoppers = singles.stoppers[lane]
    threats = limits.owed[lane] +% others_beaten[lane]

    // The play on the table is only followed once, however many plays could follow it.
    pair_follows = @pairs.top[plan] > played_pair[lane]
    extra = @overrides[plan] +% max(follows[lane], u8(pair_follows))
    extra_but_lowest_pair =
      @overrides[plan] +% max(follows[lane], u8(pair_follows & (@pairs.count[plan] > 1)))

    // What's kept for last is another combination, the lowest single or the lowest pair.
    other_last = (
      stoppers +% extra,
      limits.owed[lane] +% others_beaten[lane].saturating_sub(1) +% singles.beaten[lane],
    )
    single_last = (
      min(stoppers, @single_count[plan].saturating_sub(1)) +% extra,
      threats +% singles.beaten_but_lowest[lane],
    )
    pair_last = (stoppers +% extra_but_lowest_pair, threats +% singles.beaten[lane])

    (plays, singly) = (limits.plays[lane], limits.loose_cards[lane])
    is_enough(other_last, plays, pairs.beaten[lane])
      | is_enough(single_last, plays, pairs.beaten[lane])
      | is_enough(pair_last, plays, pairs.beaten_but_lowest[lane])
      | is_enough(other_last, singly, pairs.uncovered[lane])
      | is_enough(single_last, singly, pairs.uncovered[lane])
      | is_enough(pair_last, singly, pairs.uncovered_but_lowest[lane])
  })
}

inline fn is_enough(count: (u8, u8), most_stoppers: u8, pair_threats: u8) -> Bool {
  (stoppers, threats) = count
  min(stoppers, most_stoppers) >= threats +% pair_threats
}

// `owed` has the threats that every plan faces: the rival's overrides, and the move just made,
// which a pass or a play that follows it makes up for. The other two limit the stoppers, when pairs
// aren't counted on to cover and when they are.
data Limits { owed: Row, plays: Row, loose_cards: Row }

inline fn Limits.new(rivals: Batch, loose: Row) -> Limits {
  overrides = row(lane => {
    bonded = at(rivals.totals, lane, Total.most_overrides.place)
    min(rivals.overriding_sets[lane] +% bonded, most_cards)
  })

  plays = row(lane => rivals.free_ranks[lane] +% at(rivals.totals, lane, Total.fewest_plays.place))
  loose_cards = row(lane => at(loose, lane, top_rank))
  is_override = rivals.fact(:is_override)
  Limits {
    owed: row(lane => overrides[lane] +% 1),
    plays: row(
      lane => max(max(plays[lane].saturating_sub(overrides[lane]), loose_cards[lane]), 1)
        -% is_override[lane]
    ),
    loose_cards: row(lane => loose_cards[lane].saturating_sub(is_override[lane])),
  }
}

data SinglesCount { stoppers: Row, beaten: Row, beaten_but_lowest: Row }

// Each count is the least of some sums, as in matching.stet.
inline fn Plans.count_singles(self, rivals: Batch, loose: Row) -> SinglesCount {
  // The rival may go out with their lowest loose card, but a single on the table can be stopped.
  played = rivals.fact(:single)
  targets = row(lane => loose[lane].saturating_sub(1) +% u8(lanes.rank(lane) > played[lane]))
  var stoppers = lanes.repeated(@single_count), unbeaten = row(_ => 0)
  but_one = row(lane => stoppers[lane].saturating_sub(1))
  for index in 0..@rank_count {
    rank = row(_ => @ranks[index])
    (above, from) = (@singles_above[index], @singles_above[index + 1])
    stoppers = row(lane => min(stoppers[lane], above[lane % 16] +% at(targets, lane, rank[lane])))
    unbeaten = row(lane => {
      higher = at(rivals.above, lane, rank[lane])
      max(unbeaten[lane], min(from[lane % 16], but_one[lane]).saturating_sub(higher))
    })
  }

  but_lowest = row(lane => but_one[lane] -% unbeaten[lane])
  beaten =
    row(lane => min(at(rivals.above, lane, @lowest_single[lane % 16]), but_lowest[lane] +% 1))
  SinglesCount { stoppers, beaten, beaten_but_lowest: but_lowest }
}

data PairsCount { beaten: Row, beaten_but_lowest: Row, uncovered: Row, uncovered_but_lowest: Row }

inline fn Plans.count_pairs(self, rivals: Batch) -> PairsCount {
  held = row(lane => rivals.counts[lane] >> 1)
  above = lanes.total_above(held)
  (first, second, third) =
    (lanes.repeated(@pairs.first), lanes.repeated(@pairs.second), lanes.repeated(@pairs.third))
  but_lowest =
    row(lane => min(min(at(above, lane, second[lane]), at(above, lane, third[lane]) +% 1), 2))

  // The rival's pairs that would go uncovered are the most by which they outnumber the plan's above
  // some rank. One on the table takes a cover too.
  above_played = rivals.fact(:above_pair)
  over = row(lane => above[lane] +% u8(lanes.rank(lane) < above_played[lane]))
  from = row(lane => over[lane] +% held[lane])
  count = lanes.repeated(@pairs.count)
  at_first = row(lane => at(over, lane, first[lane]).saturating_sub(count[lane].saturating_sub(1)))
  higher_than_second = row(lane => count[lane].saturating_sub(2))
  at_second = row(lane => at(over, lane, second[lane]).saturating_sub(higher_than_second[lane]))
  from_second = row(lane => at(from, lane, second[lane]).saturating_sub(higher_than_second[lane]))
  from_third = row(lane => at(from, lane, third[lane]))
  PairsCount {
    beaten: row(lane => min(at(above, lane, first[lane]), but_lowest[lane] +% 1)),
    beaten_but_lowest: but_lowest,
    uncovered: row(lane => max(max(at_first[lane], from_second[lane]), from_third[lane])),
    uncovered_but_lowest: row(lane => max(at_second[lane], from_third[lane])),
  }
}

// Returns how many of each plan's runs and other sets could be beaten. The second row has 1 if the
// planner has the lead, or can take it with one of the rest.
inline fn Plans.count_others(self, rivals: Batch) -> (Row, Row) {
  var beaten = lanes.repeated(@unlisted), follows = rivals.fact(:is_pass)
  played = rivals.fact(:run)
  for index in 0..runs_listed {
    runs = lanes.repeated(@runs[index])
    top = row(lane => at(rivals.top_runs, lane, runs[lane] >> 4))
    beaten = row(lane => beaten[lane] +% u8(top[lane] > runs[lane] & 15))
    follows = row(lane => {
      is_higher = (runs[lane] > played[lane]) & (runs[lane] <= played[lane] | 15)
      if is_higher & (top[lane] <= runs[lane] & 15) { 1 } else { follows[lane] }
    })
  }

  largest = lanes.most_above(rivals.counts)
  (played_copies, played_rank) = (rivals.fact(:set_copies), rivals.fact(:beaten_above))
  for set in @set_rows[..@set_row_count] {
    (copies, rank) = (lanes.repeated(set.copies), row(_ => set.rank))
    rival = row(lane => at(largest, lane, rank[lane]))
    beaten = row(lane => beaten[lane] +% u8((rival[lane] >= copies[lane]) & (copies[lane] != 0)))
    follows = row(lane => {
      is_higher = (copies[lane] == played_copies[lane]) & (rank[lane] > played_rank[lane])
      if is_higher & (rival[lane] < copies[lane]) { 1 } else { follows[lane] }
    })
  }

  (beaten, follows)
}
