// Finds wins without a search, by trying sixteen plans for a hand at once, one in each lane.
//
// It counts stoppers against threats as tempo.stet does, and that file says why such a win is sure.
// A plan divides the hand into plays, and may keep one of them for last. The count here is made
// with the planner to move, so that it needs no list of their moves, and it finds more wins:
// - The rival's loose cards are the fewest singles that any way of playing their runs would leave.
// - An override stops any ordinary play, as long as the rival must make another one after it.
// - A higher pair covers a pair that's been beaten, so the lead isn't lost. That needs the rival to
//   have a loose card, or they might go out with their pair.
//
// A hand has at most 112 cards. Each number in a lane is at most the sum of two counts of cards,
// plus 2, so nothing there wraps.
import masks
import ./cards { Cards, Copies, Rank, Ranks }
import ./catalog { Catalog, Kind }
import ./matching { Tally, above_each_rank, below_each_rank }
import ./splits { Splits, Splitter, runs_listed, ways_kept }

const plan_count = 16
const most_cards = cards.max_ranks * cards.max_copies

// A number for each plan.
type Lanes = [u8; plan_count]

// The top rank stands in for a play that a plan lacks, since nothing is above it.
const top_rank: u8 = cards.max_ranks - 1

// Which sets each plan splits into singles, with a bit for each set from the highest down. A hand
// with runs has four plans for each way of taking those out.
const splits_with_runs: Lanes = [0, 0, 0, 0, 1, 1, 1, 1, 3, 3, 3, 3, 7, 7, 7, 7]
const splits_without_runs: Lanes = [0, 1, 3, 7, 15, 31, 63, 127, 255, 2, 4, 5, 6, 11, 13, 14]

// What a hand could do to the other player's plans.
pub data Rival {
  hand: Cards,
  singles: Tally,  // All of its cards, above each rank.
  pairs: Tally,    // Its pairs, above each rank.
  loose: Tally,    // Its loose cards, below each rank.
  top_runs: [u8; catalog.slot_count],
  overrides: Int,
  fewest_plays: Int,
}

pub inline fn Rival.new(splitter: Splitter, hand: Cards, splits: Splits) -> Rival {
  free = hand - splits.bonded
  var loose = below_each_rank(splitter.singles_in(free))
  for rank in 0..cards.max_ranks { loose[rank] +%= splits.fewest_singles[rank] }
  Rival {
    hand,
    singles: above_each_rank(hand),
    pairs: above_each_rank((hand >> 1) & 0x3333_3333_3333_3333),
    loose,
    top_runs: splits.top_runs,
    overrides: splitter.catalog.overriding_sets(hand) + Int(splits.most_overrides),
    fewest_plays: cards.ranks_with(free, 1).count_ones() + Int(splits.fewest_plays),
  }
}

// How many of each plan's singles are above a rank, and how many but the lowest are below it.
data SinglesRow { above: Lanes = [0; plan_count], below: Lanes = [0; plan_count], rank: Rank = 0 }

// An ordinary set that isn't one of the three highest pairs. `planned` is 1 in the plans with it.
data SetRow { planned: Lanes, copies: Copies, rank: Rank }

// The three highest pairs of each plan, from the lowest up.
data Pairs { first: Lanes, second: Lanes, third: Lanes, count: Lanes, top: Lanes }

const zeros: Lanes = [0; plan_count]
const absent: Lanes = [top_rank; plan_count]

pub type Plans {
  singles_rows: [SinglesRow; cards.max_ranks] = [SinglesRow {}; cards.max_ranks],
  row_count: Int where 0 <= it <= cards.max_ranks = 0,
  single_count: Lanes = zeros,
  lowest_single: Lanes = absent,
  pairs: Pairs = Pairs { first: absent, second: absent, third: absent, count: zeros, top: zeros },
  set_rows: List<SetRow> = [],
  runs: [Lanes; runs_listed] = [zeros; runs_listed],  // As in a Way.
  has_runs: Bool = false,
  unlisted: Lanes = zeros,
  overrides: Lanes = zeros,
}

pub fn Plans.new() -> Plans { Plans {} }

inline fn by_way(value: fn(Int) -> u64) -> Lanes {
  var bytes = zeros, lanes = zeros
  bytes.store_le64(0, value(0) | (value(1) <<% 8) | (value(2) <<% 16) | (value(3) <<% 24))
  for plan in 0..plan_count { lanes[plan] = bytes[plan % ways_kept] }
  lanes
}

// Replaces the plans with those for this hand.
pub inline fn Plans.draw_up(edit self, catalog: Catalog, hand: Cards, splits: Splits) {
  ways = splits.ways
  var overrides = zeros, splitting = splits_without_runs
  @has_runs = splits.bonded != 0
  @unlisted = zeros
  if @has_runs {
    splitting = splits_with_runs
    overrides = by_way(way => ways[way].overrides)
    @unlisted = by_way(way => ways[way].unlisted)
    for row in 0..runs_listed { @runs[row] = by_way(way => ways[way].runs[row]) }
  }

  var singles = zeros, lowest = absent, next_set = [u8(1); plan_count]
  var first = absent, second = absent, third = absent, pair_count = zeros, top_pair = zeros
  var ranks = cards.ranks_with(hand, 1), row_count = 0, set_count = 0
  free = hand - splits.bonded
  @set_rows.clear()
  while ranks != 0 {
    rank = cards.highest(ranks)
    ranks ^= cards.one_rank(rank)
    held = by_way(way => u64(cards.count(free | ways[way].rest, rank)))
    copies = cards.count(hand, rank)
    var here = copy held
    if copies > 1 {
      var whole = zeros
      for plan in 0..plan_count {
        is_override = catalog.is_overriding_set[Int(held[plan] & 15)] != 0
        is_set = catalog.is_ordinary_set[Int(held[plan] & 15)] != 0
        is_whole = is_set & (splitting[plan] & next_set[plan] == 0)
        overrides[plan] +%= u8(is_override)
        next_set[plan] = if is_set { next_set[plan] +% next_set[plan] } else { next_set[plan] }
        here[plan] = if is_whole | is_override { 0 } else { held[plan] }
        whole[plan] = if is_whole { held[plan] } else { 0 }
      }

      for plan in 0..plan_count {
        is_pair = (whole[plan] == 2) & (pair_count[plan] < 3)
        third[plan] = if is_pair { second[plan] } else { third[plan] }
        second[plan] = if is_pair { first[plan] } else { second[plan] }
        first[plan] = if is_pair { u8(rank) } else { first[plan] }
        top_pair[plan] = max(top_pair[plan], if is_pair { u8(rank) } else { 0 })
        pair_count[plan] +%= u8(is_pair)
        whole[plan] = if is_pair { 0 } else { whole[plan] }
      }

      set_count += 1
      if copies > 2 or set_count > 3 { @add_set_rows(whole, copies, rank) }
    }

    edit row = @singles_rows[row_count]
    row.above = singles
    row.rank = rank
    for plan in 0..plan_count {
      singles[plan] +%= here[plan]
      lowest[plan] = if here[plan] > 0 { u8(rank) } else { lowest[plan] }
    }

    row.below = singles
    row_count += 1
  }

  // Until now, `below` has counted the singles that aren't below the rank.
  for edit row in @singles_rows[..row_count] {
    for plan in 0..plan_count {
      row.below[plan] = (singles[plan] -% row.below[plan]).saturating_sub(1)
    }
  }

  @row_count = row_count
  @single_count = singles
  @lowest_single = lowest
  @pairs = Pairs { first, second, third, count: pair_count, top: top_pair }
  @overrides = overrides
}

inline fn Plans.add_set_rows(edit self, whole: Lanes, most: Int, rank: Rank) {
  for copies in 2..=most {
    var planned = zeros
    for plan in 0..plan_count { planned[plan] = u8(whole[plan] == u8(copies)) }
    if any(plan => planned[plan] != 0) { @set_rows.push(SetRow { planned, copies, rank }) }
  }
}

inline fn any(holds: fn(masks.Lane16) -> Bool) -> Bool { masks.bitmask_x16(holds) != 0 }

// The rival's move, in the terms of the count. Each rank is one that changes nothing, unless the
// move is an ordinary play of that sort.
pub data Challenge {
  is_pass: Bool = false,
  is_override: Bool = false,
  single: u8 = 255,
  pair: u8 = 255,
  run: u8 = 255,  // As in a Way.
  set_copies: Int = 0,
  rank: Rank = 0,
}

pub const after_pass = Challenge { is_pass: true }

pub inline fn Challenge.new(kind: Kind, rank: Rank) -> Challenge {
  set_copies = if kind.is_set() and kind.tier == 0 { kind.copies } else { 0 }
  Challenge {
    is_override: kind.tier > 0,
    single: if set_copies == 1 { u8(rank) } else { 255 },
    pair: if set_copies == 2 { u8(rank) } else { 255 },
    run: if kind.slot > 0 { u8(16 * kind.slot + rank) } else { 255 },
    set_copies,
    rank,
  }
}

// Says whether some plan is sure to win, now that the rival has made this move and has cards left.
pub inline fn Plans.win_against(self, rival: Rival, challenge: Challenge) -> Bool {
  (stoppers, beaten, beaten_but_lowest) = @count_singles(rival, challenge)
  (others_beaten, follows) = @count_others(rival, challenge)

  // Any move but a pass costs a stopper or the lead, unless a combination can follow it.
  owed = u8(1 + min(rival.overrides, most_cards))
  loose = Int(rival.loose[top_rank])
  is_override = Int(challenge.is_override)
  plays_to_stop = u8(max(max(rival.fewest_plays - rival.overrides, loose), 1) - is_override)
  loose_to_stop = u8(max(loose - is_override, 0))
  pairs = @pairs
  above_played = if challenge.set_copies == 2 { challenge.pair + 1 } else { 0 }
  any(plan => {
    count = pairs.count[plan]
    (first, second, third) = (pairs.first[plan], pairs.second[plan], pairs.third[plan])

    // How many pairs could be beaten, with and without the lowest.
    lost_but_lowest = min(min(at(rival.pairs, second), at(rival.pairs, third) +% 1), 2)
    lost = min(at(rival.pairs, first), lost_but_lowest +% 1)

    // How many of the rival's pairs would go uncovered: the most by which they outnumber the plan's
    // above some rank. One on the table takes a cover too.
    from_third = at(rival.pairs, third -% u8(count > 2)) +% u8(third < above_played)
    from_second = at(rival.pairs, second -% u8(count > 1)) +% u8(second < above_played)
    over_second = at(rival.pairs, second) +% u8(second < above_played)
    over_first = at(rival.pairs, first) +% u8(first < above_played)
    uncovered = max(
      max(over_first.saturating_sub(count.saturating_sub(1)), from_third),
      from_second.saturating_sub(count.saturating_sub(2)),
    )
    uncovered_but_lowest = max(over_second.saturating_sub(count.saturating_sub(2)), from_third)

    // What's kept for last is another combination, the lowest single or the lowest pair.
    pair_follows = pairs.top[plan] > challenge.pair
    extra = @overrides[plan] +% follows[plan]
    all_stoppers = stoppers[plan] +% extra +% u8(pair_follows)
    but_single =
      min(stoppers[plan], @single_count[plan].saturating_sub(1)) +% extra +% u8(pair_follows)
    but_pair = stoppers[plan] +% extra +% u8(pair_follows & (count > 1))
    threats = owed +% others_beaten[plan]
    other_last = owed +% others_beaten[plan].saturating_sub(1) +% beaten[plan]
    single_last = threats +% beaten_but_lowest[plan]
    pair_last = threats +% beaten[plan]
    (min(all_stoppers, plays_to_stop) >= other_last +% lost)
      | (min(but_single, plays_to_stop) >= single_last +% lost)
      | (min(but_pair, plays_to_stop) >= pair_last +% lost_but_lowest)
      | (min(all_stoppers, loose_to_stop) >= other_last +% uncovered)
      | (min(but_single, loose_to_stop) >= single_last +% uncovered)
      | (min(but_pair, loose_to_stop) >= pair_last +% uncovered_but_lowest)
  })
}

inline fn at(tally: Tally, rank: u8) -> u8 { tally[Int(rank & 15)] }

// Returns each plan's stoppers, and how many of its singles could be beaten, with and without the
// lowest. Each is the least of some sums, as in matching.stet.
inline fn Plans.count_singles(self, rival: Rival, challenge: Challenge) -> (Lanes, Lanes, Lanes) {
  // The rival may go out with their lowest loose card, but a single on the table can be stopped.
  var targets = rival.loose
  for rank in 0..cards.max_ranks {
    targets[rank] = targets[rank].saturating_sub(1) +% u8(u8(rank) > challenge.single)
  }

  var stoppers = @single_count, but_lowest = zeros, beaten = zeros
  for plan in 0..plan_count { but_lowest[plan] = @single_count[plan].saturating_sub(1) }
  for row in @singles_rows[..@row_count] {
    (lower, higher) = (targets[row.rank], rival.singles[row.rank])
    for plan in 0..plan_count {
      stoppers[plan] = min(stoppers[plan], row.above[plan] +% lower)
      but_lowest[plan] = min(but_lowest[plan], row.below[plan] +% higher)
    }
  }

  for plan in 0..plan_count {
    beaten[plan] = min(at(rival.singles, @lowest_single[plan]), but_lowest[plan] +% 1)
  }

  (stoppers, beaten, but_lowest)
}

// Returns how many of each plan's runs and other sets could be beaten. The second lanes have 1 if
// the planner has the lead, or can take it with one of the rest.
inline fn Plans.count_others(self, rival: Rival, challenge: Challenge) -> (Lanes, Lanes) {
  var beaten = @unlisted, follows = [u8(challenge.is_pass); plan_count]
  if @has_runs {
    for row in 0..runs_listed {
      for plan in 0..plan_count {
        run = @runs[row][plan]
        is_beatable = at(rival.top_runs, run >> 4) > run & 15
        beaten[plan] +%= u8(is_beatable)
        follows[plan] |= u8((not is_beatable) & (run > challenge.run) & (run <= challenge.run | 15))
      }
    }
  }

  for row in @set_rows {
    is_beatable = cards.ranks_with(rival.hand, row.copies) & cards.ranks_above(row.rank) != 0
    can_follow =
      (not is_beatable) & (row.copies == challenge.set_copies) & (row.rank > challenge.rank)
    for plan in 0..plan_count {
      beaten[plan] +%= row.planned[plan] & u8(is_beatable)
      follows[plan] |= row.planned[plan] & u8(can_follow)
    }
  }

  (beaten, follows)
}
