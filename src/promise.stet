// Guesses which moves will be quickest to prove winning. The guesses never change who wins.
//
// A move's promise is a weighted sum. The weights were tuned to search the fewest positions, on
// random deals of 12 to 20 cards a hand.
import ./batch { Batch }
import ./cards { Cards, Rank, Tally, each_digit }
import ./catalog { Catalog, Kind }
import ./game { MoveId }
import ./hashes
import ./lanes { Row, at, row }
import ./splits { Summary, Total }

// The first sixteen are lanes of `features`, and are about the hand that the move leaves. "A over
// B" is how many of A can each beat a different one of B. Singles and pairs are those that are left
// when runs are taken out most tidily, and the lowest single isn't counted as beaten.
//
// A row's place is its lane, so the order of those sixteen matters. The comparisons of the two
// hands have to be at the even places, which is where `lanes.least_of_each` leaves them. Each of
// the splits' totals has to be at its place in `splits.Total`, since they're taken as one row.
table Factor                 | leading: i16 | following: i16 {
  singles_over_singles       | 572          | 468
  tidiest_plays              | -247         | -219
  cards_over_singles         | 222          | 886
  least_clutter              | -427         | -253
  rival_cards_over_singles   | 109          | -339
  most_overrides             | 78           | 506
  rival_singles_over_singles | -387         | -53
  fewest_plays               | 4            | -12
  rival_cards_over_cards     | -111         | -93
  links                      | -167         | 93
  pairs_over_pairs           | 51           | 117
  free_ranks                 | -1088        | -512
  rival_pairs_over_pairs     | -105         | -247
  free_sets                  | -46          | 96
  cards_over_rival_top       | 169          | 213
  overriding_sets            | 24           | 140
  pass                       | 0            | -1556
  single                     | 159          | 543
  pair                       | 332          | -70
  override                   | -709         | -1851
  cards_played               | 59           | 87
  rank                       | 45           | -5
  lower_ranks                | -333         | -69
  copies_held                | 33           | -109
  higher_singles             | -186         | -124
  has_reply                  | 481          | 173
  wins                       | 28           | 20
  losses                     | -15          | -9
}

expect Total.all.all(total => Factor.all[total.place].name == total.name)

const factor_count = 32
type Weights = [i16; factor_count]

// How often a hand has won and lost in this search, just after its player moved.
data Record { wins: u16 = 0, losses: u16 = 0 }

const record_count = 1 << 14

// What a move is worth by itself, when following and when leading.
data MoveValue { worth: [i16; 2], rank: Rank, is_play: Bool, is_single: Bool }

pub type Judge { weights: [Weights; 2], moves: List<MoveValue>, records: List<Record> }

pub fn Judge.new(catalog: Catalog) -> Judge {
  var weights = [[i16(0); factor_count]; 2]
  for factor in Factor.all {
    (weights[0][Int(factor)], weights[1][Int(factor)]) = (factor.following, factor.leading)
  }

  worth = [weights[0][Int(Factor.pass)], 0]
  var moves: List<MoveValue> = [MoveValue { worth, rank: 0, is_play: false, is_single: false }]
  for kind in catalog.kinds {
    for rank in 0..cards.max_ranks {
      moves.push(MoveValue {
        worth: [worth_of(weights[0], kind, rank), worth_of(weights[1], kind, rank)],
        rank,
        is_play: true,
        is_single: kind.size == 1,
      })
    }
  }

  Judge { weights, moves, records: List.filled(record_count, Record {}) }
}

inline fn weigh(weights: Weights, factor: Factor, amount: Int) -> Int {
  Int(weights[Int(factor)]) * amount
}

fn worth_of(weights: Weights, kind: Kind, rank: Rank) -> i16 {
  // An override with few cards of each rank is too common to hoard.
  is_worth_saving = kind.tier > 0 and (kind.size > kind.length + 2 or kind.named != 0)
  i16(
    weigh(weights, :single, Int(kind.size == 1))
      + weigh(weights, :pair, Int(kind.pattern == 2))
      + weigh(weights, :override, Int(is_worth_saving))
      + weigh(weights, :cards_played, kind.size)
      + weigh(weights, :rank, rank)
  )
}

// The waiter's cards, singles and pairs, and the mover's ranks, side by side.
pub type Matchup { above: Row, below: Row, top: u8, held: Cards }

const cards_part = 0
const singles_part = 16
const pairs_part = 32
const ranks_part = 48

pub inline fn Matchup.new(mover: Cards, waiter: Cards, bonded: Summary) -> Matchup {
  (counts, own) = (each_digit(waiter), each_digit(mover))
  parts = row(lane => {
    rank = lane % lanes.width
    outside_runs = counts[rank] -% (bonded.counts[rank] & 15) +% (bonded.counts[rank] >> 4)
    is_counted = outside_runs == u8(lane / lanes.width)
    if lane < singles_part {
      counts[rank]
    } else if lane < ranks_part {
      u8(is_counted)
    } else {
      min(own[rank], 1)
    }
  })

  Matchup {
    above: lanes.total_above(parts),
    below: lanes.total_below(parts),
    top: u8(cards.highest(waiter)),
    held: mover,
  }
}

// Returns the first sixteen factors for each move of the batch.
pub inline fn Matchup.features(self, left: Batch) -> Row {
  singles = row(lane => u8(left.outside_runs[lane] == 1))
  pairs = row(lane => u8(left.outside_runs[lane] == 2))
  (singles_above, pairs_above) = (lanes.total_above(singles), lanes.total_above(pairs))
  singles_below = but_lowest(below(singles, singles_above))
  rival_singles = but_lowest(part(@below, singles_part))
  rival_cards = part(@above, cards_part)

  // Each comparison is the least of some sums, as in matching.stet.
  var sums = [row(_ => 0); 8]
  sums[comparison(:singles_over_singles)] = plus(singles_above, rival_singles)
  sums[comparison(:cards_over_singles)] = plus(left.above, rival_singles)
  sums[comparison(:rival_cards_over_singles)] = plus(singles_below, rival_cards)
  sums[comparison(:rival_singles_over_singles)] = plus(singles_below, part(@above, singles_part))
  sums[comparison(:rival_cards_over_cards)] = plus(below(left.counts, left.above), rival_cards)
  sums[comparison(:pairs_over_pairs)] = plus(pairs_above, part(@below, pairs_part))
  sums[comparison(:rival_pairs_over_pairs)] =
    plus(below(pairs, pairs_above), part(@above, pairs_part))
  sums[comparison(:cards_over_rival_top)] = row(lane => at(left.above, lane, @top))
  least = lanes.least_of_each(sums)

  free_sets = lanes.total(row(lane => u8(left.free[lane] > 1)))
  row(lane => {
    place = lane % lanes.width
    if place % 2 == 0 {
      least[lane]
    } else if place == Int(Factor.free_ranks) {
      left.free_ranks[lane]
    } else if place == Int(Factor.free_sets) {
      free_sets[lane]
    } else if place == Int(Factor.overriding_sets) {
      left.overriding_sets[lane]
    } else {
      left.totals[lane]
    }
  })
}

inline fn comparison(factor: Factor) -> Int {
  require Int(factor) % 2 == 0

  Int(factor) / 2
}

inline fn part(parts: Row, start: Int) -> Row { row(lane => parts[start + lane % lanes.width]) }
inline fn plus(own: Row, other: Row) -> Row { row(lane => own[lane] +% other[lane]) }
inline fn but_lowest(below: Row) -> Row { row(lane => below[lane].saturating_sub(1)) }

inline fn below(counts: Row, above: Row) -> Row {
  from = plus(counts, above)
  row(lane => at(from, lane, 0) -% from[lane])
}

pub inline fn Judge.promise(
  self,
  is_leading: Bool,
  matchup: Matchup,
  move: MoveId,
  left: Cards,
  features: Tally,
  has_reply: Bool,
) -> Int {
  side = Int(is_leading)
  weights = @weights[side]
  var of_hand: i32 = 0
  for place in 0..lanes.width { of_hand +%= i32(weights[place]) *% i32(features[place]) }

  value = @moves[move]
  record = @records[record_place(left)]
  of_rank = weigh(weights, :lower_ranks, matchup.below[ranks_part + value.rank])
    + weigh(weights, :copies_held, cards.count(matchup.held, value.rank))
    + weigh(weights, :higher_singles, matchup.above[singles_part + value.rank]) * Int(
      value.is_single
    )
  Int(of_hand)
    + Int(value.worth[side])
    + of_rank * Int(value.is_play)
    + weigh(weights, :has_reply, Int(has_reply))
    + weigh(weights, :wins, record.wins.bit_width())
    + weigh(weights, :losses, record.losses.bit_width())
}

// Notes who won after a move left this hand.
pub inline fn Judge.learn(edit self, left: Cards, has_won: Bool) {
  edit record = @records[record_place(left)]
  record.wins = record.wins.saturating_add(u16(has_won))
  record.losses = record.losses.saturating_add(u16(not has_won))
}

inline fn record_place(hand: Cards) -> Int { hashes.place_of_hand(hand, record_count) }
