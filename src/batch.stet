// The hands that four moves leave, with what the search needs to know about each.
import ./cards { Cards, Tally, above_each_rank, each_digit }
import ./catalog { Catalog, Kind }
import ./game { MoveId }
import ./lanes { Row, batch_size, row }
import ./outline { Marks, are_links }
import ./rules { Rules }
import ./splits { Splitter }

// The bytes that describe a move. Those that name a rank have 255 if they don't apply.
pub type Fact =
  | is_pass
  | is_override
  | single  // The rank of an ordinary single.
  | pair
  | above_pair    // One more than that, or 0.
  | set_copies    // Of an ordinary set, or 0.
  | run           // As in a Way.
  | beaten_above  // The rank that a play of the same kind has to exceed.
  | copies
  | slot
  | is_run

pub data MoveDetails {
  played: Cards = 0,
  counts: Tally = [0; cards.max_ranks],
  above: Tally = [0; cards.max_ranks],
  facts: Tally,
  tricks: [u32; 2] = [0; 2],  // See `trick_code`.
}

// The cards that a move takes from its player. A pass costs none.
pub spec fn cost_of(rules: Rules, move: MoveId) -> Cards {
  if game.play_of(move) is some(play) { rules.laid(play) } else { 0 }
}

pub spec fn have_costs(details: [MoveDetails], rules: Rules) -> Bool {
  every move, each in details { each.played == cost_of(rules, move) }
}

// Returns the details of each move, by its number.
pub fn all_moves(catalog: Catalog) -> List<MoveDetails> {
  claim have_costs(result, catalog.rules)

  var moves: List<MoveDetails> = [MoveDetails { facts: facts(fact => fact_of_pass(fact)) }]
  for shape, kind in catalog.kinds {
    invariant moves.size == 1 + 16 * shape and have_costs(moves, catalog.rules)

    for rank in 0..cards.max_ranks {
      invariant moves.size == 1 + 16 * shape + rank and have_costs(moves, catalog.rules)

      played = kind.cards_at(rank)
      moves.push(MoveDetails {
        played,
        counts: each_digit(played),
        above: above_each_rank(played),
        facts: facts(fact => fact_of_play(fact, kind, u8(rank))),
        tricks: [trick_code(kind, has_reply: false), trick_code(kind, has_reply: true)],
      })
    }
  }

  moves
}

// Tells apart the plays that the next player can face. If they have no higher one of its kind, only
// its tier matters. After a pass, the code is 0.
fn trick_code(kind: Kind, has_reply: Bool) -> u32 {
  u32(if has_reply { 1 + 2 * kind.shape } else { 2 + 2 * kind.tier })
}

inline fn facts(value: fn(Fact) -> u8) -> Tally {
  var bytes = [u8(0); lanes.width]
  for fact in Fact.all { bytes[Int(fact)] = value(fact) }
  bytes
}

table fact_of_pass(fact: Fact) -> u8 {
  :is_pass                                  => 1
  :single or :pair or :run or :beaten_above => 255
  :is_override or :above_pair or :set_copies or :copies or :slot or :is_run => 0
}

fn fact_of_play(fact: Fact, kind: Kind, rank: u8) -> u8 {
  set_copies = if kind.is_set() and kind.tier == 0 { u8(kind.copies) } else { 0 }
  match fact {
    :is_pass => 0
    :is_override => u8(kind.tier > 0)
    :single => if set_copies == 1 { rank } else { 255 }
    :pair => if set_copies == 2 { rank } else { 255 }
    :above_pair => if set_copies == 2 { rank + 1 } else { 0 }
    :set_copies => set_copies
    :run => if kind.slot > 0 { u8(16 * kind.slot) + rank } else { 255 }
    :beaten_above => if kind.named == 0 { rank } else { 255 }
    :copies => u8(kind.copies)
    :slot => u8(kind.slot)
    :is_run => u8(kind.length > 1)
  }
}

// Each row has a byte for each rank of each hand, unless it says otherwise.
pub data Batch {
  marks: Marks,
  facts: Row,  // See `fact`.
  counts: Row,
  above: Row,           // How many cards are higher.
  free: Row,            // The counts of the ranks that aren't bonded.
  outside_runs: Row,    // The counts that the tidiest way to take out runs leaves.
  fewest_singles: Row,  // These three are as in a Summary of the bonded cards.
  top_runs: Row,
  totals: Row,
  free_ranks: Row,  // These two have the hand's total in every lane.
  overriding_sets: Row,
}

pub inline fn Batch.fact(self, fact: Fact) -> Row {
  row(lane => lanes.at(@facts, lane, u8(Int(fact))))
}

pub inline fn Batch.new(
  edit splitter: Splitter,
  hand: Cards,
  details: [MoveDetails],
  moves: [MoveId],
) -> Batch {
  require moves.size == batch_size
  claim splitter.bonds.rules == old splitter.bonds.rules
  claim every index in 0..4 {
    moves[index] < details.size
      and result.marks.hands[index] == hand - details[moves[index]].played
      and are_links(result.marks.links[index], splitter.bonds.rules, result.marks.hands[index])
  }

  (a, b, c, d) = (details[moves[0]], details[moves[1]], details[moves[2]], details[moves[3]])
  played = [a.played, b.played, c.played, d.played]
  marks = splitter.bonds.mark_each(lanes.words(move => cards.without(hand, played[move])))
  bonded = lanes.words(move => marks.get(move).bonded())
  first = splitter.summary(bonded[0])
  second = splitter.summary(bonded[1])
  third = splitter.summary(bonded[2])
  fourth = splitter.summary(bonded[3])

  (held, held_above) = (each_digit(hand), above_each_rank(hand))
  gone = lanes.join(a.counts, b.counts, c.counts, d.counts)
  gone_above = lanes.join(a.above, b.above, c.above, d.above)
  counts = row(lane => held[lane % 16] -% gone[lane])
  both = lanes.join(first.counts, second.counts, third.counts, fourth.counts)
  free = row(lane => counts[lane] -% (both[lane] & 15))
  Batch {
    marks,
    facts: lanes.join(a.facts, b.facts, c.facts, d.facts),
    counts,
    above: row(lane => held_above[lane % 16] -% gone_above[lane]),
    free,
    outside_runs: row(lane => free[lane] +% (both[lane] >> 4)),
    fewest_singles: lanes.join(
      first.fewest_singles, second.fewest_singles, third.fewest_singles, fourth.fewest_singles,
    ),
    top_runs: lanes.join(first.top_runs, second.top_runs, third.top_runs, fourth.top_runs),
    totals: lanes.join(first.totals, second.totals, third.totals, fourth.totals),
    free_ranks: lanes.total(row(lane => min(free[lane], 1))),
    overriding_sets: lanes.total(
      row(lane => splitter.catalog.overriding_sets[Int(counts[lane] & 15)])
    ),
  }
}

// Four copies of the hand that a move has already left.
pub inline fn Batch.after(edit splitter: Splitter, left: Cards, move: MoveDetails) -> Batch {
  Batch.new(edit splitter, left, [MoveDetails { facts: move.facts }], [0; batch_size])
}
