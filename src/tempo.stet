// Weighs splitting a hand's combinations against keeping the lead, to find wins without a search.
//
// A player divides their hand into plays, and keeps one of them for last. Then two things count:
// - Threats: the most times that the opponent could beat the others or take the lead.
// - Stoppers: how many of the opponent's loose cards the player's singles can each beat. A loose
//   card fits no combination, so it has to be played alone. The lowest is left out, since the
//   opponent may go out with it.
//
// With the opponent to move, a player who has as many stoppers as threats wins. Whenever the
// opponent plays, a threat is spent. The player answers with the lowest single that beats the play,
// which spends at most one stopper, or else passes, which gives that threat back. On lead, the
// player plays anything that isn't a stopper, and when only stoppers are left, there's a loose card
// waiting for each of them. So while the opponent can still play, they have two loose cards or
// more, and can't go out.
//
// Splitting a high set makes stoppers, and breaking up a low one makes threats, so several
// divisions are tried. Threats may be overcounted and stoppers undercounted, but never the reverse.
import ./cards { Cards, Copies, Ranks, Tally, above_each_rank, below_each_rank }
import ./matching { most_pairs }
import ./outline { Bonds }
import ./rules { Play, Rules }

// The rules, sorted for this module's questions.
pub type Tempo {
  rules: Rules,
  bonds: Bonds,
  ordinary_sets: List<Copies> = [],  // The sizes above 1 that don't override.
  all_sets: List<Copies> = [],       // The sizes of every set but the ordinary single.
  runs: List<Size> = [],             // These two are indexes of shapes.
  overrides: List<Size> = [],
}

pub fn Tempo.new(rules: Rules) -> Tempo {
  var tempo = Tempo { rules, bonds: Bonds.new(rules) }
  for index, shape in rules.shapes {
    if shape.tier > 0 { tempo.overrides.push(index) }
    match shape.form {
      :run(1, 1) if shape.tier == 0 => {}
      :run(copies, 1) => {
        tempo.all_sets.push(copies)
        if shape.tier == 0 { tempo.ordinary_sets.push(copies) }
      }
      :run(_, _) => tempo.runs.push(index)
      :named(_, _) => {}
    }
  }

  tempo
}

// What's worked out once about a hand, before the plays against it are weighed.
pub type Opponent {
  hand: Cards,
  singles: Tally,  // All of its cards, above each rank.
  targets: Tally,  // Its loose cards but the lowest, below each rank.
  override_count: Int,
}

pub inline fn Tempo.opponent(self, hand: Cards) -> Opponent {
  links = @bonds.links(hand)
  var bound = links | (links << 4) | @bonds.named_ranks(hand), override_count = 0
  for copies in @all_sets { bound |= cards.ranks_with(hand, copies) }
  for index in @overrides {
    shape = @rules.shapes[index]
    starts = @rules.starts(shape, hand)
    if starts == 0 { continue }
    override_count += cards.total(cards.only(hand, starts)) / cards.count(shape.pattern, 0)
  }

  Opponent {
    hand,
    singles: above_each_rank(hand),
    targets: below_each_rank(without_lowest(cards.only(hand, cards.all_ranks & ~bound))),
    override_count,
  }
}

// Returns the stoppers less the threats, for a player who has just made this play, or passed, and
// has this hand left. At 0 or above that player is sure to win. Below 0, it's only a guess at how
// close they are.
pub simd fn Tempo.margin(self, hand: Cards, played: Play?, opponent: Opponent) -> Int {
  var threats = opponent.override_count, single_on_table: Cards = 0
  match played {
    none => threats += 1
    some(play) if @rules.shapes[play.shape].form == :run(1, 1) => {
      single_on_table = cards.one_card(play.rank)
    }
    some(play) => threats += Int(@is_beatable(play, opponent))
  }

  without_runs = @margin_in_sets(hand, 0, single_on_table, opponent)
  if without_runs >= threats or @bonds.links(hand) == 0 { return without_runs - threats }

  var rest = hand, beatable_runs = 0
  while @tidiest_run(rest) is some(run) {
    rest = cards.without(rest, @rules.cards_of(run))
    beatable_runs += Int(@is_beatable(run, opponent))
  }

  if rest == hand { return without_runs - threats }
  max(without_runs, @margin_in_sets(rest, beatable_runs, single_on_table, opponent)) - threats
}

// Overriding plays are counted apart, so this only asks about the play's own shape.
inline fn Tempo.is_beatable(self, play: Play, opponent: Opponent) -> Bool {
  @rules.starts(@rules.shapes[play.shape], opponent.hand) & cards.ranks_above(play.rank) != 0
}

// Returns the run that leaves the least clutter, if any is worth a turn.
inline fn Tempo.tidiest_run(self, hand: Cards) -> Play? {
  var best: Play? = none, least = cards.clutter(hand) - 2
  var missing: Cards = u64.max_value()
  for index in @runs {
    // If the hand lacks a run, it lacks the longer ones that follow it in the rules.
    shape = @rules.shapes[index]
    if shape.pattern & missing == missing { continue }
    starts = @rules.starts(shape, hand)
    if starts == 0 { missing = shape.pattern }
    cards.each_rank(starts, rank => {
      left = cards.clutter(hand - (shape.pattern << (4 * rank)))
      if left < least { (best, least) = (Play { shape: index, rank }, left) }
    })
  }

  best
}

// Divides the hand into sets and singles, and then splits the sets one at a time from the top.
inline fn Tempo.margin_in_sets(
  self,
  hand: Cards,
  beatable_runs: Int,
  single_on_table: Cards,
  opponent: Opponent,
) -> Int {
  var whole: Ranks = 0, best = Int.min_value()
  for copies in @all_sets {
    if copies > 1 { whole |= ranks_with_exactly(hand, copies) }
  }

  loop {
    sets = cards.only(hand, whole)
    singles = hand - sets
    var threats = beatable_runs, saves_a_threat = beatable_runs > 0
    for copies in @ordinary_sets {
      own = ranks_with_exactly(sets, copies) >> 3
      if own == 0 { continue }
      rivals = above_each_rank(set_counts(opponent.hand, copies))
      beaten = most_pairs(rivals, below_each_rank(own))
      threats += beaten
      if beaten > 0 and not saves_a_threat {
        saves_a_threat = most_pairs(rivals, below_each_rank(without_lowest(own))) < beaten
      }
    }

    // What's kept for last is either a combination that could be beaten, or the lowest single.
    combination_last = opponent.margin_in_singles(singles, single_on_table) + Int(saves_a_threat)
    single_last = opponent.margin_in_singles(without_lowest(singles), single_on_table)
    best = max(best, max(combination_last, single_last) - threats)
    if whole == 0 { return best }
    whole ^= cards.one_rank(cards.highest(whole))
  }
}

inline fn Opponent.margin_in_singles(self, singles: Cards, single_on_table: Cards) -> Int {
  stoppers = most_pairs(above_each_rank(singles), @targets)
  stoppers - most_pairs(@singles, below_each_rank(singles + single_on_table))
}

inline fn ranks_with_exactly(hand: Cards, copies: Copies) -> Ranks {
  cards.all_ranks & ~cards.ranks_with(hand ^ (0x1111_1111_1111_1111 * u64(copies)), 1)
}

// Returns how many separate sets of that size the hand could make at each rank.
inline fn set_counts(hand: Cards, copies: Copies) -> Cards {
  var counts: Cards = 0, needed: Int = copies
  while needed <= cards.max_copies {
    counts += cards.ranks_with(hand, needed) >> 3
    needed += copies
  }

  counts
}

inline fn without_lowest(hand: Cards) -> Cards {
  if hand == 0 { 0 } else { hand - cards.one_card(cards.lowest(hand)) }
}
