// The ranks that are still in play, numbered afresh from 0, for an ending's own `ranks:` line.
part proofs/ranking

import ./cards { Cards, Copies, Rank, Ranks, RunLength }
import ./game { Position }
import ./rules { Rules }

// Each place in the ranking has one of the puzzle's ranks, from low to high.
pub data Ranking {
  ranks: List<Rank>,
  joins: Ranks,  // The places from which a run may go on to the next.
}

spec fn is_in_play(rules: Rules, position: Position, rank: Rank) -> Bool {
  cards.count(position.mover, rank) > 0
    or cards.count(position.waiter, rank) > 0
    or (position.on_table is some(play) and cards.count(rules.laid(play), rank) > 0)
}

spec fn is_rising(ranks: [Rank]) -> Bool {
  ranks.size <= 16 and every higher in 0..ranks.size {
    every lower in 0..higher { ranks[lower] < ranks[higher] }
  }
}

// What a run is, to someone who only sees the ranking.
spec fn Ranking.has_run(self, hand: Cards, copies: Int, length: Int, start: Int) -> Bool {
  0 <= start and start + length <= @ranks.size <= 16 and every place in start..start + length {
    cards.count(hand, @ranks[place]) >= copies
      and (place == start + length - 1 or cards.has(@joins, place))
  }
}

// Says whether the hand has just the sets and runs in the ranking that it has under the rules.
spec fn Ranking.keeps_runs(self, rules: Rules, hand: Cards) -> Bool {
  every shape in rules.shapes {
    if shape.form is :run(copies, length) {
      every place, rank in @ranks {
        @has_run(hand, copies, length, place)
          == cards.is_run(hand, rules.joins, copies, length, rank)
      }
    }
  }
}

// Says whether each of the rules' breaks is still there, if it has a rank on each side.
spec fn Ranking.keeps_breaks(self, rules: Rules) -> Bool {
  @ranks.size <= 16 and every place in 1..@ranks.size {
    if cards.has(@joins, place - 1) {
      every rank in @ranks[place - 1]..@ranks[place] { cards.has(rules.joins, rank) }
    }
  }
}

pub fn Ranking.new(rules: Rules, position: Position) -> Ranking {
  claim is_rising(result.ranks)
  claim every rank in 0..16 { result.ranks.has(rank) == is_in_play(rules, position, rank) }
  claim result.keeps_breaks(rules)

  // No run is created or destroyed.
  claim result.keeps_runs(rules, position.mover) and result.keeps_runs(rules, position.waiter)

  ranks = ranks_in_play(rules, position)
  (mover, waiter) = (renumbered(position.mover, ranks), renumbered(position.waiter, ranks))
  var joins = old_joins(rules.joins, ranks)
  proof old_joins_keep_runs(Ranking { ranks, joins }, rules, position.mover)

  // The same argument holds for the other hand.
  proof old_joins_keep_runs(Ranking { ranks, joins }, rules, position.waiter)

  // Closing a gap could make a run out of cards that weren't neighbors. Such a gap becomes a break.
  for place in 1..ranks.size {
    // Each gap starts as a break, which keeps the runs, and is only closed if they're still kept.
    invariant Ranking { ranks, joins }.keeps_runs(rules, position.mover)
      and Ranking { ranks, joins }.keeps_runs(rules, position.waiter)
    invariant Ranking { ranks, joins }.keeps_breaks(rules)

    closed = joins | cards.one_rank(place - 1)
    if is_unbroken(rules.joins, ranks[place - 1], ranks[place])
        and has_same_plays(rules, mover, joins, closed)
        and has_same_plays(rules, waiter, joins, closed) {
      proof closing_keeps_runs(ranks, joins, closed, rules, position.mover, mover)
      proof closing_keeps_runs(ranks, joins, closed, rules, position.waiter, waiter)
      proof adds_one_rank(joins, place - 1)
      joins = closed
    }
  }

  Ranking { ranks, joins }
}

fn ranks_in_play(rules: Rules, position: Position) -> List<Rank> {
  claim is_rising(result)
  claim every rank in 0..16 { result.has(rank) == is_in_play(rules, position, rank) }

  laid = if position.on_table is some(play) { rules.cards_of(play) } else { 0 }
  var ranks = List<Rank>()
  for rank in 0..cards.max_ranks {
    invariant every kept in ranks { kept < rank }

    held = cards.count(position.mover, rank) + cards.count(position.waiter, rank)
    if held > 0 or cards.count(laid, rank) > 0 { ranks.push(rank) }
  }

  ranks
}

// Moves each rank's cards down to its place.
fn renumbered(hand: Cards, ranks: [Rank]) -> Cards {
  require ranks.size <= cards.max_ranks
  claim is_renumbered(result, hand, ranks)

  var moved: Cards = 0
  for place, rank in ranks {
    invariant every other in 0..16 {
      cards.count(moved, other) == if other < place { cards.count(hand, ranks[other]) } else { 0 }
    }

    proof sets_one_count(moved, place, cards.count(hand, rank))
    moved |= u64(cards.count(hand, rank)) << (4 * place)
  }

  moved
}

// Returns the places from which a run could already go on to the next, with no gap to cross.
fn old_joins(joins: Ranks, ranks: [Rank]) -> Ranks {
  require ranks.size <= cards.max_ranks
  claim are_old_joins(result, joins, ranks)

  var kept: Ranks = 0
  for place in 1..ranks.size {
    proof adds_one_rank(kept, place - 1)
    lower = ranks[place - 1]
    if ranks[place] == lower + 1 and cards.has(joins, lower) { kept |= cards.one_rank(place - 1) }
  }

  kept
}

// Says whether there's no break between two ranks.
fn is_unbroken(joins: Ranks, lower: Rank, higher: Rank) -> Bool {
  claim result == every rank in lower..higher { cards.has(joins, rank) }

  for rank in lower..higher {
    if not cards.has(joins, rank) { return false }
  }

  true
}

// Named cards don't depend on the joins, so only the runs are compared.
fn has_same_plays(rules: Rules, hand: Cards, joins: Ranks, other_joins: Ranks) -> Bool {
  claim if result { are_same_runs(rules, hand, joins, other_joins) }

  rules.shapes.all(shape => {
    :run(copies, length) = shape.form else return true
    cards.run_starts(hand, joins, copies, length)
      == cards.run_starts(hand, other_joins, copies, length)
  })
}

// Returns the words of the `ranks:` line.
pub fn Ranking.text(self, rules: Rules) -> Text {
  var words = List<Str>()
  for place, rank in @ranks {
    if place > 0 and not cards.has(@joins, place - 1) { words.push("|") }
    words.push(rules.rank_names[rank])
  }

  words.join(" ")
}
