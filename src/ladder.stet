// The ranks that are still in play, numbered afresh from 0, for an ending's own `ranks:` line.
import ./cards { Cards, Rank, Ranks }
import ./game { Position }
import ./rules { Rules }

// Each place on the ladder has one of the puzzle's ranks, from low to high.
pub data Ladder {
  ranks: List<Rank>,
  joins: Ranks,  // The places from which a run may go on to the next.
}

pub fn Ladder.new(rules: Rules, position: Position) -> Ladder {
  ranks = ranks_in_play(rules, position)
  (mover, waiter) = (renumbered(position.mover, ranks), renumbered(position.waiter, ranks))
  var joins = old_joins(rules.joins, ranks)

  // Closing a gap could make a run out of cards that weren't neighbors. Such a gap becomes a break.
  for place in 1..ranks.size {
    closed = joins | cards.one_rank(place - 1)
    if is_unbroken(rules.joins, ranks[place - 1], ranks[place])
        and has_same_plays(rules, mover, joins, closed)
        and has_same_plays(rules, waiter, joins, closed) {
      joins = closed
    }
  }

  Ladder { ranks, joins }
}

fn ranks_in_play(rules: Rules, position: Position) -> List<Rank> {
  laid = if position.on_table is some(play) { rules.cards_of(play) } else { 0 }
  var ranks = List<Rank>()
  for rank in 0..cards.max_ranks {
    if cards.count(position.mover | position.waiter | laid, rank) > 0 { ranks.push(rank) }
  }

  ranks
}

// Moves each rank's cards down to its place.
fn renumbered(hand: Cards, ranks: [Rank]) -> Cards {
  var moved: Cards = 0
  for place, rank in ranks { moved |= u64(cards.count(hand, rank)) << (4 * place) }
  moved
}

// Returns the places from which a run could already go on to the next, with no gap to cross.
fn old_joins(joins: Ranks, ranks: [Rank]) -> Ranks {
  var kept: Ranks = 0
  for place in 1..ranks.size {
    lower = ranks[place - 1]
    if ranks[place] == lower + 1 and cards.has(joins, lower) { kept |= cards.one_rank(place - 1) }
  }

  kept
}

// Says whether there's no break between two ranks.
fn is_unbroken(joins: Ranks, lower: Rank, higher: Rank) -> Bool {
  for rank in lower..higher {
    if not cards.has(joins, rank) { return false }
  }

  true
}

// Named cards don't depend on the joins, so only the runs are compared.
fn has_same_plays(rules: Rules, hand: Cards, joins: Ranks, other_joins: Ranks) -> Bool {
  rules.shapes.all(shape => {
    :run(copies, length) = shape.form else return true
    cards.run_starts(hand, joins, copies, length)
      == cards.run_starts(hand, other_joins, copies, length)
  })
}

// Returns the words of the `ranks:` line.
pub fn Ladder.text(self, rules: Rules) -> Text {
  var words = List<Str>()
  for place, rank in @ranks {
    if place > 0 and not cards.has(@joins, place - 1) { words.push("|") }
    words.push(rules.rank_names[rank])
  }

  words.join(" ")
}
