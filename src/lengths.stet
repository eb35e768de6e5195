// Finds how many turns a win takes, if the winner makes it as short as possible and the loser as
// long. It asks whether one turn is enough, then two, and so on.
//
// The shortcuts of search.stet only keep who wins, and not how soon, so none of them is used here.
import ./bounds { Bounds }
import ./cards
import ./catalog { Catalog }
import ./game { Move, Position }
import ./rules { Rules }
import ./shedding { Shedder, needs, waiters_shed }
import ./turns { is_sound, loses_in, loses_within, moves_stay_sound, next, wins_in, wins_within }

// A winning move, and the length of the win, which counts that move.
pub data Win { move: Move, turns: Int }

// Says whether the move is legal and wins in just that many turns, and no move wins in fewer.
pub spec fn Win.is_quickest(self, rules: Rules, position: Position) -> Bool {
  @is_exact(rules, position) and wins_in(rules, position, @turns)
}

pub spec fn Win.is_exact(self, rules: Rules, position: Position) -> Bool {
  not position.is_over()
    and position.allows(rules, @move)
    and loses_in(rules, next(rules, position, @move), @turns - 1)
}

// A move with the fewest plays that its player would still need. The lowest `order` goes first.
data Attempt { move: Move, plays_left: Int, order: Int }

pub type Lengths {
  pub readonly rules: Rules,
  catalog: Catalog,
  shedder: Shedder,
  bounds: Bounds,
  moves: List<Move> = [],
}
  claim @catalog.rules == @rules and @shedder.rules == @rules and @bounds.rules == @rules

pub fn Lengths.new(rules: Rules, max_slots: Size) -> Lengths {
  claim result.rules == rules

  Lengths {
    rules,
    catalog: Catalog.new(rules),
    shedder: Shedder.new(rules),
    bounds: Bounds.new(rules, max_slots),
  }
}

// Returns the first of the quickest moves. The mover has to have a win.
pub fn Lengths.quickest_win(edit self, position: Position) -> Win {
  claim @rules == old @rules
  claim if is_sound(@rules, position) { result.is_quickest(@rules, position) }

  proof if is_sound(@rules, position) { moves_stay_sound(@rules, position) }
  moves = position.moves(@rules)
  for turns in 1..turn_limit(position) {
    invariant if is_sound(@rules, position) {
      every move in moves {
        not loses_within(@rules, next(@rules, position, move), turns - 2)
      }
    }

    for index, move in moves {
      invariant if is_sound(@rules, position) {
        every earlier in moves[..index] {
          not loses_within(@rules, next(@rules, position, earlier), turns - 1)
        }
      }

      if @loses_within(position.after(@rules, move), turns - 1) { return Win { move, turns } }
    }
  }

  panic("a won position has no win")
}

// Returns how many more turns the waiter takes to win. The mover has to be the loser.
pub fn Lengths.turns_to_lose(edit self, faced: Position) -> Int {
  claim @rules == old @rules
  claim if is_sound(@rules, faced) { loses_in(@rules, faced, result) }

  for turns in 0..turn_limit(faced) {
    invariant if is_sound(@rules, faced) { not loses_within(@rules, faced, turns - 1) }

    if @loses_within(faced, turns) { return turns }
  }

  panic("a lost position has a defense")
}

// No win is this long, since each turn is a play, or a pass on one of the other player's.
fn turn_limit(position: Position) -> Int {
  cards.total(position.mover) + cards.total(position.waiter) + 1
}

fn Lengths.wins_within(edit self, position: Position, turns: Int) -> Bool {
  claim @rules == old @rules
  claim if is_sound(@rules, position) { result == wins_within(@rules, position, turns) }

  proof if is_sound(@rules, position) { moves_stay_sound(@rules, position) }
  attempts = @attempts(position, prefers_low: true)
  for attempt in attempts {
    if attempt.plays_left < turns { @bounds.prefetch(position.after(@rules, attempt.move)) }
  }

  for index, attempt in attempts {
    invariant if is_sound(@rules, position) {
      every earlier in attempts[..index] {
        not loses_within(@rules, next(@rules, position, earlier.move), turns - 1)
      }
    }

    proof if loses_within(@rules, next(@rules, position, attempt.move), turns - 1) {
      waiters_shed(@rules, next(@rules, position, attempt.move), turns - 1)
    }

    if attempt.plays_left < turns
        and @loses_within(position.after(@rules, attempt.move), turns - 1) {
      return true
    }
  }

  false
}

fn Lengths.loses_within(edit self, faced: Position, turns: Int) -> Bool {
  require turns >= 0
  claim @rules == old @rules
  claim if is_sound(@rules, faced) { result == loses_within(@rules, faced, turns) }

  if faced.is_over() { return true }
  if @bounds.recall(faced, turns) is some(is_lost) { return is_lost }

  proof if is_sound(@rules, faced) { moves_stay_sound(@rules, faced) }
  attempts = @attempts(faced, prefers_low: false)
  if attempts.is_empty() { panic("the leader has no single card") }
  var is_lost = true
  for index, attempt in attempts {
    invariant @rules == old @rules and is_lost
    invariant if is_sound(@rules, faced) {
      every earlier in attempts[..index] {
        wins_within(@rules, next(@rules, faced, earlier.move), turns)
      }
    }

    is_lost = @wins_within(faced.after(@rules, attempt.move), turns)
    if not is_lost { break }
  }

  @bounds.record(faced, turns, is_lost)
  is_lost
}

// Plays that leave the fewest plays come first, and a pass comes last. Among equals, a low play is
// the likeliest to win, and a high one to hold the winner up.
inline fn Lengths.attempts(edit self, position: Position, prefers_low: Bool) -> List<Attempt> {
  claim @rules == old @rules
  claim if is_sound(@rules, position) {
    every move: Move {
      result.any(attempt => attempt.move == move)
        == (not position.is_over() and position.allows(@rules, move))
    }
  }

  claim every attempt in result {
    needs(@rules, next(@rules, position, attempt.move).waiter, attempt.plays_left)
  }

  @catalog.list_moves(position, edit @moves)
  var attempts = List<Attempt>()
  attempts.reserve(@moves.size)
  for index, move in @moves {
    invariant @shedder.rules == @rules and attempts.size == index
    invariant every at, attempt in attempts {
      attempt.move == @moves[at]
        and needs(@rules, next(@rules, position, attempt.move).waiter, attempt.plays_left)
    }

    plays_left = @shedder.fewest_plays(position.after(@rules, move).waiter)
    order = match move {
      :play(play) => 32 * plays_left + if prefers_low { play.rank } else { -play.rank }
      :pass => Int.max_value()
    }

    attempts.push(Attempt { move, plays_left, order })
  }

  attempts.sort_by(attempt => attempt.order)
  attempts
}
