// Finds how many turns a win takes, if the winner makes it as short as possible and the loser as
// long. It asks whether one turn is enough, then two, and so on.
//
// The shortcuts of search.stet only keep who wins, and not how soon, so none of them is used here.
import ./bounds { Bounds }
import ./catalog { Catalog }
import ./game { Move, Position }
import ./matching
import ./rules { Rules }
import ./shedding { Shedder }

// A winning move, and the length of the win, which counts that move.
pub data Win { move: Move, turns: Int }

// A move with the fewest plays that its player would still need. The lowest `order` goes first.
data Attempt { move: Move, plays_left: Int, order: Int }

pub type Lengths {
  pub readonly rules: Rules,
  catalog: Catalog,
  shedder: Shedder,
  bounds: Bounds,
  moves: List<Move> = [],
}

pub fn Lengths.new(rules: Rules, max_slots: Size) -> Lengths {
  Lengths {
    rules,
    catalog: Catalog.new(rules),
    shedder: Shedder.new(rules),
    bounds: Bounds.new(max_slots),
  }
}

// Returns the first of the quickest moves. The mover has to have a win.
pub fn Lengths.quickest_win(edit self, position: Position) -> Win {
  moves = position.moves(@rules)
  for turns in 1..turn_limit(position) {
    for move in moves {
      if @loses_within(position.after(@rules, move), turns - 1) { return Win { move, turns } }
    }
  }

  panic("a won position has no win")
}

// Returns how many more turns the waiter takes to win. The mover has to be the loser.
pub fn Lengths.turns_to_lose(edit self, faced: Position) -> Int {
  for turns in 0..turn_limit(faced) {
    if @loses_within(faced, turns) { return turns }
  }

  panic("a lost position has a defense")
}

// No win is this long, since each turn is a play, or a pass on one of the other player's.
fn turn_limit(position: Position) -> Int {
  matching.total(position.mover) + matching.total(position.waiter) + 1
}

fn Lengths.wins_within(edit self, position: Position, turns: Int) -> Bool {
  attempts = @attempts(position, prefers_low: true)
  for attempt in attempts {
    if attempt.plays_left < turns { @bounds.prefetch(position.after(@rules, attempt.move)) }
  }

  for attempt in attempts {
    if attempt.plays_left < turns
        and @loses_within(position.after(@rules, attempt.move), turns - 1) {
      return true
    }
  }

  false
}

fn Lengths.loses_within(edit self, faced: Position, turns: Int) -> Bool {
  if faced.is_over() { return true }
  if @bounds.recall(faced, turns) is some(is_lost) { return is_lost }

  var is_lost = true
  for attempt in @attempts(faced, prefers_low: false) {
    is_lost = @wins_within(faced.after(@rules, attempt.move), turns)
    if not is_lost { break }
  }

  @bounds.record(faced, turns, is_lost)
  is_lost
}

// Plays that leave the fewest plays come first, and a pass comes last. Among equals, a low play is
// the likeliest to win, and a high one to hold the winner up.
inline fn Lengths.attempts(edit self, position: Position, prefers_low: Bool) -> List<Attempt> {
  @catalog.list_moves(position, edit @moves)
  edit shedder = @shedder
  var attempts = @moves.map(move => {
    plays_left = shedder.fewest_plays(position.after(@rules, move).waiter)
    order = match move {
      :play(play) => 32 * plays_left + if prefers_low { play.rank } else { -play.rank }
      :pass => Int.max_value()
    }

    Attempt { move, plays_left, order }
  })

  attempts.sort_by(attempt => attempt.order)
  attempts
}
