// A search with no shortcuts, for deals that are too large for the model. It tries the moves that
// game.stet lists, and remembers each position exactly as it is.
import random
import ./cards
import ./game { Position }
import ./model { Game, State }
import ./rules { Rules }

// A deal, and who wins each position that has come up in solving it.
pub data Solved {
  invented: Game,
  dealt: State,
  rules: Rules,
  start: Position,
  known: Map<Position, Bool> = Map(),
}

// Nothing is known until it's asked for.
pub fn Solved.new(invented: Game, dealt: State) -> Solved {
  Solved { invented, dealt, rules: invented.rules(), start: dealt.position() }
}

type TooLong {}

// Few deals would go past this, but some of those would take minutes.
const most_positions = 40_000

fn Solved.search(edit self, position: Position, limit: Int) -> Bool {
  if position.is_over() { return false }
  if @known.get(position) is some(wins) { return wins }
  if @known.size > limit { fail TooLong {} }

  // Plays that shed many cards tend to be the quickest to win.
  nexts = position.moves(@rules).map(move => position.after(@rules, move))
  wins = nexts.sorted_by(next => cards.total(next.waiter)).any(next => not @search(next, limit))
  @known[position] = wins
  wins
}

pub fn Solved.mover_wins(edit self, position: Position) -> Bool {
  @search(position, Int.max_value()) catch _ { panic("there's no limit") }
}

// Returns none if that takes more than so many new positions.
pub fn Solved.mover_wins_within(edit self, position: Position, positions: Int) -> Bool? {
  @search(position, @known.size + positions) catch _ { return none }
}

// Returns some of the known positions, with whether the mover wins. Most known positions are near
// the end, so half of these are the ones with the most cards.
pub fn Solved.sample(self, edit rng: random.Rng, most: Size) -> List<(Position, Bool)> {
  var fullest = @known.map((position, wins) => (position, wins))
  fullest.sort_by_int(((each, _)) => -cards.total(each.mover) - cards.total(each.waiter))
  others = fullest.split_off(min(most / 2, fullest.size))
  fullest + rng.sample(others, min(most / 2, others.size))
}

// Solves the deal, and the position after each first move. Returns none if that's too long.
fn solve(invented: Game, start: State) -> Solved? {
  var solved = Solved.new(invented, start)
  for state in invented.next_states(start) + [start] {
    _ = solved.search(state.position(), most_positions) catch _ { return none }
  }

  solved
}

pub type Deal =
  | middling   // 8 to 14 cards a hand, in any game.
  | many_runs  // 10 to 20 cards of few ranks, so that they make runs that have no slot.
  | lopsided   // 29 to 40 cards against 1 to 8. The search and the splits treat such a hand apart.

// Draws deals until it has solved one.
pub fn Deal.solved(self, edit rng: random.Rng) -> Solved {
  loop {
    (invented, mover_size, waiter_size) = match self {
      :middling => (model.invent(edit rng), rng.between(8, 14), rng.between(8, 14))
      :many_runs => (
        model.invent_with(edit rng, rng.between(4, 6), has_many_runs: true),
        rng.between(10, 20),
        rng.between(10, 20),
      )
      :lopsided => {
        ranks = rng.between(5, 8)
        game = model.invent_with(edit rng, ranks, has_many_runs: rng.chance(0.15))
        (large, small) = (rng.between(29, min(40, 7 * ranks)), rng.between(1, 8))
        if rng.chance(0.5) { (game, large, small) } else { (game, small, large) }
      }
    }

    start = invented.deal_exactly(edit rng, mover_size, waiter_size)
    if solve(invented, start) is some(solved) { return solved }
  }
}

test "the plain search agrees with the model" (seed: u64) {
  var rng = random.new(seed), known = Map<State, Bool>()
  invented = model.invent(edit rng)
  start = invented.deal(edit rng, 6)
  var solved = Solved.new(invented, start)
  _ = invented.mover_wins(start, edit known)
  for state, wins in known { expect solved.mover_wins(state.position()) == wins }
}
