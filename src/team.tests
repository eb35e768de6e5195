import random
import ./chooser { Chooser }
import ./model { State }
import ./puzzle

// Rounds are so short that the searches keep meeting, and taking over each other's work.
test "searches that work at once agree with the model" (seed: u64, has_tiny_memo: Bool) {
  var rng = random.new(seed), known = Map<State, Bool>()
  invented = model.invent(edit rng)
  memo_slots = if has_tiny_memo { 64 } else { 1 << 16 }
  var team =
    Team.new(invented.rules(), Setup { searches: rng.between(2, 5), memo_slots, first_round: 1 })
  for _ in 0..3 {
    states = List.filled_by(rng.between(0, 4), _ => invented.deal(edit rng, 7))
    wins = states.map(state => invented.mover_wins(state, edit known))
    expect team.movers_win(states.map(state => state.position())) == wins
  }
}

// The model is too slow for deals that are large enough to be split deep down.
test "a team agrees with one search on larger deals" (seed: u64) {
  var rng = random.new(seed)
  invented = model.invent(edit rng)
  position = invented.deal(edit rng, 14).position()
  var alone = Team.new(invented.rules(), Setup { first_round: 1 << 30 })
  var team = Team.new(invented.rules(), Setup { searches: 4, first_round: 1 })
  expect team.movers_win([position]) == alone.movers_win([position])
}

const lopsided: Str = embed "../puzzles/lopsided.txt"

// A core opens about a million positions in a second.
test "four cards beat 35 at once" {
  given = puzzle.parse(lopsided)
  var team = Team.new(given.rules, Setup { searches: each(1, 4) })
  expect not team.mover_wins(given.start)
  expect team.seats.all(seat => seat.search.searched < 50_000)
}

// A search with none of the tuning. It stops at the chooser's sure wins, tries the other moves in
// the chooser's order, and remembers each position exactly as it is.
type Untuned { chooser: Chooser, known: Map<Position, Bool> = Map(), visits: Int = 0 }

type TooLong {}

fn Untuned.mover_wins(edit self, position: Position) -> Bool {
  @visits += 1
  if @visits > 500 { fail TooLong {} }
  if @known.get(position) is some(wins) { return wins }

  moves = position.moves(@chooser.rules)
  wins = @chooser.sure_win(position, moves) is not none
    or @chooser.in_order(position, moves)
      .any(move => not @mover_wins(position.after(@chooser.rules, move)))
  @known[position] = wins
  wins
}

test "a lopsided deal that an untuned search solves at once takes a team no longer" (seed: u64) {
  set_time_limit(120s)
  var rng = random.new(seed)
  invented = model.invent_with(edit rng, rng.between(9, 16), has_many_runs: false)
  var untuned = Untuned { chooser: Chooser.new(invented.rules()) }
  (many, few) = (rng.between(21, 60), rng.between(2, 6))
  (mover, waiter) = if rng.chance(0.5) { (many, few) } else { (few, many) }
  position = invented.deal_exactly(edit rng, mover, waiter).position()
  mover_wins = untuned.mover_wins(position) catch _ { return }

  var team = Team.new(invented.rules(), Setup { searches: rng.between(1, 4), first_round: 4 })
  expect team.mover_wins(position) == mover_wins

  // A round is always played to its end.
  for seat in team.seats { expect seat.search.searched <= 2 * untuned.visits + 12 }
}
