import random
import sim
import tasks
import ./model { Game, Outcome, State }
import ./puzzle

// One search takes many positions in any order, so that each can be misled by what's in its memo.
fn check_lengths(edit rng: random.Rng, invented: Game, start: State) {
  var known = Map<State, Outcome>()
  var lengths = Lengths.new(invented.rules(), if rng.chance(0.3) { 64 } else { 1 << 16 })
  _ = invented.outcome(start, edit known)
  for state in rng.sample(known.keys(), min(known.size, 20)) + [start] {
    Outcome { mover_wins, turns } = invented.outcome(state, edit known)
    if mover_wins {
      rest = Outcome { mover_wins: false, turns: turns - 1 }
      quickest =
        invented.next_states(state).filter(next => invented.outcome(next, edit known) == rest)
      expect lengths.quickest_win(state.position()) == Win { move: quickest[0].last_move(), turns }
    } else {
      expect lengths.turns_to_lose(state.position()) == turns
    }
  }
}

test "the lengths, and the first of the quickest moves, are the model's" (seed: u64) {
  set_time_limit(120s)
  var rng = random.new(seed)
  invented = model.invent(edit rng)
  check_lengths(edit rng, invented, invented.deal(edit rng, 6))
}

test "hands made of the game's plays have the model's lengths and quickest moves" (seed: u64) {
  set_time_limit(120s)
  var rng = random.new(seed)
  invented = model.invent(edit rng)
  start = invented.deal_exactly(edit rng, rng.between(4, 7), rng.between(4, 7))
  check_lengths(edit rng, invented, start)
}

const singles = "ranks: 3 4 5\nallow single: set 1\n"

test "each pass counts as a turn" {
  ending = puzzle.parse("{singles}hand Ann: 4\nhand Bob: 3 3 5 5 5\ntable: 5")
  var lengths = Lengths.new(ending.rules, 64)
  expect lengths.quickest_win(ending.start) == Win { move: :pass, turns: 5 }
}

test "there's no length for a player who doesn't win" {
  ending = puzzle.parse("{singles}hand Ann: {each("4", "3 3")}\nhand Bob: 5")
  sim.allow_panics(1)
  expect tasks.isolated(() => {
    var lengths = Lengths.new(ending.rules, 64)
    _ = lengths.quickest_win(ending.start)
    _ = lengths.turns_to_lose(ending.start)
  }) fails _
}
