import random
import sim
import tasks
import ./model { State }
import ./puzzle
import ./team { Setup }

// Says whether a whole proof that the mover loses is written.
fn is_written(rules: Rules, start: Position, aim: Aim) -> Bool {
  sim.allow_panics(1)
  tasks.isolated(() => {
    var solver = Solver.new(rules, Setup {})
    write(edit solver, start, aim, "Bob", "Ann", 4, _ => {})
  }) catch _ {
    return false
  }

  true
}

test "a proof isn't finished if its loser goes out" {
  ending = puzzle.parse("ranks: 3 4\nallow single: set 1\nhand Ann: 4\nhand Bob: 3")
  expect not is_written(ending.rules, ending.start, each(Aim.all))
}

// Whatever a faulty search may say, a false win can't get a proof.
test "a proof is finished just if its loser does lose" (seed: u64) {
  var rng = random.new(seed), known = Map<State, Bool>()
  invented = model.invent(edit rng)
  start = invented.deal(edit rng, 6)
  expect is_written(invented.rules(), start.position(), each(Aim.all))
    != invented.mover_wins(start, edit known)
}
