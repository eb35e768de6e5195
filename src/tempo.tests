import random
import ./brink { Brink }
import ./game { Position }
import ./model { State }
import ./plain { Deal }
import ./puzzle

// Returns Ann's margin once she has passed, which gives Bob the lead.
fn margin_after_pass(ann: Str, bob: Str) -> Int {
  ending = puzzle.parse("""
    ranks: 1 2 3 4 5 6 7 8 9
    allow single: set 1
    allow pair: set 2
    override bomb: set 3
    hand Ann: {ann}
    hand Bob: {bob}
    """)
  tempo = Tempo.new(ending.rules)
  tempo.margin(ending.start.mover, none, tempo.opponent(ending.start.waiter))
}

test "a high pair is split to stop loose cards" { expect margin_after_pass("1 9 9", "2 3 4") == 1 }

test "cards that can be played together aren't loose" {
  expect margin_after_pass("1 9", "2 3") == 0
  expect margin_after_pass("1 9", "2 2 3") == -1
}

test "a bomb is a threat" { expect margin_after_pass("1 9", "2 3 4 4 4") == -1 }

test "whoever is said to be sure of a win does win in the model" (seed: u64) {
  var rng = random.new(seed), known = Map<State, Bool>()
  invented = model.invent(edit rng)
  tempo = Tempo.new(invented.rules())
  for _ in 0..3 {
    _ = invented.mover_wins(invented.deal(edit rng, 7), edit known)
  }

  for state, mover_wins in known {
    position = state.position()
    margin = tempo.margin(position.waiter, position.on_table, tempo.opponent(position.mover))
    expect margin < 0 or not mover_wins
  }
}

test "whoever is said to be sure of a win does win in a larger deal" (seed: u64, deal: Deal) {
  set_time_limit(120s)
  var rng = random.new(seed)
  solved = deal.solved(edit rng)
  tempo = Tempo.new(solved.rules)
  for (position, mover_wins) in solved.sample(edit rng, 3000) {
    margin = tempo.margin(position.waiter, position.on_table, tempo.opponent(position.mover))
    expect margin < 0 or not mover_wins
  }
}

test "whoever is only just said to be sure of a win does win" (seed: u64) {
  set_time_limit(120s)
  var rng = random.new(seed), deals = Brink.new(edit rng)
  tempo = Tempo.new(deals.solved.rules)
  for _ in 0..50 {
    calls = deals.close_calls(
      edit rng,
      each => tempo.margin(each.own, each.on_table, tempo.opponent(each.rival)) >= 0,
    )
    for contest in calls {
      faced = Position { mover: contest.rival, waiter: contest.own, on_table: contest.on_table }
      expect deals.solved.mover_wins_within(faced, 2000) != true
    }
  }
}
