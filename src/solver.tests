import random
import ./model { State }
import ./plain { Deal }

// One solver takes several deals, so that each can be misled by what the others left in its memo.
test "the winning moves are the model's" (seed: u64, has_tiny_memo: Bool) {
  var rng = random.new(seed), known = Map<State, Bool>()
  invented = model.invent(edit rng)
  var solver =
    Solver.new(invented.rules(), Setup { memo_slots: if has_tiny_memo { 64 } else { 1 << 16 } })
  for _ in 0..4 {
    state = invented.deal(edit rng, 6)
    winning = invented.next_states(state).filter(next => not invented.mover_wins(next, edit known))
    expect solver.winning_moves(state.position()) == winning.map(next => next.last_move())
    expect solver.mover_wins(state.position()) == (winning.size > 0)
  }
}

// Some lopsided deals take the solver minutes here, so search.tests gives those a budget.
test "in a larger deal, the winning moves are the plain search's" (seed: u64) {
  set_time_limit(120s)
  var rng = random.new(seed)
  deal: Deal = if rng.chance(0.7) { :middling } else { :many_runs }
  var solved = deal.solved(edit rng)
  (rules, start) = (copy solved.rules, copy solved.start)
  memo_slots = if rng.chance(0.2) { 2048 } else { 1 << 16 }
  var solver = Solver.new(rules, Setup { searches: rng.between(1, 4), memo_slots, first_round: 8 })
  winning = start.moves(rules).filter(move => not solved.mover_wins(start.after(rules, move)))
  expect solver.winning_moves(start) == winning
  if not winning.is_empty() { expect winning.has(solver.winning_move(start)) }
  for (position, mover_wins) in solved.sample(edit rng, 30) {
    expect solver.mover_wins(position) == mover_wins
  }
}
