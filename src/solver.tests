import random
import ./model { State }

// One solver takes several deals, so that each can be misled by what the others left in its memo.
test "the winning moves are the model's" (seed: u64, has_tiny_memo: Bool) {
  var rng = random.new(seed), known = Map<State, Bool>()
  invented = model.invent(edit rng)
  var solver =
    Solver.new(invented.rules(), Setup { memo_slots: if has_tiny_memo { 64 } else { 1 << 16 } })
  for _ in 0..4 {
    state = invented.deal(edit rng, 6)
    winning = invented.next_states(state).filter(next => not invented.mover_wins(next, edit known))
    expect solver.winning_moves(state.position()) == winning.map(next => next.last_move())
    expect solver.mover_wins(state.position()) == (winning.size > 0)
  }
}
