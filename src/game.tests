import random
import ./model
import ./rules { Shape }

fn singles_and_bombs() -> Rules {
  shapes: List<Shape> = [Shape.new("single", :run(1, 1), 0), Shape.new("bomb", :run(2, 1), 1)]
  Rules { rank_names: ["a", "b", "c"], joins: 0, shapes }
}

test "the leader can't pass" {
  expect Position { mover: 0x001, waiter: 0x100 }.moves(singles_and_bombs())
    == [:play(Play { shape: 0, rank: 0 })]
}

test "a tie doesn't beat a play, but a lower bomb does" {
  position = Position { mover: 0x012, waiter: 0x100, on_table: Play { shape: 0, rank: 1 } }
  expect position.moves(singles_and_bombs()) == [:play(Play { shape: 1, rank: 0 }), :pass]
}

test "nobody moves once a hand is empty" {
  position = Position { mover: 0x100, waiter: 0, on_table: Play { shape: 0, rank: 0 } }
  expect position.moves(singles_and_bombs()).is_empty()
}

test "the moves, and where they lead, are the model's" (seed: u64) {
  var rng = random.new(seed)
  invented = model.invent(edit rng)
  rules = invented.rules()
  for _ in 0..10 {
    state = invented.deal(edit rng, 20)
    position = state.position()
    expect position.must_pass(rules) == (position.moves(rules) == [:pass])
    expect position.moves(rules).map(move => position.after(rules, move))
      == invented.next_states(state).map(next => next.position())
  }
}
