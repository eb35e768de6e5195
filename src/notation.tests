import random
import ./model
import ./rules { Shape }

fn pairs_and_twins() -> Rules {
  shapes: List<Shape> = [Shape.new("pair", :run(2, 1), 0), Shape.new("twins", :named(2, 1), 1)]
  Rules { rank_names: ["9", "10"], joins: 0, shapes }
}

test "cards that make two combinations need a name" {
  rules = pairs_and_twins()
  expect read_move(rules, " 9  9 ") == :play(Play { shape: 0, rank: 0 })
  expect read_move(rules, "twins 10 10") == :play(Play { shape: 1, rank: 1 })
  expect read_move(rules, "10 10") fails Mistake {
    message: "say which you mean: 'pair 10 10' or 'twins 10 10'",
  }
}

test "what isn't a move is refused" {
  rules = pairs_and_twins()
  expect read_move(rules, "") fails Mistake { message: "expected some cards" }
  expect read_move(rules, "pass 9") fails Mistake { message: "'pass' isn't a rank" }
  expect read_move(rules, "9 9 9") fails Mistake { message: "'9 9 9' isn't an allowed combination" }
  expect read_move(rules, "twins 9 9") fails Mistake {
    message: "'twins 9 9' isn't an allowed combination",
  }

  expect read_move(rules, "9 ".repeat(8)) fails Mistake { message: "more than 7 cards of rank 9" }
}

test "a move that's written reads back the same" (seed: u64) {
  var rng = random.new(seed)
  invented = model.invent(edit rng)
  rules = invented.rules()
  for move in invented.deal(edit rng, 20).position().moves(rules) {
    expect read_move(rules, move_text(rules, move)) == move
  }
}
