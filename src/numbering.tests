import random

test "spots are numbered as a map would number them" (seed: u64) {
  var rng = random.new(seed), numbering = Numbering.new(), plain = Map<Spot, Int>()
  for _ in 0..1000 {
    spot = Spot { loser: u64(rng.below(9)), winner: u64(rng.below(9)), last_move: rng.below(9) }
    next = plain.size + 1
    expect numbering.number_of(spot) == plain.get_or_insert(spot, next)
  }

  expect numbering.spots == plain.keys().list()
}
