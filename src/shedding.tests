import random
import ./model { Game }
import ./puzzle

// Tries every play, in every order.
fn plain_fewest(invented: Game, hand: List<Int>, edit known: Map<List<Int>, Int>) -> Int {
  if known.get(hand) is some(plays) { return plays }
  rests = invented.combinations_in(hand).map(laid => model.without(hand, laid.ranks))
  fewest = rests.map(rest => 1 + plain_fewest(invented, rest, edit known)).min() else 0
  known[hand] = fewest
  fewest
}

test "two runs that overlap are fewer plays than the longest run" {
  ending = puzzle.parse("""
    ranks: 3 4 5 6 7
    allow single: set 1
    allow straight: run 3+
    hand Ann: 3 4 5 5 6 6 7
    hand Bob: 3 4 4 5 5 5 6 6 7
    """)
  var shedder = Shedder.new(ending.rules)
  expect shedder.fewest_plays(ending.start.mover) == 2
  expect shedder.fewest_plays(ending.start.waiter) == 3
}

test "the fewest plays are the model's" (seed: u64) {
  var rng = random.new(seed), known = Map<List<Int>, Int>()
  invented = model.invent(edit rng)
  var shedder = Shedder.new(invented.rules())
  _ = plain_fewest(
    invented,
    invented.deal_exactly(edit rng, rng.between(1, 10), 1).mover,
    edit known,
  )
  for hand, fewest in known { expect shedder.fewest_plays(model.packed(hand)) == fewest }
}
