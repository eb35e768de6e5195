import random
import ./model { Game, Laid }
import ./puzzle

// Returns every way to play out a hand.
fn divisions(invented: Game, hand: [Int]) -> List<List<Laid>> {
  if hand.is_empty() { return [[]] }
  invented.combinations_in(hand)
    .filter(laid => laid.ranks[0] == hand[0])
    .flat_map(
      laid => divisions(invented, model.without(hand, laid.ranks)).map(rest => rest + [laid])
    )
}

fn is_single(kind: model.Kind) -> Bool { kind == model.Kind { line: kind.line } }

test "no division of the bonded cards goes past the bounds" (seed: u64, has_tiny_cache: Bool) {
  var rng = random.new(seed)
  invented = model.invent(edit rng)
  var splitter = Splitter.new(invented.rules(), if has_tiny_cache { 1 } else { 64 })
  dealt = invented.deal(edit rng, 8).mover
  bonded = splitter.bonds.mark(model.packed(dealt)).bonded()
  hand = dealt.filter(rank => cards.count(bonded, rank) > 0)
  place = splitter.find(model.packed(hand))
  found = splitter.cache[place]
  for plays in divisions(invented, hand) {
    expect plays.size >= Int(found.summary.total(:fewest_plays))
    expect plays.count(
      laid => invented.kinds[laid.kind].overrides and not splitter.catalog.kinds[laid.kind].is_set()
    ) <= Int(found.summary.total(:most_overrides))
    for rank in 0..16 {
      singles = plays.count(laid => is_single(invented.kinds[laid.kind]) and laid.ranks[0] < rank)
      expect singles >= Int(found.summary.fewest_singles[rank])
    }
  }
}

fn splitter_for(combinations: Str) -> Splitter {
  ending = puzzle.parse("""
    ranks: a b c d e f g h i j k l m n o p
    allow single: set 1
    allow pair: set 2
    {combinations}
    hand Ann: a
    hand Bob: a
    """)
  Splitter.new(ending.rules, 64)
}

test "two runs that need the same card leave singles, whichever is played" {
  var splitter = splitter_for("allow straight: run 3")
  place = splitter.find(0x1_1111)
  found = splitter.cache[place]
  expect found.summary.fewest_singles[..7] == [0, 0, 0, 0, 1, 2, 2]
    and found.summary.total(:fewest_plays) == 3
  expect found.summary.top_runs[1] == 2
  expect List.filled_by(4, index => found.way(index).rest)
    == [0x1_1000, 0x1_0001, 0x0_0011, 0x1_1111]
  expect List.filled_by(4, index => found.way(index).runs[0]) == [0x10, 0x11, 0x12, 0]
}

test "the fullest hand is split one way, and nothing is assumed about the others" {
  var splitter = splitter_for("allow straight: run 2\noverride stairs: run 16 of 7")
  place = splitter.find(0x7777_7777_7777_7777)
  found = splitter.cache[place]
  expect found.way(0) == Way { overrides: 1, plays: 1 }
  expect found.summary.fewest_singles == [0; 16]
    and found.summary.total(:fewest_plays) == 1
    and found.summary.total(:most_overrides) == 112

  shorter = splitter.find(0x6777_7777_7777_7777)
  expect splitter.cache[shorter].way(0).plays > 40
}
