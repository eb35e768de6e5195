import random
import ./model { State }
import ./puzzle

fn essence_of(mover: Str, waiter: Str) -> Essence {
  ending = puzzle.parse("""
    ranks: 1 2 3 4 5 6 7 8 9
    allow single: set 1
    allow straight: run 3
    override crown: cards 7 9
    hand Ann: {mover}
    hand Bob: {waiter}
    """)
  Essence.new(ending.rules, Bonds.new(ending.rules), ending.start)
}

test "only the gaps that matter tell positions apart" {
  expect essence_of("1 2 8", "5") == essence_of("2 4 6", "5")
  expect essence_of("1 2 3", "5") != essence_of("1 2 4", "5")
  expect essence_of("7 9", "5") != essence_of("6 9", "5")
  expect essence_of("7 8 8 9", "5") != essence_of("6 7 7 8", "5")
}

test "a win carries over to higher cards, and a loss to lower ones" {
  var memo = Memo.new(16)
  memo.record(essence_of("1 6", "3 5"), true, 1)
  memo.record(essence_of("1 4", "3 5"), false, 1)
  expect memo.mover_wins(essence_of("4 6", "3 5")) == true
  expect memo.mover_wins(essence_of("1 3", "3 5")) == false
  expect memo.mover_wins(essence_of("1 5", "3 5")) is none
}

test "a full memo stays at its limit" {
  var memo = Memo.new(2048)
  for n in 1..10_000 {
    key = Key { mover: u64(n), waiter: 1, named: 0, trick: 0 }
    memo.record(Essence { key, heights: [0; 16] }, true, 1)
    expect memo.mover_wins(Essence { key, heights: [0; 16] }) == true
  }

  expect memo.slots.size == 2048
}

test "whatever the memo recalls, the model agrees" (seed: u64) {
  var rng = random.new(seed), known = Map<State, Bool>(), memo = Memo.new(1 << 12)
  invented = model.invent(edit rng)
  rules = invented.rules()
  bonds = Bonds.new(rules)
  for _ in 0..4 {
    _ = invented.mover_wins(invented.deal(edit rng, 6), edit known)
  }

  for state, wins in known {
    essence = Essence.new(rules, bonds, state.position())
    if memo.mover_wins(essence) is some(recalled) { expect recalled == wins }
    memo.record(essence, wins, 1)
  }
}
