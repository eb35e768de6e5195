import random
import ./game { Position }
import ./model { State }
import ./puzzle
import ./rules { Rules }

fn led(mover: Str, waiter: Str) -> Essence {
  ending = puzzle.parse("""
    ranks: 1 2 3 4 5 6 7 8 9
    allow single: set 1
    allow straight: run 3
    override crown: cards 7 9
    hand Ann: {mover}
    hand Bob: {waiter}
    """)
  essence_at(ending.rules, ending.start)
}

fn essence_at(rules: Rules, position: Position) -> Essence {
  var splitter = Splitter.new(rules, 4)
  move = batch.all_moves(splitter.catalog)[batch.move_id(position.on_table)]
  essence_of(edit splitter, position.mover, position.waiter, move)
}

test "only the gaps that matter tell positions apart" {
  expect led("1 2 8", "5") == led("2 4 6", "5")
  expect led("1 2 3", "5") != led("1 2 4", "5")
  expect led("7 9", "5") != led("6 9", "5")
  expect led("7 8 8 9", "5") != led("6 7 7 8", "5")
  expect led("5", "7 9") != led("5", "6 9")
}

test "the order of the mover's own sets doesn't matter" {
  expect led("1 1 3 8", "5") == led("1 3 3 8", "5")
}

test "a loss carries over to lower cards, and not to higher ones" {
  var memo = Memo.new(16)
  memo.record_loss(led("1 4", "3 5"), 1)
  expect memo.is_lost(led("1 4", "3 5")) and memo.is_lost(led("1 3", "3 5"))
  expect not memo.is_lost(led("1 5", "3 5")) and not memo.is_lost(led("4 6", "3 5"))
}

fn numbered(n: Int) -> Essence {
  entry = Entry { mover: u64(n), waiter: 1, heights: [0; 16] }
  Essence { entry, tag: u32.wrap(mix(u64(n))), sketch: 0 }
}

test "a full memo stays at its limit" {
  var memo = Memo.new(2048)
  for n in 1..10_000 {
    essence = numbered(n)
    memo.record_loss(essence, 1)
    expect memo.is_lost(essence)
  }

  expect memo.entries.size == 2048
}

test "whatever the memo recalls, the model agrees" (seed: u64) {
  var rng = random.new(seed), known = Map<State, Bool>(), memo = Memo.new(1 << 12)
  invented = model.invent(edit rng)
  rules = invented.rules()
  for _ in 0..4 {
    _ = invented.mover_wins(invented.deal(edit rng, 6), edit known)
  }

  for state, wins in known {
    if not wins { memo.record_loss(essence_at(rules, state.position()), 1) }
  }

  for state, wins in known {
    if wins { expect not memo.is_lost(essence_at(rules, state.position())) }
  }
}

test "growing forgets nothing" {
  var memo = Memo.new(1 << 12)
  essences = List.filled_by(300, n => numbered(n + 1))
  for essence in essences { memo.record_loss(essence, 1) }
  memo.grow()
  expect essences.all(essence => memo.is_lost(essence))
}
