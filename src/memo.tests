import random
import ./game { Position }
import ./model { State }
import ./plain { Deal }
import ./puzzle
import ./rules { Play, Rules }

fn led(mover: Str, waiter: Str) -> Essence {
  ending = puzzle.parse("""
    ranks: 1 2 3 4 5 6 7 8 9
    allow single: set 1
    allow straight: run 3
    override crown: cards 7 9
    hand Ann: {mover}
    hand Bob: {waiter}
    """)
  essence_at(ending.rules, ending.start)
}

fn essence_at(rules: Rules, position: Position) -> Essence {
  var splitter = Splitter.new(rules, 4)
  essence_with(edit splitter, batch.all_moves(splitter.catalog), position)
}

fn essence_with(edit splitter: Splitter, moves: [MoveDetails], position: Position) -> Essence {
  move = moves[game.move_id(position.on_table)]
  essence_of(edit splitter, position.mover, position.waiter, move)
}

test "only the gaps that matter tell positions apart" {
  expect led("1 2 8", "5") == led("2 4 6", "5")
  expect led("1 2 3", "5") != led("1 2 4", "5")
  expect led("7 9", "5") != led("6 9", "5")
  expect led("7 8 8 9", "5") != led("6 7 7 8", "5")
  expect led("5", "7 9") != led("5", "6 9")
}

test "the order of the mover's own sets doesn't matter" {
  expect led("1 1 3 8", "5") == led("1 3 3 8", "5")
}

test "a loss carries over to lower cards, and not to higher ones" {
  var memo = Memo.new(16)
  memo.record_loss(led("1 4", "3 5"), 1)
  expect memo.is_lost(led("1 4", "3 5")) and memo.is_lost(led("1 3", "3 5"))
  expect not memo.is_lost(led("1 5", "3 5")) and not memo.is_lost(led("4 6", "3 5"))
}

fn numbered(n: Int) -> Essence {
  entry = Entry { mover: u64(n), waiter: 1, heights: [0; 16] }
  Essence { entry, tag: u32.wrap(mix(u64(n))), sketch: 0 }
}

// The sketch only covers the first places, and only low heights.
test "at every place, a loss is refused for a greater height or a new reply" {
  for place in 0..16 {
    for (lost, asked, is_settled) in [
      (20, 20, true),
      (20, 19, true),
      (20, 21, false),
      (14, 15, false),
      (20 | can_reply, 20, true),
      (20 | can_reply, 21, false),
      (20 | can_reply, 21 | can_reply, false),
      (20, 1 | can_reply, false),
    ] {
      var memo = Memo.new(16)
      memo.record_loss(with_height(place, u8(lost)), 1)
      expect memo.is_lost(with_height(place, u8(asked))) == is_settled
    }
  }
}

fn with_height(place: Int, height: u8) -> Essence {
  var essence = numbered(1), capped = [u8(0); 16]
  essence.entry.heights[place] = height
  capped[place] = min(height & ~can_reply, 15)
  essence.sketch = sketch_of(capped.load_le64(0))
  essence
}

test "a full memo stays at its limit" {
  var memo = Memo.new(2048)
  for n in 1..10_000 {
    essence = numbered(n)
    memo.record_loss(essence, 1)
    expect memo.is_lost(essence)
  }

  expect memo.entries.size == 2048
}

test "whatever the memo recalls, the model agrees" (seed: u64) {
  var rng = random.new(seed), known = Map<State, Bool>(), memo = Memo.new(1 << 12)
  invented = model.invent(edit rng)
  rules = invented.rules()
  for _ in 0..4 {
    _ = invented.mover_wins(invented.deal(edit rng, 6), edit known)
  }

  for state, wins in known {
    if not wins { memo.record_loss(essence_at(rules, state.position()), 1) }
  }

  for state, wins in known {
    if wins { expect not memo.is_lost(essence_at(rules, state.position())) }
  }
}

// Swaps the counts of two ranks.
fn swapped(hand: Cards, first: cards.Rank, second: cards.Rank) -> Cards {
  difference = u64(cards.count(hand, first) ^ cards.count(hand, second))
  hand ^ (difference * cards.one_card(first)) ^ (difference * cards.one_card(second))
}

// Returns a position that differs only a little, so that the memo might mistake it for this one.
fn lookalike(edit rng: random.Rng, rules: Rules, position: Position) -> Position {
  rank = rng.below(rules.rank_names.size)
  other = if rng.chance(0.5) { max(rank - 1, 0) } else { rng.below(rules.rank_names.size) }
  (mover, waiter) = (swapped(position.mover, rank, other), swapped(position.waiter, rank, other))
  match rng.below(4) {
    0 => Position { ..position, mover }
    1 => Position { ..position, waiter }
    2 => Position { ..position, mover, waiter }
    else => {
      shape = position.on_table?.shape else rng.below(rules.shapes.size)
      play = Play {
        shape: if rng.chance(0.5) { shape } else { rng.below(rules.shapes.size) },
        rank,
      }

      is_real = cards.has(rules.starts(rules.shapes[play.shape], 0x7777_7777_7777_7777), rank)
      Position { ..position, on_table: if is_real and rules.fits(play) { play } else { none } }
    }
  }
}

test "a loss in a larger deal carries over only to other losses" (seed: u64, deal: Deal) {
  set_time_limit(120s)
  var rng = random.new(seed), memo = Memo.new(1 << 14)
  var solved = deal.solved(edit rng), splitter = Splitter.new(solved.rules, 1024)
  moves = batch.all_moves(splitter.catalog)
  var asked = List<Position>()
  for (position, mover_wins) in solved.sample(edit rng, 1000) {
    asked.push(position)
    if mover_wins { continue }
    memo.record_loss(essence_with(edit splitter, moves, position), 1)
    for _ in 0..3 {
      near = lookalike(edit rng, solved.rules, position)
      asked.extend([near, lookalike(edit rng, solved.rules, near)])
    }
  }

  for position in asked {
    if memo.is_lost(essence_with(edit splitter, moves, position)) {
      expect not solved.mover_wins(position)
    }
  }
}

test "growing forgets nothing" {
  var memo = Memo.new(1 << 12)
  essences = List.filled_by(300, n => numbered(n + 1))
  for essence in essences { memo.record_loss(essence, 1) }
  memo.grow()
  expect essences.all(essence => memo.is_lost(essence))
}

// An empty slot has the tag 0, and so can a real position.
test "growing leaves no loss behind for another trick to find" {
  var memo = Memo.new(1 << 12)
  lost = Essence { ..numbered(1), tag: 1 << 24 }
  memo.record_loss(lost, 1)
  memo.grow()
  expect memo.is_lost(lost) and not memo.is_lost(Essence { ..lost, tag: 0 })
}

// Tags are hashes, so drawn games never try the odd ones. These are 0, or have one bit set.
test "the memo only recalls what follows from a loss that it was given" (seed: u64) {
  var rng = random.new(seed), memo = Memo.new(1 << 12), given = List<Essence>()
  for _ in 0..100 {
    hands = with_height(rng.below(2), u8(rng.below(3)))
    essence = Essence { ..hands, tag: u32.wrap(u64(1) << rng.between(20, 32)) }
    if memo.is_lost(essence) {
      expect given.any(loss => loss.tag == essence.tag and loss.entry.settles(essence.entry))
    } else if rng.chance(0.3) {
      memo.record_loss(essence, rng.between(1, 100))
      given.push(essence)
    }

    if rng.chance(0.05) and memo.entries.size < memo.max_slots { memo.grow() }
  }
}
