// These tests play part of an invented game, and then judge the ending that's printed.
import random
import ./model { Game, State, ranks_text }
import ./report { Report }
import ./team { Setup }

// The same position, in the model and in the program.
data Played { invented: Game, state: State, players: [Text; 2], puzzle: Puzzle }

// Deals up to `most` cards a hand, and makes a few moves that don't end the game.
fn play_down(seed: u64, most: Int) -> Played {
  var rng = random.new(seed)
  invented = model.invent(edit rng)
  var state = invented.deal_exactly(edit rng, rng.between(1, most), rng.between(1, most))
  var given = invented.puzzle(state), players: [Text; 2] = ["Ann", "Bob"]
  for _ in 0..rng.below(8) {
    nexts = invented.next_states(state).filter(next => not next.waiter.is_empty())
    state = rng.choice(nexts) else break
    given.make_move(invented.spelled(state))
    players.reverse()
  }

  Played { invented, state, players, puzzle: given }
}

// Counts the sets and runs in both hands, in a game that has only these ranks and breaks.
fn count_plays(invented: Game, state: State, kept: [Int], breaks: [Int]) -> Int {
  place_of: List<Int> = List.filled_by(invented.rank_count, rank => kept.count(each => each < rank))
  narrowed = Game {
    rank_count: kept.size,
    breaks: breaks.map(rank => place_of[rank]),
    kinds: invented.kinds.filter(kind => kind.named.is_empty()),
  }

  [state.mover, state.waiter].sum(
    hand => narrowed.combinations_in(hand.map(rank => place_of[rank])).size
  )
}

// Returns the ranks that a | has to follow.
fn expected_breaks(invented: Game, state: State, kept: [Int]) -> List<Int> {
  var breaks = List<Int>(), gaps = List<Int>()
  for index in 1..kept.size {
    (lower, higher) = (kept[index - 1], kept[index])
    if invented.breaks.any(rank => lower <= rank < higher) {
      breaks.push(lower)
    } else if higher > lower + 1 {
      gaps.push(lower)
    }
  }

  every_rank = List.filled_by(invented.rank_count, rank => rank)
  real_count = count_plays(invented, state, every_rank, invented.breaks)
  for index, gap in gaps {
    if count_plays(invented, state, kept, breaks + gaps[index + 1..]) != real_count {
      breaks.push(gap)
    }
  }

  breaks
}

fn expected_text(played: Played) -> Text {
  Played { invented, state, players, .. } = played
  kept = Set.of(state.mover + state.waiter + (state.last?.ranks else [])).keys().sorted()
  breaks = expected_breaks(invented, state, kept)
  words = kept.map(rank => if breaks.has(rank) { "{rank} |" } else { "{rank}" })
  kinds = invented.kinds.filter(kind => kind.named.all(rank => kept.has(rank)))
  var lines = "ranks: {words.join(" ")}\n{Game { ..invented, kinds }.rules_text()}"
  lines.add("hand {players[0]}: {ranks_text(state.mover)}\n")
  lines.add("hand {players[1]}: {ranks_text(state.waiter)}\n")
  if state.last is some(laid) { lines.add("table: {invented.laid_text(laid)}\n") }
  lines
}

// Returns what each player could do now, and what each could lead.
fn moves_of(given: Puzzle) -> List<List<Text>> {
  Puzzle { rules, start, .. } = given
  turned = start.after(rules, :pass)
  [start, turned, turned.after(rules, :pass)].map(
    position => position.moves(rules).map(move => move_text(rules, move))
  )
}

fn best_summary(given: Puzzle) -> Text {
  var solution = Report.new(given, Setup { searches: 1 })
  solution.summary(:quickest)
}

test "every byte of an ending is as the model has it" (seed: u64) {
  played = play_down(seed, each(6, 20))
  expect text(played.puzzle) == expected_text(played)
}

test "an ending reads back with the same moves, and is its own ending" (seed: u64) {
  given = play_down(seed, each(6, 20)).puzzle
  read_back = puzzle.parse(text(given))
  expect moves_of(read_back) == moves_of(given)
  expect text(read_back) == text(given)
}

test "an ending has the same --best solution as the puzzle that it came from" (seed: u64) {
  given = play_down(seed, 8).puzzle
  expect best_summary(puzzle.parse(text(given))) == best_summary(given)
}

test "odd names and words are kept, and a size isn't taken for a rank" {
  given = puzzle.parse("""
    ranks: 1 cards 2 a:b set é
    hand table: é a:b cards
    table:set\tcards
    allow ranks:\tset  01
    override hand: cards set   cards
    override allow: cards 2 é
    allow é2: set 2-2
    hand Zoë: set
    """)
  expected = """
    ranks: cards a:b set é
    allow ranks: set 01
    override hand: cards set cards
    allow é2: set 2-2
    hand table: cards a:b é
    hand Zoë: set
    table: hand cards set

    """
  expect text(given) == expected
  expect text(puzzle.parse(expected)) == expected
}
