// A slow and plain version of the game, written from the spec's words. It keeps a hand as a list of
// ranks, and shares no logic with the program. The tests use it to judge invented games.
import random
import ./cards { Cards }
import ./game { Move, Position }
import ./puzzle { Puzzle }
import ./rules { Play, Rules }

// A combination is the named ranks, or if there are none, `copies` each of `length` ranks in a row.
pub data Kind {
  copies: Int = 1,
  length: Int = 1,
  named: List<Int> = [],
  overrides: Bool = false,
  line: Int = 0,  // Which of the puzzle's lines of combinations has it.
}

// A run can't go on from a rank that's in `breaks`.
pub data Game { rank_count: Int, breaks: List<Int>, kinds: List<Kind> }

pub data Laid { kind: Int, ranks: List<Int> }
pub data State { mover: List<Int>, waiter: List<Int>, last: Laid? = none }

pub fn Game.combinations_in(self, hand: [Int]) -> List<Laid> {
  var found = List<Laid>()
  for index, kind in @kinds {
    if not kind.named.is_empty() {
      found.push(Laid { kind: index, ranks: kind.named })
      continue
    }

    for low in 0..=@rank_count - kind.length {
      if @breaks.any(rank => low <= rank < low + kind.length - 1) { continue }
      ranks = List.filled_by(kind.length * kind.copies, i => low + i / kind.copies)
      found.push(Laid { kind: index, ranks })
    }
  }

  found.filter(laid => laid.ranks.all(rank => copies(laid.ranks, rank) <= copies(hand, rank)))
}

fn copies(ranks: [Int], rank: Int) -> Int { ranks.count(each => each == rank) }

pub fn without(hand: [Int], ranks: [Int]) -> List<Int> {
  var left = copy hand
  for rank in ranks { _ = left.remove(left.find(rank) else panic("it isn't held")) }
  left
}

pub fn Game.beats(self, laid: Laid, last: Laid) -> Bool {
  if laid.kind == last.kind { return laid.ranks[0] > last.ranks[0] }
  (own, other) = (@kinds[laid.kind], @kinds[last.kind])
  if not own.overrides { return false }
  if own.line == other.line { return laid.ranks.size > last.ranks.size }
  not other.overrides or own.line > other.line
}

// Returns each state that one move can lead to. After a pass, `last` is none.
pub fn Game.next_states(self, state: State) -> List<State> {
  var states = List<State>()
  for laid in @combinations_in(state.mover) {
    if state.last is some(last) and not @beats(laid, last) { continue }
    states.push(State { mover: state.waiter, waiter: without(state.mover, laid.ranks), last: laid })
  }

  if state.last is not none {
    states.push(State { mover: state.waiter, waiter: state.mover })
  }

  states
}

// Tries every move. `known` has the states of this game that are already solved.
pub fn Game.mover_wins(self, state: State, edit known: Map<State, Bool>) -> Bool {
  if state.waiter.is_empty() { return false }
  if known.get(state) is some(wins) { return wins }
  wins = @next_states(state).any(next => not @mover_wins(next, edit known))
  known[state] = wins
  wins
}

// Who wins, and how many turns they take from here, passes included.
pub data Outcome { mover_wins: Bool, turns: Int }

// The winner makes the win as short as possible, and the loser as long. This tries every move.
pub fn Game.outcome(self, state: State, edit known: Map<State, Outcome>) -> Outcome {
  if state.waiter.is_empty() { return Outcome { mover_wins: false, turns: 0 } }
  if known.get(state) is some(found) { return found }
  nexts = @next_states(state).map(next => @outcome(next, edit known))
  found = match nexts.filter(next => not next.mover_wins).map(next => next.turns).min() {
    some(fewest) => Outcome { mover_wins: true, turns: 1 + fewest }
    none => {
      most = nexts.map(next => next.turns).max() else panic("the mover is stuck")
      Outcome { mover_wins: false, turns: most }
    }
  }

  known[state] = found
  found
}

// Invents a game. Most have few ranks, so that small hands make many combinations.
pub fn invent(edit rng: random.Rng) -> Game {
  rank_count = if rng.chance(0.2) { 16 } else { rng.between(3, 9) }
  invent_with(edit rng, rank_count, has_many_runs: rng.chance(0.15))
}

// A game with many runs has more kinds of them than the search has slots for.
pub fn invent_with(edit rng: random.Rng, rank_count: Int, has_many_runs: Bool) -> Game {
  var kinds: List<Kind> = [Kind {}], breaks = List<Int>()
  for rank in 0..rank_count {
    if rng.chance(if has_many_runs { 0.03 } else { 0.1 }) { breaks.push(rank) }
  }

  for size in 2..=7 {
    if rng.chance(if size <= 4 { 0.6 } else { 0.3 }) { kinds.push(Kind { copies: size }) }
  }

  for size in 1..=7 {
    if has_many_runs and size <= 5 {
      for length in 2..=if size == 1 { 16 } else { 5 } { kinds.push(Kind { copies: size, length }) }
    } else if rng.chance(if size <= 2 { 0.6 } else if size == 3 { 0.4 } else { 0.1 }) {
      kinds.append(invent_runs(edit rng, size, overrides: false))
    }
  }

  for size in 1..=7 {
    if rng.chance(if size == 1 { 0.02 } else { 0.15 }) {
      kinds.push(Kind { copies: size, overrides: true })
    }
  }

  for size in 1..=3 {
    if rng.chance(0.15) { kinds.append(invent_runs(edit rng, size, overrides: true)) }
  }

  // The reader refuses the same named cards twice, unless just one of the two overrides.
  for _ in 0..rng.below(3) {
    named = deal_hand(edit rng, rank_count, rng.between(1, 3))
    _ = kinds.push_unique(Kind { named, overrides: rng.chance(0.8) })
  }

  Game { rank_count, breaks, kinds: put_on_lines(edit rng, kinds) }
}

// Now and then a length is left out of the middle.
fn invent_runs(edit rng: random.Rng, size: Int, overrides: Bool) -> List<Kind> {
  shortest = rng.between(2, if size <= 2 { 4 } else { 3 })
  longest = if rng.chance(0.1) { 16 } else { shortest + rng.below(3) }
  var runs = List<Kind>()
  for length in shortest..=longest {
    if length == shortest or rng.chance(0.9) { runs.push(Kind { copies: size, length, overrides }) }
  }

  runs
}

// Most sizes share a line with the size before them. The lines come in any order.
fn put_on_lines(edit rng: random.Rng, kinds: [Kind]) -> List<Kind> {
  var lines = List<List<Kind>>(), placed = List<Kind>()
  for index, kind in kinds {
    if index == 0 or kinds[index - 1].next_size() != kind or rng.chance(0.3) { lines.push([]) }
    lines[lines.size - 1].push(kind)
  }

  rng.shuffle(edit lines)
  for line, sizes in lines { placed.append(sizes.map(kind => Kind { ..kind, line })) }
  placed
}

fn Kind.next_size(self) -> Kind {
  if @length == 1 {
    Kind { ..self, copies: @copies + 1 }
  } else {
    Kind { ..self, length: @length + 1 }
  }
}

fn deal_hand(edit rng: random.Rng, rank_count: Int, size: Int) -> List<Int> {
  var hand = List<Int>()
  while hand.size < size {
    rank = rng.below(rank_count)
    if copies(hand, rank) < 7 { hand.push(rank) }
  }

  hand.sorted()
}

// Deals two hands of up to `most` cards. Half of the time there's a play on the table.
pub fn Game.deal(self, edit rng: random.Rng, most: Int) -> State {
  mover = deal_hand(edit rng, @rank_count, rng.between(1, most))
  waiter = deal_hand(edit rng, @rank_count, rng.between(1, most))
  earlier = @combinations_in(deal_hand(edit rng, @rank_count, 6))
  State { mover, waiter, last: if rng.chance(0.5) { rng.choice(earlier) } else { none } }
}

// Deals hands of these sizes. Random cards seldom make a long or a wide run, so these are partly
// put together from the game's own plays, and often from the kind that's on the table.
pub fn Game.deal_exactly(self, edit rng: random.Rng, mover_size: Int, waiter_size: Int) -> State {
  require max(mover_size, waiter_size) <= 7 * @rank_count

  plays = @all_plays()
  last = plays[rng.below(plays.size)]
  mover = @gather(edit rng, plays, last.kind, mover_size)
  waiter = @gather(edit rng, plays, last.kind, waiter_size)
  State { mover, waiter, last: if rng.chance(0.4) { last } else { none } }
}

fn Game.gather(self, edit rng: random.Rng, plays: [Laid], favored: Int, size: Int) -> List<Int> {
  var hand = List<Int>()
  while hand.size < size {
    added = match rng.below(4) {
      0 => rng.choice(plays.filter(laid => laid.kind == favored))?.ranks else []
      1 => plays[rng.below(plays.size)].ranks
      else => List.filled(1, rng.below(@rank_count))
    }

    larger = hand + added
    if larger.size <= size and added.all(rank => copies(larger, rank) <= 7) { hand = larger }
  }

  hand.sorted()
}

// The fullest hand can make every play of the game.
pub fn Game.all_plays(self) -> List<Laid> {
  @combinations_in(List.filled_by(7 * @rank_count, index => index / 7))
}

// The rest turns the model's values into the program's.

pub fn packed(ranks: [Int]) -> Cards { ranks.sum(rank => u64(16).pow(rank)) }

pub fn ranks_text(ranks: [Int]) -> Text { ranks.map(rank => "{rank}").join(" ") }

// A combination is named after its line.
pub fn Game.laid_text(self, laid: Laid) -> Text {
  "line{@kinds[laid.kind].line} {ranks_text(laid.ranks)}"
}

// Returns the move that led to this state, as it should be printed.
pub fn Game.spelled(self, state: State) -> Text {
  if state.last is some(laid) { @laid_text(laid) } else { "pass" }
}

fn sizes_text(least: Int, most: Int, limit: Int) -> Text {
  if most == limit { "{least}+" } else if most == least { "{least}" } else { "{least}-{most}" }
}

fn line_text(first: Kind, last: Kind) -> Text {
  form = if not first.named.is_empty() {
    "cards {ranks_text(first.named)}"
  } else if first.length == 1 {
    "set {sizes_text(first.copies, last.copies, 7)}"
  } else {
    width = if first.copies == 1 { "" } else { " of {first.copies}" }
    "run {sizes_text(first.length, last.length, 16)}{width}"
  }

  "{if first.overrides { "override" } else { "allow" }} line{first.line}: {form}\n"
}

pub fn Game.rules_text(self) -> Text {
  var text = ""
  for sizes in @kinds.chunks_by(kind => kind.line) {
    text.add(line_text(sizes[0], sizes[sizes.size - 1]))
  }

  text
}

// Writes the puzzle out and has the program read it, so every drawn test tries the reader too.
pub fn Game.puzzle(self, start: State) -> Puzzle {
  var text = "ranks:"
  for rank in 0..@rank_count {
    text.add(if @breaks.has(rank) { " {rank} |" } else { " {rank}" })
  }

  text.add("\n{@rules_text()}")
  text.add("hand Ann: {ranks_text(start.mover)}\nhand Bob: {ranks_text(start.waiter)}\n")
  if start.last is some(laid) { text.add("table: {@laid_text(laid)}\n") }
  puzzle.parse(text) catch e { panic("{e.message}, in {text}") }
}

pub fn Game.rules(self) -> Rules { @puzzle(State { mover: [0], waiter: [0] }).rules }

pub fn Laid.play(self) -> Play { Play { shape: @kind, rank: @ranks[0] } }

pub fn State.position(self) -> Position {
  on_table = @last.map(laid => laid.play())
  Position { mover: packed(@mover), waiter: packed(@waiter), on_table }
}

// Returns the move that led to this state.
pub fn State.last_move(self) -> Move {
  if @position().on_table is some(play) { :play(play) } else { :pass }
}
