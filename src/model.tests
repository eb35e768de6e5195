// A slow and plain version of the game, written from the spec's words. It keeps a hand as a list of
// ranks, and shares no logic with the program. The tests use it to judge invented games.
import random
import ./cards { Cards, Ranks }
import ./game { Move, Position }
import ./rules { Form, Play, Rules, Shape }

// A combination is the named ranks, or if there are none, `copies` each of `length` ranks in a row.
pub data Kind { copies: Int = 1, length: Int = 1, named: List<Int> = [], tier: Int = 0 }

// A run can't go on from a rank that's in `breaks`.
pub data Game { rank_count: Int, breaks: List<Int>, kinds: List<Kind> }

pub data Laid { kind: Int, ranks: List<Int> }
pub data State { mover: List<Int>, waiter: List<Int>, last: Laid? = none }

pub fn Game.combinations_in(self, hand: [Int]) -> List<Laid> {
  var found = List<Laid>()
  for index, kind in @kinds {
    if not kind.named.is_empty() {
      found.push(Laid { kind: index, ranks: kind.named })
      continue
    }

    for low in 0..=@rank_count - kind.length {
      if @breaks.any(rank => low <= rank < low + kind.length - 1) { continue }
      ranks = List.filled_by(kind.length * kind.copies, i => low + i / kind.copies)
      found.push(Laid { kind: index, ranks })
    }
  }

  found.filter(laid => laid.ranks.all(rank => copies(laid.ranks, rank) <= copies(hand, rank)))
}

fn copies(ranks: [Int], rank: Int) -> Int { ranks.count(each => each == rank) }

pub fn without(hand: [Int], ranks: [Int]) -> List<Int> {
  var left = copy hand
  for rank in ranks { _ = left.remove(left.find(rank) else panic("it isn't held")) }
  left
}

fn Game.beats(self, laid: Laid, last: Laid) -> Bool {
  if laid.kind == last.kind { return laid.ranks[0] > last.ranks[0] }
  @kinds[laid.kind].tier > @kinds[last.kind].tier
}

// Returns each state that one move can lead to. After a pass, `last` is none.
pub fn Game.next_states(self, state: State) -> List<State> {
  var states = List<State>()
  for laid in @combinations_in(state.mover) {
    if state.last is some(last) and not @beats(laid, last) { continue }
    states.push(State { mover: state.waiter, waiter: without(state.mover, laid.ranks), last: laid })
  }

  if state.last is not none {
    states.push(State { mover: state.waiter, waiter: state.mover })
  }

  states
}

// Tries every move. `known` has the states of this game that are already solved.
pub fn Game.mover_wins(self, state: State, edit known: Map<State, Bool>) -> Bool {
  if state.waiter.is_empty() { return false }
  if known.get(state) is some(wins) { return wins }
  wins = @next_states(state).any(next => not @mover_wins(next, edit known))
  known[state] = wins
  wins
}

// Invents a game. Most have few ranks, so that small hands make many combinations.
pub fn invent(edit rng: random.Rng) -> Game {
  rank_count = if rng.chance(0.2) { 16 } else { rng.between(3, 9) }
  var kinds: List<Kind> = [Kind {}], overrides = List<Kind>(), breaks = List<Int>()
  for rank in 0..rank_count {
    if rng.chance(0.1) { breaks.push(rank) }
  }

  for size in 1..=4 {
    if size > 1 and rng.chance(0.6) { kinds.push(Kind { copies: size }) }
    if size > 1 and rng.chance(0.15) { overrides.push(Kind { copies: size }) }
    if size < 3 and rng.chance(0.6) {
      shortest = rng.between(2, 4)
      for length in shortest..=shortest + rng.below(3) { kinds.push(Kind { copies: size, length }) }
    }
  }

  if rng.chance(0.15) { overrides.push(Kind { length: 3 }) }
  if rng.chance(0.02) { overrides.push(Kind {}) }
  for _ in 0..rng.below(3) {
    kind = Kind { named: deal_hand(edit rng, rank_count, rng.between(1, 3)) }
    if rng.chance(0.8) { overrides.push(kind) } else { kinds.push(kind) }
  }

  rng.shuffle(edit overrides)
  for index, kind in overrides { kinds.push(Kind { ..kind, tier: index + 1 }) }
  Game { rank_count, breaks, kinds }
}

fn deal_hand(edit rng: random.Rng, rank_count: Int, size: Int) -> List<Int> {
  var hand = List<Int>()
  while hand.size < size {
    rank = rng.below(rank_count)
    if copies(hand, rank) < 7 { hand.push(rank) }
  }

  hand.sorted()
}

// Deals two hands of up to `most` cards. Half of the time there's a play on the table.
pub fn Game.deal(self, edit rng: random.Rng, most: Int) -> State {
  mover = deal_hand(edit rng, @rank_count, rng.between(1, most))
  waiter = deal_hand(edit rng, @rank_count, rng.between(1, most))
  earlier = @combinations_in(deal_hand(edit rng, @rank_count, 6))
  State { mover, waiter, last: if rng.chance(0.5) { rng.choice(earlier) } else { none } }
}

// The rest turns the model's values into the program's.

pub fn packed(ranks: [Int]) -> Cards { ranks.sum(rank => u64(16).pow(rank)) }

pub fn Game.rules(self) -> Rules {
  var joins: Ranks = 0, shapes = List<Shape>()
  for rank in 0..@rank_count - 1 {
    if not @breaks.has(rank) { joins |= cards.one_rank(rank) }
  }

  for index, kind in @kinds {
    form: Form = match kind.named.first() {
      some(low) => :named(packed(kind.named.map(rank => rank - low)), low)
      none => :run(kind.copies, kind.length)
    }

    shapes.push(Shape.new("kind{index}", form, kind.tier))
  }

  Rules { rank_names: List.filled_by(@rank_count, rank => "{rank}"), joins, shapes }
}

pub fn State.position(self) -> Position {
  on_table = @last.map(laid => Play { shape: laid.kind, rank: laid.ranks[0] })
  Position { mover: packed(@mover), waiter: packed(@waiter), on_table }
}

// Returns the move that led to this state.
pub fn State.last_move(self) -> Move {
  if @position().on_table is some(play) { :play(play) } else { :pass }
}
