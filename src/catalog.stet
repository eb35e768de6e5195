// The rules' shapes, laid out for the search, which lists the plays of millions of hands.
import ./cards { Cards, Copies, Rank, Ranks, RunLength }
import ./game { Move, Position, add_plays, is_legal }
import ./rules { Play, Rules }

pub const slot_count = 16
pub type Slot = Int where 0 <= it < slot_count

// A shape, with what the search needs to know about it.
pub data Kind {
  shape: Size,
  tier: Size,
  pattern: Cards,
  copies: Copies,  // These two are 1 for named cards.
  length: RunLength,
  named: Cards,  // The cards at their real ranks, or 0 for a set or a run.
  size: u8,      // How many cards it has.
  // Ordinary runs are numbered from 1, smallest first, while the numbers last. Others have 0.
  slot: Slot = 0,
  unrelated: Size = 0,  // The next kind in its list that a hand might have, if it lacks this one.
}

pub inline fn Kind.is_set(self) -> Bool { @length == 1 and @named == 0 }
pub inline fn Kind.cards_at(self, rank: Rank) -> Cards { @pattern <<% (4 * rank) }

// Says whether each play of this kind has one of the other among its cards.
fn Kind.contains(self, other: Kind) -> Bool {
  @named | other.named == 0 and @copies >= other.copies and @length >= other.length
}

// Says whether the hand can make this kind, with that lowest rank.
pub spec fn Kind.is_at(self, joins: Ranks, hand: Cards, rank: Int) -> Bool {
  if @named == 0 { return cards.is_run(hand, joins, @copies, @length, rank) }
  rank == cards.lowest(@named) and cards.holds(hand, @named)
}

pub spec fn Kind.is_missing(self, joins: Ranks, hand: Cards) -> Bool {
  every rank in 0..16 { not @is_at(joins, hand, rank) }
}

// Says whether the kind is that shape of the rules.
pub spec fn Kind.is_from(self, rules: Rules) -> Bool {
  if @shape >= rules.shapes.size { return false }
  shape = rules.shapes[@shape]
  @tier == shape.tier and @pattern == shape.pattern and match shape.form {
    :run(copies, length) => @named == 0 and @copies == copies and @length == length
    :named(named, lowest) => {
      @named == named <<% (4 * lowest) and @named != 0 and cards.lowest(@named) == lowest
    }
  }
}

inline fn Kind.starts(self, joins: Ranks, hand: Cards) -> Ranks {
  claim cards.is_rank_set(result)
  claim every rank in 0..16 { cards.has(result, rank) == @is_at(joins, hand, rank) }

  if @named == 0 { return cards.run_starts(hand, joins, @copies, @length) }
  if cards.holds(hand, @named) { cards.one_rank(cards.lowest(@named)) } else { 0 }
}

// Going on to `unrelated` skips only kinds that contain this one.
spec fn skips_safely(kinds: [Kind]) -> Bool {
  every index, kind in kinds {
    index < kind.unrelated <= kinds.size
      and every later in index + 1..kind.unrelated { kinds[later].contains(kind) }
  }
}

fn with_skips(kinds: [Kind]) -> List<Kind> {
  claim skips_safely(result) and result.size == kinds.size
  claim every index, kind in result { kind == Kind { ..kinds[index], unrelated: kind.unrelated } }

  List.filled_by(kinds.size, index => Kind {
    ..kinds[index],
    unrelated: first_unrelated(kinds, index),
  })
}

fn first_unrelated(kinds: [Kind], index: Size) -> Size {
  require index < kinds.size
  claim index < result <= kinds.size
  claim every later in index + 1..result { kinds[later].contains(kinds[index]) }

  var later = index + 1
  while later < kinds.size and kinds[later].contains(kinds[index]) { later += 1 }
  later
}

proof fn skipped_kinds_are_missing(kinds: [Kind], index: Size, joins: Ranks, hand: Cards) {
  require skips_safely(kinds), index < kinds.size, kinds[index].is_missing(joins, hand)
  claim every later in index..kinds[index].unrelated { kinds[later].is_missing(joins, hand) }
}

// Sets and runs in order of their copies and then their length, so that each run is found by a
// shift from the last, and a run that's missing rules out the longer ones. Named cards come last.
pub type Ladder { pub readonly kinds: List<Kind> }
  claim skips_safely(@kinds)

fn Ladder.new(kinds: [Kind]) -> Ladder {
  claim every kind in kinds {
    any rung in result.kinds { rung.shape == kind.shape }
  }

  claim every rung in result.kinds {
    any kind in kinds { rung == Kind { ..kind, unrelated: rung.unrelated } }
  }

  Ladder { kinds: with_skips(kinds.sorted_by(kind => (kind.named != 0, kind.copies, kind.length))) }
}

// Says whether the ladder has just the rules' shapes whose tier is at least this.
pub spec fn Ladder.has_tiers_from(self, rules: Rules, least: Int) -> Bool {
  (every rung in @kinds { rung.is_from(rules) and rung.tier >= least })
    and every index, shape in rules.shapes {
      if shape.tier >= least {
        any rung in @kinds { rung.shape == index }
      }
    }
}

// How far up a ladder a hand has been tried, and the last runs that were found in it.
pub type Climb {
  pub readonly joins: Ranks,
  pub readonly hand: Cards,
  pub readonly next: Size = 0,
  copies: Copies,
  length: RunLength,
  starts: Ranks,
  joined: Ranks,
}
  claim cards.are_run_starts(@starts, @hand, @joins, @copies, @length)
  claim @joined == cards.ranks_with(@hand, @copies) & @joins

pub inline fn Climb.new(joins: Ranks, hand: Cards) -> Climb {
  claim result.joins == joins and result.hand == hand and result.next == 0

  starts = cards.run_starts(hand, joins, 1, 1)
  Climb { joins, hand, copies: 1, length: 1, starts, joined: cards.ranks_with(hand, 1) & joins }
}

inline fn Climb.starts_of(edit self, kind: Kind) -> Ranks {
  claim @joins == old @joins and @hand == old @hand and @next == old @next
  claim cards.is_rank_set(result)
  claim every rank in 0..16 { cards.has(result, rank) == kind.is_at(@joins, @hand, rank) }

  if kind.named != 0 { return kind.starts(@joins, @hand) }
  if kind.copies != @copies or kind.length < @length {
    @starts = cards.run_starts(@hand, @joins, kind.copies, 1)
    (@copies, @length, @joined) = (kind.copies, 1, cards.ranks_with(@hand, kind.copies) & @joins)
  }

  while @length < kind.length {
    // This is the type's first claim, which each shift keeps.
    invariant cards.are_run_starts(@starts, @hand, @joins, @copies, @length)

    proof cards.one_longer(@starts, @hand, @joins, @copies, @length)
    (@starts, @length) = (@joined & (@starts >> 4), @length + 1)
  }

  @starts
}

// Returns the place of the next kind that the hand can make, and the ranks at which it can.
pub inline fn Ladder.next_held(self, edit climb: Climb) -> (Size, Ranks)? {
  claim climb.joins == old climb.joins and climb.hand == old climb.hand
  claim every skipped in old climb.next..(result?.0 else @kinds.size) {
    skipped < @kinds.size and @kinds[skipped].is_missing(climb.joins, climb.hand)
  }

  claim if result is some((place, starts)) {
    old climb.next <= place < @kinds.size
      and climb.next == place + 1
      and starts != 0
      and cards.is_rank_set(starts)
      and every rank in 0..16 {
        cards.has(starts, rank) == @kinds[place].is_at(climb.joins, climb.hand, rank)
      }
  }

  var place = copy climb.next
  while place < @kinds.size {
    starts = climb.starts_of(@kinds[place])
    if starts != 0 {
      climb.next = place + 1
      return (place, starts)
    }

    proof skipped_kinds_are_missing(@kinds, place, climb.joins, climb.hand)
    place = @kinds[place].unrelated
  }

  none
}

pub type Catalog {
  pub readonly rules: ProofOnly<Rules>,
  pub readonly joins: Ranks,
  pub readonly kinds: List<Kind>,  // In the rules' order.
  first_override: Size,
  pub readonly all: Ladder,
  pub readonly overrides: Ladder,
  pub readonly spanning: Ladder,  // Runs and named cards, which depend on the ranks around them.

  // These have 1 for each number of cards above one that makes such a set. If a set could be
  // either, it's taken to override.
  pub readonly is_ordinary_set: [u8; 16],
  pub readonly is_overriding_set: [u8; 16],

  // For each number of cards of one rank, the most sets that override which they could make, and
  // how many of them are too few for any set but the ordinary single.
  pub readonly overriding_sets: [u8; 16],
  pub readonly singles: [u8; 16],
}
  claim @joins == @rules.joins and are_kinds_of(@kinds, @rules) and skips_safely(@kinds)
  claim every index, kind in @kinds {
    if index < @first_override { kind.tier == 0 }
  }
  claim @all.has_tiers_from(@rules, 0) and @overrides.has_tiers_from(@rules, 1)

pub spec fn are_kinds_of(kinds: [Kind], rules: Rules) -> Bool {
  kinds.size == rules.shapes.size
    and every index, kind in kinds { kind.shape == index and kind.is_from(rules) }
}

fn kinds_of(rules: Rules) -> List<Kind> {
  claim are_kinds_of(result, rules) and skips_safely(result)

  var kinds = List.filled_by(rules.shapes.size, index => kind_of(rules, index))
  runs = kinds.filter(kind => kind.length > 1 and kind.tier == 0).sorted_by(kind => kind.size)
  for place, run in runs.first_items(slot_count - 1) { kinds[run.shape].slot = place + 1 }

  with_skips(kinds)
}

fn ladder_from(kinds: [Kind], least_tier: Size, rules: ProofOnly<Rules>) -> Ladder {
  proved require are_kinds_of(kinds, rules)
  claim result.has_tiers_from(rules, least_tier)

  Ladder.new(kinds.filter(kind => kind.tier >= least_tier))
}

pub fn Catalog.new(rules: Rules) -> Catalog {
  claim result.rules == rules

  kinds = kinds_of(rules)
  var is_ordinary_set = [u8(0); 16], is_overriding_set = [u8(0); 16]
  for kind in kinds.filter(kind => kind.is_set() and kind.copies > 1) {
    if kind.tier > 0 { is_overriding_set[kind.copies] = 1 }
    is_ordinary_set[kind.copies] = 1 - is_overriding_set[kind.copies]
  }

  sets = kinds.filter(kind => kind.is_set() and (kind.copies > 1 or kind.tier > 0))
  var overriding_sets = [u8(0); 16], singles = [u8(0); 16]
  for count in 0..=cards.max_copies {
    overriding = sets.filter(kind => kind.tier > 0).map(kind => count / kind.copies)
    overriding_sets[count] = u8(overriding.max() else 0)
    singles[count] = if sets.any(kind => kind.copies <= count) { 0 } else { u8(count) }
  }

  Catalog {
    is_ordinary_set,
    is_overriding_set,
    overriding_sets,
    singles,
    rules: proof_only(rules),
    joins: rules.joins,
    first_override: kinds.find_where(kind => kind.tier > 0) else kinds.size,
    all: ladder_from(kinds, 0, proof_only(rules)),
    overrides: ladder_from(kinds, 1, proof_only(rules)),
    spanning: Ladder.new(kinds.filter(kind => not kind.is_set())),
    kinds,
  }
}

fn kind_of(rules: Rules, index: Size) -> Kind {
  claim result.shape == index and result.is_from(rules)

  shape = rules.shapes[index]
  (copies, length, named) = match shape.form {
    :run(run_copies, run_length) => (run_copies, run_length, u64(0))
    :named(pattern, lowest) => (1, 1, pattern << (4 * lowest))
  }

  size = u8(cards.total(shape.pattern))
  Kind { shape: index, tier: shape.tier, pattern: shape.pattern, copies, length, named, size }
}

// Returns the ranks at which the hand could answer a play with a higher one of the same kind.
pub inline fn Catalog.replies(self, hand: Cards, kind: Kind, rank: Rank) -> Ranks {
  claim cards.is_rank_set(result)
  claim every other in 0..16 {
    cards.has(result, other)
      == (kind.named == 0 and other > rank and kind.is_at(@joins, hand, other))
  }

  if kind.named != 0 { return 0 }
  cards.run_starts(hand, @joins, kind.copies, kind.length) & cards.ranks_above(rank)
}

// Replaces `moves` with the position's moves, in the rules' order.
pub inline fn Catalog.list_moves(self, position: Position, edit moves: List<Move>) {
  claim if @rules.could_lie(position.on_table) {
    every move: Move {
      moves.has(move) == (not position.is_over() and position.allows(@rules, move))
    }
  }

  moves.clear()
  if position.is_over() { return }
  if position.on_table is some(last) {
    @add_answers(position.mover, last, edit moves)
    moves.push(:pass)
  } else {
    @add_leads(position.mover, edit moves)
  }
}

inline fn Catalog.add_leads(self, hand: Cards, edit moves: List<Move>) {
  proved require moves.is_empty()
  claim every move: Move { moves.has(move) == is_legal(@rules, hand, none, move) }

  var index = 0
  while index < @kinds.size {
    invariant every move: Move {
      moves.has(move) == (move is :play(play) and play.shape < index and @can_make(hand, play))
    }

    starts = @kinds[index].starts(@joins, hand)
    add_plays(edit moves, index, starts)
    proof if starts == 0 { skipped_kinds_are_missing(@kinds, index, @joins, hand) }
    index = if starts == 0 { @kinds[index].unrelated } else { index + 1 }
  }
}

inline fn Catalog.add_answers(self, hand: Cards, last: Play, edit moves: List<Move>) {
  proved require moves.is_empty()
  claim if @rules.could_lie(last) {
    every move: Move {
      moves.has(move) == (move is :play(_) and is_legal(@rules, hand, last, move))
    }
  }

  beaten = @kinds[last.shape]
  var replies = @replies(hand, beaten, last.rank)
  spec higher = replies
  var index = @first_override
  while index < @kinds.size {
    invariant replies == higher or replies == 0
    invariant every move: Move {
      moves.has(move)
        == (move is :play(play)
          and if play.shape == last.shape {
            replies == 0 and cards.has(higher, play.rank)
          } else {
            play.shape < index and @can_make(hand, play) and @kinds[play.shape].tier > beaten.tier
          })
    }

    kind = @kinds[index]
    starts = kind.starts(@joins, hand)
    if starts != 0 and kind.tier > beaten.tier {
      if index > last.shape { add_plays(edit moves, last.shape, replace(edit replies, 0)) }
      add_plays(edit moves, index, starts)
    }

    proof if starts == 0 { skipped_kinds_are_missing(@kinds, index, @joins, hand) }
    index = if starts == 0 { kind.unrelated } else { index + 1 }
  }

  add_plays(edit moves, last.shape, replies)
  proof legal_by_kinds(self, hand, last)
}

pub spec fn Catalog.can_make(self, hand: Cards, play: Play) -> Bool {
  play.shape < @kinds.size and @kinds[play.shape].is_at(@joins, hand, play.rank)
}

// The kinds allow just what the rules do.
pub proof fn legal_by_kinds(catalog: Catalog, hand: Cards, on_table: Play?) {
  claim every play: Play {
    is_legal(catalog.rules, hand, on_table, :play(play))
      == (catalog.can_make(hand, play) and catalog.rules.beats(play.shape, play.rank, on_table))
  }
}
