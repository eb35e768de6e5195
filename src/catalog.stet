// The rules' shapes, laid out for the search, which lists the plays of millions of hands.
import ./cards { Cards, Copies, Rank, Ranks, RunLength }
import ./game { Move, Position }
import ./matching
import ./rules { Play, Rules }

pub const slot_count = 16
pub type Slot = Int where 0 <= it < slot_count

// A shape, with what the search needs to know about it.
pub data Kind {
  shape: Size,
  tier: Size,
  pattern: Cards,
  copies: Copies,  // These two are 1 for named cards.
  length: RunLength,
  named: Cards,  // The cards at their real ranks, or 0 for a set or a run.
  size: u8,      // How many cards it has.
  // Ordinary runs are numbered from 1, smallest first, while the numbers last. Others have 0.
  slot: Slot = 0,
  wider: Size = 0,      // In a Ladder, where the next number of copies begins.
  unrelated: Size = 0,  // The next shape that a hand might have, if it lacks this one.
}

pub inline fn Kind.is_set(self) -> Bool { @length == 1 and @named == 0 }
pub inline fn Kind.cards_at(self, rank: Rank) -> Cards { @pattern <<% (4 * rank) }

// Says whether each play of this kind has one of the other among its cards.
fn Kind.contains(self, other: Kind) -> Bool {
  @named | other.named == 0 and @copies >= other.copies and @length >= other.length
}

// Sets and runs in order of their copies and then their length, so that each run is found by a
// shift from the last, and a run that's missing rules out the longer ones.
pub type Ladder { joins: Ranks, runs: List<Kind>, named: List<Kind> }

fn Ladder.new(joins: Ranks, kinds: [Kind]) -> Ladder {
  var runs = kinds.filter(kind => kind.named == 0).sorted_by(kind => (kind.copies, kind.length))
  for index in 0..runs.size {
    copies = runs[index].copies
    runs[index].wider = runs.partition_point(kind => kind.copies <= copies)
  }

  Ladder { joins, runs, named: kinds.filter(kind => kind.named != 0) }
}

// Visits each kind that the hand can make, with the ranks at which it can.
pub inline fn Ladder.each_held(self, hand: Cards, visit: fn(Kind, Ranks)) {
  var index = 0
  while index < @runs.size {
    end = @runs[index].wider
    var starts = cards.ranks_with(hand, @runs[index].copies), length = 1
    joined = starts & @joins
    while index < end {
      kind = @runs[index]
      while length < kind.length { (starts, length) = (joined & (starts >> 4), length + 1) }
      if starts == 0 { break }
      visit(kind, starts)
      index += 1
    }

    index = end
  }

  for kind in @named {
    if cards.holds(hand, kind.named) { visit(kind, cards.one_rank(cards.lowest(kind.named))) }
  }
}

pub type Catalog {
  pub readonly joins: Ranks,
  pub readonly kinds: List<Kind>,  // In the rules' order.
  first_override: Size,
  pub readonly all: Ladder,
  pub readonly overrides: Ladder,
  pub readonly spanning: Ladder,  // Runs and named cards, which depend on the ranks around them.

  // These have 1 for each number of cards above one that makes such a set. If a set could be
  // either, it's taken to override.
  pub readonly is_ordinary_set: [u8; 16],
  pub readonly is_overriding_set: [u8; 16],

  // For each number of cards of one rank, the most sets that override which they could make, and
  // how many of them are too few for any set but the ordinary single.
  pub readonly overriding_sets: [u8; 16],
  pub readonly singles: [u8; 16],
}

pub fn Catalog.new(rules: Rules) -> Catalog {
  var kinds = List.filled_by(rules.shapes.size, index => kind_of(rules, index))
  runs = kinds.filter(kind => kind.length > 1 and kind.tier == 0).sorted_by(kind => kind.size)
  for place, run in runs.first_items(slot_count - 1) { kinds[run.shape].slot = place + 1 }
  for index in 0..kinds.size {
    kind = copy kinds[index]
    later = kinds[index + 1..]
    kinds[index].unrelated =
      index + 1 + (later.find_where(each => not each.contains(kind)) else later.size)
  }

  var is_ordinary_set = [u8(0); 16], is_overriding_set = [u8(0); 16]
  for kind in kinds.filter(kind => kind.is_set() and kind.copies > 1) {
    if kind.tier > 0 { is_overriding_set[kind.copies] = 1 }
    is_ordinary_set[kind.copies] = 1 - is_overriding_set[kind.copies]
  }

  sets = kinds.filter(kind => kind.is_set() and (kind.copies > 1 or kind.tier > 0))
  var overriding_sets = [u8(0); 16], singles = [u8(0); 16]
  for count in 0..=cards.max_copies {
    overriding = sets.filter(kind => kind.tier > 0).map(kind => count / kind.copies)
    overriding_sets[count] = u8(overriding.max() else 0)
    singles[count] = if sets.any(kind => kind.copies <= count) { 0 } else { u8(count) }
  }

  Catalog {
    is_ordinary_set,
    is_overriding_set,
    overriding_sets,
    singles,
    joins: rules.joins,
    first_override: kinds.find_where(kind => kind.tier > 0) else kinds.size,
    all: Ladder.new(rules.joins, kinds),
    overrides: Ladder.new(rules.joins, kinds.filter(kind => kind.tier > 0)),
    spanning: Ladder.new(rules.joins, kinds.filter(kind => not kind.is_set())),
    kinds,
  }
}

fn kind_of(rules: Rules, index: Size) -> Kind {
  shape = rules.shapes[index]
  (copies, length, named) = match shape.form {
    :run(run_copies, run_length) => (run_copies, run_length, u64(0))
    :named(pattern, lowest) => (1, 1, pattern << (4 * lowest))
  }

  size = u8(matching.total(shape.pattern))
  Kind { shape: index, tier: shape.tier, pattern: shape.pattern, copies, length, named, size }
}

// Returns the ranks at which the hand could answer a play with a higher one of the same kind.
pub inline fn Catalog.replies(self, hand: Cards, kind: Kind, rank: Rank) -> Ranks {
  if kind.named != 0 { return 0 }
  cards.run_starts(hand, @joins, kind.copies, kind.length) & cards.ranks_above(rank)
}

// Replaces `moves` with the position's moves, in the rules' order.
pub inline fn Catalog.list_moves(self, position: Position, edit moves: List<Move>) {
  moves.clear()
  hand = position.mover
  last = position.on_table else {
    var index = 0
    while index < @kinds.size {
      starts = @starts(hand, @kinds[index])
      add_plays(edit moves, index, starts)
      index = if starts == 0 { @kinds[index].unrelated } else { index + 1 }
    }

    return
  }

  beaten = @kinds[last.shape]
  var replies = @replies(hand, beaten, last.rank)
  var index = @first_override
  while index < @kinds.size {
    kind = @kinds[index]
    starts = @starts(hand, kind)
    if starts != 0 and kind.tier > beaten.tier {
      if index > last.shape { add_plays(edit moves, last.shape, replace(edit replies, 0)) }
      add_plays(edit moves, index, starts)
    }

    index = if starts == 0 { kind.unrelated } else { index + 1 }
  }

  add_plays(edit moves, last.shape, replies)
  moves.push(:pass)
}

inline fn Catalog.starts(self, hand: Cards, kind: Kind) -> Ranks {
  if kind.named == 0 {
    return cards.run_starts(hand, @joins, kind.copies, kind.length)
  }

  if cards.holds(hand, kind.named) { cards.one_rank(cards.lowest(kind.named)) } else { 0 }
}

inline fn add_plays(edit moves: List<Move>, shape: Size, starts: Ranks) {
  cards.each_rank(starts, rank => moves.push(:play(Play { shape, rank })))
}
