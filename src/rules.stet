// The combinations that a game allows, and which of them beats which.
import ./cards { Cards, Copies, Rank, Ranks, RunLength }

// A set is a run of one rank. Named cards are those cards exactly, moved down to rank 0, along with
// the rank that the lowest of them really has.
pub type Form = run(copies: Copies, length: RunLength) | named(cards: Cards, lowest: Rank)

// One size of one combination, such as a straight of six cards.
pub type Shape {
  pub readonly name: Text,
  pub readonly form: Form,
  pub readonly tier: Size,      // 0 is ordinary. A shape overrides all those of a lower tier.
  pub readonly pattern: Cards,  // Its cards, if it started at rank 0.
}
  claim @form.is_sound() and is_pattern_of(@form, @pattern)

// Named cards really start at their lowest rank, and all have ranks.
pub fn Form.is_sound(self) -> Bool {
  :named(named, lowest) = self else return true
  named & cards.all_ranks == 0
    and cards.count(named, 0) > 0
    and (named <<% (4 * lowest)) >> (4 * lowest) == named
}

pub spec fn is_pattern_of(form: Form, pattern: Cards) -> Bool {
  match form {
    :run(copies, length) => is_run_of(pattern, copies, 0, length)
    :named(named, _) => pattern == named
  }
}

// Says whether these are just `copies` cards of each of `length` ranks from `start` up.
pub spec fn is_run_of(laid: Cards, copies: Int, start: Int, length: Int) -> Bool {
  cards.is_packed(laid) and every rank in 0..16 {
    cards.count(laid, rank) == if start <= rank < start + length { copies } else { 0 }
  }
}

pub fn Shape.new(name: Str, form: Form, tier: Size) -> Shape {
  require form.is_sound()
  claim result.name == name and result.form == form and result.tier == tier

  pattern = match form {
    :run(copies, length) => run_pattern(copies, length)
    :named(named, _) => named
  }

  Shape { name, form, tier, pattern }
}

fn run_pattern(copies: Copies, length: RunLength) -> Cards {
  claim is_run_of(result, copies, 0, length) by bits

  var pattern: Cards = 0
  for rank in 0..length { pattern += cards.one_card(rank) * u64(copies) }
  pattern
}

// A shape, by its index in the rules, and its lowest rank.
pub data Play { shape: Size, rank: Rank }

pub data Rules {
  rank_names: List<Text>,
  joins: Ranks,  // The ranks from which a run may go on to the next.
  shapes: List<Shape>,
}

pub fn Rules.has_name(self, name: Str) -> Bool { @shapes.any(shape => shape.name == name) }

// Returns the ranks at which the hand can make the shape.
pub inline fn Rules.starts(self, shape: Shape, hand: Cards) -> Ranks {
  claim cards.is_rank_set(result)
  claim every rank in 0..16 {
    cards.has(result, rank) == is_made(shape.form, @joins, hand, rank)
  }

  match shape.form {
    :run(copies, length) => cards.run_starts(hand, @joins, copies, length)
    :named(named, lowest) => {
      if cards.holds(hand, named << (4 * lowest)) { cards.one_rank(lowest) } else { 0 }
    }
  }
}

pub inline fn Rules.cards_of(self, play: Play) -> Cards {
  claim result == @laid(play)

  @shapes[play.shape].pattern << (4 * play.rank)
}

// The same cards, for any play at all.
pub spec fn Rules.laid(self, play: Play) -> Cards {
  if play.shape < @shapes.size { @shapes[play.shape].pattern <<% (4 * play.rank) } else { 0 }
}

// Says whether all of the play's cards would have ranks.
pub fn Rules.fits(self, play: Play) -> Bool {
  play.rank + cards.highest(@shapes[play.shape].pattern) < @rank_names.size
}

// Returns the ranks at which a shape would beat what's on the table.
pub inline fn Rules.beating_ranks(self, shape: Size, on_table: Play?) -> Ranks {
  require shape < @shapes.size
  require if on_table is some(last) { last.shape < @shapes.size }
  claim every rank in 0..16 { cards.has(result, rank) == @beats(shape, rank, on_table) }

  last = on_table else return cards.all_ranks
  if shape == last.shape { return cards.ranks_above(last.rank) }
  if @shapes[shape].tier > @shapes[last.shape].tier { cards.all_ranks } else { 0 }
}

// Says whether the hand can make a play of that form, with that lowest rank.
pub spec fn is_made(form: Form, joins: Ranks, hand: Cards, rank: Int) -> Bool {
  match form {
    :run(copies, length) => cards.is_run(hand, joins, copies, length, rank)
    :named(named, lowest) => rank == lowest and cards.holds(hand, named <<% (4 * lowest))
  }
}

// Named cards can only be on the table at their own rank.
pub spec fn Rules.could_lie(self, on_table: Play?) -> Bool {
  last = on_table else return true
  last.shape < @shapes.size
    and if @shapes[last.shape].form is :named(_, lowest) { last.rank == lowest }
}

// Anything may be led. Otherwise it takes the same shape at a higher rank, or a higher tier.
pub spec fn Rules.beats(self, shape: Size, rank: Int, on_table: Play?) -> Bool {
  last = on_table else return true
  shape < @shapes.size
    and last.shape < @shapes.size
    and (@shapes[shape].tier > @shapes[last.shape].tier
      or (shape == last.shape and rank > last.rank))
}

// A shape that a hand can make takes just the cards that it should, and the hand has them all.
pub proof fn made_shapes_are_held(shape: Shape, joins: Ranks, hand: Cards, rank: Rank) {
  require is_made(shape.form, joins, hand, rank)
  claim cards.holds(hand, shape.pattern <<% (4 * rank))
  claim if shape.form is :run(copies, length) {
    is_run_of(shape.pattern <<% (4 * rank), copies, rank, length)
  }

  if shape.form is :run(copies, length) {
    runs_are_held(shape.pattern, copies, length, joins, hand, rank)
  }
}

proof fn runs_are_held(
  pattern: Cards,
  copies: Copies,
  length: RunLength,
  joins: Ranks,
  hand: Cards,
  rank: Rank,
) {
  require is_run_of(pattern, copies, 0, length), cards.is_run(hand, joins, copies, length, rank)
  claim is_run_of(pattern <<% (4 * rank), copies, rank, length) by bits
  claim cards.holds(hand, pattern <<% (4 * rank)) by bits
}
