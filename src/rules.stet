// The combinations that a game allows, and which of them beats which.
import ./cards { Cards, Copies, Rank, Ranks, RunLength }

// A set is a run of one rank. Named cards are those cards exactly, moved down to rank 0, along with
// the rank that the lowest of them really has.
pub type Form = run(copies: Copies, length: RunLength) | named(cards: Cards, lowest: Rank)

// One size of one combination, such as a straight of six cards.
pub type Shape {
  pub readonly name: Text,
  pub readonly form: Form,
  pub readonly tier: Size,      // 0 is ordinary. A shape overrides all those of a lower tier.
  pub readonly pattern: Cards,  // Its cards, if it started at rank 0.
}

pub fn Shape.new(name: Str, form: Form, tier: Size) -> Shape {
  var pattern: Cards = 0
  match form {
    :run(copies, length) => for rank in 0..length { pattern += cards.one_card(rank) * u64(copies) }
    :named(named, _) => pattern = named
  }

  Shape { name, form, tier, pattern }
}

// A shape, by its index in the rules, and its lowest rank.
pub data Play { shape: Size, rank: Rank }

pub data Rules {
  rank_names: List<Text>,
  joins: Ranks,  // The ranks from which a run may go on to the next.
  shapes: List<Shape>,
}

pub fn Rules.has_name(self, name: Str) -> Bool { @shapes.any(shape => shape.name == name) }

// Returns the ranks at which the hand can make the shape.
pub inline fn Rules.starts(self, shape: Shape, hand: Cards) -> Ranks {
  match shape.form {
    :run(copies, length) => cards.run_starts(hand, @joins, copies, length)
    :named(named, lowest) => {
      if cards.holds(hand, named << (4 * lowest)) { cards.one_rank(lowest) } else { 0 }
    }
  }
}

pub inline fn Rules.cards_of(self, play: Play) -> Cards {
  @shapes[play.shape].pattern << (4 * play.rank)
}

// Says whether all of the play's cards would have ranks.
pub fn Rules.fits(self, play: Play) -> Bool {
  play.rank + cards.highest(@shapes[play.shape].pattern) < @rank_names.size
}

// Returns the ranks at which a shape would beat what's on the table.
pub inline fn Rules.beating_ranks(self, shape: Size, on_table: Play?) -> Ranks {
  require shape < @shapes.size
  require if on_table is some(last) { last.shape < @shapes.size }
  claim every rank in 0..16 {
    cards.has(result, rank) == match on_table {
      none => true
      some(last) => {
        @shapes[shape].tier > @shapes[last.shape].tier or (shape == last.shape and rank > last.rank)
      }
    }
  }

  last = on_table else return cards.all_ranks
  if shape == last.shape { return cards.ranks_above(last.rank) }
  if @shapes[shape].tier > @shapes[last.shape].tier { cards.all_ranks } else { 0 }
}
