// Draws deals on the brink of a counted win. A count that's out by one only gives a wrong answer
// where it has nothing to spare, and random deals are seldom that close.
import random
import ./cards { Cards }
import ./model { Game, Kind, Laid, State }
import ./plain { Solved }
import ./rules { Play }

// The hand whose win is being counted, the other one, and what's on the table.
pub data Contest { own: Cards, rival: Cards, on_table: Play? }

// A game, with all the plays of each of its kinds that has any.
pub type Brink { pub solved: Solved, plays: List<List<Laid>> }

// Most of these games have few kinds, since a hand that fits many seldom has a close count.
pub fn Brink.new(edit rng: random.Rng) -> Brink {
  var invented = model.invent_with(edit rng, rng.between(8, 16), has_many_runs: false)
  share = if rng.chance(0.2) { 1.0 } else { 0.4 * rng.float() }
  invented.kinds.retain(kind => is_single_or_pair(kind) or rng.chance(share))
  for line, edit kind in invented.kinds { kind.line = line }
  Brink {
    plays: invented.all_plays().chunks_by(laid => laid.kind).map(chunk => copy chunk),
    solved: Solved.new(invented, State { mover: [0], waiter: [0] }),
  }
}

fn is_single_or_pair(kind: Kind) -> Bool {
  kind.copies <= 2 and kind.length == 1 and kind.named.is_empty() and not kind.overrides
}

// Of two kinds, this takes the one with fewer cards.
fn Brink.some_kind(self, edit rng: random.Rng) -> [Laid] {
  (one, other) = (@plays[rng.below(@plays.size)], @plays[rng.below(@plays.size)])
  if one[0].ranks.size < other[0].ranks.size { one } else { other }
}

// Returns the hand as it was if there's no room for the cards.
fn with_cards(hand: Cards, ranks: [Int]) -> Cards {
  var larger = hand
  for rank in ranks { larger = cards.with_one_more(larger, rank) else return hand }
  larger
}

fn with_play(edit rng: random.Rng, hand: Cards, kind: [Laid]) -> Cards {
  with_cards(hand, kind[rng.below(kind.size)].ranks)
}

// One hand has several plays of the kind that's on the table, and the other is small.
fn Brink.deal(self, edit rng: random.Rng) -> Contest {
  kind = @some_kind(edit rng)
  rank_count = @solved.invented.rank_count
  var own = with_play(edit rng, 0, kind), rival = cards.one_card(rng.below(rank_count))
  for _ in 0..rng.below(6) { own = with_play(edit rng, own, kind) }
  if rng.chance(0.3) { own = with_play(edit rng, own, @some_kind(edit rng)) }
  for _ in 0..rng.below(3) { rival = with_cards(rival, [rng.below(rank_count)]) }
  if rng.chance(0.4) { rival = with_play(edit rng, rival, @some_kind(edit rng)) }
  last = kind[rng.below(1 + rng.below(kind.size))]
  Contest { own, rival, on_table: if rng.chance(0.85) { last.play() } else { none } }
}

// Deals a win that's counted as sure, and burdens the winner with low cards for as long as it
// still is. Returns none if the deal wasn't sure to begin with.
pub fn Brink.closest_call(self, edit rng: random.Rng, is_sure: fn(Contest) -> Bool) -> Contest? {
  var contest = @deal(edit rng)
  if not is_sure(contest) { return none }
  for _ in 0..5 {
    copies = if rng.chance(0.8) { 1 } else { 2 }
    low = List.filled(copies, rng.below(1 + cards.highest(contest.rival)))
    harder = Contest { ..contest, own: with_cards(contest.own, low) }
    if is_sure(harder) { contest = harder }
  }

  contest
}
