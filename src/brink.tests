// Draws deals on the brink of a counted win. A count that's out by one only gives a wrong answer
// where it has nothing to spare, and random deals are seldom that close.
import random
import ./cards { Cards }
import ./model { Kind, Laid, State }
import ./plain { Solved }
import ./rules { Play }

// The hand whose win is being counted, the other one, and what's on the table.
pub data Contest { own: Cards, rival: Cards, on_table: Play? }

// A game, with all the plays of each of its kinds that has any.
pub type Brink { pub solved: Solved, plays: List<List<Laid>> }

// Most of these games have few kinds, since a hand that fits many seldom has a close count.
pub fn Brink.new(edit rng: random.Rng) -> Brink {
  var invented = model.invent_with(edit rng, rng.between(8, 16), has_many_runs: false)
  share = if rng.chance(0.2) { 1.0 } else { 0.4 * rng.float() }
  invented.kinds.retain(kind => is_single_or_pair(kind) or rng.chance(share))
  for line, edit kind in invented.kinds { kind.line = line }
  Brink {
    plays: invented.all_plays().chunks_by(laid => laid.kind).map(chunk => copy chunk),
    solved: Solved.new(invented, State { mover: [0], waiter: [0] }),
  }
}

fn is_single_or_pair(kind: Kind) -> Bool {
  kind.copies <= 2 and kind.length == 1 and kind.named.is_empty() and not kind.overrides
}

// Of two kinds, this takes the one with fewer cards.
fn Brink.some_kind(self, edit rng: random.Rng) -> [Laid] {
  (one, other) = (@plays[rng.below(@plays.size)], @plays[rng.below(@plays.size)])
  if one[0].ranks.size < other[0].ranks.size { one } else { other }
}

// Returns the hand as it was if there's no room for the cards.
fn with_cards(hand: Cards, ranks: [Int]) -> Cards {
  var larger = hand
  for rank in ranks { larger = cards.with_one_more(larger, rank) else return hand }
  larger
}

fn with_play(edit rng: random.Rng, hand: Cards, kind: [Laid]) -> Cards {
  with_cards(hand, kind[rng.below(kind.size)].ranks)
}

// One hand has several plays of the kind that's on the table, and the other is small.
fn Brink.deal(self, edit rng: random.Rng, kind: [Laid]) -> Contest {
  var own = with_play(edit rng, 0, kind)
  for _ in 0..rng.below(6) { own = with_play(edit rng, own, kind) }
  last = kind[rng.below(1 + rng.below(kind.size))]
  Contest {
    own,
    rival: cards.one_card(rng.below(@solved.invented.rank_count)),
    on_table: if rng.chance(0.85) { last.play() } else { none },
  }
}

// Adds a card or a play to the hand, or takes a card away.
fn Brink.changed(self, edit rng: random.Rng, hand: Cards, kind: [Laid]) -> Cards {
  rank = rng.below(@solved.invented.rank_count)
  match rng.below(8) {
    0 | 1 => with_play(edit rng, hand, kind)
    2 => with_play(edit rng, hand, @some_kind(edit rng))
    3 | 4 | 5 => with_cards(hand, [rank])
    else => {
      card = cards.one_card(rank)
      if hand != card and cards.holds(hand, card) { hand - card } else { hand }
    }
  }
}

// Changes a deal a little at a time. Returns each counted win that's one change from not being one.
pub fn Brink.close_calls(
  self,
  edit rng: random.Rng,
  is_sure: fn(Contest) -> Bool,
) -> List<Contest> {
  kind = @some_kind(edit rng)
  var contest = @deal(edit rng, kind), calls = List<Contest>()
  var was_sure = is_sure(contest)
  for _ in 0..30 {
    var next = contest
    if rng.chance(0.5) {
      next.own = @changed(edit rng, next.own, kind)
    } else {
      next.rival = @changed(edit rng, next.rival, kind)
    }

    if cards.total(next.own) + cards.total(next.rival) > 24 { continue }
    is_still_sure = is_sure(next)
    if is_still_sure != was_sure {
      _ = calls.push_unique(if was_sure { contest } else { next })
    }

    if is_still_sure or not was_sure { (contest, was_sure) = (next, is_still_sure) }
  }

  calls
}
