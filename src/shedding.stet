// The fewest plays that would empty a hand if nobody were in its way. No win is shorter than that.
part proofs/shedding

import ./cards { Cards }
import ./game { Move, Position, is_legal }
import ./rules { Play, Rules, made_shapes_are_held }
import ./turns { loses_within, next, wins_within }

pub type Shedder { pub readonly rules: Rules, known: Map<Cards, Int> = Map() }
  claim every hand, plays in @known { needs(@rules, hand, plays) }

// Says whether the hand can be led out in that many plays or fewer.
pub spec fn can_shed(rules: Rules, hand: Cards, plays: Int) -> Bool {
  decreases max(plays, 0)

  if hand == 0 { return plays >= 0 }
  plays > 0 and any play: Play {
    can_lead(rules, hand, play) and can_shed(rules, hand -% rules.laid(play), plays - 1)
  }
}

pub spec fn can_lead(rules: Rules, hand: Cards, play: Play) -> Bool {
  is_legal(rules, hand, none, :play(play))
}

pub spec fn needs(rules: Rules, hand: Cards, plays: Int) -> Bool {
  if cards.is_packed(hand) {
    every fewer: Int {
      if fewer < plays { not can_shed(rules, hand, fewer) }
    }
  }
}

pub fn Shedder.new(rules: Rules) -> Shedder {
  claim result.rules == rules

  Shedder { rules }
}

pub fn Shedder.fewest_plays(edit self, hand: Cards) -> Int {
  claim @rules == old @rules and needs(@rules, hand, result)

  if hand == 0 { return 0 }
  if @known.get(hand) is some(plays) { return plays }

  // The order of the plays doesn't matter, so the first can be one that starts at the lowest rank.
  var fewest = cards.max_ranks * cards.max_copies
  leads = Position { mover: hand, waiter: hand }.moves(@rules)
  for index, lead in leads {
    invariant every earlier in leads[..index] {
      if earlier is :play(play) and play.rank == cards.lowest(hand) {
        needs(@rules, hand -% @rules.laid(play), fewest - 1)
      }
    }

    if lead is :play(play) and play.rank == cards.lowest(hand) {
      fewest = min(fewest, 1 + @fewest_plays(cards.without(hand, @rules.cards_of(play))))
    }
  }

  proof lowest_plays_suffice(@rules, hand, fewest)
  @known[hand] = fewest
  fewest
}
