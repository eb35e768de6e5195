// The fewest plays that would empty a hand if nobody were in its way. No win is shorter than that.
import ./cards { Cards }
import ./game { Position }
import ./rules { Rules }

pub type Shedder { pub readonly rules: Rules, known: Map<Cards, Int> = Map() }

pub fn Shedder.new(rules: Rules) -> Shedder { Shedder { rules } }

pub fn Shedder.fewest_plays(edit self, hand: Cards) -> Int {
  if hand == 0 { return 0 }
  if @known.get(hand) is some(plays) { return plays }

  // The order of the plays doesn't matter, so the first can be one that starts at the lowest rank.
  var fewest = cards.max_ranks * cards.max_copies
  for lead in Position { mover: hand, waiter: hand }.moves(@rules) {
    if lead is :play(play) and play.rank == cards.lowest(hand) {
      fewest = min(fewest, 1 + @fewest_plays(cards.without(hand, @rules.cards_of(play))))
    }
  }

  @known[hand] = fewest
  fewest
}
