// Why only plays from the lowest rank need to be tried first, and why no win is shorter.
part of shedding

proof fn lowest_plays_suffice(rules: Rules, hand: Cards, plays: Int) {
  require hand != 0
  require every play: Play {
    if can_lead(rules, hand, play) and play.rank == cards.lowest(hand) {
      needs(rules, hand -% rules.laid(play), plays - 1)
    }
  }

  claim needs(rules, hand, plays)

  if cards.is_packed(hand) {
    prove every play: Play {
      if can_lead(rules, hand, play) { cards.is_packed(hand -% rules.laid(play)) }
    } by {
      what_is_left(rules, hand, play)
    }

    prove every fewer: Int {
      if fewer < plays { not can_shed(rules, hand, fewer) }
    } by {
      if can_shed(rules, hand, fewer) { lowest_goes_first(rules, hand, fewer) }
    }
  }
}

spec fn can_start_low(rules: Rules, hand: Cards, plays: Int) -> Bool {
  hand != 0 and any play: Play {
    can_lead(rules, hand, play)
      and play.rank == cards.lowest(hand)
      and can_shed(rules, hand -% rules.laid(play), plays - 1)
  }
}

proof fn lowest_goes_first(rules: Rules, hand: Cards, plays: Int) {
  require cards.is_packed(hand), hand != 0, can_shed(rules, hand, plays)
  decreases max(plays, 0)
  claim can_start_low(rules, hand, plays)

  prove every first: Play {
    if can_lead(rules, hand, first) and can_shed(rules, hand -% rules.laid(first), plays - 1) {
      can_start_low(rules, hand, plays)
    }
  } by {
    if first.rank != cards.lowest(hand) {
      rest = hand -% rules.laid(first)
      what_is_left(rules, hand, first)
      lowest_goes_first(rules, rest, plays - 1)
      prove every low: Play {
        if can_lead(rules, rest, low)
            and low.rank == cards.lowest(rest)
            and can_shed(rules, rest -% rules.laid(low), plays - 2) {
          can_start_low(rules, hand, plays)
        }
      } by {
        plays_swap(rules, hand, first, low)
      }
    }
  }
}

// A play's cards start at its rank, and any hand that holds them can make it.
proof fn cards_of_lead(rules: Rules, hand: Cards, play: Play, other: Cards) {
  require cards.is_packed(hand), cards.is_packed(other), can_lead(rules, hand, play)
  claim starts_at(rules.laid(play), play.rank) and cards.holds(hand, rules.laid(play))
  claim if cards.holds(other, rules.laid(play)) { can_lead(rules, other, play) }

  shape = rules.shapes[play.shape]
  made_shapes_are_held(shape, rules.joins, hand, play.rank)
  if shape.form is :named(named, lowest) { named_cards_start(named, lowest) }
}

spec fn starts_at(laid: Cards, rank: cards.Rank) -> Bool {
  cards.is_packed(laid) and cards.count(laid, rank) > 0 and every lower in 0..16 {
    if lower < rank { cards.count(laid, lower) == 0 }
  }
}

proof fn named_cards_start(named: Cards, lowest: cards.Rank) {
  require cards.is_packed(named), cards.count(named, 0) > 0
  claim starts_at(named <<% (4 * lowest), lowest) by bits
}

proof fn what_is_left(rules: Rules, hand: Cards, play: Play) {
  require cards.is_packed(hand), can_lead(rules, hand, play)
  claim hand != 0 and cards.is_packed(hand -% rules.laid(play))
  claim if play.rank != cards.lowest(hand) {
    hand -% rules.laid(play) != 0 and cards.lowest(hand -% rules.laid(play)) == cards.lowest(hand)
  }

  cards_of_lead(rules, hand, play, hand)
  lowest_stays(hand, rules.laid(play), play.rank)
}

proof fn lowest_stays(hand: Cards, laid: Cards, rank: cards.Rank) {
  require cards.is_packed(hand), starts_at(laid, rank), cards.holds(hand, laid)
  claim hand != 0 and cards.is_packed(hand -% laid) by bits
  claim if rank != cards.lowest(hand) {
    hand -% laid != 0 and cards.lowest(hand -% laid) == cards.lowest(hand)
  } by bits
}

proof fn plays_swap(rules: Rules, hand: Cards, first: Play, second: Play) {
  require cards.is_packed(hand), can_lead(rules, hand, first)
  require can_lead(rules, hand -% rules.laid(first), second)
  claim can_lead(rules, hand, second) and can_lead(rules, hand -% rules.laid(second), first)
  claim hand -% rules.laid(second) != 0
  claim hand -% rules.laid(first) -% rules.laid(second)
    == hand -% rules.laid(second) -% rules.laid(first)

  cards_of_lead(rules, hand, first, hand)
  cards_of_lead(rules, hand -% rules.laid(first), second, hand)
  cards_swap(hand, rules.laid(first), rules.laid(second))
  cards_of_lead(rules, hand, first, hand -% rules.laid(second))
  what_is_left(rules, hand -% rules.laid(second), first)
}

proof fn cards_swap(hand: Cards, first: Cards, second: Cards) {
  require cards.is_packed(hand), cards.is_packed(first), cards.is_packed(second)
  require cards.holds(hand, first), cards.holds(hand -% first, second)
  claim cards.holds(hand, second) and cards.holds(hand -% second, first) by bits
  claim cards.is_packed(hand -% second)
    and hand -% first -% second == hand -% second -% first by bits
}

// A winner's plays empty their hand, and there's at most one in each turn.
pub proof fn winners_shed(rules: Rules, position: Position, turns: Int) {
  require wins_within(rules, position, turns)
  decreases (max(turns, 0), 0)
  claim can_shed(rules, position.mover, turns)

  prove every move: Move {
    if position.allows(rules, move)
        and loses_within(rules, next(rules, position, move), turns - 1) {
      can_shed(rules, position.mover, turns)
    }
  } by {
    waiters_shed(rules, next(rules, position, move), turns - 1)
    if move is :pass { one_more_play(rules, position.mover, turns) }
  }
}

pub proof fn waiters_shed(rules: Rules, faced: Position, turns: Int) {
  require loses_within(rules, faced, turns)
  decreases (max(turns, 0), 1)
  claim can_shed(rules, faced.waiter, turns)

  if not faced.is_over() {
    prove every move: Move {
      if faced.allows(rules, move) { can_shed(rules, faced.waiter, turns) }
    } by {
      winners_shed(rules, next(rules, faced, move), turns)
    }
  }
}

proof fn one_more_play(rules: Rules, hand: Cards, plays: Int) {
  decreases max(plays, 0)
  claim if can_shed(rules, hand, plays - 1) { can_shed(rules, hand, plays) }

  if plays > 0 {
    prove every play: Play {
      if can_shed(rules, hand -% rules.laid(play), plays - 2) {
        can_shed(rules, hand -% rules.laid(play), plays - 1)
      }
    } by {
      one_more_play(rules, hand -% rules.laid(play), plays - 1)
    }
  }
}
