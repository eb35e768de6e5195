// Why removing gaps keeps the runs. Each way of doing it keeps the links, and the links decide the
// runs.
part of outline

// Says whether these are all the ranks from some rank up, or none.
spec fn are_top_ranks(ranks: Ranks) -> Bool {
  cards.is_rank_set(ranks) and (ranks <<% 4) & ~ranks == 0
}

// Each link is between two ranks that are held.
spec fn joins_cards(links: Ranks, hand: Cards) -> Bool {
  cards.is_packed(hand) and cards.is_rank_set(links) and every rank in 0..16 {
    if cards.has(links, rank) {
      rank < 15 and cards.count(hand, rank) > 0 and cards.count(hand, rank + 1) > 0
    }
  }
}

proof fn links_join_cards(links: Ranks, rules: Rules, hand: Cards) {
  require cards.is_packed(hand), are_links(links, rules, hand)
  claim joins_cards(links, hand)
  claim every rank in 0..16 {
    if cards.has(links, rank) { cards.has(rules.joins, rank) }
  }
}

// A place has a link just if its rank has one, and it leads to the next rank.
spec fn has_same_links(outline: Outline, ranks: [u8], hand: Cards, links: Ranks) -> Bool {
  has_same_cards(outline, ranks, hand) and every place in 0..16 {
    if cards.count(outline, place) > 0 {
      next = next_place(outline, place)
      cards.has(links, ranks[place]) == (cards.has(outline, place) and next < 16)
        and if cards.has(links, ranks[place]) {
          0 <= next and cards.count(outline, next) > 0 and ranks[next] == ranks[place] + 1
        }
    }
  }
}

proof fn runs_follow_links(
  outline: Outline,
  ranks: [u8],
  hand: Cards,
  links: Ranks,
  copies: Copies,
  length: RunLength,
  place: cards.Rank,
) {
  require has_same_links(outline, ranks, hand, links)
  claim has_run(outline, copies, length, place)
    == (cards.count(outline, place) > 0 and cards.is_run(hand, links, copies, length, ranks[place]))
  decreases length

  if cards.count(outline, place) > 0 and length > 1 {
    run_by_first_rank(hand, links, copies, length, ranks[place])
    if cards.has(links, ranks[place]) {
      runs_follow_links(outline, ranks, hand, links, copies, length - 1, next_place(outline, place))
    }
  }
}

proof fn run_by_first_rank(
  hand: Cards,
  links: Ranks,
  copies: Copies,
  length: RunLength,
  rank: cards.Rank,
) {
  require length > 1
  claim cards.is_run(hand, links, copies, length, rank)
    == (cards.count(hand, rank) >= copies
      and cards.has(links, rank)
      and cards.is_run(hand, links, copies, length - 1, rank + 1))
}

proof fn links_decide_runs(
  links: Ranks,
  rules: Rules,
  hand: Cards,
  shape: Shape,
  start: cards.Rank,
) {
  require cards.is_packed(hand), are_links(links, rules, hand), rules.shapes.has(shape)
  claim if shape.form is :run(copies, length) {
    cards.is_run(hand, links, copies, length, start)
      == cards.is_run(hand, rules.joins, copies, length, start)
  }
}

proof fn links_keep_runs(outline: Outline, ranks: [u8], rules: Rules, hand: Cards, links: Ranks) {
  require cards.is_packed(hand),
    are_links(links, rules, hand),
    has_same_links(outline, ranks, hand, links)
  claim is_outline(outline, ranks, rules, hand)

  prove every shape in rules.shapes {
    every place in 0..16 {
      if shape.form is :run(copies, length) {
        has_run(outline, copies, length, place)
          == (cards.count(outline, place) > 0
            and cards.is_run(hand, rules.joins, copies, length, ranks[place]))
      }
    }
  } by {
    if shape.form is :run(wide, long) {
      runs_follow_links(outline, ranks, hand, links, wide, long, place)
    }

    if cards.count(outline, place) > 0 {
      links_decide_runs(links, rules, hand, shape, ranks[place])
    }
  }
}

// The place has the rank's count and link. The top place's guard bit is never a link.
spec fn is_moved(
  outline: Outline,
  place: cards.Rank,
  hand: Cards,
  links: Ranks,
  rank: Int,
) -> Bool {
  0 <= rank < 16
    and cards.count(outline, place) == cards.count(hand, rank)
    and cards.has(links, rank) == (cards.has(outline, place) and place < 15)
}

proof fn next_places(outline: Outline, place: cards.Rank) {
  claim place < next_place(outline, place) <= 16 by bits
  claim next_place(outline, place) == 16
    or cards.count(outline, next_place(outline, place)) > 0 by bits
  claim every between in 0..16 {
    if place < between < next_place(outline, place) { cards.count(outline, between) == 0 }
  } by bits
}

// No held rank's key comes between those of two ranks that are linked.
spec fn keeps_links_together(keys: [u8], hand: Cards, links: Ranks) -> Bool {
  keys.size == 16 and every rank in 0..15 {
    if cards.has(links, rank) {
      keys[rank] < keys[rank + 1] and every other in 0..16 {
        if cards.count(hand, other) > 0 {
          keys[other] <= keys[rank] or keys[other] >= keys[rank + 1]
        }
      }
    }
  }
}

// The held ranks can be put in the order of any such keys, with gaps anywhere.
proof fn order_keeps_links(outline: Outline, ranks: [u8], hand: Cards, links: Ranks, keys: [u8]) {
  require joins_cards(links, hand), ranks.size == 16, keeps_links_together(keys, hand, links)
  require every place in 0..16 {
    if cards.count(outline, place) > 0 { is_moved(outline, place, hand, links, ranks[place]) }
  }

  require every later in 0..16 {
    every place in 0..later {
      if cards.count(outline, place) > 0 and cards.count(outline, later) > 0 {
        keys[ranks[place]] < keys[ranks[later]]
      }
    }
  }

  require every rank in 0..16 {
    if cards.count(hand, rank) > 0 {
      any place in 0..16 { cards.count(outline, place) > 0 and ranks[place] == rank }
    }
  }

  claim has_same_links(outline, ranks, hand, links)

  prove every place in 0..16 {
    every found in 0..16 {
      if cards.count(outline, place) > 0
          and cards.has(links, ranks[place])
          and cards.count(outline, found) > 0
          and ranks[found] == ranks[place] + 1 {
        next_place(outline, place) == found
      }
    }
  } by {
    next_places(outline, place)
    prove place < found
    prove next_place(outline, place) <= found
  }

  prove every place in 0..16 {
    if cards.count(outline, place) > 0 and cards.has(links, ranks[place]) {
      any found in 0..16 {
        cards.count(outline, found) > 0 and ranks[found] == ranks[place] + 1
      }
    }
  } by {
    prove ranks[place] < 15 and cards.count(hand, ranks[place] + 1) > 0
  }

  prove every place in 0..16 {
    next_place(outline, place) < 16
      or not cards.has(outline, place)
      or place == 15
      or cards.count(outline, place) == 0
  }

  prove every place in 0..16 { place < next_place(outline, place) } by {
    next_places(outline, place)
  }
}

spec fn digit(word: u64, place: cards.Rank) -> u64 { (word >> (4 * place)) & 15 }

proof fn same_digits(a: u64, a_place: cards.Rank, b: u64, b_place: cards.Rank) {
  require digit(a, a_place) == digit(b, b_place)
  claim cards.count(a, a_place) == cards.count(b, b_place)
    and cards.has(a, a_place) == cards.has(b, b_place)
}
