// Why removing gaps keeps the runs. Each way of doing it keeps the links, and the links decide the
// runs.
part of outline

// Says whether these are all the ranks from some rank up, or none.
spec fn are_top_ranks(ranks: Ranks) -> Bool {
  cards.is_rank_set(ranks) and (ranks <<% 4) & ~ranks == 0
}

// Each link is between two ranks that are held.
spec fn joins_cards(links: Ranks, hand: Cards) -> Bool {
  cards.is_packed(hand) and cards.is_rank_set(links) and every rank in 0..16 {
    if cards.has(links, rank) {
      rank < 15 and cards.count(hand, rank) > 0 and cards.count(hand, rank + 1) > 0
    }
  }
}

proof fn links_join_cards(links: Ranks, rules: Rules, hand: Cards) {
  require cards.is_packed(hand), are_links(links, rules, hand)
  claim joins_cards(links, hand)
  claim every rank in 0..16 {
    if cards.has(links, rank) { cards.has(rules.joins, rank) }
  }
}

// A place has a link just if its rank has one, and it leads to the next rank.
spec fn has_same_links(outline: Outline, ranks: [u8], hand: Cards, links: Ranks) -> Bool {
  has_same_cards(outline, ranks, hand) and every place in 0..16 {
    if cards.count(outline, place) > 0 {
      next = next_place(outline, place)
      cards.has(links, ranks[place]) == (cards.has(outline, place) and next < 16)
        and if cards.has(links, ranks[place]) {
          0 <= next and cards.count(outline, next) > 0 and ranks[next] == ranks[place] + 1
        }
    }
  }
}

proof fn runs_follow_links(
  outline: Outline,
  ranks: [u8],
  hand: Cards,
  links: Ranks,
  copies: Copies,
  length: RunLength,
  place: cards.Rank,
) {
  require has_same_links(outline, ranks, hand, links)
  claim has_run(outline, copies, length, place)
    == (cards.count(outline, place) > 0 and cards.is_run(hand, links, copies, length, ranks[place]))
  decreases length

  if cards.count(outline, place) > 0 and length > 1 {
    run_by_first_rank(hand, links, copies, length, ranks[place])
    if cards.has(links, ranks[place]) {
      runs_follow_links(outline, ranks, hand, links, copies, length - 1, next_place(outline, place))
    }
  }
}

proof fn run_by_first_rank(
  hand: Cards,
  links: Ranks,
  copies: Copies,
  length: RunLength,
  rank: cards.Rank,
) {
  require length > 1
  claim cards.is_run(hand, links, copies, length, rank)
    == (cards.count(hand, rank) >= copies
      and cards.has(links, rank)
      and cards.is_run(hand, links, copies, length - 1, rank + 1))
}

proof fn links_decide_runs(
  links: Ranks,
  rules: Rules,
  hand: Cards,
  shape: Shape,
  start: cards.Rank,
) {
  require cards.is_packed(hand), are_links(links, rules, hand), rules.shapes.has(shape)
  claim if shape.form is :run(copies, length) {
    cards.is_run(hand, links, copies, length, start)
      == cards.is_run(hand, rules.joins, copies, length, start)
  }
}

proof fn links_keep_runs(outline: Outline, ranks: [u8], rules: Rules, hand: Cards, links: Ranks) {
  require cards.is_packed(hand),
    are_links(links, rules, hand),
    has_same_links(outline, ranks, hand, links)
  claim is_outline(outline, ranks, rules, hand)

  prove every shape in rules.shapes {
    every place in 0..16 {
      if shape.form is :run(copies, length) {
        has_run(outline, copies, length, place)
          == (cards.count(outline, place) > 0
            and cards.is_run(hand, rules.joins, copies, length, ranks[place]))
      }
    }
  } by {
    if shape.form is :run(wide, long) {
      runs_follow_links(outline, ranks, hand, links, wide, long, place)
    }

    if cards.count(outline, place) > 0 {
      links_decide_runs(links, rules, hand, shape, ranks[place])
    }
  }
}

// Counts the ranks below this one that have cards.
spec fn held_below(word: u64, rank: Int) -> Int {
  claim 0 <= result <= max(rank, 0)
  decreases max(rank, 0)

  if rank <= 0 or rank > 16 { return 0 }
  held_below(word, rank - 1) + Int(cards.count(word, rank - 1) > 0)
}

// From `first` up, the ranks that have cards are side by side, in order, with their guard bits.
spec fn is_closed_from(closed: u64, word: u64, first: Int) -> Bool {
  shift = first - held_below(word, first)
  (every rank in 0..16 {
    if rank < first { digit(closed, rank) == digit(word, rank) }
  })
    and (every rank in 0..16 {
      if rank >= first and cards.count(word, rank) > 0 {
        0 <= held_below(word, rank) + shift < 16
          and digit(closed, held_below(word, rank) + shift) == digit(word, rank)
      }
    })
    and every place in 0..16 {
      if place >= held_below(word, 16) + shift { digit(closed, place) == 0 }
    }
}

proof fn one_more_gap(closed: u64, word: u64, gap: cards.Rank) {
  require is_closed_from(closed, word, gap + 1)
  claim is_closed_from(
    if cards.count(closed, gap) == 0 { remove_gap(closed, gap) } else { closed },
    word,
    gap,
  )

  same_digits(closed, gap, word, gap)
  removing_moves_digits(closed, gap)
  places_rise(word, gap + 1)
}

proof fn removing_moves_digits(word: u64, gap: cards.Rank) {
  claim every place in 0..16 {
    digit(remove_gap(word, gap), place)
      == if place < gap {
        digit(word, place)
      } else if place < 15 {
        digit(word, place + 1)
      } else {
        0
      }
  } by bits
}

spec fn digit(word: u64, place: cards.Rank) -> u64 { (word >> (4 * place)) & 15 }

proof fn same_digits(a: u64, a_place: cards.Rank, b: u64, b_place: cards.Rank) {
  require digit(a, a_place) == digit(b, b_place)
  claim cards.count(a, a_place) == cards.count(b, b_place)
    and cards.has(a, a_place) == cards.has(b, b_place)
}

proof fn places_rise(word: u64, rank: Int) {
  require 0 <= rank <= 16
  claim every later in rank..17 { held_below(word, rank) <= held_below(word, later) }
}

proof fn places_are_filled(word: u64, end: Int, place: Int) {
  require end <= 16, 0 <= place < held_below(word, end)
  claim any rank in 0..16 {
    cards.count(word, rank) > 0 and held_below(word, rank) == place
  }

  decreases max(end, 0)

  if place < held_below(word, end - 1) { places_are_filled(word, end - 1, place) }
}

// A pinned rank stays where it is, and the others that are held keep their order.
spec fn place_of(hand: Cards, pinned: Ranks, rank: cards.Rank) -> Int {
  if cards.has(pinned, rank) { rank } else { held_below(hand, rank) }
}

// Returns 16 for a place that's left empty.
spec fn rank_at(hand: Cards, pinned: Ranks, place: Int) -> Int {
  claim if result == 16 {
    every rank in 0..16 {
      cards.count(hand, rank) == 0 or place_of(hand, pinned, rank) != place
    }
  } else {
    0 <= result < 16 and cards.count(hand, result) > 0 and place_of(hand, pinned, result) == place
  }

  range_list(0, 16)
      .first_where(rank => cards.count(hand, rank) > 0 and place_of(hand, pinned, rank) == place)
    else 16
}

spec fn unpinned(word: u64, pinned: Ranks) -> u64 { word ^ (word & whole_digits(pinned)) }

spec fn with_pinned(closed: u64, word: u64, pinned: Ranks) -> Outline {
  closed | (word & whole_digits(pinned)) | (pinned & has_pinned)
}

proof fn unpinned_ranks(hand: Cards, links: Ranks, pinned: Ranks) {
  require joins_cards(links, hand), are_top_ranks(pinned)

  spec word = unpinned(hand | links, pinned)
  claim word & cards.all_ranks & ~cards.ranks_with(word, 1) == 0 by bits
  claim every rank in 0..16 {
    if cards.has(pinned, rank) {
      cards.count(word, rank) == 0
    } else {
      cards.count(word, rank) == cards.count(hand, rank)
        and cards.has(word, rank) == cards.has(links, rank)
    }
  } by bits
}

proof fn unpinned_places(hand: Cards, links: Ranks, pinned: Ranks, rank: cards.Rank) {
  require joins_cards(links, hand), are_top_ranks(pinned)

  spec word = unpinned(hand | links, pinned)
  claim if cards.has(pinned, rank) {
    held_below(word, 16) <= rank
  } else {
    held_below(word, rank) == held_below(hand, rank)
  }

  unpinned_ranks(hand, links, pinned)
  top_ranks_go_on(pinned, rank)
  if cards.has(pinned, rank) {
    prove every later in rank..17 { held_below(word, later) == held_below(word, rank) }
  } else {
    prove every lower in 0..rank + 1 { held_below(word, lower) == held_below(hand, lower) }
  }
}

proof fn pinned_ranks_stay(closed: u64, hand: Cards, links: Ranks, pinned: Ranks) {
  require joins_cards(links, hand), are_top_ranks(pinned)

  spec outline = with_pinned(closed, hand | links, pinned)
  claim every place in 0..16 {
    if not cards.has(pinned, place) {
      digit(outline, place) == digit(closed, place)
    } else if digit(closed, place) == 0 {
      is_moved(outline, place, hand, links, place)
    } else {
      true
    }
  } by bits
}

proof fn top_ranks_go_on(pinned: Ranks, rank: cards.Rank) {
  require are_top_ranks(pinned)
  claim every later in 0..16 {
    if later > rank and cards.has(pinned, rank) { cards.has(pinned, later) }
  } by bits

  claim every lower in 0..16 {
    if lower < rank and cards.has(pinned, lower) { cards.has(pinned, rank) }
  } by bits
}

proof fn rank_is_moved(closed: u64, hand: Cards, links: Ranks, pinned: Ranks, rank: cards.Rank) {
  require joins_cards(links, hand),
    are_top_ranks(pinned),
    is_closed_from(closed, unpinned(hand | links, pinned), 0)
  require cards.count(hand, rank) > 0
  claim 0 <= place_of(hand, pinned, rank) <= rank
    and is_moved(
      with_pinned(closed, hand | links, pinned),
      place_of(hand, pinned, rank),
      hand,
      links,
      rank,
    )
  claim every later in rank + 1..16 { place_of(hand, pinned, rank) < place_of(hand, pinned, later) }

  word = unpinned(hand | links, pinned)
  unpinned_ranks(hand, links, pinned)
  pinned_ranks_stay(closed, hand, links, pinned)
  top_ranks_go_on(pinned, rank)
  unpinned_places(hand, links, pinned, rank)
  if not cards.has(pinned, rank) {
    place = held_below(word, rank)
    places_rise(hand, rank + 1)
    prove held_below(hand, rank + 1) == place + 1
    prove not cards.has(pinned, place)
    prove digit(closed, place) == digit(word, rank)
    same_digits(with_pinned(closed, hand | links, pinned), place, word, rank)
  }
}

proof fn place_has_a_rank(
  closed: u64,
  hand: Cards,
  links: Ranks,
  pinned: Ranks,
  place: cards.Rank,
) {
  require joins_cards(links, hand),
    are_top_ranks(pinned),
    is_closed_from(closed, unpinned(hand | links, pinned), 0)
  require cards.count(with_pinned(closed, hand | links, pinned), place) > 0
  claim rank_at(hand, pinned, place) < 16

  word = unpinned(hand | links, pinned)
  unpinned_ranks(hand, links, pinned)
  pinned_ranks_stay(closed, hand, links, pinned)
  unpinned_places(hand, links, pinned, place)
  if cards.has(pinned, place) {
    prove digit(closed, place) == 0
    prove cards.count(hand, place) > 0 and place_of(hand, pinned, place) == place
  } else {
    prove digit(closed, place) != 0
    places_are_filled(word, 16, place)
    prove every rank in 0..16 {
      if cards.count(word, rank) > 0 {
        cards.count(hand, rank) > 0 and held_below(word, rank) == place_of(hand, pinned, rank)
      }
    }
  }
}

proof fn closing_keeps_links(closed: u64, hand: Cards, links: Ranks, pinned: Ranks, ranks: [u8]) {
  require joins_cards(links, hand),
    are_top_ranks(pinned),
    is_closed_from(closed, unpinned(hand | links, pinned), 0)
  require ranks.size == 16, every place in 0..16 { ranks[place] == rank_at(hand, pinned, place) }
  claim has_same_links(with_pinned(closed, hand | links, pinned), ranks, hand, links)

  outline = with_pinned(closed, hand | links, pinned)
  prove every rank in 0..16 {
    if cards.count(hand, rank) > 0 {
      0 <= place_of(hand, pinned, rank) <= rank
        and is_moved(outline, place_of(hand, pinned, rank), hand, links, rank)
        and every later in rank + 1..16 {
          place_of(hand, pinned, rank) < place_of(hand, pinned, later)
        }
    }
  } by {
    rank_is_moved(closed, hand, links, pinned, rank)
  }

  prove every place in 0..16 {
    if cards.count(outline, place) > 0 {
      ranks[place] < 16
        and cards.count(hand, ranks[place]) > 0
        and place_of(hand, pinned, ranks[place]) == place
    }
  } by {
    place_has_a_rank(closed, hand, links, pinned, place)
  }

  prove every rank in 0..16 {
    if cards.count(hand, rank) > 0 {
      cards.count(outline, place_of(hand, pinned, rank)) > 0
        and ranks[place_of(hand, pinned, rank)] == rank
    }
  }

  order_keeps_links(outline, ranks, hand, links, range_list(0, 16).map(rank => u8.wrap(rank)))
}

// The place has the rank's count and link. The top place's guard bit is never a link.
spec fn is_moved(
  outline: Outline,
  place: cards.Rank,
  hand: Cards,
  links: Ranks,
  rank: Int,
) -> Bool {
  0 <= rank < 16
    and cards.count(outline, place) == cards.count(hand, rank)
    and cards.has(links, rank) == (cards.has(outline, place) and place < 15)
}

proof fn next_places(outline: Outline, place: cards.Rank) {
  claim place < next_place(outline, place) <= 16 by bits
  claim next_place(outline, place) == 16
    or cards.count(outline, next_place(outline, place)) > 0 by bits
  claim every between in 0..16 {
    if place < between < next_place(outline, place) { cards.count(outline, between) == 0 }
  } by bits
}

// No held rank's key comes between those of two ranks that are linked.
spec fn keeps_links_together(keys: [u8], hand: Cards, links: Ranks) -> Bool {
  keys.size == 16 and every rank in 0..15 {
    if cards.has(links, rank) {
      keys[rank] < keys[rank + 1] and every other in 0..16 {
        if cards.count(hand, other) > 0 {
          keys[other] <= keys[rank] or keys[other] >= keys[rank + 1]
        }
      }
    }
  }
}

// The held ranks can be put in the order of any such keys, with gaps anywhere.
proof fn order_keeps_links(outline: Outline, ranks: [u8], hand: Cards, links: Ranks, keys: [u8]) {
  require joins_cards(links, hand), ranks.size == 16, keeps_links_together(keys, hand, links)
  require every place in 0..16 {
    if cards.count(outline, place) > 0 { is_moved(outline, place, hand, links, ranks[place]) }
  }

  require every later in 0..16 {
    every place in 0..later {
      if cards.count(outline, place) > 0 and cards.count(outline, later) > 0 {
        keys[ranks[place]] < keys[ranks[later]]
      }
    }
  }

  require every rank in 0..16 {
    if cards.count(hand, rank) > 0 {
      any place in 0..16 { cards.count(outline, place) > 0 and ranks[place] == rank }
    }
  }

  claim has_same_links(outline, ranks, hand, links)

  prove every place in 0..16 {
    every found in 0..16 {
      if cards.count(outline, place) > 0
          and cards.has(links, ranks[place])
          and cards.count(outline, found) > 0
          and ranks[found] == ranks[place] + 1 {
        next_place(outline, place) == found
      }
    }
  } by {
    next_places(outline, place)
    prove place < found
    prove next_place(outline, place) <= found
  }

  prove every place in 0..16 {
    if cards.count(outline, place) > 0 and cards.has(links, ranks[place]) {
      any found in 0..16 {
        cards.count(outline, found) > 0 and ranks[found] == ranks[place] + 1
      }
    }
  } by {
    prove ranks[place] < 15 and cards.count(hand, ranks[place] + 1) > 0
  }

  prove every place in 0..16 {
    next_place(outline, place) < 16
      or not cards.has(outline, place)
      or place == 15
      or cards.count(outline, place) == 0
  }

  prove every place in 0..16 { place < next_place(outline, place) } by {
    next_places(outline, place)
  }
}

spec fn key_of(hand: Cards, links: Ranks, pinned: Ranks, rank: cards.Rank) -> u8 {
  linked = (links | (links <<% 4)) >> 3
  sort_key(u8.wrap(digit(hand | links, rank)), u8.wrap(digit(linked, rank)), pinned, rank)
}

// A run's ranks have the same class, unless it goes on into the pinned ranks.
spec fn class_of(hand: Cards, links: Ranks, pinned: Ranks, rank: cards.Rank) -> Int {
  if cards.has(pinned, rank) { return 10 }
  if cards.has(links, rank) or (rank > 0 and cards.has(links, rank - 1)) { return 8 }
  if cards.count(hand, rank) == 0 { 9 } else { cards.count(hand, rank) }
}

proof fn parts_of_key(hand: Cards, links: Ranks, pinned: Ranks, rank: cards.Rank) {
  require cards.is_packed(hand), cards.is_rank_set(links), are_top_ranks(pinned)
  claim key_of(hand, links, pinned, rank) == 16 * class_of(hand, links, pinned, rank) + rank by bits
  claim key_of(hand, links, pinned, rank) & 15 == rank by bits
  claim 0 <= cards.count(hand, rank) < 8 by bits
}

proof fn keys_keep_links_together(
  keys: Tally,
  digits: Tally,
  is_linked: Tally,
  hand: Cards,
  links: Ranks,
  pinned: Ranks,
) {
  require joins_cards(links, hand), are_top_ranks(pinned)
  require every rank in 0..16 {
    digits[rank] == digit(hand | links, rank)
      and is_linked[rank] == digit((links | (links <<% 4)) >> 3, rank)
      and keys[rank] == sort_key(digits[rank], is_linked[rank], pinned, rank)
  }

  claim keeps_links_together(keys, hand, links)
  claim every rank in 0..16 { keys[rank] & 15 == rank }

  prove every rank in 0..16 {
    keys[rank] == 16 * class_of(hand, links, pinned, rank) + rank
      and keys[rank] & 15 == rank
      and 0 <= cards.count(hand, rank) < 8
  } by {
    parts_of_key(hand, links, pinned, rank)
  }

  prove every rank in 0..16 {
    every later in rank + 1..16 {
      if cards.has(pinned, rank) { cards.has(pinned, later) }
    }
  }
}

proof fn sorted_counts(packed: u64, moved: Tally, pinned: Ranks) {
  require every place in 0..16 { digit(packed, place) == moved[place] }
  claim every place in 0..16 {
    moved[place] & 7 == cards.count(packed | (pinned & has_pinned), place)
  }
}

proof fn digit_is_moved(
  packed: u64,
  place: cards.Rank,
  hand: Cards,
  links: Ranks,
  pinned: Ranks,
  rank: cards.Rank,
) {
  require cards.is_packed(hand),
    cards.is_rank_set(links),
    digit(packed, place) == digit(hand | links, rank)
  require place < 15 or not cards.has(links, rank)
  claim is_moved(packed | (pinned & has_pinned), place, hand, links, rank)

  same_digits(packed, place, hand | links, rank)
  prove cards.count(hand | links, rank) == cards.count(hand, rank)
    and cards.has(hand | links, rank) == cards.has(links, rank) by bits
  prove cards.count(packed | (pinned & has_pinned), place) == cards.count(packed, place) by bits
}

proof fn sorting_keeps_links(
  packed: u64,
  ranks: Tally,
  keys: Tally,
  in_order: Tally,
  hand: Cards,
  links: Ranks,
  pinned: Ranks,
) {
  require joins_cards(links, hand),
    keeps_links_together(keys, hand, links),
    lanes.has_same_bytes(in_order, keys)
  require every rank in 0..16 { keys[rank] & 15 == rank }
  require every later in 0..16 {
    every place in 0..later { in_order[place] <= in_order[later] }
  }

  require every place in 0..16 {
    ranks[place] == in_order[place] & 15
      and digit(packed, place) == digit(hand | links, ranks[place] & 15)
  }

  claim has_same_links(packed | (pinned & has_pinned), ranks, hand, links)

  outline = packed | (pinned & has_pinned)
  prove lanes.all_differ(keys)
  prove every place in 0..16 {
    ranks[place] < 16
      and ranks[place] & 15 == ranks[place]
      and keys[ranks[place]] == in_order[place]
  }

  // The last rank has no link, since the rank that it led to would come after it.
  prove every rank in 0..16 { keys[rank] <= in_order[15] }
  prove not cards.has(links, ranks[15])

  prove every place in 0..16 { is_moved(outline, place, hand, links, ranks[place]) } by {
    digit_is_moved(packed, place, hand, links, pinned, ranks[place])
  }

  order_keeps_links(outline, ranks, hand, links, keys)
}
