// Why closing the gaps, as `outline` does, keeps the links.
part of outline

// Counts the ranks below this one that have cards.
spec fn held_below(word: u64, rank: Int) -> Int {
  claim 0 <= result <= max(rank, 0)
  decreases max(rank, 0)

  if rank <= 0 or rank > 16 { return 0 }
  held_below(word, rank - 1) + Int(cards.count(word, rank - 1) > 0)
}

// From `first` up, the ranks that have cards are side by side, in order, with their guard bits.
spec fn is_closed_from(closed: u64, word: u64, first: Int) -> Bool {
  shift = first - held_below(word, first)
  (every rank in 0..16 {
    if rank < first { digit(closed, rank) == digit(word, rank) }
  })
    and (every rank in 0..16 {
      if rank >= first and cards.count(word, rank) > 0 {
        0 <= held_below(word, rank) + shift < 16
          and digit(closed, held_below(word, rank) + shift) == digit(word, rank)
      }
    })
    and every place in 0..16 {
      if place >= held_below(word, 16) + shift { digit(closed, place) == 0 }
    }
}

proof fn one_more_gap(closed: u64, word: u64, gap: cards.Rank) {
  require is_closed_from(closed, word, gap + 1)
  claim is_closed_from(
    if cards.count(closed, gap) == 0 { remove_gap(closed, gap) } else { closed },
    word,
    gap,
  )

  same_digits(closed, gap, word, gap)
  removing_moves_digits(closed, gap)
  places_rise(word, gap + 1)
}

proof fn removing_moves_digits(word: u64, gap: cards.Rank) {
  claim every place in 0..16 {
    digit(remove_gap(word, gap), place)
      == if place < gap {
        digit(word, place)
      } else if place < 15 {
        digit(word, place + 1)
      } else {
        0
      }
  } by bits
}

proof fn places_rise(word: u64, rank: Int) {
  require 0 <= rank <= 16
  claim every later in rank..17 { held_below(word, rank) <= held_below(word, later) }
}

proof fn places_are_filled(word: u64, end: Int, place: Int) {
  require end <= 16, 0 <= place < held_below(word, end)
  claim any rank in 0..16 {
    cards.count(word, rank) > 0 and held_below(word, rank) == place
  }

  decreases max(end, 0)

  if place < held_below(word, end - 1) { places_are_filled(word, end - 1, place) }
}

// A pinned rank stays where it is, and the others that are held keep their order.
spec fn place_of(hand: Cards, pinned: Ranks, rank: cards.Rank) -> Int {
  if cards.has(pinned, rank) { rank } else { held_below(hand, rank) }
}

// Returns 16 for a place that's left empty.
spec fn rank_at(hand: Cards, pinned: Ranks, place: Int) -> Int {
  claim if result == 16 {
    every rank in 0..16 {
      cards.count(hand, rank) == 0 or place_of(hand, pinned, rank) != place
    }
  } else {
    0 <= result < 16 and cards.count(hand, result) > 0 and place_of(hand, pinned, result) == place
  }

  range_list(0, 16)
      .first_where(rank => cards.count(hand, rank) > 0 and place_of(hand, pinned, rank) == place)
    else 16
}

spec fn unpinned(word: u64, pinned: Ranks) -> u64 { word ^ (word & whole_digits(pinned)) }

spec fn with_pinned(closed: u64, word: u64, pinned: Ranks) -> Outline {
  closed | (word & whole_digits(pinned)) | (pinned & has_pinned)
}

proof fn unpinned_ranks(hand: Cards, links: Ranks, pinned: Ranks) {
  require joins_cards(links, hand), are_top_ranks(pinned)

  spec word = unpinned(hand | links, pinned)
  claim word & cards.all_ranks & ~cards.ranks_with(word, 1) == 0 by bits
  claim every rank in 0..16 {
    if cards.has(pinned, rank) {
      cards.count(word, rank) == 0
    } else {
      cards.count(word, rank) == cards.count(hand, rank)
        and cards.has(word, rank) == cards.has(links, rank)
    }
  } by bits
}

proof fn unpinned_places(hand: Cards, links: Ranks, pinned: Ranks, rank: cards.Rank) {
  require joins_cards(links, hand), are_top_ranks(pinned)

  spec word = unpinned(hand | links, pinned)
  claim if cards.has(pinned, rank) {
    held_below(word, 16) <= rank
  } else {
    held_below(word, rank) == held_below(hand, rank)
  }

  unpinned_ranks(hand, links, pinned)
  top_ranks_go_on(pinned, rank)
  if cards.has(pinned, rank) {
    prove every later in rank..17 { held_below(word, later) == held_below(word, rank) }
  } else {
    prove every lower in 0..rank + 1 { held_below(word, lower) == held_below(hand, lower) }
  }
}

proof fn pinned_ranks_stay(closed: u64, hand: Cards, links: Ranks, pinned: Ranks) {
  require joins_cards(links, hand), are_top_ranks(pinned)

  spec outline = with_pinned(closed, hand | links, pinned)
  claim every place in 0..16 {
    if not cards.has(pinned, place) {
      digit(outline, place) == digit(closed, place)
    } else if digit(closed, place) == 0 {
      is_moved(outline, place, hand, links, place)
    } else {
      true
    }
  } by bits
}

proof fn top_ranks_go_on(pinned: Ranks, rank: cards.Rank) {
  require are_top_ranks(pinned)
  claim every later in 0..16 {
    if later > rank and cards.has(pinned, rank) { cards.has(pinned, later) }
  } by bits

  claim every lower in 0..16 {
    if lower < rank and cards.has(pinned, lower) { cards.has(pinned, rank) }
  } by bits
}

proof fn rank_is_moved(closed: u64, hand: Cards, links: Ranks, pinned: Ranks, rank: cards.Rank) {
  require joins_cards(links, hand),
    are_top_ranks(pinned),
    is_closed_from(closed, unpinned(hand | links, pinned), 0)
  require cards.count(hand, rank) > 0
  claim 0 <= place_of(hand, pinned, rank) <= rank
    and is_moved(
      with_pinned(closed, hand | links, pinned),
      place_of(hand, pinned, rank),
      hand,
      links,
      rank,
    )
  claim every later in rank + 1..16 { place_of(hand, pinned, rank) < place_of(hand, pinned, later) }

  word = unpinned(hand | links, pinned)
  unpinned_ranks(hand, links, pinned)
  pinned_ranks_stay(closed, hand, links, pinned)
  top_ranks_go_on(pinned, rank)
  unpinned_places(hand, links, pinned, rank)
  if not cards.has(pinned, rank) {
    place = held_below(word, rank)
    places_rise(hand, rank + 1)
    prove held_below(hand, rank + 1) == place + 1
    prove not cards.has(pinned, place)
    prove digit(closed, place) == digit(word, rank)
    same_digits(with_pinned(closed, hand | links, pinned), place, word, rank)
  }
}

proof fn place_has_a_rank(
  closed: u64,
  hand: Cards,
  links: Ranks,
  pinned: Ranks,
  place: cards.Rank,
) {
  require joins_cards(links, hand),
    are_top_ranks(pinned),
    is_closed_from(closed, unpinned(hand | links, pinned), 0)
  require cards.count(with_pinned(closed, hand | links, pinned), place) > 0
  claim rank_at(hand, pinned, place) < 16

  word = unpinned(hand | links, pinned)
  unpinned_ranks(hand, links, pinned)
  pinned_ranks_stay(closed, hand, links, pinned)
  unpinned_places(hand, links, pinned, place)
  if cards.has(pinned, place) {
    prove digit(closed, place) == 0
    prove cards.count(hand, place) > 0 and place_of(hand, pinned, place) == place
  } else {
    prove digit(closed, place) != 0
    places_are_filled(word, 16, place)
  }
}

proof fn closing_keeps_links(closed: u64, hand: Cards, links: Ranks, pinned: Ranks, ranks: [u8]) {
  require joins_cards(links, hand),
    are_top_ranks(pinned),
    is_closed_from(closed, unpinned(hand | links, pinned), 0)
  require ranks.size == 16, every place in 0..16 { ranks[place] == rank_at(hand, pinned, place) }
  claim has_same_links(with_pinned(closed, hand | links, pinned), ranks, hand, links)

  outline = with_pinned(closed, hand | links, pinned)
  prove every rank in 0..16 {
    if cards.count(hand, rank) > 0 {
      0 <= place_of(hand, pinned, rank) <= rank
        and is_moved(outline, place_of(hand, pinned, rank), hand, links, rank)
        and every later in rank + 1..16 {
          place_of(hand, pinned, rank) < place_of(hand, pinned, later)
        }
    }
  } by {
    rank_is_moved(closed, hand, links, pinned, rank)
  }

  prove every place in 0..16 {
    if cards.count(outline, place) > 0 {
      ranks[place] < 16
        and cards.count(hand, ranks[place]) > 0
        and place_of(hand, pinned, ranks[place]) == place
    }
  } by {
    place_has_a_rank(closed, hand, links, pinned, place)
  }

  prove every rank in 0..16 {
    if cards.count(hand, rank) > 0 {
      cards.count(outline, place_of(hand, pinned, rank)) > 0
        and ranks[place_of(hand, pinned, rank)] == rank
    }
  }

  order_keeps_links(outline, ranks, hand, links, range_list(0, 16).map(rank => u8.wrap(rank)))
}
