// Why sorting the ranks by their keys, as `sorted_outline` does, keeps the links.
part of outline

spec fn key_of(hand: Cards, links: Ranks, pinned: Ranks, rank: cards.Rank) -> u8 {
  linked = (links | (links <<% 4)) >> 3
  sort_key(u8.wrap(digit(hand | links, rank)), u8.wrap(digit(linked, rank)), pinned, rank)
}

// A run's ranks have the same class, unless it goes on into the pinned ranks.
spec fn class_of(hand: Cards, links: Ranks, pinned: Ranks, rank: cards.Rank) -> Int {
  if cards.has(pinned, rank) { return 10 }
  if cards.has(links, rank) or (rank > 0 and cards.has(links, rank - 1)) { return 8 }
  if cards.count(hand, rank) == 0 { 9 } else { cards.count(hand, rank) }
}

proof fn parts_of_key(hand: Cards, links: Ranks, pinned: Ranks, rank: cards.Rank) {
  require cards.is_packed(hand), cards.is_rank_set(links), are_top_ranks(pinned)
  claim key_of(hand, links, pinned, rank) == 16 * class_of(hand, links, pinned, rank) + rank by bits
  claim key_of(hand, links, pinned, rank) & 15 == rank by bits
  claim 0 <= cards.count(hand, rank) < 8 by bits
}

proof fn keys_keep_links_together(
  keys: Tally,
  digits: Tally,
  is_linked: Tally,
  hand: Cards,
  links: Ranks,
  pinned: Ranks,
) {
  require joins_cards(links, hand), are_top_ranks(pinned)
  require every rank in 0..16 {
    digits[rank] == digit(hand | links, rank)
      and is_linked[rank] == digit((links | (links <<% 4)) >> 3, rank)
      and keys[rank] == sort_key(digits[rank], is_linked[rank], pinned, rank)
  }

  claim keeps_links_together(keys, hand, links)
  claim every rank in 0..16 { keys[rank] & 15 == rank }

  prove every rank in 0..16 {
    keys[rank] == 16 * class_of(hand, links, pinned, rank) + rank
      and keys[rank] & 15 == rank
      and 0 <= cards.count(hand, rank) < 8
  } by {
    parts_of_key(hand, links, pinned, rank)
  }

  prove every rank in 0..16 {
    every later in rank + 1..16 {
      if cards.has(pinned, rank) { cards.has(pinned, later) }
    }
  }
}

proof fn sorted_counts(packed: u64, moved: Tally, pinned: Ranks) {
  require every place in 0..16 { digit(packed, place) == moved[place] }
  claim every place in 0..16 {
    moved[place] & 7 == cards.count(packed | (pinned & has_pinned), place)
  }
}

proof fn digit_is_moved(
  packed: u64,
  place: cards.Rank,
  hand: Cards,
  links: Ranks,
  pinned: Ranks,
  rank: cards.Rank,
) {
  require cards.is_packed(hand),
    cards.is_rank_set(links),
    digit(packed, place) == digit(hand | links, rank)
  require place < 15 or not cards.has(links, rank)
  claim is_moved(packed | (pinned & has_pinned), place, hand, links, rank)

  same_digits(packed, place, hand | links, rank)
  prove cards.count(hand | links, rank) == cards.count(hand, rank)
    and cards.has(hand | links, rank) == cards.has(links, rank) by bits
  prove cards.count(packed | (pinned & has_pinned), place) == cards.count(packed, place) by bits
}

proof fn sorting_keeps_links(
  packed: u64,
  ranks: Tally,
  keys: Tally,
  in_order: Tally,
  hand: Cards,
  links: Ranks,
  pinned: Ranks,
) {
  require joins_cards(links, hand),
    keeps_links_together(keys, hand, links),
    lanes.has_same_bytes(in_order, keys)
  require every rank in 0..16 { keys[rank] & 15 == rank }
  require every later in 0..16 {
    every place in 0..later { in_order[place] <= in_order[later] }
  }

  require every place in 0..16 {
    ranks[place] == in_order[place] & 15
      and digit(packed, place) == digit(hand | links, ranks[place] & 15)
  }

  claim has_same_links(packed | (pinned & has_pinned), ranks, hand, links)

  outline = packed | (pinned & has_pinned)
  prove lanes.all_differ(keys)
  prove every place in 0..16 {
    ranks[place] < 16
      and ranks[place] & 15 == ranks[place]
      and keys[ranks[place]] == in_order[place]
  }

  // The last rank has no link, since the rank that it led to would come after it.
  prove every rank in 0..16 { keys[rank] <= in_order[15] }

  prove every place in 0..16 { is_moved(outline, place, hand, links, ranks[place]) } by {
    digit_is_moved(packed, place, hand, links, pinned, ranks[place])
  }

  order_keeps_links(outline, ranks, hand, links, keys)
}
