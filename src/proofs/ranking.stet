// Why a hand has the same runs in the ranking as it had before.
part of ranking

spec fn is_renumbered(moved: Cards, hand: Cards, ranks: [Rank]) -> Bool {
  every place in 0..16 {
    cards.count(moved, place)
      == if place < ranks.size { cards.count(hand, ranks[place]) } else { 0 }
  }
}

spec fn was_joined(joins: Ranks, ranks: [Rank], place: Int) -> Bool {
  0 <= place < ranks.size - 1
    and ranks[place + 1] == ranks[place] + 1
    and cards.has(joins, ranks[place])
}

spec fn are_old_joins(kept: Ranks, joins: Ranks, ranks: [Rank]) -> Bool {
  every place in 0..16 { cards.has(kept, place) == was_joined(joins, ranks, place) }
}

spec fn are_same_runs(rules: Rules, hand: Cards, joins: Ranks, other_joins: Ranks) -> Bool {
  every shape in rules.shapes {
    if shape.form is :run(copies, length) {
      every start in 0..16 {
        cards.is_run(hand, joins, copies, length, start)
          == cards.is_run(hand, other_joins, copies, length, start)
      }
    }
  }
}

spec fn has_all_ranks(ranks: [Rank], hand: Cards) -> Bool {
  every rank in 0..16 {
    if cards.count(hand, rank) > 0 { ranks.has(rank) }
  }
}

proof fn adds_one_rank(ranks: Ranks, added: Rank) {
  claim every rank in 0..16 {
    cards.has(ranks | cards.one_rank(added), rank) == (cards.has(ranks, rank) or rank == added)
  } by bits
}

proof fn sets_one_count(hand: Cards, place: Rank, copies: Int) {
  require 0 <= copies <= 7, cards.count(hand, place) == 0
  claim every rank in 0..16 {
    cards.count(hand | (u64(copies) << (4 * place)), rank)
      == if rank == place { copies } else { cards.count(hand, rank) }
  } by bits
}

// A run is its lowest rank, joined to a shorter run. That's so both in the ranking and under the
// rules.
proof fn old_joins_keep_run(
  ranking: Ranking,
  joins: Ranks,
  hand: Cards,
  copies: Copies,
  length: RunLength,
  place: Size,
) {
  require is_rising(ranking.ranks),
    has_all_ranks(ranking.ranks, hand),
    are_old_joins(ranking.joins, joins, ranking.ranks),
    place < ranking.ranks.size
  claim ranking.has_run(hand, copies, length, place)
    == cards.is_run(hand, joins, copies, length, ranking.ranks[place])
  decreases length

  if length > 1 {
    rank = ranking.ranks[place]
    prove cards.is_run(hand, joins, copies, length, rank)
      == (cards.count(hand, rank) >= copies
        and cards.has(joins, rank)
        and cards.is_run(hand, joins, copies, length - 1, rank + 1))
    prove if cards.is_run(hand, joins, copies, length, rank) { ranking.ranks.has(rank + 1) }

    if place + 1 < ranking.ranks.size {
      old_joins_keep_run(ranking, joins, hand, copies, length - 1, place + 1)
    }
  }
}

proof fn old_joins_keep_runs(ranking: Ranking, rules: Rules, hand: Cards) {
  require is_rising(ranking.ranks),
    has_all_ranks(ranking.ranks, hand),
    are_old_joins(ranking.joins, rules.joins, ranking.ranks)
  claim ranking.keeps_runs(rules, hand)

  prove every copies in 1..8 {
    every length in 1..17 {
      every place in 0..ranking.ranks.size {
        ranking.has_run(hand, copies, length, place)
          == cards.is_run(hand, rules.joins, copies, length, ranking.ranks[place])
      }
    }
  } by {
    old_joins_keep_run(ranking, rules.joins, hand, copies, length, place)
  }
}

// A run in the ranking is a run of the renumbered hand.
proof fn runs_are_renumbered(ranking: Ranking, hand: Cards, moved: Cards) {
  require ranking.ranks.size <= 16, is_renumbered(moved, hand, ranking.ranks)
  claim every copies in 1..8 {
    every length in 1..17 {
      every place in 0..16 {
        ranking.has_run(hand, copies, length, place)
          == cards.is_run(moved, ranking.joins, copies, length, place)
      }
    }
  }
}

proof fn closing_keeps_runs(
  ranks: List<Rank>,
  joins: Ranks,
  closed: Ranks,
  rules: Rules,
  hand: Cards,
  moved: Cards,
) {
  require ranks.size <= 16,
    is_renumbered(moved, hand, ranks),
    are_same_runs(rules, moved, joins, closed),
    Ranking { ranks, joins }.keeps_runs(rules, hand)
  claim Ranking { ranks, joins: closed }.keeps_runs(rules, hand)

  runs_are_renumbered(Ranking { ranks, joins }, hand, moved)
  runs_are_renumbered(Ranking { ranks, joins: closed }, hand, moved)
}
