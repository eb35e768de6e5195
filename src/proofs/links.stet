// Why the links that are worked out by shifts are those of the rules' runs.
part of outline

// Each of these runs is a shape, and each shape that's a run has one of them inside it.
spec fn are_shortest(runs: [RunSize], shapes: [Shape]) -> Bool {
  (every run in runs {
    run.length > 1 and any shape in shapes { shape.form == :run(run.copies, run.length) }
  })
    and every shape in shapes {
      if shape.form is :run(copies, length) and length > 1 {
        any run in runs { run.copies <= copies and run.length <= length }
      }
    }
}

spec fn are_links_of(links: Ranks, runs: [RunSize], joins: Ranks, hand: Cards) -> Bool {
  cards.is_rank_set(links) and every rank in 0..16 {
    cards.has(links, rank) == any run in runs { goes_on(hand, joins, run.copies, run.length, rank) }
  }
}

spec fn are_run_links(links: Ranks, hand: Cards, joins: Ranks, copies: Int, length: Int) -> Bool {
  cards.is_rank_set(links) and every rank in 0..16 {
    cards.has(links, rank) == goes_on(hand, joins, copies, length, rank)
  }
}

spec fn is_spread(links: Ranks, starts: Ranks, length: Int) -> Bool {
  cards.is_rank_set(links) and every rank in 0..16 {
    cards.has(links, rank) == any start in 0..16 {
      start <= rank < start + length - 1 and cards.has(starts, start)
    }
  }
}

proof fn spreads_further(links: Ranks, starts: Ranks, length: RunLength) {
  require length > 1, is_spread(links, starts, length)
  claim is_spread(links | (links <<% 4), starts, length + 1) by bits
}

proof fn spread_starts(
  links: Ranks,
  starts: Ranks,
  hand: Cards,
  joins: Ranks,
  copies: Copies,
  length: RunLength,
) {
  require cards.are_run_starts(starts, hand, joins, copies, length),
    is_spread(links, starts, length)
  claim are_run_links(links, hand, joins, copies, length)
}

proof fn one_more_run(
  links: Ranks,
  more: Ranks,
  runs: [RunSize],
  at: Size,
  joins: Ranks,
  hand: Cards,
) {
  require at < runs.size, are_links_of(links, runs[..at], joins, hand)
  require are_run_links(more, hand, joins, runs[at].copies, runs[at].length)
  claim are_links_of(links | more, runs[..at + 1], joins, hand)

  prove every rank in 0..16 {
    cards.has(links | more, rank) == (cards.has(links, rank) or cards.has(more, rank))
  } by bits
}

proof fn smaller_runs_go_on(
  hand: Cards,
  joins: Ranks,
  copies: Copies,
  length: RunLength,
  run: RunSize,
) {
  require run.copies <= copies, 1 < run.length <= length
  claim every rank in 0..16 {
    if goes_on(hand, joins, copies, length, rank) {
      goes_on(hand, joins, run.copies, run.length, rank)
    }
  }

  prove every start in 0..16 {
    every rank in start..min(start + length - 1, 16) {
      if cards.is_run(hand, joins, copies, length, start) {
        cards.is_run(hand, joins, run.copies, run.length, min(rank, start + length - run.length))
      }
    }
  }
}

proof fn shortest_runs_suffice(bonds: Bonds, links: Ranks, hand: Cards) {
  require are_links_of(links, bonds.shortest_runs, bonds.joins, hand)
  claim are_links(links, bonds.rules, hand)

  prove every shape in bonds.rules.shapes {
    if shape.form is :run(copies, length) {
      every rank in 0..16 {
        if goes_on(hand, bonds.joins, copies, length, rank) { cards.has(links, rank) }
      }
    }
  } by {
    if shape.form is :run(wide, long) {
      if bonds.shortest_runs.first_where(run => run.copies <= wide and run.length <= long)
          is some(run) {
        smaller_runs_go_on(hand, bonds.joins, wide, long, run)
      }
    }
  }
}
