// What's left of a hand once the ranks that it lacks are removed.
//
// Closing a gap could make a run out of cards that weren't neighbors. So an outline keeps a link,
// in a rank's guard bit, wherever a run in the hand goes on to the next rank, and its runs only
// follow those links. Neighbors that aren't in a run get no link, so more hands share an outline.
import ./cards { Cards, Copies, Ranks, RunLength }
import ./rules { Rules }

// The count of each rank that's held, with its link.
pub type Outline = u64

data RunSize { copies: Copies, length: RunLength }

// The combinations that depend on which ranks a hand has, and not only on their order.
pub type Bonds { joins: Ranks, shortest_runs: List<RunSize>, named: List<Cards> }

pub fn Bonds.new(rules: Rules) -> Bonds {
  var shortest_runs = List<RunSize>(), named = List<Cards>()
  for shape in rules.shapes {
    match shape.form {
      :named(pattern, lowest) => named.push(pattern << (4 * lowest))
      :run(copies, length) => {
        // A longer or a wider run has no link that the smaller runs inside it lack.
        if length == 1 or shortest_runs.any(run => run.copies <= copies and run.length <= length) {
          continue
        }

        shortest_runs.push(RunSize { copies, length })
      }
    }
  }

  Bonds { joins: rules.joins, shortest_runs, named }
}

// Returns the ranks from which a run in the hand goes on to the next rank.
pub inline fn Bonds.links(self, hand: Cards) -> Ranks {
  var links: Ranks = 0
  for run in @shortest_runs {
    starts = cards.run_starts(hand, @joins, run.copies, run.length)
    for step in 0..run.length - 1 { links |= starts << (4 * step) }
  }

  links
}

// Returns the ranks of every run and named combination that the hand holds.
pub inline fn Bonds.bonded_ranks(self, hand: Cards) -> Ranks {
  links = @links(hand)
  links | (links << 4) | @named_ranks(hand)
}

// Returns the ranks of the named combinations that the hand holds.
pub inline fn Bonds.named_ranks(self, hand: Cards) -> Ranks {
  var ranks: Ranks = 0
  for named in @named {
    if cards.holds(hand, named) { ranks |= cards.ranks_with(named, 1) }
  }

  ranks
}

pub inline fn Bonds.outline(self, hand: Cards) -> Outline { close_gaps(hand | @links(hand)) }

// Removes each rank that has no cards. The others take their guard bits with them.
pub inline fn close_gaps(marked: u64) -> u64 {
  var word = marked
  loop {
    gaps = cards.all_ranks & ~cards.ranks_with(word, 1)
    if gaps == 0 { return word }
    gap = cards.lowest(gaps)
    if word >> (4 * gap) == 0 { return word }
    word = remove_gap(word, gap)
  }
}

inline fn remove_gap(word: u64, gap: cards.Rank) -> u64 {
  below = cards.one_card(gap) - 1
  (word & below) | ((word >> 4) & ~below)
}

// Removing a gap neither creates nor destroys a run of any size, unless a link leads into the gap.
pub proof fn runs_survive(word: u64, gap: cards.Rank, copies: Copies, length: RunLength) {
  require cards.count(word, gap) == 0, gap == 0 or not cards.has(word, gap - 1)
  claim every start in 0..16 {
    cards.is_run(remove_gap(word, gap), remove_gap(word, gap), copies, length, start)
      == cards.is_run(word, word, copies, length, if start < gap { start } else { start + 1 })
  } by bits
}
