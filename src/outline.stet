// What's left of a hand once the ranks that it lacks are removed.
//
// Closing a gap could make a run out of cards that weren't neighbors. So an outline keeps a link,
// in a rank's guard bit, wherever a run in the hand goes on to the next rank, and its runs only
// follow those links. Neighbors that aren't in a run get no link, so more hands share an outline.
import ./cards { Cards, Copies, Ranks, RunLength }
import ./lanes { Words }
import ./matching { Tally }
import ./rules { Rules }

// The count of each rank that's held, with its link.
pub type Outline = u64

data RunSize { copies: Copies, length: RunLength }

// The combinations that depend on which ranks a hand has, and not only on their order.
pub type Bonds {
  joins: Ranks,
  shortest_runs: List<RunSize>,
  named: List<Cards>,
  from_lowest_named: Ranks,
}

pub fn Bonds.new(rules: Rules) -> Bonds {
  var shortest_runs = List<RunSize>(), named = List<Cards>()
  for shape in rules.shapes {
    match shape.form {
      :named(pattern, lowest) => named.push(pattern << (4 * lowest))
      :run(copies, length) => {
        // A longer or a wider run has no link that the smaller runs inside it lack.
        if length == 1 or shortest_runs.any(run => run.copies <= copies and run.length <= length) {
          continue
        }

        shortest_runs.push(RunSize { copies, length })
      }
    }
  }

  lowest_named = named.map(each => cards.lowest(each)).min() else 0
  from_lowest_named = cards.all_ranks <<% (4 * lowest_named)
  Bonds { joins: rules.joins, shortest_runs, named, from_lowest_named }
}

// Returns the ranks from which a run in the hand goes on to the next rank.
pub inline fn Bonds.links(self, hand: Cards) -> Ranks {
  var links: Ranks = 0
  for run in @shortest_runs {
    starts = cards.run_starts(hand, @joins, run.copies, run.length)
    for step in 0..run.length - 1 { links |= starts << (4 * step) }
  }

  links
}

// A hand, with its `links` and `named_ranks`.
pub data Marked { hand: Cards, links: Ranks, named: Ranks }

pub inline fn Bonds.mark(self, hand: Cards) -> Marked {
  Marked { hand, links: @links(hand), named: @named_ranks(hand) }
}

// Four hands, marked side by side.
pub data Marks { hands: Words, links: Words, named: Words }

pub inline fn Marks.get(self, index: Int) -> Marked {
  Marked { hand: @hands[index], links: @links[index], named: @named[index] }
}

pub inline fn Bonds.mark_each(self, hands: Words) -> Marks {
  var links = lanes.words(_ => 0), named = lanes.words(_ => 0)
  for run in @shortest_runs {
    var starts = lanes.words(index => cards.ranks_with(hands[index], run.copies))
    joined = lanes.words(index => starts[index] & @joins)
    for _ in 1..run.length {
      starts = lanes.words(index => joined[index] & (starts[index] >> 4))
    }

    for _ in 2..run.length {
      starts = lanes.words(index => starts[index] | (starts[index] <<% 4))
    }

    links = lanes.words(index => links[index] | starts[index])
  }

  for wanted in @named {
    ranks = cards.ranks_with(wanted, 1)
    named =
      lanes.words(index => named[index] | if cards.holds(hands[index], wanted) { ranks } else { 0 })
  }

  Marks { hands, links, named }
}

inline fn Marked.linked(self) -> Ranks { @links | (@links <<% 4) }

// Returns the cards of each rank that's in a run or a named combination.
pub inline fn Marked.bonded(self) -> Cards { cards.only(@hand, @linked() | @named) }

// Returns the ranks of the named combinations that the hand holds.
pub inline fn Bonds.named_ranks(self, hand: Cards) -> Ranks {
  var ranks: Ranks = 0
  for named in @named {
    if cards.holds(hand, named) { ranks |= cards.ranks_with(named, 1) }
  }

  ranks
}

// In a hand that has a named combination, no rank that could be part of one is moved. Its outline
// says so in the top rank's guard bit, which no link uses.
inline fn Bonds.pinned_ranks(self, named_ranks: Ranks) -> Ranks {
  if named_ranks == 0 { 0 } else { @from_lowest_named }
}

const has_pinned: u64 = 1 << 63

pub inline fn Bonds.outline(self, marked: Marked) -> Outline {
  Marked { hand, links, named } = marked
  pinned = @pinned_ranks(named)
  staying = (hand | links) & whole_digits(pinned)
  close_gaps((hand | links) ^ staying) | staying | (pinned & has_pinned)
}

// An outline whose ranks outside runs come first, in order of their counts. For each of its places,
// it has the real rank, the count, and 1 if that's in a run.
pub data SortedOutline { outline: Outline, ranks: Tally, counts: Tally, is_linked: Tally }

pub inline fn Bonds.sorted_outline(self, marked: Marked) -> SortedOutline {
  Marked { hand, links, named } = marked
  linked = marked.linked()
  pinned = @pinned_ranks(named)

  // Each key is a class and a rank. Gaps sort just before the pinned ranks, which so stay in place.
  digits = matching.each_digit(hand | links)
  is_linked = matching.each_digit(linked >> 3)
  first_pinned = u8(pinned.trailing_zeros() / 4)
  var keys = [u8(0); cards.max_ranks]
  for rank in 0..cards.max_ranks {
    held = if is_linked[rank] != 0 { 8 } else { digits[rank] }
    class = if u8(rank) >= first_pinned { 10 } else if held == 0 { 9 } else { held }
    keys[rank] = (class <<% 4) | u8(rank)
  }

  var sorted = SortedOutline { outline: 0, ranks: lanes.sorted(keys), counts: digits, is_linked }
  var moved = [u8(0); cards.max_ranks], packed = [u8(0); cards.max_ranks]
  for place in 0..cards.max_ranks {
    sorted.ranks[place] &= 15
    moved[place] = digits[Int(sorted.ranks[place] & 15)]
    sorted.counts[place] = moved[place] & 7
    sorted.is_linked[place] = is_linked[Int(sorted.ranks[place] & 15)]
  }

  for at in 0..cards.max_ranks {
    packed[at] = moved[2 * at % 16] | (moved[2 * at % 16 + 1] <<% 4)
  }

  sorted.outline = packed.load_le64(0) | (pinned & has_pinned)
  sorted
}

// Turns each four bits that are 1 into 15. The shift may lose the top bit, which the borrow
// restores.
inline fn times_15(ones: u64) -> u64 { (ones <<% 4) -% ones }

inline fn whole_digits(ranks: Ranks) -> u64 { times_15(ranks >> 3) }

// Removes each rank that has no cards. The others take their guard bits with them.
//
// Each rank moves down by the number of gaps below it, a bit of that number at a time.
pub inline fn close_gaps(marked: u64) -> u64 {
  // If no gap has a guard bit, that's the same as removing them one by one.
  claim if marked & cards.all_ranks & ~cards.ranks_with(marked, 1) == 0 {
    result == one_gap_at_a_time(marked)
  } by bits

  held = cards.ranks_with(marked, 1) >> 3
  var word = marked
  var distances = ((held ^ 0x1111_1111_1111_1111) *% 0x1111_1111_1111_1110) & times_15(held)
  for bit in 0..4 {
    moving = times_15((distances >> bit) & 0x1111_1111_1111_1111)
    word = (word & ~moving) | ((word & moving) >> (4 << bit))
    distances = (distances & ~moving) | ((distances & moving) >> (4 << bit))
  }

  word
}

inline fn remove_gap(word: u64, gap: cards.Rank) -> u64 {
  below = cards.one_card(gap) - 1
  (word & below) | ((word >> 4) & ~below)
}

spec fn one_gap_at_a_time(marked: u64) -> u64 {
  var word = marked
  for above in 0..16 {
    if cards.count(word, 15 - above) == 0 { word = remove_gap(word, 15 - above) }
  }

  word
}

// Removing a gap neither creates nor destroys a run of any size, unless a link leads into the gap.
pub proof fn runs_survive(word: u64, gap: cards.Rank, copies: Copies, length: RunLength) {
  require cards.count(word, gap) == 0, gap == 0 or not cards.has(word, gap - 1)
  claim every start in 0..16 {
    cards.is_run(remove_gap(word, gap), remove_gap(word, gap), copies, length, start)
      == cards.is_run(word, word, copies, length, if start < gap { start } else { start + 1 })
  } by bits
}
