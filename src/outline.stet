// What's left of a hand once the ranks that it lacks are removed.
//
// Closing a gap could make a run out of cards that weren't neighbors. So an outline keeps a link,
// in a rank's guard bit, wherever a run in the hand goes on to the next rank, and its runs only
// follow those links. Neighbors that aren't in a run get no link, so more hands share an outline.
part proofs/closing, proofs/gaps, proofs/keys, proofs/links

import ./cards { Cards, Copies, Ranks, RunLength, Tally }
import ./lanes { Words }
import ./rules { Rules, Shape }

// The count of each rank that's held, with its link.
pub type Outline = u64

data RunSize { copies: Copies, length: RunLength }

// The combinations that depend on which ranks a hand has, and not only on their order.
pub type Bonds {
  pub readonly rules: ProofOnly<Rules>,
  joins: Ranks,
  shortest_runs: List<RunSize>,
  named: List<Cards>,
  from_lowest_named: Ranks,
}
  claim @joins == @rules.joins and are_shortest(@shortest_runs, @rules.shapes)
  claim are_top_ranks(@from_lowest_named)

pub fn Bonds.new(rules: Rules) -> Bonds {
  claim result.rules == rules

  var shortest_runs = List<RunSize>(), named = List<Cards>()
  for shape in rules.shapes {
    match shape.form {
      :named(pattern, lowest) => named.push(pattern << (4 * lowest))
      :run(copies, length) => {
        // A longer or a wider run has no link that the smaller runs inside it lack.
        if length == 1 or shortest_runs.any(run => run.copies <= copies and run.length <= length) {
          continue
        }

        shortest_runs.push(RunSize { copies, length })
      }
    }
  }

  lowest_named = named.map(each => cards.lowest(each)).min() else 0
  from_lowest_named = cards.all_ranks <<% (4 * lowest_named)
  Bonds { rules: proof_only(rules), joins: rules.joins, shortest_runs, named, from_lowest_named }
}

// Says whether a run of this size in the hand goes on from the rank to the next.
spec fn goes_on(hand: Cards, joins: Ranks, copies: Int, length: Int, rank: Int) -> Bool {
  any start in 0..16 {
    start <= rank < start + length - 1 and cards.is_run(hand, joins, copies, length, start)
  }
}

// Says whether these are just the ranks from which any of the rules' runs in the hand goes on.
pub spec fn are_links(links: Ranks, rules: Rules, hand: Cards) -> Bool {
  cards.is_rank_set(links) and every rank in 0..16 {
    cards.has(links, rank) == any shape in rules.shapes {
      shape.form is :run(copies, length) and goes_on(hand, rules.joins, copies, length, rank)
    }
  }
}

// Returns the ranks from which a run in the hand goes on to the next rank.
pub inline fn Bonds.links(self, hand: Cards) -> Ranks {
  claim are_links(result, @rules, hand)

  var links: Ranks = 0
  for at, run in @shortest_runs {
    more = run.links(@joins, hand)
    proof one_more_run(links, more, @shortest_runs, at, @joins, hand)
    links |= more
  }

  proof shortest_runs_suffice(self, links, hand)
  links
}

inline fn RunSize.links(self, joins: Ranks, hand: Cards) -> Ranks {
  claim are_run_links(result, hand, joins, @copies, @length)

  starts = cards.run_starts(hand, joins, @copies, @length)
  links = spread(starts, @length)
  proof spread_starts(links, starts, hand, joins, @copies, @length)
  links
}

// Returns the ranks of the runs that start at these, apart from the last of each.
inline fn spread(starts: Ranks, length: RunLength) -> Ranks {
  claim if cards.is_rank_set(starts) { is_spread(result, starts, length) } by bits

  var links: Ranks = 0
  for step in 0..length - 1 { links |= starts << (4 * step) }
  links
}

// A hand, with its `links` and `named_ranks`.
pub data Marked { hand: Cards, links: Ranks, named: Ranks }

pub inline fn Bonds.mark(self, hand: Cards) -> Marked {
  claim result.hand == hand and are_links(result.links, @rules, hand)

  Marked { hand, links: @links(hand), named: @named_ranks(hand) }
}

// Four hands, marked side by side.
pub data Marks { hands: Words, links: Words, named: Words }

pub inline fn Marks.get(self, index: Int) -> Marked {
  Marked { hand: @hands[index], links: @links[index], named: @named[index] }
}

// Returns the `links` of four hands at once.
inline fn RunSize.links_of_each(self, joins: Ranks, hands: Words) -> Words {
  proved require @length > 1
  claim every index in 0..4 {
    are_run_links(result[index], hands[index], joins, @copies, @length)
  }

  var starts = lanes.words(index => cards.ranks_with(hands[index], @copies))
  joined = lanes.words(index => starts[index] & joins)

  for length in 1..@length {
    invariant every index in 0..4 {
      cards.are_run_starts(starts[index], hands[index], joins, @copies, length)
    }

    prove every index in 0..4 {
      cards.are_run_starts(
        joined[index] & (starts[index] >> 4),
        hands[index],
        joins,
        @copies,
        length + 1,
      )
    } by {
      cards.one_longer(starts[index], hands[index], joins, @copies, length)
    }

    starts = lanes.words(index => joined[index] & (starts[index] >> 4))
  }

  var links = starts

  for length in 2..@length {
    invariant every index in 0..4 { is_spread(links[index], starts[index], length) }

    prove every index in 0..4 {
      is_spread(links[index] | (links[index] <<% 4), starts[index], length + 1)
    } by {
      spreads_further(links[index], starts[index], length)
    }

    links = lanes.words(index => links[index] | (links[index] <<% 4))
  }

  prove every index in 0..4 {
    are_run_links(links[index], hands[index], joins, @copies, @length)
  } by {
    spread_starts(links[index], starts[index], hands[index], joins, @copies, @length)
  }

  links
}

pub inline fn Bonds.mark_each(self, hands: Words) -> Marks {
  claim result.hands == hands
  claim every index in 0..4 { are_links(result.links[index], @rules, hands[index]) }

  var links = lanes.words(_ => 0), named = lanes.words(_ => 0)
  for at, run in @shortest_runs {
    invariant every index in 0..4 {
      are_links_of(links[index], @shortest_runs[..at], @joins, hands[index])
    }

    more = run.links_of_each(@joins, hands)
    prove every index in 0..4 {
      are_links_of(links[index] | more[index], @shortest_runs[..at + 1], @joins, hands[index])
    } by {
      one_more_run(links[index], more[index], @shortest_runs, at, @joins, hands[index])
    }

    links = lanes.words(index => links[index] | more[index])
  }

  prove every index in 0..4 { are_links(links[index], @rules, hands[index]) } by {
    shortest_runs_suffice(self, links[index], hands[index])
  }

  for wanted in @named {
    ranks = cards.ranks_with(wanted, 1)
    named =
      lanes.words(index => named[index] | if cards.holds(hands[index], wanted) { ranks } else { 0 })
  }

  Marks { hands, links, named }
}

inline fn Marked.linked(self) -> Ranks { @links | (@links <<% 4) }

// Returns the cards of each rank that's in a run or a named combination.
pub inline fn Marked.bonded(self) -> Cards { cards.only(@hand, @linked() | @named) }

// Returns the ranks of the named combinations that the hand holds.
pub inline fn Bonds.named_ranks(self, hand: Cards) -> Ranks {
  var ranks: Ranks = 0
  for named in @named {
    if cards.holds(hand, named) { ranks |= cards.ranks_with(named, 1) }
  }

  ranks
}

// In a hand that has a named combination, no rank that could be part of one is moved. Its outline
// says so in the top rank's guard bit, which no link uses.
inline fn Bonds.pinned_ranks(self, named_ranks: Ranks) -> Ranks {
  if named_ranks == 0 { 0 } else { @from_lowest_named }
}

const has_pinned: u64 = 1 << 63

// Says whether the outline has a run from that place. A link leads to the next place that has
// cards.
pub spec fn has_run(outline: Outline, copies: Int, length: Int, place: Int) -> Bool {
  decreases max(length, 0)

  if place < 0 or place >= 16 or cards.count(outline, place) < copies { return false }
  length <= 1
    or (cards.has(outline, place)
      and has_run(outline, copies, length - 1, next_place(outline, place)))
}

// Returns 16 if no later place has cards.
spec fn next_place(outline: Outline, place: Int) -> Int {
  opaque
  var next = 16
  for above in 0..16 {
    if 15 - above > place and cards.count(outline, 15 - above) > 0 { next = 15 - above }
  }

  next
}

// Says whether the outline is the hand with its ranks moved, where `ranks` has the rank that's at
// each place. Each rank that's held is at just one place, and no run is created or destroyed.
pub spec fn is_outline(outline: Outline, ranks: [u8], rules: Rules, hand: Cards) -> Bool {
  has_same_cards(outline, ranks, hand) and every shape in rules.shapes {
    if shape.form is :run(copies, length) {
      every place in 0..16 {
        has_run(outline, copies, length, place)
          == (cards.count(outline, place) > 0
            and cards.is_run(hand, rules.joins, copies, length, ranks[place]))
      }
    }
  }
}

// The same, for some order of the ranks. Every hand that's read or played from is packed.
pub spec fn outlines(outline: Outline, rules: Rules, hand: Cards) -> Bool {
  if cards.is_packed(hand) {
    any ranks: List<u8> { is_outline(outline, ranks, rules, hand) }
  }
}

spec fn has_same_cards(outline: Outline, ranks: [u8], hand: Cards) -> Bool {
  ranks.size == 16
    and (every place in 0..16 {
      if cards.count(outline, place) > 0 {
        ranks[place] < 16
          and cards.count(outline, place) == cards.count(hand, ranks[place])
          and every other in 0..place {
            cards.count(outline, other) == 0 or ranks[other] != ranks[place]
          }
      }
    })
    and every rank in 0..16 {
      if cards.count(hand, rank) > 0 {
        any place in 0..16 { cards.count(outline, place) > 0 and ranks[place] == rank }
      }
    }
}

pub spec fn Bonds.is_marked(self, marked: Marked) -> Bool {
  cards.is_packed(marked.hand) and are_links(marked.links, @rules, marked.hand)
}

// Returns the rank that's at each place of the hand's `outline`.
pub spec fn Bonds.ranks_in_order(self, marked: Marked) -> [u8] {
  range_list(0, 16).map(place => u8.wrap(rank_at(marked.hand, @pinned_ranks(marked.named), place)))
}

pub inline fn Bonds.outline(self, marked: Marked) -> Outline {
  claim if @is_marked(marked) {
    is_outline(result, @ranks_in_order(marked), @rules, marked.hand)
  }

  Marked { hand, links, named } = marked
  pinned = @pinned_ranks(named)
  staying = (hand | links) & whole_digits(pinned)
  closed = close_gaps((hand | links) ^ staying)
  proof if @is_marked(marked) {
    links_join_cards(links, @rules, hand)
    unpinned_ranks(hand, links, pinned)
    closing_keeps_links(closed, hand, links, pinned, @ranks_in_order(marked))
    links_keep_runs(
      with_pinned(closed, hand | links, pinned),
      @ranks_in_order(marked),
      @rules,
      hand,
      links,
    )
  }

  closed | staying | (pinned & has_pinned)
}

// An outline whose ranks outside runs come first, in order of their counts. For each of its places,
// it has the real rank, the count, and 1 if that's in a run.
pub data SortedOutline { outline: Outline, ranks: Tally, counts: Tally, is_linked: Tally }

pub inline fn Bonds.sorted_outline(self, marked: Marked) -> SortedOutline {
  claim if @is_marked(marked) {
    is_outline(result.outline, result.ranks, @rules, marked.hand)
  }

  claim every place in 0..16 { result.counts[place] == cards.count(result.outline, place) }

  Marked { hand, links, named } = marked
  pinned = @pinned_ranks(named)
  digits = cards.each_digit(hand | links)
  is_linked = cards.each_digit(marked.linked() >> 3)
  keys = sort_keys(digits, is_linked, pinned)
  in_order = lanes.sorted(keys)
  ranks = tally(place => in_order[place] & 15)
  moved = tally(place => digits[Int(ranks[place] & 15)])
  packed = from_digits(moved)
  proof sorted_counts(packed, moved, pinned)
  proof if @is_marked(marked) {
    links_join_cards(links, @rules, hand)
    keys_keep_links_together(keys, digits, is_linked, hand, links, pinned)
    sorting_keeps_links(packed, ranks, keys, in_order, hand, links, pinned)
    links_keep_runs(packed | (pinned & has_pinned), ranks, @rules, hand, links)
  }

  SortedOutline {
    outline: packed | (pinned & has_pinned),
    ranks,
    counts: tally(place => moved[place] & 7),
    is_linked: tally(place => is_linked[Int(ranks[place] & 15)]),
  }
}

inline fn tally(value: fn(cards.Rank) -> u8) -> Tally {
  var made = [u8(0); cards.max_ranks]
  for place in 0..cards.max_ranks { made[place] = value(place) }
  made
}

// Each key is a class and a rank. Gaps sort just before the pinned ranks, which so stay in place.
inline fn sort_keys(digits: Tally, is_linked: Tally, pinned: Ranks) -> Tally {
  claim every rank in 0..16 {
    result[rank] == sort_key(digits[rank], is_linked[rank], pinned, rank)
  }

  tally(rank => sort_key(digits[rank], is_linked[rank], pinned, rank))
}

inline fn sort_key(own: u8, is_linked: u8, pinned: Ranks, rank: cards.Rank) -> u8 {
  first_pinned = u8(pinned.trailing_zeros() / 4)
  held = if is_linked != 0 { 8 } else { own }
  class = if u8(rank) >= first_pinned { 10 } else if held == 0 { 9 } else { held }
  (class <<% 4) | u8(rank)
}

inline fn from_digits(digits: Tally) -> u64 {
  proved require every place in 0..16 { digits[place] < 16 }
  claim every place in 0..16 { digit(result, place) == digits[place] }

  tally(at => digits[2 * at % 16] | (digits[2 * at % 16 + 1] <<% 4)).load_le64(0)
}

// Turns each four bits that are 1 into 15. The shift may lose the top bit, which the borrow
// restores.
inline fn times_15(ones: u64) -> u64 { (ones <<% 4) -% ones }

inline fn whole_digits(ranks: Ranks) -> u64 { times_15(ranks >> 3) }

// Removes each rank that has no cards. The others take their guard bits with them.
//
// Each rank moves down by the number of gaps below it, a bit of that number at a time.
pub inline fn close_gaps(marked: u64) -> u64 {
  // If no gap has a guard bit, that's the same as removing them one by one.
  claim if marked & cards.all_ranks & ~cards.ranks_with(marked, 1) == 0 {
    result == one_gap_at_a_time(marked)
  } by bits

  held = cards.ranks_with(marked, 1) >> 3
  var word = marked
  var distances = ((held ^ 0x1111_1111_1111_1111) *% 0x1111_1111_1111_1110) & times_15(held)
  for bit in 0..4 {
    moving = times_15((distances >> bit) & 0x1111_1111_1111_1111)
    word = (word & ~moving) | ((word & moving) >> (4 << bit))
    distances = (distances & ~moving) | ((distances & moving) >> (4 << bit))
  }

  word
}

inline fn remove_gap(word: u64, gap: cards.Rank) -> u64 {
  below = cards.one_card(gap) - 1
  (word & below) | ((word >> 4) & ~below)
}

spec fn one_gap_at_a_time(marked: u64) -> u64 {
  claim is_closed_from(result, marked, 0)

  var word = marked
  for above in 0..16 {
    invariant is_closed_from(word, marked, 16 - above)

    proof one_more_gap(word, marked, 15 - above)
    if cards.count(word, 15 - above) == 0 { word = remove_gap(word, 15 - above) }
  }

  word
}
