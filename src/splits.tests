import random
import ./model { Game, Laid }
import ./puzzle

// Returns every way to play out a hand.
fn divisions(invented: Game, hand: [Int]) -> List<List<Laid>> {
  if hand.is_empty() { return [[]] }
  invented.combinations_in(hand)
    .filter(laid => laid.ranks[0] == hand[0])
    .flat_map(
      laid => divisions(invented, model.without(hand, laid.ranks)).map(rest => rest + [laid])
    )
}

fn is_single(kind: model.Kind) -> Bool { kind == model.Kind { line: kind.line } }

test "no division of the bonded cards goes past the bounds" (seed: u64, has_tiny_cache: Bool) {
  var rng = random.new(seed)
  invented = model.invent(edit rng)
  var splitter = Splitter.new(invented.rules(), if has_tiny_cache { 1 } else { 64 })
  dealt = invented.deal(edit rng, 8).mover
  bonded = splitter.bonds.mark(model.packed(dealt)).bonded()
  hand = dealt.filter(rank => cards.count(bonded, rank) > 0)
  place = splitter.find(model.packed(hand))
  found = splitter.cache[place]
  for plays in divisions(invented, hand) {
    expect plays.size >= Int(found.summary.total(:fewest_plays))
    expect plays.count(
      laid => invented.kinds[laid.kind].overrides and not splitter.catalog.kinds[laid.kind].is_set()
    ) <= Int(found.summary.total(:most_overrides))
    for rank in 0..16 {
      singles = plays.count(laid => is_single(invented.kinds[laid.kind]) and laid.ranks[0] < rank)
      expect singles >= Int(found.summary.fewest_singles[rank])
    }
  }
}

// The best that any way of playing out a hand can do at each of these.
data Extremes { plays: Int, singles: Int, overrides: Int }

// Takes each play, as its kind and its cards.
fn extremes(
  plays: [(model.Kind, Cards)],
  hand: Cards,
  edit known: Map<Cards, Extremes>,
) -> Extremes {
  if hand == 0 { return Extremes { plays: 0, singles: 0, overrides: 0 } }
  if known.get(hand) is some(found) { return found }
  var best = Extremes { plays: Int.max_value(), singles: Int.max_value(), overrides: 0 }
  for (kind, played) in plays {
    if cards.lowest(played) != cards.lowest(hand) or not cards.holds(hand, played) { continue }
    rest = extremes(plays, hand - played, edit known)
    is_set = kind.length == 1 and kind.named.is_empty()
    best.plays = min(best.plays, rest.plays + 1)
    best.singles = min(best.singles, rest.singles + Int(is_single(kind)))
    best.overrides = max(best.overrides, rest.overrides + Int(kind.overrides and not is_set))
  }

  known[hand] = best
  best
}

test "no division of a large hand goes past the bounds" (seed: u64, is_too_large_to_try: Bool) {
  set_time_limit(120s)
  var rng = random.new(seed), known = Map<Cards, Extremes>()
  invented = model.invent_with(edit rng, rng.between(6, 14), has_many_runs: rng.chance(0.1))
  var splitter = Splitter.new(invented.rules(), 1024)
  size = if is_too_large_to_try { rng.between(29, 34) } else { rng.between(9, 28) }
  hand = invented.deal_exactly(edit rng, size, 1).mover
  plays = invented.combinations_in(hand)
    .map(laid => (invented.kinds[laid.kind], model.packed(laid.ranks)))
  bonded = splitter.bonds.mark(model.packed(hand)).bonded()
  (summary, best) = (splitter.summary(bonded), extremes(plays, bonded, edit known))
  expect Int(summary.total(:fewest_plays)) <= best.plays
  expect summary.fewest_singles.all(fewest => Int(fewest) <= best.singles)
  expect Int(summary.total(:most_overrides)) >= best.overrides
}

// Some cards, and how many ordinary runs and overrides they have to be played in. Ordinary named
// cards aren't counted, and sets don't come into it.
data Account { left: Cards, runs: Int, overrides: Int }

fn can_settle(invented: Game, plays: [Laid], account: Account, edit tried: Set<Account>) -> Bool {
  if account.left == 0 { return account.runs == 0 and account.overrides == 0 }
  if min(account.runs, account.overrides) < 0 or tried.has(account) { return false }
  tried.add(account)
  for laid in plays {
    (kind, played) = (invented.kinds[laid.kind], model.packed(laid.ranks))
    is_set = kind.length == 1 and kind.named.is_empty()
    if is_set or laid.ranks[0] != cards.lowest(account.left) { continue }
    if not cards.holds(account.left, played) { continue }
    rest = Account {
      left: account.left - played,
      runs: account.runs - Int(kind.length > 1 and not kind.overrides),
      overrides: account.overrides - Int(kind.overrides),
    }

    if can_settle(invented, plays, rest, edit tried) { return true }
  }

  false
}

// A run that went uncounted would never be seen as a threat.
test "each way that's kept can be played, and counts all of its runs" (seed: u64, is_large: Bool) {
  var rng = random.new(seed)
  invented = model.invent_with(edit rng, rng.between(6, 10), has_many_runs: rng.chance(0.5))
  var splitter = Splitter.new(invented.rules(), 1024)
  size = if is_large { rng.between(29, 36) } else { rng.between(8, 24) }
  hand = invented.deal_exactly(edit rng, size, 1).mover
  plays = invented.combinations_in(hand)
  bonded = splitter.bonds.mark(model.packed(hand)).bonded()
  place = splitter.find(bonded)
  for index in 0..ways_kept {
    way = splitter.cache[place].way(index)
    var left = cards.without(bonded, way.rest), tried = Set<Account>()
    for run in way.runs.filter(run => run != 0) {
      laid = plays.first_where(
        each => 16 * splitter.catalog.kinds[each.kind].slot + each.ranks[0] == run
      ) else panic("a listed run isn't held")
      expect run >= 16 and not invented.kinds[laid.kind].overrides
      left = cards.without(left, model.packed(laid.ranks))
    }

    account = Account { left, runs: way.unlisted, overrides: way.overrides }
    expect can_settle(invented, plays, account, edit tried)
  }
}

fn splitter_for(combinations: Str) -> Splitter {
  ending = puzzle.parse("""
    ranks: a b c d e f g h i j k l m n o p
    allow single: set 1
    allow pair: set 2
    {combinations}
    hand Ann: a
    hand Bob: a
    """)
  Splitter.new(ending.rules, 64)
}

test "two runs that need the same card leave singles, whichever is played" {
  var splitter = splitter_for("allow straight: run 3")
  place = splitter.find(0x1_1111)
  found = splitter.cache[place]
  expect found.summary.fewest_singles[..7] == [0, 0, 0, 0, 1, 2, 2]
    and found.summary.total(:fewest_plays) == 3
  expect found.summary.top_runs[1] == 2
  expect List.filled_by(4, index => found.way(index).rest)
    == [0x1_1000, 0x1_0001, 0x0_0011, 0x1_1111]
  expect List.filled_by(4, index => found.way(index).runs[0]) == [0x10, 0x11, 0x12, 0]
}

test "the fullest hand is split one way, and nothing is assumed about the others" {
  var splitter = splitter_for("allow straight: run 2\noverride stairs: run 16 of 7")
  place = splitter.find(0x7777_7777_7777_7777)
  found = splitter.cache[place]
  expect found.way(0) == Way { overrides: 1, plays: 1 }
  expect found.summary.fewest_singles == [0; 16]
    and found.summary.total(:fewest_plays) == 1
    and found.summary.total(:most_overrides) == 112

  shorter = splitter.find(0x6777_7777_7777_7777)
  expect splitter.cache[shorter].way(0).plays > 40
}
