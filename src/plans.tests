import random
import ./brink { Brink, Contest }
import ./cards { above_each_rank, below_each_rank }
import ./game { Position }
import ./matching
import ./model { State }
import ./plain { Deal }
import ./puzzle
import ./rules { Rules }
import ./splits { Splitter }

// Says whether the player to move is counted as sure to win.
fn is_sure(rules: Rules, position: Position) -> Bool {
  var splitter = Splitter.new(rules, 4), plans = Plans.new()
  is_sure_with(edit splitter, edit plans, batch.all_moves(splitter.catalog), position)
}

fn is_sure_with(
  edit splitter: Splitter,
  edit plans: Plans,
  moves: [batch.MoveDetails],
  position: Position,
) -> Bool {
  own = splitter.find(splitter.bonds.mark(position.mover).bonded())
  plans.draw_up(splitter.catalog, position.mover, splitter.cache[own])
  move = moves[game.move_id(position.on_table)]
  rivals = Batch.after(edit splitter, position.waiter, move)
  wins = plans.wins_against(splitter.catalog, rivals)
  expect wins == (wins & 0xffff) * 0x0001_0001_0001_0001
  wins != 0
}

fn ann_is_sure(ann: Str, bob: Str, on_table: Str = "") -> Bool {
  ending = puzzle.parse("""
    ranks: 1 2 3 4 5 6 7 8 9
    allow single: set 1
    allow pair: set 2
    allow straight: run 4
    override bomb: set 3
    hand Ann: {ann}
    hand Bob: {bob}
    {if on_table.is_empty() { "" } else { "table:" }} {on_table}
    """)
  is_sure(ending.rules, ending.start)
}

test "a single on the table is stopped, or costs the lead" {
  expect ann_is_sure("1 9", "2", on_table: "8") and not ann_is_sure("1 9", "2", on_table: "9")
}

test "a higher pair covers a lower one, unless the rival could go out" {
  expect ann_is_sure("1 2 2 9 9", "3 5 5") and not ann_is_sure("1 2 2 9 9", "5 5")
}

test "a pair that follows a tie with a lower one can't also cover it" {
  expect not ann_is_sure("1 1 2 9 9", "5 5 6", on_table: "1 1")
}

test "a pair on the table is only followed once, however many pairs could follow it" {
  expect not ann_is_sure("1 2 4 4 5 5 7 7 8 8", "8 9", on_table: "3 3")
}

test "each of three low pairs that can be beaten is a threat" {
  expect not ann_is_sure("1 1 3 3 5 5 9", "2 4 6 6 8 8 9")
}

test "a run that a plan has no room to list is still a threat" {
  ending = puzzle.parse("""
    ranks: 0 1 2 3 4
    allow single: set 1
    allow straight: run 2-4
    override bomb: set 4
    hand Ann: 0 0 1 1 1 1 1 1 3 3 4 4
    hand Bob: 0 1 1 1 1 2 2 2 3 3 3 4 4
    table: 2 3
    """)
  expect not is_sure(ending.rules, ending.start)
}

test "an override stops a play, but not the rival's last" {
  expect ann_is_sure("1 2 3 3 3", "4 4 9") and not ann_is_sure("1 2 3 3 3", "9 9")
}

test "a run that can't be beaten takes the lead" {
  expect ann_is_sure("1 5 6 7 8", "9", on_table: "1 2 3 4")
  expect not ann_is_sure("1 5 6 7 8", "9", on_table: "5 6 7 8")
}

test "the fullest hands don't overflow a lane" (mover: [u8; 8], waiter: [u8; 8], are_full: Bool) {
  rules = model.Game { rank_count: 16, breaks: [], kinds: [model.Kind {}] }.rules()
  floor: u64 = if are_full { 0x6666_6666_6666_6666 } else { 0x0000_0001_1000_0000 }
  planner = (mover.load_le64(0) | floor) & ~cards.all_ranks
  rival = (waiter.load_le64(0) | floor) & ~cards.all_ranks
  low = cards.one_card(cards.lowest(planner))
  targets = rival - cards.one_card(cards.lowest(rival))
  stoppers = matching.most_pairs(above_each_rank(planner), below_each_rank(targets))
  threats = matching.most_pairs(above_each_rank(rival), below_each_rank(planner))
  threats_but_lowest = matching.most_pairs(above_each_rank(rival), below_each_rank(planner - low))
  expect is_sure(rules, Position { mover: planner, waiter: rival })
    == (stoppers >= threats or min(stoppers, cards.total(planner) - 1) >= threats_but_lowest)
}

// A card that went uncounted would never be seen as a threat.
test "each plan accounts for every card" (seed: u64) {
  var rng = random.new(seed), plans = Plans.new()
  invented = model.invent_with(edit rng, rng.between(6, 16), has_many_runs: rng.chance(0.1))
  var splitter = Splitter.new(invented.rules(), 1024)
  for _ in 0..5 {
    hand = model.packed(invented.deal_exactly(edit rng, rng.between(8, 32), 1).mover)
    place = splitter.find(splitter.bonds.mark(hand).bonded())
    found = splitter.cache[place]
    plans.draw_up(splitter.catalog, hand, found)
    for plan in 0..plan_count {
      way = found.way(plan % ways_kept)
      outside_runs = hand - found.bonded + way.rest
      overriding = List
        .filled_by(16, rank => cards.count(outside_runs, rank))
        .filter(copies => splitter.catalog.is_overriding_set[copies] == 1)
      in_sets = plans.set_rows[..plans.set_row_count].sum(set => Int(set.copies[plan]))
      expect Int(plans.single_count[plan])
          + 2 * Int(plans.pairs.count[plan])
          + in_sets
          + overriding.sum()
        == cards.total(outside_runs)
      expect Int(plans.overrides[plan]) == Int(way.overrides) + overriding.size
      expect plans.unlisted[plan] == way.unlisted
        and plans.runs.map(runs => runs[plan]) == way.runs[..]
    }
  }
}

test "whoever is counted as sure of a win does win in the model" (seed: u64) {
  var rng = random.new(seed), known = Map<State, Bool>()
  invented = model.invent(edit rng)
  rules = invented.rules()
  for _ in 0..3 {
    _ = invented.mover_wins(invented.deal(edit rng, 7), edit known)
  }

  for state, mover_wins in known {
    if not mover_wins { expect not is_sure(rules, state.position()) }
  }
}

test "whoever is counted as sure of a win does win in a larger deal" (seed: u64, deal: Deal) {
  set_time_limit(120s)
  var rng = random.new(seed), plans = Plans.new()
  solved = deal.solved(edit rng)
  var splitter = Splitter.new(solved.rules, 1024)
  moves = batch.all_moves(splitter.catalog)
  for (position, mover_wins) in solved.sample(edit rng, 3000) {
    if not mover_wins {
      expect not is_sure_with(edit splitter, edit plans, moves, position)
    }
  }
}

fn to_move(contest: Contest) -> Position {
  Position { mover: contest.own, waiter: contest.rival, on_table: contest.on_table }
}

test "whoever is only just counted as sure of a win does win" (seed: u64) {
  set_time_limit(120s)
  var rng = random.new(seed), plans = Plans.new()
  var deals = Brink.new(edit rng), splitter = Splitter.new(deals.solved.rules, 1024)
  moves = batch.all_moves(splitter.catalog)
  for _ in 0..200 {
    calls = deals.close_calls(
      edit rng,
      each => is_sure_with(edit splitter, edit plans, moves, to_move(each)),
    )
    for contest in calls {
      expect deals.solved.mover_wins_within(to_move(contest), 2000) != false
    }
  }
}
