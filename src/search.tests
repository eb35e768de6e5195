import random
import ./board { Goal }
import ./plain { Deal, Solved }

// Follows the search's line by the rules, and returns the position that it has reached.
fn Search.line_from(self, rules: Rules, start: Position) -> Position {
  var position = start
  for depth, frame in @frames {
    Candidate { move, left, .. } = @candidates[frame.cause]
    if depth > 0 {
      expect position.moves(rules).has(game.move_of(move))
      position = position.after(rules, game.move_of(move))
    }

    expect left.hand == position.waiter and game.play_of(move) == position.on_table
  }

  position
}

// Each move of the position that was just opened has to be a candidate, or else to lose.
fn Search.check_candidates(self, solved: Solved, position: Position) {
  var kept =
    @candidates[@top().first_candidate..@candidate_count].map(each => (each.move, each.left))
  for move in position.moves(solved.rules) {
    next = position.after(solved.rules, move)
    if kept.find((game.move_id(next.on_table), @splitter.bonds.mark(next.waiter))) is some(at) {
      _ = kept.remove(at)
    } else if solved.known.get(next) is some(rival_wins) {
      expect rival_wins
    }
  }

  expect kept.is_empty()
}

test "each step of a search follows the rules, and drops no winning move" (seed: u64, deal: Deal) {
  set_time_limit(120s)
  var rng = random.new(seed), posted = Board.new(1, 64)
  solved = deal.solved(edit rng)
  var search = Search.new(solved.rules, each(Role.member(0), Role.scout))
  posted.goals = [Goal { position: solved.start }]
  for _ in 0..100 {
    search.advance(posted, 1)
    if search.frames.is_empty() { break }
    position = search.line_from(solved.rules, solved.start)
    is_just_opened = search.top().searched_before == search.searched - 1
    if is_just_opened { search.check_candidates(solved, position) }
  }
}

// A few such positions take millions of steps, so each has a budget.
test "who wins with a very large hand is what the plain search finds" (seed: u64) {
  set_time_limit(120s)
  var rng = random.new(seed), posted = Board.new(1, 64)
  solved = Deal.lopsided.solved(edit rng)
  var search = Search.new(solved.rules, each(Role.member(0), Role.scout))
  for (position, mover_wins) in solved.sample(edit rng, 60) {
    posted.goals = [Goal { position }]
    search.advance(posted, 100)
    search.post(edit posted)
    search.stop()
    if posted.goals[0].mover_wins is some(verdict) { expect verdict == mover_wins }
  }
}
