// A depth-first search for who wins a position.
//
// Each move is first tried against the other player's plans, and dropped if one is sure to win.
// Then the rest are looked up in the memo, and only then is the most promising of them searched.
// roles.stet decides which that is.
part roles

import ./batch { Batch, MoveDetails }
import ./board { Board }
import ./cards { Cards, Tally }
import ./chooser { Chooser }
import ./game { MoveId, Position, pass }
import ./lanes { batch_size }
import ./listing
import ./losses { Findings }
import ./memo { Essence, Memo, Mover }
import ./outline { Marked }
import ./plans { Plans }
import ./promise { Judge, Matchup }
import ./rules { Rules }
import ./splits { Splitter }

const cached_splits = 1 << 12
const recent_slots = 1 << 12
const least_effort_shared = 2

// This is the promise of a move that another search is trying, so that it comes last.
const delayed = -(1 << 40)

// A move that may win, with the hand that it leaves.
data Candidate {
  essence: Essence = memo.no_essence,
  left: Marked = Marked { hand: 0, links: 0, named: 0 },
  features: Tally = [0; lanes.width],
  move: MoveId = pass,
  has_reply: Bool = false,
}

// The move costs its player just its cards, so none if it's a pass. The essence is that of the
// position after it, in which the other player is to move.
spec fn Candidate.follows(self, rules: Rules, hand: Cards, other: Cards) -> Bool {
  @left.hand == hand - batch.cost_of(rules, @move)
    and @essence.has_outlines_of(rules, other, @left.hand)
}

// Says whether the candidate is a move from the position. It costs the mover just its cards.
spec fn Candidate.is_from(self, position: Position, rules: Rules) -> Bool {
  @left.hand == position.mover - batch.cost_of(rules, @move)
}

// The position that's searched when the candidate is opened with this hand to move.
spec fn Candidate.facing(self, mover: Cards) -> Position {
  Position { mover, waiter: @left.hand, on_table: game.play_of(@move) }
}

// Says whether the move hands the turn to the other player, whose cards are untouched. After a
// pass, the hands have only changed places, and the table is clear.
spec fn hands_over(rules: Rules, before: Position, after: Position) -> Bool {
  after.mover == before.waiter and match after.on_table {
    none => after.waiter == before.mover
    some(play) => after.waiter == before.mover - rules.laid(play)
  }
}

// A candidate that's still to be searched.
data Choice { promise: Int, candidate: Size }

// A position that's being searched. Its own candidates and choices are the last of those stacks,
// from these places on.
data Frame {
  position: ProofOnly<Position>,
  cause: Size,  // The candidate that led to it.
  first_candidate: Size,
  first_choice: Size,
  searched_before: Int,
  is_shared: Bool,  // Another search is there too.
}

pub type Search {
  role: Role,
  details: List<MoveDetails>,
  splitter: Splitter,
  plans: Plans,
  judge: Judge,
  chooser: Chooser,
  recent: Memo,
  moves: List<MoveId> = [],
  frames: List<Frame> = [],
  choices: List<Choice> = [],

  // This has spare room, so that a candidate can be written before it's known to be wanted.
  candidates: List<Candidate> = [Candidate {}],
  candidate_count: Size = 0,
  goal: Size = 0,
  verdicts: List<Verdict> = [],
  pub findings: Findings = Findings.new(),
  pub readonly searched: Int = 0,
}
  claim batch.have_costs(@details, @splitter.catalog.rules)
  claim are_marked(@candidates, @splitter.catalog.rules)

  // The players take turns all the way down the line that's being searched.
  claim every depth in 1..@frames.size {
    hands_over(@splitter.catalog.rules, @frames[depth - 1].position, @frames[depth].position)
  }
  claim are_stacked(@frames, @candidates, @candidate_count, @choices.size)
  claim are_chosen_from(@choices, @frames, @candidates, @candidate_count, @splitter.catalog.rules)

// Each frame's cause is its position, and its own candidates and choices are above its parent's.
spec fn are_stacked(frames: [Frame], candidates: [Candidate], count: Int, choices: Int) -> Bool {
  count <= candidates.size and every depth, frame in frames {
    frame.cause < frame.first_candidate <= count
      and frame.first_choice <= choices
      and frame.position == candidates[frame.cause].facing(frame.position.mover)
      and every later in depth + 1..frames.size {
        frame.first_candidate <= frames[later].first_candidate
          and frame.first_choice <= frames[later].first_choice
      }
  }
}

// Each of a frame's choices is a move from its position.
spec fn are_chosen_from(
  choices: [Choice],
  frames: [Frame],
  candidates: [Candidate],
  count: Int,
  rules: Rules,
) -> Bool {
  every depth, frame in frames {
    every index, choice in choices {
      if index >= frame.first_choice
          and (depth + 1 == frames.size or index < frames[depth + 1].first_choice) {
        choice.candidate
            < (if depth + 1 == frames.size { count } else { frames[depth + 1].first_candidate })
          and choice.candidate < candidates.size
          and candidates[choice.candidate].is_from(frame.position, rules)
      }
    }
  }
}

spec fn are_marked(candidates: [Candidate], rules: Rules) -> Bool {
  every each in candidates { outline.are_links(each.left.links, rules, each.left.hand) }
}

data Verdict { goal: Size, mover_wins: Bool }

pub spec fn Search.plays_by(self, rules: Rules) -> Bool { @splitter.catalog.rules == rules }

pub fn Search.new(rules: Rules, role: Role) -> Search {
  claim result.plays_by(rules)

  splitter = Splitter.new(rules, cached_splits)
  Search {
    role,
    details: batch.all_moves(splitter.catalog),
    judge: Judge.new(splitter.catalog),
    splitter,
    chooser: Chooser.new(rules),
    plans: Plans.new(),
    recent: Memo.new(recent_slots),
  }
}

// Works on the board's goals, until they're all solved or it has opened that many positions.
pub simd fn Search.advance(edit self, board: Board, budget: Int) {
  stop = @searched + budget
  @catch_up(board)
  while @searched < stop {
    var mover: Cards = 0, cause: Size = 0
    if @frames.is_empty() {
      @goal =
        board.next_goal(@role.share(), goal => @verdicts.any(each => each.goal == goal)) else return
      position = board.goals[@goal].position
      if not @begin(board, position) {
        @verdicts.push(Verdict { goal: @goal, mover_wins: false })
        continue
      }

      mover = position.mover
    } else if @choices.size == @top().first_choice {
      @close_as_lost()
      continue
    } else {
      mover = @candidates[@top().cause].left.hand
      if @top().is_shared { @delay_taken_choices(board) }
      cause = @take_best_choice()
    }

    if @open(board, mover, cause) { @note_win(cause) }
  }
}

// Tells the others what's solved, and where this search is.
pub fn Search.post(edit self, edit board: Board) {
  for verdict in @verdicts { board.goals[verdict.goal].mover_wins = verdict.mover_wins }
  @verdicts.clear()
  number = @role.signature() else return
  if not @frames.is_empty() { board.goals[@goal].searches += 1 }
  for frame in @frames { board.sign(@candidates[frame.cause].essence, number) }
}

pub fn Search.stop(edit self) {
  @frames.clear()
  @choices.clear()
}

// Drops what the others have solved since the last round, or have started on too.
inline fn Search.catch_up(edit self, board: Board) {
  if @frames.is_empty() { return }
  if board.goals[@goal].mover_wins is not none { return @stop() }

  for depth in 0..@frames.size {
    frame = @frames[depth]
    @frames[depth].is_shared = @is_taken(board, frame.cause)
    child = @frames.get(depth + 1) else break
    tried = @candidates[frame.first_candidate..child.first_candidate]
    if tried.any(candidate => board.losses.is_lost(candidate.essence)) {
      @return_to(depth)
      return @note_win(@close().cause)
    }

    if @must_make_way(board, child.cause) {
      others = @choices[frame.first_choice..child.first_choice]
      if others.any(choice => not @is_taken(board, choice.candidate)) {
        @return_to(depth)
        return @choices.push(Choice { promise: delayed, candidate: child.cause })
      }
    }
  }
}

inline fn Search.is_taken(self, board: Board, candidate: Size) -> Bool {
  @role.signature() is some(number) and board.has_others(@candidates[candidate].essence, number)
}

// If two members have started on the same move, the one with the lower number keeps it.
inline fn Search.must_make_way(self, board: Board, candidate: Size) -> Bool {
  @role.signature() is some(number) and board.has_earlier(@candidates[candidate].essence, number)
}

fn Search.delay_taken_choices(edit self, board: Board) {
  for index in @top().first_choice..@choices.size {
    if @is_taken(board, @choices[index].candidate) { @choices[index].promise = delayed }
  }
}

inline fn Search.top(self) -> Frame { @frames[@frames.size - 1] }

// Makes the position the first candidate. Returns false if it's known to be lost.
inline fn Search.begin(edit self, board: Board, position: Position) -> Bool {
  proved require @frames.is_empty()
  claim @frames.is_empty()
  claim if result {
    @candidate_count == 1 and @candidates[0].facing(position.mover) == position
  }

  if position.is_over() { return false }
  move = game.move_id(position.on_table)
  essence = memo.essence_of(edit @splitter, position.mover, position.waiter, @details[move])
  @candidates[0] = Candidate { essence, left: @splitter.bonds.mark(position.waiter), move }
  @candidate_count = 1
  not @is_lost(board, essence)
}

inline fn Search.is_lost(self, board: Board, essence: Essence) -> Bool {
  @recent.is_lost(essence) or board.losses.is_lost(essence)
}

// Starts on the position that a candidate leads to. Returns true if the mover has a win that needs
// no search, and otherwise adds a frame.
inline fn Search.open(edit self, board: Board, hand: Cards, cause: Size) -> Bool {
  spec rules = old @splitter.catalog.rules
  spec before = old @candidates[cause]
  proved require cause < @candidate_count

  // The turn has gone to the other player, even if this wins at once and never gets a frame.
  proved require if @frames.last() is some(parent) {
    hands_over(@splitter.catalog.rules, parent.position, @candidates[cause].facing(hand))
  } else {
    @goal < board.goals.size and @candidates[cause].facing(hand) == board.goals[@goal].position
  }

  // Each move that's kept is legal, and leads where the rules say.
  claim if not result and rules.could_lie(game.play_of(before.move)) {
    every index in old @candidate_count..@candidate_count {
      index < @candidates.size
        and game.is_legal(
          rules,
          hand,
          game.play_of(before.move),
          game.move_of(@candidates[index].move),
        )
        and @candidates[index].follows(rules, hand, before.left.hand)
    }
  }

  @searched += 1
  Candidate { left: waiter, move: last_move, .. } = copy @candidates[cause]
  place = @splitter.find(waiter.bonded())
  @plans.draw_up(@splitter.catalog, waiter.hand, @splitter.cache[place])
  matchup = Matchup.new(hand, waiter.hand, @splitter.cache[place].summary)
  next = Mover.new(@splitter.bonds, waiter, @splitter.cache[place].summary.top_runs)
  if listing.list_moves(@splitter.catalog, hand, last_move, edit @moves) { return true }

  guide = @role.guide(hand)
  if @has_sure_win(guide, hand, cause) { return true }

  first = @candidate_count
  end = @write_candidates(board, hand, next, matchup, proof_only(waiter.hand))
  for candidate in @candidates[first..end] {
    if @is_lost(board, candidate.essence) { return true }
  }

  is_shared = (@frames.is_empty() or @top().is_shared) and @is_taken(board, cause)
  @frames.push(Frame {
    position: proof_only(@position_at(hand, cause)),
    cause,
    first_candidate: first,
    first_choice: @choices.size,
    searched_before: @searched - 1,
    is_shared,
  })

  @candidate_count = end
  @add_choices(guide, hand, matchup)
  false
}

fn Search.position_at(self, hand: Cards, cause: Size) -> Position {
  Candidate { left, move, .. } = @candidates[cause]
  Position { mover: hand, waiter: left.hand, on_table: game.play_of(move) }
}

// Writes the listed moves that no plan is sure to beat, past the stack's top. Returns where they
// end.
inline fn Search.write_candidates(
  edit self,
  board: Board,
  hand: Cards,
  next: Mover,
  matchup: Matchup,
  other: ProofOnly<Cards>,
) -> Size {
  proved require next.is_of(@splitter.catalog.rules, other)
  claim @splitter.catalog.rules == old @splitter.catalog.rules
  claim @candidate_count <= result <= @candidates.size
  claim every index in 0..@candidate_count { @candidates[index] == (old @candidates)[index] }
  claim every index in @candidate_count..result {
    (old @moves).has(@candidates[index].move)
      and @candidates[index].follows(@splitter.catalog.rules, hand, other)
  }

  move_count = @moves.size
  for _ in 1..batch_size {
    invariant (old @moves).is_prefix_of(@moves)

    @moves.push(pass)
  }

  var end = @candidate_count
  if @candidates.size < end + @moves.size { @candidates.grow_to(end + @moves.size, Candidate {}) }

  for start in 0..move_count by batch_size {
    invariant @splitter.catalog.rules == old @splitter.catalog.rules
      and @candidate_count <= end <= @candidates.size
    invariant are_marked(@candidates, @splitter.catalog.rules)
    invariant every index in 0..@candidate_count { @candidates[index] == (old @candidates)[index] }
    invariant every index in @candidate_count..end {
      (old @moves).has(@candidates[index].move)
        and @candidates[index].follows(@splitter.catalog.rules, hand, other)
    }

    moves = @moves[start..start + batch_size]
    left = Batch.new(edit @splitter, hand, @details, moves)
    essences = next.facing(@splitter.bonds, left)
    refuted = @plans.wins_against(@splitter.catalog, left)
    features = matchup.features(left)
    lanes.each_move(index => {
      essence = essences.get(index, @details[moves[index]])
      board.losses.prefetch(essence)
      @candidates[end] = Candidate {
        essence,
        left: left.marks.get(index),
        features: lanes.part(features, index),
        move: moves[index],
        has_reply: essences.has_reply(index),
      }

      end += Int(((refuted >> (16 * index)) & 0xffff == 0) & (start + index < move_count))
    })
  }

  end
}

// Removes the top frame's most promising choice, and returns its candidate.
inline fn Search.take_best_choice(edit self) -> Size {
  proved require not @frames.is_empty() and @choices.size > @frames[@frames.size - 1].first_choice
  claim result < @candidate_count
    and @candidates[result].is_from(@frames[@frames.size - 1].position, @splitter.catalog.rules)

  last = @choices.size - 1
  var best = last, most = @choices[last].promise
  for index in @top().first_choice..last {
    each = @choices[index].promise
    best = if each > most { index } else { best }
    most = max(most, each)
  }

  @choices.swap_remove(best).candidate
}

inline fn Search.close(edit self) -> Frame {
  frame = @frames.pop() else panic("no position is being searched")
  @candidate_count = frame.first_candidate
  @choices.truncate(frame.first_choice)
  frame
}

inline fn Search.return_to(edit self, depth: Size) {
  proved require depth + 1 < @frames.size
  claim @frames == (old @frames)[..depth + 1]
    and @candidate_count == (old @frames)[depth + 1].first_candidate

  while @frames.size > depth + 1 {
    invariant depth < @frames.size <= old @frames.size and @frames == (old @frames)[..@frames.size]
    invariant if @frames.size < old @frames.size {
      @candidate_count == (old @frames)[@frames.size].first_candidate
    }

    _ = @close()
  }
}

// A position with no choices left is lost, and so the one before it is won.
inline fn Search.close_as_lost(edit self) {
  frame = @close()
  Candidate { essence, left, .. } = @candidates[frame.cause]
  effort = @searched - frame.searched_before
  @recent.record_loss(essence, 1)
  if effort >= least_effort_shared { @findings.add(essence, effort) }
  @judge.learn(left.hand, has_won: true)
  if @frames.is_empty() {
    @verdicts.push(Verdict { goal: @goal, mover_wins: false })
  } else {
    @note_win(@close().cause)
  }
}

// The candidate leads to a position that its mover wins, so it has failed.
inline fn Search.note_win(edit self, candidate: Size) {
  @judge.learn(@candidates[candidate].left.hand, has_won: false)
  if @frames.is_empty() { @verdicts.push(Verdict { goal: @goal, mover_wins: true }) }
}
