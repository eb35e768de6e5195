// A depth-first search for who wins a position.
//
// Each move is first tried against the other player's plans, and dropped if one is sure to win.
// Then the rest are looked up in the memo, and only then is the most promising of them searched.
import ./batch { Batch, MoveDetails, MoveId, pass, play_id }
import ./cards { Cards }
import ./catalog { Kind }
import ./game { Position }
import ./lanes { batch_size }
import ./matching { Tally }
import ./memo { Essence, Memo, Mover }
import ./outline { Marked }
import ./plans { Plans }
import ./promise { Judge, Matchup }
import ./rules { Rules }
import ./splits { Splitter }

const cached_splits = 1 << 12

// A move that may win, with the hand that it leaves.
data Candidate {
  essence: Essence = memo.no_essence,
  left: Marked = Marked { hand: 0, links: 0, named: 0 },
  features: Tally = [0; lanes.width],
  move: MoveId = pass,
  has_reply: Bool = false,
}

// A candidate that's still to be searched.
data Choice { promise: Int, candidate: Size }

// A position that's being searched. Its own candidates and choices are the last of those stacks,
// from these places on. `cause` is the candidate that led to it.
data Frame { cause: Size, first_candidate: Size, first_choice: Size, searched_before: Int }

pub type Search {
  details: List<MoveDetails>,
  splitter: Splitter,
  plans: Plans,
  judge: Judge,
  memo: Memo,
  moves: List<MoveId> = [],
  frames: List<Frame> = [],
  choices: List<Choice> = [],

  // This has spare room, so that a candidate can be written before it's known to be wanted.
  candidates: List<Candidate> = [Candidate {}],
  candidate_count: Size = 0,
  pub readonly searched: Int = 0,
}

pub fn Search.new(rules: Rules, memo_slots: Size) -> Search {
  splitter = Splitter.new(rules, cached_splits)
  Search {
    details: batch.all_moves(splitter.catalog),
    judge: Judge.new(splitter.catalog),
    splitter,
    plans: Plans.new(),
    memo: Memo.new(memo_slots),
  }
}

pub simd fn Search.mover_wins(edit self, position: Position) -> Bool {
  if position.is_over() { return false }
  move = batch.move_id(position.on_table)
  essence = memo.essence_of(edit @splitter, position.mover, position.waiter, @details[move])
  if @memo.is_lost(essence) { return false }

  @candidates[0] = Candidate { essence, left: @splitter.bonds.mark(position.waiter), move }
  @candidate_count = 1
  var mover = position.mover, cause: Size = 0
  loop {
    if @open(mover, cause) {
      @judge.learn(@candidates[cause].left.hand, has_won: false)
      if @frames.is_empty() { return true }
    }

    // A position with no choices left is lost, and so the one before it is won.
    while @choices.size == @top().first_choice {
      @close(mover_wins: false)
      if @frames.is_empty() { return false }
      @close(mover_wins: true)
      if @frames.is_empty() { return true }
    }

    mover = @candidates[@top().cause].left.hand
    cause = @take_best_choice()
  }
}

inline fn Search.top(self) -> Frame { @frames[@frames.size - 1] }

// Starts on the position that a candidate leads to. Returns true if the mover has a win that needs
// no search, and otherwise adds a frame.
inline fn Search.open(edit self, hand: Cards, cause: Size) -> Bool {
  @searched += 1
  Candidate { left: waiter, move: last_move, .. } = copy @candidates[cause]
  place = @splitter.find(waiter.bonded())
  @plans.draw_up(@splitter.catalog, waiter.hand, @splitter.cache[place])
  matchup = Matchup.new(hand, waiter.hand, @splitter.cache[place].summary)
  next = Mover.new(@splitter.bonds, waiter, @splitter.cache[place].summary.top_runs)
  if @list_moves(hand, last_move) { return true }

  first = @candidate_count
  end = @write_candidates(hand, next, matchup)
  for candidate in @candidates[first..end] {
    if @memo.is_lost(candidate.essence) { return true }
  }

  @frames.push(Frame {
    cause,
    first_candidate: first,
    first_choice: @choices.size,
    searched_before: @searched - 1,
  })

  @candidate_count = end
  for index in first..end {
    Candidate { move, left, features, has_reply, .. } = @candidates[index]
    promise = @judge.promise(last_move == pass, matchup, move, left.hand, features, has_reply)
    @choices.push(Choice { promise, candidate: index })
  }

  false
}

// Writes the listed moves that no plan is sure to beat, past the stack's top. Returns where they
// end.
inline fn Search.write_candidates(edit self, hand: Cards, next: Mover, matchup: Matchup) -> Size {
  move_count = @moves.size
  for _ in 1..batch_size { @moves.push(pass) }
  var end = @candidate_count
  if @candidates.size < end + @moves.size { @candidates.grow_to(end + @moves.size, Candidate {}) }

  for start in 0..move_count by batch_size {
    moves = @moves[start..start + batch_size]
    left = Batch.new(edit @splitter, hand, @details, moves)
    essences = next.facing(@splitter.bonds, left)
    refuted = @plans.wins_against(@splitter.catalog, left)
    features = matchup.features(left)
    lanes.each_move(index => {
      essence = essences.get(index, @details[moves[index]])
      @memo.prefetch(essence)
      @candidates[end] = Candidate {
        essence,
        left: left.marks.get(index),
        features: lanes.part(features, index),
        move: moves[index],
        has_reply: essences.has_reply(index),
      }

      end += Int(((refuted >> (16 * index)) & 0xffff == 0) & (start + index < move_count))
    })
  }

  end
}

// Returns true if one of the moves goes out.
inline fn Search.list_moves(edit self, hand: Cards, last_move: MoveId) -> Bool {
  catalog = @splitter.catalog
  edit moves = @moves
  moves.clear()
  var goes_out = false
  if last_move == pass {
    catalog.all.each_held(hand, (kind, starts) => {
      goes_out = add_plays(edit moves, hand, kind, starts) | goes_out
    })
  } else {
    last = @details[last_move]
    beaten = catalog.kinds[last.shape]
    goes_out = add_plays(edit moves, hand, beaten, catalog.replies(hand, beaten, last.rank))
    catalog.overrides.each_held(hand, (kind, starts) => {
      if kind.tier > beaten.tier {
        goes_out = add_plays(edit moves, hand, kind, starts) | goes_out
      }
    })

    moves.push(pass)
  }

  goes_out
}

// Returns true if one of the plays is the whole hand.
inline fn add_plays(
  edit moves: List<MoveId>,
  hand: Cards,
  kind: Kind,
  starts: cards.Ranks,
) -> Bool {
  var goes_out = false
  cards.each_rank(starts, rank => {
    moves.push(play_id(kind.shape, rank))
    goes_out = goes_out | (kind.cards_at(rank) == hand)
  })

  goes_out
}

// Removes the top frame's most promising choice, and returns its candidate.
inline fn Search.take_best_choice(edit self) -> Size {
  last = @choices.size - 1
  var best = last, most = @choices[last].promise
  for index in @top().first_choice..last {
    each = @choices[index].promise
    best = if each > most { index } else { best }
    most = max(most, each)
  }

  @choices.swap_remove(best).candidate
}

// Ends the search of the top frame.
inline fn Search.close(edit self, mover_wins: Bool) {
  frame = @frames.pop() else panic("no position is being searched")
  @candidate_count = frame.first_candidate
  @choices.truncate(frame.first_choice)
  cause = @candidates[frame.cause]
  if not mover_wins {
    @memo.record_loss(cause.essence, @searched - frame.searched_before)
  }

  @judge.learn(cause.left.hand, has_won: not mover_wins)
}
