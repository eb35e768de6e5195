// Solves positions with a search on each core.
//
// They work in rounds. During a round each has the same board to read, and after it they add what
// they've found, and where they've got to.
//
// In a lopsided position, a scout works beside the members for a while. roles.stet says why.
import ./board { Board, Goal }
import ./cards
import ./game { Position }
import ./rules { Rules }
import ./search { Search }

// Rounds get longer, up to this many times the first. Short ones duplicate less work, and long
// ones spend less time between rounds.
const longest_round = 40

// A scout slows the rounds down, and its wins mostly come early, so it leaves after this many.
const scout_rounds = 200

// A full ending has up to this many cards a hand.
const full_hand = 20

// The default memo takes about 340 MB when it's full.
pub data Setup { searches: Size = 1, memo_slots: Size = 1 << 23, first_round: Size = 120 }

// The padding keeps two cores from writing to the same cache line.
pub type Seat { pub search: Search, padding: [u8; 256] = [0; 256] }

// If a scout has been needed, it has the last seat.
pub type Team { rules: Rules, first_round: Size, board: Board, pub readonly seats: List<Seat> }

pub fn Team.new(rules: Rules, setup: Setup) -> Team {
  Team {
    rules,
    first_round: setup.first_round,
    board: Board.new(min(setup.searches, board.max_searches), setup.memo_slots),
    seats: [Seat { search: Search.new(rules, :member(0)) }],
  }
}

pub fn Team.mover_wins(edit self, position: Position) -> Bool { @movers_win([position])[0] }

// Says, for each position, whether its mover wins.
pub fn Team.movers_win(edit self, positions: [Position]) -> List<Bool> {
  @board.goals = positions.map(position => Goal { position })

  // Most questions are too easy to be worth waking the others for.
  @seats[0].search.advance(@board, @first_round)
  @seats[0].search.post(edit @board)
  needs_scout = positions.any(position => is_lopsided(position))
  var round = 1
  while @board.goals.any(goal => goal.mover_wins is none) {
    round += 1
    @play_round(min(round, longest_round) * @first_round, needs_scout and round <= scout_rounds)
  }

  for edit seat in @seats { seat.search.stop() }
  @board.wipe()
  @board.goals.map(goal => goal.mover_wins else panic("the rounds ended with a goal unsolved"))
}

fn is_lopsided(position: Position) -> Bool {
  (mover, waiter) = (cards.total(position.mover), cards.total(position.waiter))
  (many, few) = (max(mover, waiter), min(mover, waiter))
  many > full_hand and many >= 2 * few
}

fn Team.play_round(edit self, budget: Int, has_scout: Bool) {
  while @seats.size < @board.team_size {
    @seats.push(Seat { search: Search.new(@rules, :member(@seats.size)) })
  }

  working = @board.team_size + Int(has_scout)
  if @seats.size < working { @seats.push(Seat { search: Search.new(@rules, :scout) }) }

  posted = @board
  @seats[..working].parallel_each((_, edit seat) => seat.search.advance(posted, budget))
  @board.losses.add_all(@seats, seat => seat.search.findings)
  @board.wipe()
  for edit seat in @seats {
    seat.search.findings.clear()
    seat.search.post(edit @board)
  }
}
