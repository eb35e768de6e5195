// Finds who wins a position when both players do their best.
import ./game { Move, Position }
import ./matching
import ./rules { Rules }
import ./team { Setup, Team }
import ./tempo { Opponent, Tempo }

// A move that's still to be searched. The one with the highest promise goes first.
data Candidate { move: Move, promise: Int }

pub type Solver {
  pub readonly rules: Rules,
  tempo: Tempo,
  pub team: Team,
  candidates: List<Candidate> = [],
}

pub fn Solver.new(rules: Rules, setup: Setup) -> Solver {
  Solver { rules, tempo: Tempo.new(rules), team: Team.new(rules, setup) }
}

pub fn Solver.mover_wins(edit self, position: Position) -> Bool { @team.movers_win([position])[0] }

pub fn Solver.winning_move(edit self, position: Position) -> Move? {
  if position.is_over() { return none }
  first = @candidates.size
  opponent = @tempo.opponent(position.waiter)
  var winning: Move? = none
  position.each_move(@rules, move => {
    if winning is not none { return }
    margin = margin_of(@tempo, position.after(@rules, move), opponent)
    if margin >= 0 { winning = move }
    @candidates.push(Candidate { move, promise: promise(@rules, move, margin) })
  })

  while winning is none and @take_most_promising(first) is some(move) {
    if not @mover_wins(position.after(@rules, move)) { winning = move }
  }

  @candidates.truncate(first)
  winning
}

pub fn Solver.winning_moves(edit self, position: Position) -> List<Move> {
  moves = position.moves(@rules)
  is_beaten = @team.movers_win(moves.map(move => position.after(@rules, move)))
  var winning = List<Move>()
  for index, move in moves {
    if not is_beaten[index] { winning.push(move) }
  }

  winning
}

// Returns the move that comes closest to winning, or none if the game is over.
pub fn Solver.best_try(self, position: Position) -> Move? {
  opponent = @tempo.opponent(position.waiter)
  position.moves(@rules).max_by(
    move => promise(@rules, move, margin_of(@tempo, position.after(@rules, move), opponent))
  )
}

// This is 0 or more only if the move that led to `next` is sure to win.
inline fn margin_of(tempo: Tempo, next: Position, opponent: Opponent) -> Int {
  if next.is_over() { 0 } else { tempo.margin(next.waiter, next.on_table, opponent) }
}

// A play is better if it's low, sheds many cards and doesn't spend an override. A pass ranks just
// below the highest ordinary play. The weights were tuned on random deals, and don't change who
// wins.
inline fn promise(rules: Rules, move: Move, margin: Int) -> Int {
  :play(play) = move else return 8 * margin - 16
  shape = rules.shapes[play.shape]
  extra_cards = matching.total(shape.pattern) - 1
  8 * margin + 2 * extra_cards - play.rank - if shape.tier > 0 { 17 } else { 0 }
}

inline fn Solver.take_most_promising(edit self, first: Size) -> Move? {
  best = try @candidates[first..].find_max_by(candidate => candidate.promise)
  @candidates.swap_remove(first + best).move
}
