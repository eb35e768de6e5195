// Finds who wins a position when both players do their best.
import ./game { Move, Position }
import ./rules { Rules }

pub type Solver { pub readonly rules: Rules, memo: Map<Position, Bool> }

pub fn Solver.new(take rules: Rules) -> Solver { Solver { rules, memo: Map() } }

pub fn Solver.mover_wins(edit self, position: Position) -> Bool {
  if position.is_over() { return false }
  if @memo.get(position) is some(wins) { return wins }
  wins = @winning_move(position) is not none
  @memo[position] = wins
  wins
}

pub fn Solver.winning_move(edit self, position: Position) -> Move? {
  for move in position.moves(@rules) {
    if not @mover_wins(position.after(@rules, move)) { return move }
  }

  none
}

pub fn Solver.winning_moves(edit self, position: Position) -> List<Move> {
  var winning = List<Move>()
  for move in position.moves(@rules) {
    if not @mover_wins(position.after(@rules, move)) { winning.push(move) }
  }

  winning
}
