// Finds who wins a position when both players do their best.
import ./game { Move, Position }
import ./memo { Essence, Memo }
import ./outline { Bonds }
import ./rules { Rules }

// A memo of this size takes about 470 MB.
const default_memo_slots = 1 << 23

pub type Solver { pub readonly rules: Rules, bonds: Bonds, memo: Memo, searched: Int }

pub fn Solver.new(rules: Rules, memo_slots: Size = default_memo_slots) -> Solver {
  Solver { rules, bonds: Bonds.new(rules), memo: Memo.new(memo_slots), searched: 0 }
}

pub fn Solver.mover_wins(edit self, position: Position) -> Bool {
  if position.is_over() { return false }
  essence = Essence.new(@rules, @bonds, position)
  if @memo.mover_wins(essence) is some(wins) { return wins }

  searched_before = @searched
  @searched += 1
  wins = @winning_move(position) is not none
  @memo.record(essence, wins, @searched - searched_before)
  wins
}

pub fn Solver.winning_move(edit self, position: Position) -> Move? {
  for move in position.moves(@rules) {
    if not @mover_wins(position.after(@rules, move)) { return move }
  }

  none
}

pub fn Solver.winning_moves(edit self, position: Position) -> List<Move> {
  var winning = List<Move>()
  for move in position.moves(@rules) {
    if not @mover_wins(position.after(@rules, move)) { winning.push(move) }
  }

  winning
}
