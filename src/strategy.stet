// How a win is carried out: the winner's answer to each move of the loser's.
import ./game { Move, Position }
import ./solver { Solver }

// A move of the loser's, the winner's answer, and the position that the loser faces after both.
pub data Exchange { reply: Move, answer: Move, next: Position }

// Returns a move that wins, and one that goes out if there is one. The mover has to have a win.
pub fn answer(edit solver: Solver, position: Position) -> Move {
  for move in position.moves(solver.rules) {
    if position.after(solver.rules, move).is_over() { return move }
  }

  solver.winning_move(position) else panic("a won position has no winning move")
}

// The mover has to be the loser.
pub fn exchange(edit solver: Solver, position: Position, reply: Move) -> Exchange {
  claim result.reply == reply

  replied = position.after(solver.rules, reply)
  move = answer(edit solver, replied)
  Exchange { reply, answer: move, next: replied.after(solver.rules, move) }
}

pub fn all_exchanges(edit solver: Solver, position: Position) -> List<Exchange> {
  position.moves(solver.rules).map(reply => exchange(edit solver, position, reply))
}

// Says whether the mover could play, but only wins by passing.
pub fn is_necessary_pass(edit solver: Solver, position: Position, move: Move) -> Bool {
  move is :pass
    and not position.must_pass(solver.rules)
    and solver.winning_moves(position) == [:pass]
}
