// How a win is carried out: the winner's answer to each move of the loser's.
import ./game { Move, Position }
import ./solver { Solver }

// Which of the winner's moves is shown, if several win.
pub type Aim = plainest | quickest

// The mover has to have a win.
pub fn choose(edit solver: Solver, position: Position, aim: Aim) -> Move {
  match aim {
    :plainest => solver.winning_move(position)
    :quickest => solver.quickest_win(position).move
  }
}

// A move of the loser's, the winner's answer, and the position that the loser faces after both.
pub data Exchange { reply: Move, answer: Move, next: Position }

// The mover has to be the loser.
pub fn exchange(edit solver: Solver, position: Position, reply: Move) -> Exchange {
  claim result.reply == reply

  // The answer is legal after the reply, and the loser then faces what it leaves.
  claim position.after(solver.rules, reply).allows(solver.rules, result.answer)
  claim result.next == position.after(solver.rules, reply).after(solver.rules, result.answer)

  replied = position.after(solver.rules, reply)
  move = solver.winning_move(replied)
  Exchange { reply, answer: move, next: replied.after(solver.rules, move) }
}

pub fn all_exchanges(edit solver: Solver, position: Position) -> List<Exchange> {
  position.moves(solver.rules).map(reply => exchange(edit solver, position, reply))
}

// Returns the loser's closest try and its answer, for each turn until the winner is out. The mover
// has to be the loser.
pub fn line_from(edit solver: Solver, lost: Position) -> List<Exchange> {
  var line = List<Exchange>(), faced = lost
  while solver.chooser.best_try(faced) is some(reply) {
    answered = exchange(edit solver, faced, reply)
    line.push(answered)
    faced = answered.next
  }

  line
}

// Says whether the mover could play, but only wins by passing. The move has to win.
pub fn is_necessary_pass(edit solver: Solver, position: Position, move: Move) -> Bool {
  move is :pass
    and not position.must_pass(solver.rules)
    and is_only_win(edit solver, position, move)
}

// Says whether the mover has other moves, and they all lose. The move has to win.
pub fn is_only_win(edit solver: Solver, position: Position, move: Move) -> Bool {
  moves = position.moves(solver.rules)
  moves.size > 1
    and moves.all(each => each == move or solver.mover_wins(position.after(solver.rules, each)))
}
