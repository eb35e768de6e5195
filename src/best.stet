// The quickest win against the longest defense, and why the other moves fail.
import ./game { Move, Position }
import ./lengths { Win }
import ./solver { Solver }

// A losing move, and the opponent's quickest win against it.
pub data Try { move: Move, answer: Win }

// Each of the mover's moves is in one of these. The wins are quickest first, and otherwise both are
// in the rules' order.
pub data Analysis { wins: List<Win>, tries: List<Try> }

pub fn analyze(edit solver: Solver, position: Position) -> Analysis {
  winning = solver.winning_moves(position)
  var wins = List<Win>(), tries = List<Try>()
  for move in position.moves(solver.rules) {
    next = position.after(solver.rules, move)
    if winning.has(move) {
      wins.push(Win { move, turns: 1 + solver.turns_to_lose(next) })
    } else {
      tries.push(Try { move, answer: solver.quickest_win(next) })
    }
  }

  wins.sort_by(win => win.turns)
  Analysis { wins, tries }
}

// Returns the loser's most stubborn move and its answer, for each turn until the winner is out. The
// mover has to be the loser.
pub fn line_from(edit solver: Solver, lost: Position) -> List<Try> {
  var line = List<Try>(), faced = lost
  while not faced.is_over() {
    stubborn = most_stubborn(edit solver, faced)
    line.push(stubborn)
    faced = faced.after(solver.rules, stubborn.move).after(solver.rules, stubborn.answer.move)
  }

  line
}

fn most_stubborn(edit solver: Solver, faced: Position) -> Try {
  turns = solver.turns_to_lose(faced)
  for move in faced.moves(solver.rules) {
    answer = solver.quickest_win(faced.after(solver.rules, move))
    if answer.turns == turns { return Try { move, answer } }
  }

  panic("no defense is as long as the win")
}
