// The solution of a puzzle, as it's printed.
import ./notation { move_text }
import ./puzzle { Puzzle }
import ./solver { Solver }

pub fn summary(puzzle: Puzzle) -> Text {
  var solver = Solver.new(puzzle.rules)
  [mover, waiter] = puzzle.players
  winning = solver.winning_moves(puzzle.start)
  if winning.is_empty() { return "{waiter} wins.\n" }

  var text = "{mover} wins.\n\nWinning plays:\n"
  for move in winning { text.add("  {move_text(puzzle.rules, move)}\n") }
  text
}
