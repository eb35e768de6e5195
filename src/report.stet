// The solution of a puzzle, as it's printed.
import ./game { Move, Position }
import ./notation { move_text }
import ./puzzle { Puzzle }
import ./solver { Solver }
import ./strategy { Exchange }

pub type Report { solver: Solver, start: Position, winner: Text, loser: Text, mover_wins: Bool }

pub fn Report.new(puzzle: Puzzle) -> Report {
  var solver = Solver.new(puzzle.rules)
  mover_wins = solver.mover_wins(puzzle.start)
  [mover, waiter] = puzzle.players
  (winner, loser) = if mover_wins { (mover, waiter) } else { (waiter, mover) }
  Report { solver, start: puzzle.start, winner, loser, mover_wins }
}

// Names the winner, the winning plays, the answer to each first reply, and one line to the end.
pub fn Report.summary(edit self) -> Text {
  var text = "{@winner} wins.\n", faced = @start, line = "", heading = "Answers to {@loser}"
  if @mover_wins {
    text.add("\nWinning plays:\n")
    for move in @solver.winning_moves(@start) { text.add("  {@winning_text(@start, move)}\n") }
    opening = strategy.answer(edit @solver, @start)
    faced = @start.after(@solver.rules, opening)
    line = "  {@winner}: {@winning_text(@start, opening)}\n"
    heading.add(", after {move_text(@solver.rules, opening)}")
  }

  if faced.is_over() { return text }

  text.add("\n{heading}:\n")
  for exchange in strategy.all_exchanges(edit @solver, faced) {
    text.add("  {@exchange_text(faced, exchange)}\n")
  }

  "{text}\nOne way to the end:\n{line}{@line_from(faced)}"
}

fn Report.line_from(edit self, lost: Position) -> Text {
  var text = "", faced = lost
  while @solver.best_try(faced) is some(reply) {
    exchange = strategy.exchange(edit @solver, faced, reply)
    text.add("  {@loser}: {move_text(@solver.rules, reply)}\n")
    text.add("  {@winner}: {@answer_text(faced, exchange)}\n")
    faced = exchange.next
  }

  text
}

fn Report.exchange_text(edit self, faced: Position, exchange: Exchange) -> Text {
  "{move_text(@solver.rules, exchange.reply)} -> {@answer_text(faced, exchange)}"
}

fn Report.answer_text(edit self, faced: Position, exchange: Exchange) -> Text {
  @winning_text(faced.after(@solver.rules, exchange.reply), exchange.answer)
}

fn Report.winning_text(edit self, position: Position, move: Move) -> Text {
  text = move_text(@solver.rules, move)
  if position.after(@solver.rules, move).is_over() { return "{text} (out)" }
  if strategy.is_necessary_pass(edit @solver, position, move) { "{text} (necessary)" } else { text }
}
