// The solution of a puzzle, as it's printed.
import ./best { Try }
import ./game { Move, Position }
import ./notation { move_text }
import ./proof
import ./puzzle { Puzzle }
import ./solver { Solver }
import ./strategy { Aim, Exchange }
import ./team { Setup }

pub type Report {
  solver: Solver,
  start: Position,
  players: [Text; 2],
  winner: Text = "",
  loser: Text = "",
}

pub fn Report.new(puzzle: Puzzle, setup: Setup) -> Report {
  Report { solver: Solver.new(puzzle.rules, setup), start: puzzle.start, players: puzzle.players }
}

fn Report.name_winner(edit self, mover_wins: Bool) {
  [mover, waiter] = copy @players
  (@winner, @loser) = if mover_wins { (mover, waiter) } else { (waiter, mover) }
}

// Names the winner, the winning plays, the answer to each first reply, and one line to the end.
pub fn Report.summary(edit self) -> Text {
  winning = @solver.winning_moves(@start)
  @name_winner(not winning.is_empty())
  var text = "{@winner} wins.\n", faced = @start, line = "", heading = "Answers to {@loser}"
  if not winning.is_empty() {
    text.add("\nWinning plays:\n")
    for move in winning { text.add("  {@winning_text(@start, move)}\n") }
    opening = @solver.winning_move(@start)
    faced = @start.after(@solver.rules, opening)
    line = "  {@winner}: {@winning_text(@start, opening)}\n"
    heading.add(", after {move_text(@solver.rules, opening)}")
  }

  if faced.is_over() { return text }

  text.add("\n{heading}:\n")
  for exchange in strategy.all_exchanges(edit @solver, faced) {
    text.add("  {@exchange_text(faced, exchange)}\n")
  }

  "{text}\nOne way to the end:\n{line}{@line_from(faced)}"
}

// The same with lengths, the tries that fail, and the best play on both sides.
pub fn Report.best_summary(edit self) -> Text {
  analysis = best.analyze(edit @solver, @start)
  mover_wins = not analysis.wins.is_empty()
  @name_winner(mover_wins)
  var text = @length_line(mover_wins)
  opening = analysis.wins.first() else {
    if @start.is_over() { return text }
    text.add("\nAnswers to {@loser}:\n{@tries_text(@start, analysis.tries)}")
    return "{text}\nBest play:\n{@best_line_from(@start)}"
  }

  text.add("\nWinning plays:\n")
  for win in analysis.wins {
    text.add("  {@marked_text(@start, win.move)}, in {win.turns}\n")
  }

  if not analysis.tries.is_empty() {
    text.add("\nTries that fail:\n{@tries_text(@start, analysis.tries)}")
  }

  faced = @start.after(@solver.rules, opening.move)
  if faced.is_over() { return text }

  text.add("\nAnswers to {@loser}, after {move_text(@solver.rules, opening.move)}:\n")
  text.add(@tries_text(faced, best.analyze(edit @solver, faced).tries))
  "{text}\nBest play:\n  {@winner}: {@marked_text(@start, opening.move)}\n{@best_line_from(faced)}"
}

// Writes the whole strategy.
pub fn Report.write_proof<E>(
  edit self,
  aim: Aim,
  add: fn([u8]) fails E,
  spots_per_page: Size = 128,
) {
  mover_wins = @solver.mover_wins(@start)
  @name_winner(mover_wins)
  add(if aim is :quickest { @length_line(mover_wins) } else { "{@winner} wins.\n" })
  var first = @start
  if mover_wins {
    opening = strategy.choose(edit @solver, @start, aim)
    first = @start.after(@solver.rules, opening)
    add("\nStart with {@winning_text(@start, opening)}")
    add(if first.is_over() { "\n" } else { ", see 1\n" })
  }

  if first.is_over() { return }
  proof.write(edit @solver, first, aim, @winner, @loser, spots_per_page, add)
}

fn Report.length_line(edit self, mover_wins: Bool) -> Text {
  if @start.is_over() { return "{@winner} wins.\n" }
  turns = if mover_wins {
    @solver.quickest_win(@start).turns
  } else {
    @solver.turns_to_lose(@start)
  }

  "{@winner} wins in {turns}.\n"
}

fn Report.line_from(edit self, lost: Position) -> Text {
  var text = "", faced = lost
  while @solver.chooser.best_try(faced) is some(reply) {
    exchange = strategy.exchange(edit @solver, faced, reply)
    text.add("  {@loser}: {move_text(@solver.rules, reply)}\n")
    text.add("  {@winner}: {@answer_text(faced, exchange)}\n")
    faced = exchange.next
  }

  text
}

fn Report.best_line_from(edit self, lost: Position) -> Text {
  var text = "", faced = lost
  for exchange in best.line_from(edit @solver, lost) {
    replied = faced.after(@solver.rules, exchange.reply)
    text.add("  {@loser}: {move_text(@solver.rules, exchange.reply)}\n")
    text.add("  {@winner}: {@marked_text(replied, exchange.answer)}\n")
    faced = exchange.next
  }

  text
}

fn Report.tries_text(edit self, position: Position, tries: [Try]) -> Text {
  var text = ""
  for each in tries {
    answer = @marked_text(position.after(@solver.rules, each.move), each.answer.move)
    text.add("  {move_text(@solver.rules, each.move)} -> {answer}, in {each.answer.turns}\n")
  }

  text
}

// A pass that's the only win is already marked as necessary.
fn Report.marked_text(edit self, position: Position, move: Move) -> Text {
  text = @winning_text(position, move)
  if move is :pass or position.after(@solver.rules, move).is_over() { return text }
  if strategy.is_only_win(edit @solver, position, move) { "{text} (only)" } else { text }
}

fn Report.exchange_text(edit self, faced: Position, exchange: Exchange) -> Text {
  "{move_text(@solver.rules, exchange.reply)} -> {@answer_text(faced, exchange)}"
}

fn Report.answer_text(edit self, faced: Position, exchange: Exchange) -> Text {
  @winning_text(faced.after(@solver.rules, exchange.reply), exchange.answer)
}

fn Report.winning_text(edit self, position: Position, move: Move) -> Text {
  text = move_text(@solver.rules, move)
  if position.after(@solver.rules, move).is_over() { return "{text} (out)" }
  if strategy.is_necessary_pass(edit @solver, position, move) { "{text} (necessary)" } else { text }
}
