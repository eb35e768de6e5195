// The solution of a puzzle, as it's printed.
import ./game { Move, Position }
import ./notation { cards_text, move_text }
import ./puzzle { Puzzle }
import ./solver { Solver }
import ./strategy { Exchange }
import ./team { Setup }

pub type Report {
  solver: Solver,
  start: Position,
  players: [Text; 2],
  winner: Text = "",
  loser: Text = "",
}

pub fn Report.new(puzzle: Puzzle, setup: Setup) -> Report {
  Report { solver: Solver.new(puzzle.rules, setup), start: puzzle.start, players: puzzle.players }
}

fn Report.name_winner(edit self, mover_wins: Bool) {
  [mover, waiter] = copy @players
  (@winner, @loser) = if mover_wins { (mover, waiter) } else { (waiter, mover) }
}

// Names the winner, the winning plays, the answer to each first reply, and one line to the end.
pub fn Report.summary(edit self) -> Text {
  winning = @solver.winning_moves(@start)
  @name_winner(not winning.is_empty())
  var text = "{@winner} wins.\n", faced = @start, line = "", heading = "Answers to {@loser}"
  if not winning.is_empty() {
    text.add("\nWinning plays:\n")
    for move in winning { text.add("  {@winning_text(@start, move)}\n") }
    opening = strategy.answer(edit @solver, @start)
    faced = @start.after(@solver.rules, opening)
    line = "  {@winner}: {@winning_text(@start, opening)}\n"
    heading.add(", after {move_text(@solver.rules, opening)}")
  }

  if faced.is_over() { return text }

  text.add("\n{heading}:\n")
  for exchange in strategy.all_exchanges(edit @solver, faced) {
    text.add("  {@exchange_text(faced, exchange)}\n")
  }

  "{text}\nOne way to the end:\n{line}{@line_from(faced)}"
}

// Writes the whole strategy. Each position that the loser can face is numbered, and lists every
// move with its answer and the position that follows.
pub fn Report.write_proof<E>(edit self, add: fn([u8]) fails E) {
  mover_wins = @solver.mover_wins(@start)
  @name_winner(mover_wins)
  add("{@winner} wins.\n")
  var numbers = Map<Position, Int>(), pending = Deque<Position>(), first = @start
  if mover_wins {
    opening = strategy.answer(edit @solver, @start)
    first = @start.after(@solver.rules, opening)
    add("\nStart with {@winning_text(@start, opening)}")
    add(if first.is_over() { "\n" } else { ", see 1\n" })
  }

  if first.is_over() { return }

  numbers[first] = 1
  pending.push_back(first)
  while pending.pop_front() is some(faced) {
    add("\n{numbers[faced]}. {@position_text(faced)}\n")
    for exchange in strategy.all_exchanges(edit @solver, faced) {
      add("  {@exchange_text(faced, exchange)}")
      if not exchange.next.is_over() {
        if not numbers.has(exchange.next) {
          numbers[exchange.next] = numbers.size + 1
          pending.push_back(exchange.next)
        }

        add(", see {numbers[exchange.next]}")
      }

      add("\n")
    }
  }
}

fn Report.position_text(self, faced: Position) -> Text {
  rules = @solver.rules
  task = if faced.on_table is some(play) { "beat {move_text(rules, :play(play))}" } else { "lead" }
  hands =
    "{@loser}: {cards_text(rules, faced.mover)} | {@winner}: {cards_text(rules, faced.waiter)}"
  "{hands} | {@loser} to {task}"
}

fn Report.line_from(edit self, lost: Position) -> Text {
  var text = "", faced = lost
  while @solver.best_try(faced) is some(reply) {
    exchange = strategy.exchange(edit @solver, faced, reply)
    text.add("  {@loser}: {move_text(@solver.rules, reply)}\n")
    text.add("  {@winner}: {@answer_text(faced, exchange)}\n")
    faced = exchange.next
  }

  text
}

fn Report.exchange_text(edit self, faced: Position, exchange: Exchange) -> Text {
  "{move_text(@solver.rules, exchange.reply)} -> {@answer_text(faced, exchange)}"
}

fn Report.answer_text(edit self, faced: Position, exchange: Exchange) -> Text {
  @winning_text(faced.after(@solver.rules, exchange.reply), exchange.answer)
}

fn Report.winning_text(edit self, position: Position, move: Move) -> Text {
  text = move_text(@solver.rules, move)
  if position.after(@solver.rules, move).is_over() { return "{text} (out)" }
  if strategy.is_necessary_pass(edit @solver, position, move) { "{text} (necessary)" } else { text }
}
