// The solution of a puzzle, as it's printed.
import ./best { Analysis, Try }
import ./game { Move, Position }
import ./notation { move_text }
import ./proof
import ./puzzle { Puzzle }
import ./solver { Solver }
import ./strategy { Aim, Exchange }
import ./team { Setup }

pub type Report { solver: Solver, start: Position, players: [Text; 2] }

// The length is only given for the quickest win, and only if the game isn't over.
data Verdict { winner: Text, loser: Text, turns: Int? }

// Which marks a winning move may be printed with.
type Marks = out_or_necessary | out_necessary_or_only

// What a summary says, before it's laid out.
data Contents {
  verdict: Verdict,
  winning_plays: List<Text>,
  failing_tries: List<Text>,
  opening: Move?,  // The winning play that's followed up, or none if the mover loses.

  // The rest starts from the position that the loser faces after the opening.
  answers: List<Text>,
  line_heading: Text,
  line: List<Exchange>,
  line_marks: Marks,
}

pub fn Report.new(puzzle: Puzzle, setup: Setup) -> Report {
  Report { solver: Solver.new(puzzle.rules, setup), start: puzzle.start, players: puzzle.players }
}

// Names the winner, the winning plays, the answer to each first reply, and one line to the end.
pub fn Report.summary(edit self, aim: Aim) -> Text {
  contents = match aim {
    :plainest => @plainest_contents()
    :quickest => @quickest_contents()
  }

  var text = contents.verdict.headline()
  text.add(section("Winning plays", contents.winning_plays))
  text.add(section("Tries that fail", contents.failing_tries))
  if @faced_after(contents.opening).is_over() { return text }

  var heading = "Answers to {contents.verdict.loser}"
  if contents.opening is some(move) { heading.add(", after {@unmarked(move)}") }
  text.add(section(heading, contents.answers))
  text.add(section(contents.line_heading, @turns_of_line(contents)))
  text
}

// A section that has no lines is left out.
fn section(heading: Str, lines: [Text]) -> Text {
  if lines.is_empty() { "" } else { "\n{heading}:\n  {lines.join("\n  ")}\n" }
}

fn Report.plainest_contents(edit self) -> Contents {
  winning = @solver.winning_moves(@start)
  opening = if winning.is_empty() { none } else { some(@solver.winning_move(@start)) }
  faced = @faced_after(opening)
  Contents {
    verdict: @verdict(:plainest, mover_wins: opening is not none),
    winning_plays: winning.map(move => @marked(@start, move, :out_or_necessary)),
    failing_tries: [],
    opening,
    answers: strategy.all_exchanges(edit @solver, faced)
      .map(each => @reply_and_answer(faced, each.reply, each.answer, :out_or_necessary)),
    line_heading: "One way to the end",
    line: strategy.line_from(edit @solver, faced),
    line_marks: :out_or_necessary,
  }
}

// This adds lengths and the tries that fail, and has the best play on both sides.
fn Report.quickest_contents(edit self) -> Contents {
  Analysis { wins, tries } = best.analyze(edit @solver, @start)
  opening = wins.first()?.move
  verdict = @verdict(:quickest, mover_wins: opening is not none)
  winning_plays =
    wins.map(win => "{@marked(@start, win.move, :out_necessary_or_only)}, in {win.turns}")
  refuted = @tries_with_lengths(@start, tries)
  faced = @faced_after(opening)

  // If the mover loses, their tries are the replies that need answers.
  (failing_tries, answers) = if opening is none {
    (List<Text>(), refuted)
  } else {
    (refuted, @tries_with_lengths(faced, best.analyze(edit @solver, faced).tries))
  }

  Contents {
    verdict,
    winning_plays,
    failing_tries,
    opening,
    answers,
    line_heading: "Best play",
    line: best.line_from(edit @solver, faced),
    line_marks: :out_necessary_or_only,
  }
}

// Writes the whole strategy.
pub fn Report.write_proof<E>(
  edit self,
  aim: Aim,
  add: fn([u8]) fails E,
  spots_per_page: Size = 128,
) {
  mover_wins = @solver.mover_wins(@start)
  verdict = @verdict(aim, mover_wins)
  add(verdict.headline())
  opening = if mover_wins { some(strategy.choose(edit @solver, @start, aim)) } else { none }
  first = @faced_after(opening)
  if opening is some(move) {
    add("\nStart with {@marked(@start, move, :out_or_necessary)}")
    add(if first.is_over() { "\n" } else { ", see 1\n" })
  }

  if first.is_over() { return }
  proof.write(edit @solver, first, aim, verdict.winner, verdict.loser, spots_per_page, add)
}

fn Report.verdict(edit self, aim: Aim, mover_wins: Bool) -> Verdict {
  turns: Int? = if aim is :plainest or @start.is_over() {
    none
  } else if mover_wins {
    @solver.quickest_win(@start).turns
  } else {
    @solver.turns_to_lose(@start)
  }

  [mover, waiter] = @players
  (winner, loser) = if mover_wins { (mover, waiter) } else { (waiter, mover) }
  Verdict { winner, loser, turns }
}

fn Verdict.headline(self) -> Text {
  if @turns is some(turns) { "{@winner} wins in {turns}.\n" } else { "{@winner} wins.\n" }
}

// Returns the first position in which the loser is to move.
fn Report.faced_after(self, opening: Move?) -> Position {
  if opening is some(move) { @start.after(@solver.rules, move) } else { @start }
}

// Returns each turn from the start to the end, with its player's name.
fn Report.turns_of_line(edit self, contents: Contents) -> List<Text> {
  Contents { verdict, opening, line, line_marks, .. } = contents
  var turns = List<Text>(), faced = @faced_after(opening)
  if opening is some(move) {
    turns.push("{verdict.winner}: {@marked(@start, move, line_marks)}")
  }

  for exchange in line {
    replied = faced.after(@solver.rules, exchange.reply)
    turns.push("{verdict.loser}: {@unmarked(exchange.reply)}")
    turns.push("{verdict.winner}: {@marked(replied, exchange.answer, line_marks)}")
    faced = exchange.next
  }

  turns
}

fn Report.tries_with_lengths(edit self, position: Position, tries: [Try]) -> List<Text> {
  tries.map(each => {
    moves = @reply_and_answer(position, each.move, each.answer.move, :out_necessary_or_only)
    "{moves}, in {each.answer.turns}"
  })
}

fn Report.reply_and_answer(
  edit self,
  faced: Position,
  reply: Move,
  answer: Move,
  marks: Marks,
) -> Text {
  "{@unmarked(reply)} -> {@marked(faced.after(@solver.rules, reply), answer, marks)}"
}

fn Report.unmarked(self, move: Move) -> Text { move_text(@solver.rules, move) }

// The move has to win. It gets one mark at most, so a pass that's the only win is just necessary.
fn Report.marked(edit self, position: Position, move: Move, marks: Marks) -> Text {
  text = @unmarked(move)
  if position.after(@solver.rules, move).is_over() { return "{text} (out)" }
  if strategy.is_necessary_pass(edit @solver, position, move) { return "{text} (necessary)" }
  may_be_only = marks is :out_necessary_or_only and move is not :pass
  if may_be_only and strategy.is_only_win(edit @solver, position, move) { return "{text} (only)" }
  text
}
