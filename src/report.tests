// These tests read what's printed, as a columnist would, and follow it in the model.
import random
import ./model { Game, Outcome, State }
import ./plain { Solved }

fn report_for(invented: Game, start: State) -> Report {
  Report.new(invented.puzzle(start), Setup { searches: 3, first_round: 2 })
}

fn winning_states(edit solved: Solved, state: State) -> List<State> {
  nexts = solved.invented.next_states(state)
  nexts.filter(next => not solved.mover_wins(next.position()))
}

// Returns the winner's move from one state to the next, with the remark that it should have.
fn remarked(edit solved: Solved, state: State, next: State) -> Text {
  move = solved.invented.spelled(next)
  if next.waiter.is_empty() { return "{move} (out)" }
  could_play = solved.invented.next_states(state).size > 1
  if next.last is none and could_play and winning_states(edit solved, state) == [next] {
    return "pass (necessary)"
  }

  move
}

// Makes a move as it's printed, which has to be legal.
fn follow(invented: Game, state: State, move: Str) -> State {
  invented.next_states(state).first_where(each => invented.spelled(each) == move)
    else panic("{move} isn't legal")
}

// The winner's move also has to have the right remark, and to go out if any move does.
fn follow_winner(edit solved: Solved, state: State, printed: Str) -> State {
  move = printed.trim_suffix(" (out)").trim_suffix(" (necessary)")
  next = follow(solved.invented, state, move)
  expect printed == remarked(edit solved, state, next)
  expect next.waiter.is_empty() == solved.invented.next_states(state).any(each => each.waiter == [])
  next
}

// Follows the winner's move, and notes which state the position that it refers to has to be.
fn follow_answer(
  edit solved: Solved,
  state: State,
  printed: Str,
  edit promised: Map<Int, State>,
) -> State {
  (move, reference) = printed.cut_text(", see ")
  next = follow_winner(edit solved, state, move)
  expect next.waiter.is_empty() == (reference is none)
  if reference is some(number) {
    expect promised.get_or_insert(number.to_int() else panic("no number"), next) == next
  }

  next
}

// There has to be a line for each reply, and no reply may go out. Returns each with its answer.
fn answers_in(invented: Game, faced: State, lines: [Str]) -> List<(State, Text)> {
  replies = invented.next_states(faced)
  expect lines.size == replies.size and replies.all(replied => not replied.waiter.is_empty())
  List.filled_by(replies.size, at => {
    answer = lines[at].strip_prefix("  {invented.spelled(replies[at])} -> ")
      else panic("a reply is missing")
    (replies[at], "{answer}")
  })
}

fn heading(invented: Game, faced: State, winner: Str, loser: Str) -> Text {
  (own, others) = (model.ranks_text(faced.mover), model.ranks_text(faced.waiter))
  task = if faced.last is none { "lead" } else { "beat {invented.spelled(faced)}" }
  "{loser}: {own} | {winner}: {others} | {loser} to {task}"
}

// If every reply is answered until the winner is out, it's a win. So the plain search is only asked
// about the remarks on passes.
fn check_proof(invented: Game, start: State, aim: Aim, spots_per_page: Size) {
  var printed = List<u8>(), promised = Map<Int, State>(), chosen = List<(State, State)>()
  var report = report_for(invented, start), solved = Solved.new(invented, start)
  report.write_proof(aim, bytes => printed.extend(bytes), spots_per_page)
  text = printed.utf8_lossy()
  var sections = text.trim().split_text("\n\n").map(section => section.lines())
  (winner, loser) = if text.starts_with("Ann") { ("Ann", "Bob") } else { ("Bob", "Ann") }
  var columnist = Columnist { invented }
  length = if aim is :quickest { " in {columnist.outcome(start).turns}" } else { "" }
  expect sections.remove(0) == ["{winner} wins{length}."]

  if winner == "Ann" {
    opening = sections.remove(0)[0].trim_prefix("Start with ")
    chosen.push((start, follow_answer(edit solved, start, opening, edit promised)))
  } else {
    promised[1] = start
  }

  for index, lines in sections {
    expect lines[0] == "{index + 1}. {heading(invented, promised[index + 1], winner, loser)}"
    for (replied, answer) in answers_in(invented, promised[index + 1], lines[1..]) {
      chosen.push((replied, follow_answer(edit solved, replied, answer, edit promised)))
    }
  }

  expect promised.size == sections.size
  if aim is :quickest {
    for (state, next) in chosen { expect next == columnist.wins(state)[0] }
  }
}

test "a proof answers every reply with a legal move, until the winner is out" (seed: u64) {
  var rng = random.new(seed)
  invented = model.invent(edit rng)
  check_proof(invented, invented.deal(edit rng, 7), :plainest, spots_per_page: rng.between(1, 3))
}

test "the proof of a larger deal answers every reply, until the winner is out" (seed: u64) {
  set_time_limit(120s)
  var rng = random.new(seed)
  invented = model.invent(edit rng)
  start = invented.deal_exactly(edit rng, rng.between(8, 11), rng.between(8, 11))
  check_proof(invented, start, :plainest, spots_per_page: rng.between(1, 128))
}

test "with --best, a proof also has the length, and the first of the quickest moves" (seed: u64) {
  set_time_limit(120s)
  var rng = random.new(seed)
  invented = model.invent(edit rng)
  check_proof(invented, invented.deal(edit rng, 7), :quickest, spots_per_page: rng.between(1, 3))
}

// Every line of the usual report is accounted for.
fn check_summary(invented: Game, start: State) {
  var report = report_for(invented, start), solved = Solved.new(invented, start)
  text = report.summary(:plainest)
  var sections = text.trim().split_text("\n\n").map(section => section.lines())
  winning = winning_states(edit solved, start)
  (winner, loser) = if winning.is_empty() { ("Bob", "Ann") } else { ("Ann", "Bob") }
  expect sections.remove(0) == ["{winner} wins."]
  if not winning.is_empty() {
    plays = winning.map(next => "  {remarked(edit solved, start, next)}\n").join("")
    expect "{sections.remove(0).join("\n")}\n" == "Winning plays:\n{plays}"
  }

  expect sections.is_empty() == winning.any(next => next.waiter.is_empty())
  if sections.is_empty() { return }

  [answers, line] = sections else panic("expected the answers, and then one line")
  expect line[0] == "One way to the end:"
  states = follow_line(edit solved, line[1..], winner)
  faced = states[Int(winner == "Ann")]
  after = if winner == "Ann" { ", after {invented.spelled(faced)}" } else { "" }
  expect answers[0] == "Answers to {loser}{after}:"
  for (replied, answer) in answers_in(invented, faced, answers[1..]) {
    next = follow_winner(edit solved, replied, answer)
    expect not solved.mover_wins(next.position())
  }
}

// The players have to take turns until the winner is out. Returns each state, from the start.
fn follow_line(edit solved: Solved, lines: [Str], winner: Str) -> List<State> {
  var states: List<State> = [solved.dealt], player = ""
  for turn, printed in lines {
    player = if turn % 2 == 0 { "Ann" } else { "Bob" }
    state = copy states[turn]
    expect not state.waiter.is_empty()
    expect solved.mover_wins(state.position()) == (player == winner)
    move = printed.strip_prefix("  {player}: ") else panic("wrong player")
    states.push(
      if player == winner {
        follow_winner(edit solved, state, move)
      } else {
        follow(solved.invented, state, move)
      }
    )
  }

  expect states[lines.size].waiter.is_empty() and player == winner
  states
}

test "the report has each winning play, a winning answer to each reply, and a legal line" (
  seed: u64,
) {
  var rng = random.new(seed)
  invented = model.invent(edit rng)
  check_summary(invented, invented.deal(edit rng, 9))
}

test "a larger deal's report has the winning plays, winning answers and a legal line" (seed: u64) {
  set_time_limit(120s)
  var rng = random.new(seed)
  invented = model.invent(edit rng)
  check_summary(invented, invented.deal_exactly(edit rng, rng.between(8, 12), rng.between(8, 12)))
}

// Writes the report for --best as README.md and NOTES.md describe it, with the model's lengths.
type Columnist { invented: Game, known: Map<State, Outcome> = Map() }

fn Columnist.outcome(edit self, state: State) -> Outcome { @invented.outcome(state, edit @known) }

// Returns the state after each winning move, quickest first and then in order.
fn Columnist.wins(edit self, state: State) -> List<State> {
  winning = @invented.next_states(state).filter(next => not @outcome(next).mover_wins)
  winning.sorted_by(next => @outcome(next).turns)
}

fn Columnist.marked(edit self, state: State, next: State) -> Text {
  move = @invented.spelled(next)
  if next.waiter.is_empty() { return "{move} (out)" }
  if @invented.next_states(state).size == 1 or @wins(state) != [next] { return move }
  if next.last is none { "pass (necessary)" } else { "{move} (only)" }
}

fn Columnist.win_text(edit self, state: State, next: State) -> Text {
  "{@marked(state, next)}, in {1 + @outcome(next).turns}\n"
}

fn Columnist.failures(edit self, state: State) -> Text {
  losing = @invented.next_states(state).filter(next => @outcome(next).mover_wins)
  losing.map(next => "  {@invented.spelled(next)} -> {@win_text(next, @wins(next)[0])}").join("")
}

fn Columnist.best_play(edit self, state: State, mover: Str, waiter: Str) -> Text {
  if state.waiter.is_empty() { return "" }
  if @wins(state).first() is some(next) {
    return "  {mover}: {@marked(state, next)}\n{@best_play(next, waiter, mover)}"
  }

  stubborn = @invented.next_states(state).sorted_by(next => -@outcome(next).turns)[0]
  "  {mover}: {@invented.spelled(stubborn)}\n{@best_play(stubborn, waiter, mover)}"
}

fn Columnist.column(edit self, start: State) -> Text {
  Outcome { mover_wins, turns } = @outcome(start)
  var parts: List<Text> = ["{if mover_wins { "Ann" } else { "Bob" }} wins in {turns}.\n"]
  if mover_wins {
    wins = @wins(start)
    parts.push("Winning plays:\n{wins.map(next => "  {@win_text(start, next)}").join("")}")
    if @failures(start) != "" { parts.push("Tries that fail:\n{@failures(start)}") }
    if turns == 1 { return parts.join("\n") }
    parts.push("Answers to Bob, after {@invented.spelled(wins[0])}:\n{@failures(wins[0])}")
  } else {
    parts.push("Answers to Ann:\n{@failures(start)}")
  }

  parts.push("Best play:\n{@best_play(start, "Ann", "Bob")}")
  parts.join("\n")
}

test "every byte that --best prints is the model's" (seed: u64) {
  set_time_limit(120s)
  var rng = random.new(seed)
  invented = model.invent(edit rng)
  start = if rng.chance(0.5) {
    invented.deal(edit rng, 6)
  } else {
    invented.deal_exactly(edit rng, rng.between(4, 7), rng.between(4, 7))
  }

  var report = report_for(invented, start), columnist = Columnist { invented }
  expect report.summary(:quickest) == columnist.column(start)
}

// Returns the moves that a part of a report lists, without what's said about them.
fn moves_under(report: Str, heading: Str) -> List<Text> {
  part = report.split_text("\n\n").first_where(each => each.starts_with(heading)) else return []
  part.lines()[1..].map(line => "{line.cut_text(" ->").0.cut_text(" (").0.cut(',').0.trim()}")
}

// These deals are too large for the model to try every move.
test "--best has the usual winner and plays, each move once, and a line of its length" (seed: u64) {
  set_time_limit(120s)
  var rng = random.new(seed)
  invented = model.invent(edit rng)
  start = invented.deal_exactly(edit rng, rng.between(7, 10), rng.between(7, 10))
  var report = report_for(invented, start)
  (usual, text) = (report.summary(:plainest), report.summary(:quickest))
  [winner, "wins", "in", length] = text.lines()[0].words().list() else panic("no length")
  expect usual.starts_with("{winner} wins.\n")

  winning = moves_under(text, "Winning plays:")
  expect winning.sorted() == moves_under(usual, "Winning plays:").sorted()
  failing = moves_under(text, if winner == "Ann" { "Tries that fail:" } else { "Answers to Ann:" })
  legal = invented.next_states(start).map(next => invented.spelled(next))
  expect (winning + failing).sorted() == legal.sorted()

  var state = copy start, turns = 0
  for turn, printed in moves_under(text, "Best play:") {
    player = if turn % 2 == 0 { "Ann" } else { "Bob" }
    expect not state.waiter.is_empty()
    state = follow(invented, state, printed.strip_prefix("{player}: ") else panic("wrong player"))
    turns += Int(player == winner)
    expect state.waiter.is_empty() == (length == "{turns}.")
  }

  expect state.waiter.is_empty() or (winner == "Ann" and length == "1.")
}
