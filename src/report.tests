// These tests read what's printed, as a columnist would, and follow it in the model.
import random
import ./model { Game, State }
import ./plain { Solved }

fn report_for(invented: Game, start: State) -> Report {
  Report.new(invented.puzzle(start), Setup { searches: 3, first_round: 2 })
}

// Returns the move that led to this state, as it should be printed.
fn spelled(invented: Game, state: State) -> Text {
  if state.last is some(laid) { invented.laid_text(laid) } else { "pass" }
}

fn winning_states(edit solved: Solved, state: State) -> List<State> {
  nexts = solved.invented.next_states(state)
  nexts.filter(next => not solved.mover_wins(next.position()))
}

// Returns the winner's move from one state to the next, with the remark that it should have.
fn remarked(edit solved: Solved, state: State, next: State) -> Text {
  move = spelled(solved.invented, next)
  if next.waiter.is_empty() { return "{move} (out)" }
  could_play = solved.invented.next_states(state).size > 1
  if next.last is none and could_play and winning_states(edit solved, state) == [next] {
    return "pass (necessary)"
  }

  move
}

// Makes a move as it's printed, which has to be legal.
fn follow(invented: Game, state: State, move: Str) -> State {
  invented.next_states(state).first_where(each => spelled(invented, each) == move)
    else panic("{move} isn't legal")
}

// The winner's move also has to have the right remark, and to go out if any move does.
fn follow_winner(edit solved: Solved, state: State, printed: Str) -> State {
  move = printed.trim_suffix(" (out)").trim_suffix(" (necessary)")
  next = follow(solved.invented, state, move)
  expect printed == remarked(edit solved, state, next)
  expect next.waiter.is_empty() == solved.invented.next_states(state).any(each => each.waiter == [])
  next
}

// Follows the winner's move, and notes which state the position that it refers to has to be.
fn follow_answer(edit solved: Solved, state: State, printed: Str, edit promised: Map<Int, State>) {
  (move, reference) = printed.cut_text(", see ")
  next = follow_winner(edit solved, state, move)
  expect next.waiter.is_empty() == (reference is none)
  if reference is some(number) {
    expect promised.get_or_insert(number.to_int() else panic("no number"), next) == next
  }
}

// There has to be a line for each reply, and no reply may go out. Returns each with its answer.
fn answers_in(invented: Game, faced: State, lines: [Str]) -> List<(State, Text)> {
  replies = invented.next_states(faced)
  expect lines.size == replies.size and replies.all(replied => not replied.waiter.is_empty())
  List.filled_by(replies.size, at => {
    answer = lines[at].strip_prefix("  {spelled(invented, replies[at])} -> ")
      else panic("a reply is missing")
    (replies[at], "{answer}")
  })
}

fn heading(invented: Game, faced: State, winner: Str, loser: Str) -> Text {
  (own, others) = (model.ranks_text(faced.mover), model.ranks_text(faced.waiter))
  task = if faced.last is none { "lead" } else { "beat {spelled(invented, faced)}" }
  "{loser}: {own} | {winner}: {others} | {loser} to {task}"
}

// If every reply is answered until the winner is out, it's a win. So the plain search is only asked
// about the remarks on passes.
fn check_proof(invented: Game, start: State, spots_per_page: Size) {
  var printed = List<u8>(), promised = Map<Int, State>()
  var report = report_for(invented, start), solved = Solved.new(invented, start)
  report.write_proof(bytes => printed.extend(bytes), spots_per_page)
  text = printed.utf8_lossy()
  var sections = text.trim().split_text("\n\n").map(section => section.lines())
  (winner, loser) = if sections.remove(0) == ["Ann wins."] {
    ("Ann", "Bob")
  } else {
    ("Bob", "Ann")
  }

  if winner == "Ann" {
    follow_answer(
      edit solved,
      start,
      sections.remove(0)[0].trim_prefix("Start with "),
      edit promised,
    )
  } else {
    expect text.starts_with("Bob wins.\n")
    promised[1] = start
  }

  for index, lines in sections {
    expect lines[0] == "{index + 1}. {heading(invented, promised[index + 1], winner, loser)}"
    for (replied, answer) in answers_in(invented, promised[index + 1], lines[1..]) {
      follow_answer(edit solved, replied, answer, edit promised)
    }
  }

  expect promised.size == sections.size
}

test "a proof answers every reply with a legal move, until the winner is out" (seed: u64) {
  var rng = random.new(seed)
  invented = model.invent(edit rng)
  check_proof(invented, invented.deal(edit rng, 7), spots_per_page: rng.between(1, 3))
}

test "so does the proof of a larger deal" (seed: u64) {
  set_time_limit(120s)
  var rng = random.new(seed)
  invented = model.invent(edit rng)
  start = invented.deal_exactly(edit rng, rng.between(8, 11), rng.between(8, 11))
  check_proof(invented, start, spots_per_page: rng.between(1, 128))
}

// Every line of the usual report is accounted for.
fn check_summary(invented: Game, start: State) {
  var report = report_for(invented, start), solved = Solved.new(invented, start)
  text = report.summary()
  var sections = text.trim().split_text("\n\n").map(section => section.lines())
  winning = winning_states(edit solved, start)
  (winner, loser) = if winning.is_empty() { ("Bob", "Ann") } else { ("Ann", "Bob") }
  expect sections.remove(0) == ["{winner} wins."]
  if not winning.is_empty() {
    plays = winning.map(next => "  {remarked(edit solved, start, next)}\n").join("")
    expect "{sections.remove(0).join("\n")}\n" == "Winning plays:\n{plays}"
  }

  expect sections.is_empty() == winning.any(next => next.waiter.is_empty())
  if sections.is_empty() { return }

  [answers, line] = sections else panic("expected the answers, and then one line")
  expect line[0] == "One way to the end:"
  states = follow_line(edit solved, line[1..], winner)
  faced = states[Int(winner == "Ann")]
  after = if winner == "Ann" { ", after {spelled(invented, faced)}" } else { "" }
  expect answers[0] == "Answers to {loser}{after}:"
  for (replied, answer) in answers_in(invented, faced, answers[1..]) {
    next = follow_winner(edit solved, replied, answer)
    expect not solved.mover_wins(next.position())
  }
}

// The players have to take turns until the winner is out. Returns each state, from the start.
fn follow_line(edit solved: Solved, lines: [Str], winner: Str) -> List<State> {
  var states: List<State> = [solved.dealt], player = ""
  for turn, printed in lines {
    player = if turn % 2 == 0 { "Ann" } else { "Bob" }
    state = copy states[turn]
    expect not state.waiter.is_empty()
    expect solved.mover_wins(state.position()) == (player == winner)
    move = printed.strip_prefix("  {player}: ") else panic("wrong player")
    states.push(
      if player == winner {
        follow_winner(edit solved, state, move)
      } else {
        follow(solved.invented, state, move)
      }
    )
  }

  expect states[lines.size].waiter.is_empty() and player == winner
  states
}

test "the report has each winning play, a winning answer to each reply, and a legal line" (
  seed: u64,
) {
  var rng = random.new(seed)
  invented = model.invent(edit rng)
  check_summary(invented, invented.deal(edit rng, 9))
}

test "so does the report on a larger deal" (seed: u64) {
  set_time_limit(120s)
  var rng = random.new(seed)
  invented = model.invent(edit rng)
  check_summary(invented, invented.deal_exactly(edit rng, rng.between(8, 12), rng.between(8, 12)))
}
