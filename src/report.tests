// These tests read what's printed, as a columnist would, and follow it in the model.
import random
import ./model { Game, State }

fn report_for(invented: Game, start: State) -> Report {
  Report.new(invented.puzzle(start), Setup { searches: 3, first_round: 2 })
}

// Returns the move that led to this state, as it should be printed.
fn spelled(invented: Game, state: State) -> Text {
  if state.last is some(laid) { invented.laid_text(laid) } else { "pass" }
}

// Makes a move as it's printed, which has to be legal.
fn follow(invented: Game, state: State, printed: Str) -> State {
  move = printed.trim_suffix(" (out)").trim_suffix(" (necessary)")
  next = invented.next_states(state).first_where(each => spelled(invented, each) == move)
    else panic("{move} isn't legal")
  expect next.waiter.is_empty() == printed.ends_with(" (out)")
  next
}

// Follows the winner's move, and notes which state the position that it refers to has to be.
fn follow_answer(invented: Game, state: State, printed: Str, edit promised: Map<Int, State>) {
  (move, reference) = printed.cut_text(", see ")
  next = follow(invented, state, move)
  expect next.waiter.is_empty() == (reference is none)
  if reference is some(number) {
    expect promised.get_or_insert(number.to_int() else panic("no number"), next) == next
  }
}

fn heading(invented: Game, faced: State, winner: Str, loser: Str) -> Text {
  (own, others) = (model.ranks_text(faced.mover), model.ranks_text(faced.waiter))
  task = if faced.last is none { "lead" } else { "beat {spelled(invented, faced)}" }
  "{loser}: {own} | {winner}: {others} | {loser} to {task}"
}

// This needs no solver to judge by: if every reply is answered until the winner is out, it's a win.
test "a proof answers every reply with a legal move, until the winner is out" (seed: u64) {
  var rng = random.new(seed), printed = List<u8>(), promised = Map<Int, State>()
  invented = model.invent(edit rng)
  start = invented.deal(edit rng, 7)
  var report = report_for(invented, start)
  report.write_proof(bytes => printed.extend(bytes), spots_per_page: rng.between(1, 3))
  text = printed.utf8_lossy()
  var sections = text.trim().split_text("\n\n").map(section => section.lines())
  (winner, loser) = if sections.remove(0) == ["Ann wins."] {
    ("Ann", "Bob")
  } else {
    ("Bob", "Ann")
  }

  if winner == "Ann" {
    follow_answer(invented, start, sections.remove(0)[0].trim_prefix("Start with "), edit promised)
  } else {
    expect text.starts_with("Bob wins.\n")
    promised[1] = start
  }

  for index, lines in sections {
    expect lines[0] == "{index + 1}. {heading(invented, promised[index + 1], winner, loser)}"
    replies = invented.next_states(promised[index + 1])
    expect lines.size == replies.size + 1
    for at, replied in replies {
      expect not replied.waiter.is_empty()
      answer = lines[at + 1].strip_prefix("  {spelled(invented, replied)} -> ")
        else panic("a reply is missing")
      follow_answer(invented, replied, answer, edit promised)
    }
  }

  expect promised.size == sections.size
}

test "the line to the end is legal, takes turns, and ends with the winner out" (seed: u64) {
  var rng = random.new(seed)
  invented = model.invent(edit rng)
  var state = invented.deal(edit rng, 9), report = report_for(invented, state), player = ""
  text = report.summary()
  (_, some(line)) = text.cut_text("One way to the end:\n") else {
    expect text.starts_with("Ann wins.") and text.contains(" (out)")
    return
  }

  for turn, printed in line.lines() {
    player = if turn % 2 == 0 { "Ann" } else { "Bob" }
    expect not state.waiter.is_empty()
    state = follow(invented, state, printed.strip_prefix("  {player}: ") else panic("wrong player"))
  }

  expect state.waiter.is_empty() and text.starts_with("{player} wins.")
}

test "a proof calls a pass necessary when there are plays and they all lose" (seed: u64) {
  var rng = random.new(seed), printed = List<u8>(), known = Map<State, Bool>()
  invented = model.invent(edit rng)
  start = invented.deal(edit rng, 6)
  if invented.mover_wins(start, edit known) { return }
  var report = report_for(invented, start)
  report.write_proof(bytes => printed.extend(bytes))
  text = printed.utf8_lossy()
  lines = text.lines()
  for at, replied in invented.next_states(start) {
    plays = invented.next_states(replied).filter(next => next.last is not none)
    all_lose = plays.all(next => invented.mover_wins(next, edit known))
    expect lines[3 + at].contains("(necessary)") == (all_lose and not plays.is_empty())
  }
}
