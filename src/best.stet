// The quickest win against the longest defense, and why the other moves fail.
import ./game { Move, Position }
import ./lengths { Win }
import ./rules { Rules }
import ./solver { Solver }
import ./strategy { Exchange }
import ./turns {
  is_sound, loses_in, loses_within, more_turns_lose, moves_stay_sound, next, only_one_wins,
}

// A losing move, and the opponent's quickest win against it.
pub data Try { move: Move, answer: Win }

spec fn Try.is_answered(self, rules: Rules, position: Position) -> Bool {
  position.allows(rules, @move) and @answer.is_quickest(rules, next(rules, position, @move))
}

// The wins are quickest first, and otherwise both lists are in the rules' order.
pub data Analysis { wins: List<Win>, tries: List<Try> }

spec fn Analysis.lists(self, move: Move) -> Bool {
  @wins.any(win => win.move == move) or @tries.any(each => each.move == move)
}

pub fn analyze(edit solver: Solver, position: Position) -> Analysis {
  spec rules = old solver.rules
  claim solver.rules == rules
  claim every move: Move {
    result.lists(move) == (not position.is_over() and position.allows(rules, move))
  }

  // These don't rely on the usual search. If it were wrong, no length would be found.
  claim if is_sound(rules, position) {
    (every win in result.wins { win.is_exact(rules, position) })
      and every each in result.tries { each.is_answered(rules, position) }
  }

  // No move that's said to fail would win, however long it took, so none is listed as both.
  claim if is_sound(rules, position) {
    every each in result.tries {
      every turns: Int {
        not loses_within(rules, next(rules, position, each.move), turns)
      }
    }
  }

  claim every index in 1..result.wins.size {
    result.wins[index - 1].turns <= result.wins[index].turns
  }

  claim if is_sound(rules, position) and result.wins.first() is some(first) {
    first.is_quickest(rules, position)
  }

  proof if is_sound(rules, position) { moves_stay_sound(rules, position) }
  winning = solver.winning_moves(position)
  moves = position.moves(solver.rules)
  var found = Analysis { wins: [], tries: [] }
  for index, move in moves {
    invariant every each: Move { found.lists(each) == moves[..index].has(each) }
    invariant if is_sound(rules, position) {
      (every win in found.wins { win.is_exact(rules, position) })
        and every each in found.tries { each.is_answered(rules, position) }
    }

    moved = position.after(solver.rules, move)
    if winning.has(move) {
      found.wins.push(Win { move, turns: 1 + solver.turns_to_lose(moved) })
    } else {
      found.tries.push(Try { move, answer: solver.quickest_win(moved) })
    }
  }

  found.wins.sort_by(win => win.turns)
  proof if is_sound(rules, position) { tries_never_win(rules, position, found.tries) }
  prove if is_sound(rules, position) and found.wins.first() is some(first) {
    every win in found.wins {
      not loses_within(rules, next(rules, position, win.move), first.turns - 2)
    }
  } by {
    none_is_quicker(rules, position, found.wins)
  }

  found
}

// Says whether the mover's reply is legal and holds out for the whole length, and the answer is
// legal and leaves one turn less.
spec fn is_best(exchange: Exchange, rules: Rules, faced: Position, turns: Int) -> Bool {
  replied = next(rules, faced, exchange.reply)
  not faced.is_over()
    and faced.allows(rules, exchange.reply)
    and Win { move: exchange.answer, turns }.is_quickest(rules, replied)
    and exchange.next == next(rules, replied, exchange.answer)
}

spec fn faced_after(lost: Position, line: [Exchange], count: Int) -> Position {
  if 0 < count <= line.size { line[count - 1].next } else { lost }
}

// Returns the loser's most stubborn move and its answer, for each turn until the winner is out. The
// mover has to be the loser.
pub fn line_from(edit solver: Solver, lost: Position) -> List<Exchange> {
  spec rules = old solver.rules
  claim if is_sound(rules, lost) {
    loses_in(rules, lost, result.size)
      and faced_after(lost, result, result.size).is_over()
      and every index, exchange in result {
        is_best(exchange, rules, faced_after(lost, result, index), result.size - index)
      }
  }

  length = solver.turns_to_lose(lost)
  var line = List<Exchange>(), faced = lost
  for done in 0..length {
    invariant solver.rules == rules and line.size == done and faced == faced_after(lost, line, done)
    invariant if is_sound(rules, lost) {
      is_sound(rules, faced)
        and loses_in(rules, faced, length - done)
        and every index, exchange in line {
          is_best(exchange, rules, faced_after(lost, line, index), length - index)
        }
    }

    exchange = most_stubborn(edit solver, faced, length - done)
    line.push(exchange)
    faced = exchange.next
  }

  line
}

// Returns the first reply after which the winner still needs that many turns.
fn most_stubborn(edit solver: Solver, faced: Position, turns: Int) -> Exchange {
  spec rules = old solver.rules
  claim solver.rules == rules
  claim if is_sound(rules, faced) {
    is_best(result, rules, faced, turns) and is_sound(rules, result.next)
  }

  proof if is_sound(rules, faced) { moves_stay_sound(rules, faced) }
  for reply in faced.moves(solver.rules) {
    replied = faced.after(solver.rules, reply)
    answer = solver.quickest_win(replied)
    proof if is_sound(rules, replied) { moves_stay_sound(rules, replied) }
    if answer.turns == turns {
      return Exchange { reply, answer: answer.move, next: replied.after(solver.rules, answer.move) }
    }
  }

  panic("no defense is as long as the win")
}

proof fn tries_never_win(rules: Rules, position: Position, tries: [Try]) {
  require every each in tries { each.is_answered(rules, position) }
  claim every each in tries {
    every turns: Int {
      not loses_within(rules, next(rules, position, each.move), turns)
    }
  } by {
    only_one_wins(rules, next(rules, position, each.move), each.answer.turns, turns)
  }
}

proof fn none_is_quicker(rules: Rules, position: Position, wins: [Win]) {
  require wins.size > 0
  require every win in wins { win.is_exact(rules, position) and wins[0].turns <= win.turns }
  claim every win in wins {
    not loses_within(rules, next(rules, position, win.move), wins[0].turns - 2)
  } by {
    more_turns_lose(rules, next(rules, position, win.move), wins[0].turns - 2, win.turns - 2)
  }
}
