// Finds who wins a position when both players do their best, and with which moves.
import ./chooser { Chooser }
import ./game { Move, Position }
import ./lengths { Lengths, Win }
import ./rules { Rules }
import ./team { Setup, Team }
import ./turns { is_sound, loses_in }

pub type Solver {
  pub readonly rules: Rules,
  pub readonly chooser: Chooser,
  team: Team,
  lengths: Lengths,
}
  claim @chooser.rules == @rules and @lengths.rules == @rules

pub fn Solver.new(rules: Rules, setup: Setup) -> Solver {
  Solver {
    rules,
    chooser: Chooser.new(rules),
    team: Team.new(rules, setup),
    lengths: Lengths.new(rules, setup.memo_slots / 2),
  }
}

pub fn Solver.mover_wins(edit self, position: Position) -> Bool { @team.mover_wins(position) }

// Returns a move that wins, and one that goes out if there is one. The mover has to have a win.
pub fn Solver.winning_move(edit self, position: Position) -> Move {
  claim not position.is_over() and position.allows(@rules, result)

  moves = position.moves(@rules)
  edit team = @team
  @chooser.plain_win(position, moves) else @chooser.searched_win(
    position,
    moves,
    move => not team.mover_wins(position.after(@rules, move)),
  )
}

pub fn Solver.winning_moves(edit self, position: Position) -> List<Move> {
  claim every move in result { position.allows(@rules, move) }

  moves = position.moves(@rules)
  is_beaten = @team.movers_win(moves.map(move => position.after(@rules, move)))
  var winning = List<Move>()
  for index, move in moves {
    if not is_beaten[index] { winning.push(move) }
  }

  winning
}

// The mover has to have a win.
pub fn Solver.quickest_win(edit self, position: Position) -> Win {
  claim @rules == old @rules
  claim if is_sound(@rules, position) { result.is_quickest(@rules, position) }

  @lengths.quickest_win(position)
}

// The mover has to be the loser.
pub fn Solver.turns_to_lose(edit self, faced: Position) -> Int {
  claim @rules == old @rules
  claim if is_sound(@rules, faced) { loses_in(@rules, faced, result) }

  @lengths.turns_to_lose(faced)
}
