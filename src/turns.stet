// What the length of a win is. The claims of other modules use these terms, and none is built.
import ./cards
import ./game { Move, Position }
import ./rules { Rules, made_shapes_are_held }

// Where a move leads, as `Position.after` is proved to work out.
pub spec fn next(rules: Rules, position: Position, move: Move) -> Position {
  :play(play) = move else return Position { mover: position.waiter, waiter: position.mover }
  Position { mover: position.waiter, waiter: position.mover -% rules.laid(play), on_table: play }
}

// Each puzzle that's read starts from such a position, and legal moves only lead to others.
pub spec fn is_sound(rules: Rules, position: Position) -> Bool {
  cards.is_packed(position.mover)
    and cards.is_packed(position.waiter)
    and rules.could_lie(position.on_table)
}

pub proof fn moves_stay_sound(rules: Rules, position: Position) {
  require is_sound(rules, position)
  claim every move: Move {
    if position.allows(rules, move) { is_sound(rules, next(rules, position, move)) }
  } by {
    if move is :play(play) {
      made_shapes_are_held(rules.shapes[play.shape], rules.joins, position.mover, play.rank)
      cards.stays_packed(position.mover, rules.shapes[play.shape].pattern, play.rank)
    }
  }
}

// Says whether the mover can go out in that many turns or fewer, against every defense.
pub spec fn wins_within(rules: Rules, position: Position, turns: Int) -> Bool {
  decreases (max(turns, 0), 0)

  turns > 0 and not position.is_over() and any move: Move {
    position.allows(rules, move) and loses_within(rules, next(rules, position, move), turns - 1)
  }
}

// Says whether the waiter is out, or can be in that many more turns, whatever the mover does. The
// mover always has a move, since single cards are allowed.
pub spec fn loses_within(rules: Rules, faced: Position, turns: Int) -> Bool {
  decreases (max(turns, 0), 1)

  if faced.is_over() { return turns >= 0 }
  (any move: Move { faced.allows(rules, move) }) and every move: Move {
    if faced.allows(rules, move) { wins_within(rules, next(rules, faced, move), turns) }
  }
}

pub spec fn wins_in(rules: Rules, position: Position, turns: Int) -> Bool {
  wins_within(rules, position, turns) and not wins_within(rules, position, turns - 1)
}

pub spec fn loses_in(rules: Rules, faced: Position, turns: Int) -> Bool {
  loses_within(rules, faced, turns) and not loses_within(rules, faced, turns - 1)
}

// A win within some turns is one within more, so a length that's one too short rules out all below.
pub proof fn more_turns_win(rules: Rules, position: Position, turns: Int, more: Int) {
  require turns <= more
  decreases (max(turns, 0), 0)
  claim if wins_within(rules, position, turns) { wins_within(rules, position, more) }

  if turns > 0 {
    prove every move: Move {
      if loses_within(rules, next(rules, position, move), turns - 1) {
        loses_within(rules, next(rules, position, move), more - 1)
      }
    } by {
      more_turns_lose(rules, next(rules, position, move), turns - 1, more - 1)
    }
  }
}

pub proof fn more_turns_lose(rules: Rules, faced: Position, turns: Int, more: Int) {
  require turns <= more
  decreases (max(turns, 0), 1)
  claim if loses_within(rules, faced, turns) { loses_within(rules, faced, more) }

  prove every move: Move {
    if wins_within(rules, next(rules, faced, move), turns) {
      wins_within(rules, next(rules, faced, move), more)
    }
  } by {
    more_turns_win(rules, next(rules, faced, move), turns, more)
  }
}

// The two players can't both have a win, so a move that has an answer really does fail.
pub proof fn only_one_wins(rules: Rules, position: Position, own: Int, others: Int) {
  decreases max(own, 0) + max(others, 0)
  claim not (wins_within(rules, position, own) and loses_within(rules, position, others))

  if own > 0 {
    prove every move: Move {
      not (wins_within(rules, next(rules, position, move), others)
        and loses_within(rules, next(rules, position, move), own - 1))
    } by {
      only_one_wins(rules, next(rules, position, move), others, own - 1)
    }
  }
}
