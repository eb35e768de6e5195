// Puts moves in a fixed order of preference, and spots the wins that need no search.
//
// The report and the proof show the plainest win, or the closest try, so a change to this order
// changes what's printed. The search relies on it too, for very large hands and in a scout
// (roles.stet). It takes a sure win on trust, so a false one would change who wins.
import ./cards
import ./catalog { Catalog }
import ./game { Move, Position }
import ./rules { Rules }
import ./tempo { Opponent, Tempo }

// In a move's promise, a play costs 1 for each rank above the lowest. On that scale, these rules of
// thumb make a point of margin worth half of all the ranks, and each extra card worth two.
const margin_weight = 8
const extra_card_weight = 2

// With the same margin, a pass comes just after the highest single, and an override of one card
// comes after a pass, however low it is.
const pass_cost = cards.max_ranks
const override_cost = pass_cost + 1

pub type Chooser {
  pub readonly rules: Rules,
  pub readonly catalog: Catalog,
  pub readonly tempo: Tempo,
}
  claim @catalog.rules == @rules

pub fn Chooser.new(rules: Rules) -> Chooser {
  Chooser { rules, catalog: Catalog.new(rules), tempo: Tempo.new(rules) }
}

// Returns the first of the position's moves that goes out, or else the first that's sure to win
// without a search, if there is one. The mover has to have a win.
pub inline fn Chooser.plain_win(self, position: Position, moves: [Move]) -> Move? {
  claim if result is some(move) { moves.has(move) }

  if moves.size == 1 { return moves[0] }
  for move in moves {
    if move is :play(play) and @rules.cards_of(play) == position.mover { return move }
  }

  @sure_win(position, moves)
}

pub inline fn Chooser.sure_win(self, position: Position, moves: [Move]) -> Move? {
  opponent = @tempo.opponent(position.waiter)
  moves.first_where(move => @margin(position, move, opponent) >= 0)
}

// Returns the first move that `wins`, trying them `in_order`. The mover has to have a win, so the
// last is never asked about.
pub fn Chooser.searched_win(
  self,
  position: Position,
  moves: [Move],
  wins: fn(Move) -> Bool,
) -> Move {
  claim moves.has(result)

  ordered = @in_order(position, moves)
  for index, move in ordered {
    if index == ordered.size - 1 or wins(move) { return move }
  }

  panic("a won position has no moves")
}

// Puts the moves with the highest promise first.
//
// A library sort can't replace this. `swap_remove` puts the last move in the place of each that's
// taken, so ties don't stay in the order given, and their order decides which win is printed.
pub fn Chooser.in_order(self, position: Position, moves: [Move]) -> List<Move> {
  claim every move in result { moves.has(move) }

  opponent = @tempo.opponent(position.waiter)
  var untried = moves.map(move => (move, @promise(position, move, opponent)))
  var ordered = List<Move>()
  while untried.find_max_by(each => each.1) is some(best) {
    ordered.push(untried.swap_remove(best).0)
  }

  ordered
}

// Returns the move that comes closest to winning, or none if the game is over.
pub fn Chooser.best_try(self, position: Position) -> Move? {
  claim if result is some(move) { position.allows(@rules, move) }

  opponent = @tempo.opponent(position.waiter)
  position.moves(@rules).max_by(move => @promise(position, move, opponent))
}

// This is 0 or more only if the move is sure to win.
inline fn Chooser.margin(self, position: Position, move: Move, opponent: Opponent) -> Int {
  next = position.after(@rules, move)
  if next.is_over() { 0 } else { @tempo.margin(next.waiter, next.on_table, opponent) }
}

// A play is better if it's low, sheds many cards and doesn't spend an override.
pub fn Chooser.promise(self, position: Position, move: Move, opponent: Opponent) -> Int {
  of_margin = margin_weight * @margin(position, move, opponent)
  :play(play) = move else return of_margin - pass_cost
  shape = @rules.shapes[play.shape]
  of_cards = extra_card_weight * (cards.total(shape.pattern) - 1)
  of_margin + of_cards - play.rank - if shape.tier > 0 { override_cost } else { 0 }
}
