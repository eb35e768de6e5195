// A position of the game, its legal moves, and where each of them leads.
import ./cards { Cards }
import ./rules { Play, Rules }

pub type Move = pass | play(Play)

// The mover is the player whose turn it is, and has the lead if there's nothing on the table.
pub data Position { mover: Cards, waiter: Cards, on_table: Play? = none }

// The player who has just moved has emptied their hand, and won.
pub inline fn Position.is_over(self) -> Bool { @waiter == 0 }

pub inline fn Position.each_move(self, rules: Rules, visit: fn(Move)) {
  for index, shape in rules.shapes {
    beating = rules.beating_ranks(index, @on_table)
    if beating == 0 { continue }
    cards.each_rank(rules.starts(shape, @mover) & beating, rank => {
      visit(:play(Play { shape: index, rank }))
    })
  }

  if @on_table is not none { visit(:pass) }
}

pub inline fn Position.must_pass(self, rules: Rules) -> Bool {
  for index, shape in rules.shapes {
    beating = rules.beating_ranks(index, @on_table)
    if beating != 0 and rules.starts(shape, @mover) & beating != 0 { return false }
  }

  @on_table is not none
}

pub fn Position.moves(self, rules: Rules) -> List<Move> {
  var moves = List<Move>()
  if not @is_over() { @each_move(rules, move => moves.push(move)) }
  moves
}

pub inline fn Position.after(self, rules: Rules, move: Move) -> Position {
  // The turn goes to the other player, whose cards are untouched.
  claim result.mover == @waiter

  // A pass costs no cards, and hands over the lead.
  claim if move is :pass { result.waiter == @mover and result.on_table is none }

  // A play comes out of the mover's hand, and is the one to beat.
  claim if move is :play(play) {
    cards.holds(@mover, rules.cards_of(play))
      and result.waiter == @mover - rules.cards_of(play)
      and result.on_table == play
  }

  :play(play) = move else return Position { mover: @waiter, waiter: @mover }
  Position { mover: @waiter, waiter: cards.without(@mover, rules.cards_of(play)), on_table: play }
}
