// A position of the game, its legal moves, and where each of them leads.
import ./cards { Cards, Rank, Ranks }
import ./rules { Play, Rules, is_made, made_shapes_are_held }

pub type Move = pass | play(Play)

// The number of a move: 0 for a pass, and then one for each shape at each rank.
pub type MoveId = Size
pub const pass: MoveId = 0

pub inline fn play_id(shape: Size, rank: Rank) -> MoveId {
  claim play_of(result) == Play { shape, rank }

  1 + cards.max_ranks * shape + rank
}

// Returns none for a pass.
pub inline fn play_of(move: MoveId) -> Play? {
  if move == pass { return none }
  Play { shape: (move - 1) / cards.max_ranks, rank: (move - 1) % cards.max_ranks }
}

pub fn move_of(move: MoveId) -> Move {
  if play_of(move) is some(play) { :play(play) } else { :pass }
}

pub fn move_id(on_table: Play?) -> MoveId {
  claim play_of(result) == on_table

  if on_table is some(play) { play_id(play.shape, play.rank) } else { pass }
}

// The mover is the player whose turn it is, and has the lead if there's nothing on the table.
pub data Position { mover: Cards, waiter: Cards, on_table: Play? = none }

// The player who has just moved has emptied their hand, and won.
pub inline fn Position.is_over(self) -> Bool { @waiter == 0 }

// What the rules allow a player with this hand to do. The leader can't pass.
pub spec fn is_legal(rules: Rules, hand: Cards, on_table: Play?, move: Move) -> Bool {
  :play(play) = move else return on_table is not none
  play.shape < rules.shapes.size
    and is_made(rules.shapes[play.shape].form, rules.joins, hand, play.rank)
    and rules.beats(play.shape, play.rank, on_table)
}

pub spec fn Position.allows(self, rules: Rules, move: Move) -> Bool {
  is_legal(rules, @mover, @on_table, move)
}

pub inline fn Position.must_pass(self, rules: Rules) -> Bool {
  claim result == (@on_table is not none and every play: Play { not @allows(rules, :play(play)) })

  for index, shape in rules.shapes {
    beating = rules.beating_ranks(index, @on_table)
    if beating == 0 { continue }
    starts = rules.starts(shape, @mover) & beating
    if starts != 0 {
      prove @allows(rules, :play(Play { shape: index, rank: cards.lowest(starts) }))
      return false
    }
  }

  @on_table is not none
}

pub fn Position.moves(self, rules: Rules) -> List<Move> {
  claim every move: Move {
    result.has(move) == (not @is_over() and @allows(rules, move))
  }

  // The leader can't pass, and anyone else may.
  claim result.has(:pass) == (not @is_over() and @on_table is not none)

  // Nobody is offered cards that they don't hold.
  claim every play: Play {
    if result.has(:play(play)) {
      rules.could_lie(play) and cards.holds(@mover, rules.laid(play))
    }
  } by {
    legal_plays_are_held(rules, @mover, @on_table)
  }

  var moves = List<Move>()
  if @is_over() { return moves }
  for index, shape in rules.shapes {
    invariant every move: Move {
      moves.has(move) == (move is :play(play) and play.shape < index and @allows(rules, move))
    }

    beating = rules.beating_ranks(index, @on_table)
    if beating != 0 {
      add_plays(edit moves, index, rules.starts(shape, @mover) & beating)
    }
  }

  if @on_table is not none { moves.push(:pass) }
  moves
}

// Adds a play of the shape at each of those ranks.
pub inline fn add_plays(edit moves: List<Move>, shape: Size, starts: Ranks) {
  proved require cards.is_rank_set(starts)
  claim every move: Move {
    moves.has(move)
      == ((old moves).has(move)
        or (move is :play(play) and play.shape == shape and cards.has(starts, play.rank)))
  }

  var remaining = starts
  while remaining != 0 {
    invariant cards.is_rank_set(remaining)
    invariant every rank in 0..16 {
      if cards.has(remaining, rank) { cards.has(starts, rank) }
    }

    invariant every move: Move {
      moves.has(move)
        == ((old moves).has(move)
          or (move is :play(play)
            and play.shape == shape
            and cards.has(starts, play.rank)
            and not cards.has(remaining, play.rank)))
    }

    moves.push(:play(Play { shape, rank: cards.take_lowest(edit remaining) }))
  }
}

pub inline fn Position.after(self, rules: Rules, move: Move) -> Position {
  // The turn goes to the other player, whose cards are untouched.
  claim result.mover == @waiter

  // A pass costs no cards, and hands over the lead.
  claim if move is :pass { result.waiter == @mover and result.on_table is none }

  // A play comes out of the mover's hand, and is the one to beat.
  claim if move is :play(play) {
    cards.holds(@mover, rules.laid(play))
      and result.waiter == @mover - rules.laid(play)
      and result.on_table == play
  }

  :play(play) = move else return Position { mover: @waiter, waiter: @mover }
  Position { mover: @waiter, waiter: cards.without(@mover, rules.cards_of(play)), on_table: play }
}

proof fn legal_plays_are_held(rules: Rules, hand: Cards, on_table: Play?) {
  claim every play: Play {
    if is_legal(rules, hand, on_table, :play(play)) {
      cards.holds(hand, rules.laid(play)) and rules.could_lie(play)
    }
  } by {
    made_shapes_are_held(rules.shapes[play.shape], rules.joins, hand, play.rank)
  }
}
