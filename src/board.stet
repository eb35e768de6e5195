// What the searches of a team tell each other. It only changes between rounds.
import ./game { Position }
import ./losses { Losses }
import ./memo { Essence }

pub const max_searches = 16

// A position whose winner is wanted, and how many searches are working on it.
pub data Goal { position: Position, mover_wins: Bool? = none, searches: Int = 0 }

// Which searches are at a position, as bits, and how many moves have failed there.
pub data Sign { searches: u64 = 0, failures: Int = 0 }

pub inline fn Sign.has_others(self, number: Size) -> Bool { @searches & ~(u64(1) << number) != 0 }
pub inline fn Sign.has_earlier(self, number: Size) -> Bool { @searches.trailing_zeros() < number }

pub type Board {
  pub readonly team_size: Size,
  pub losses: Losses,
  pub goals: List<Goal> = [],

  // These only steer the searches, so it does no harm if two positions share one.
  signs: Map<u64, Sign> = Map(),
}

pub fn Board.new(team_size: Size, memo_slots: Size) -> Board {
  require 1 <= team_size <= max_searches

  Board { team_size, losses: Losses.new(memo_slots) }
}

pub fn Board.sign_at(self, essence: Essence) -> Sign {
  @signs.get(essence.fingerprint()) else Sign {}
}

pub fn Board.sign(edit self, essence: Essence, number: Size, failures: Int) {
  old = @sign_at(essence)
  @signs[essence.fingerprint()] = Sign {
    searches: old.searches | (u64(1) << number),
    failures: max(old.failures, failures),
  }
}

// Forgets where the searches are.
pub fn Board.wipe(edit self) {
  @signs.clear()
  for edit goal in @goals { goal.searches = 0 }
}

// Returns the open goal with the fewest searches. Searches that ask in the same round mostly get
// different ones.
pub fn Board.next_goal(self, number: Size, is_solved: fn(Size) -> Bool) -> Size? {
  var best: Size? = none, least = Int.max_value()
  for index, goal in @goals {
    crowding = 2 * goal.searches + Int(index % @team_size != number)
    if crowding < least and goal.mover_wins is none and not is_solved(index) {
      (best, least) = (index, crowding)
    }
  }

  best
}
