// What the searches of a team tell each other. It only changes between rounds.
import ./game { Position }
import ./losses { Losses }
import ./memo { Essence }

pub const max_searches = 16

// A position whose winner is wanted, and how many searches are working on it.
pub data Goal { position: Position, mover_wins: Bool? = none, searches: Int = 0 }

pub type Board {
  pub readonly team_size: Size,
  pub losses: Losses,
  pub goals: List<Goal> = [],

  // A bit for each search that's at a position, by its fingerprint. These only steer the searches,
  // so it does no harm if two positions share one.
  signs: Map<u64, u64> = Map(),
}

pub fn Board.new(team_size: Size, memo_slots: Size) -> Board {
  require 1 <= team_size <= max_searches

  Board { team_size, losses: Losses.new(memo_slots) }
}

fn Board.searches_at(self, essence: Essence) -> u64 { @signs.get(essence.fingerprint()) else 0 }

pub fn Board.sign(edit self, essence: Essence, number: Size) {
  @signs[essence.fingerprint()] = @searches_at(essence) | (u64(1) << number)
}

// Says whether any search but this one is at the position.
pub fn Board.has_others(self, essence: Essence, number: Size) -> Bool {
  @searches_at(essence) & ~(u64(1) << number) != 0
}

pub fn Board.has_earlier(self, essence: Essence, number: Size) -> Bool {
  @searches_at(essence).trailing_zeros() < number
}

// Forgets where the searches are.
pub fn Board.wipe(edit self) {
  @signs.clear()
  for edit goal in @goals { goal.searches = 0 }
}

// Returns the open goal with the fewest searches. The goals are dealt out in as many shares as the
// team has members, and a tie goes to this share, so members that ask together mostly differ.
pub fn Board.next_goal(self, share: Size, is_solved: fn(Size) -> Bool) -> Size? {
  var best: Size? = none, least = Int.max_value()
  for index, goal in @goals {
    crowding = 2 * goal.searches + Int(index % @team_size != share)
    if crowding < least and goal.mover_wins is none and not is_solved(index) {
      (best, least) = (index, crowding)
    }
  }

  best
}
