import ./notation { move_text }
import ./puzzle

// The pair and the single 7 have the same promise, and the rules list the single first.
test "the last move takes the place of one that's chosen, and so wins a later tie" {
  given = puzzle.parse("""
    ranks: 3 4 5 6 7 8 9
    allow single: set 1
    allow pair: set 2
    hand Ann: 4 7 9 9
    hand Bob: 3 4
    """)
  ordered = Chooser.new(given.rules).in_order(given.start, given.start.moves(given.rules))
  expect ordered.map(move => move_text(given.rules, move))
    == ["single 4", "pair 9 9", "single 7", "single 9"]
}
