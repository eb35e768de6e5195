# Notes

## Open questions about the spec
None.

## Rules that must always hold
1. Every play uses cards that its player really holds.
2. Every play beats the one before it, and no legal play is overlooked.
3. A pass clears the table and gives the other player the lead. The leader can't pass.
4. Removing rank gaps never creates or destroys a run, in the search or in what `--ending` prints.
5. The player who is said to win does win, and has an answer to every reply. Nobody moves once a hand
   is empty.
6. The winning plays that are listed are all of them, including a pass. `--best` names the same winner
   and winning plays as the usual report, and if the mover wins, it lists each legal move once, as
   winning or as failing.
7. Every length is exact: the winner can go out in that many turns against every defense, and can't
   force it in fewer. The best play is legal, and its winner takes just that many. A length is never
   guessed, however long it takes to find.
8. Whatever `--ending` prints is accepted as a puzzle. Its hands, its player to move and its play on
   the table are just those that the moves leave.
9. No part of a word is ever dropped as a comment: a `#` in a word is refused, so no name has one.
   Only ASCII white space ends a word, so a `#` after a word and a no-break space is refused too, but a
   line that has only a comment may be indented with any kind of blank.

## Other rules
- There are no suits, wild cards or kickers, and a puzzle can't change the rule for passing.
- There's no deck, so the hands and the table aren't checked against one. A hand can't start empty.
- Ranks, combinations and `pass` can't share a name, and a combination's or a player's name can't
  contain `:`.
- Two allowed combinations can't share a size and form, and nor can two overrides. An allowed one and
  an override can. Cards that make two combinations count as whichever their player names, and a move
  or a `table:` line that could be either is refused without the name.
- Only one winning play is followed up: one that goes out if there is one. Otherwise, without
  `--best`, it's the first in a fixed order of preference. That isn't always the quickest win, and the
  loser's moves in the sample line aren't always the longest defense.
- The output is the same on every run, however many cores there are.
- If the moves on the command line end the game, only the winner is printed. `--ending` refuses them
  with a message that names the winner.
- `--ending` closes the gaps in the ranks from the lowest up. A gap gets a `|` only if closing it too
  would give either hand a new run, of a size that the puzzle allows or that overrides.
- `--ending` with `--best` or `--proof` is refused before the puzzle is read.
