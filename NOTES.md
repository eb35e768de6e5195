# Notes

## Open questions about the spec
None.

## Rules that must always hold
1. Every play uses cards that its player really holds.
2. Every play beats the one before it, and no legal play is overlooked.
3. A pass clears the table and gives the other player the lead. The leader can't pass.
4. Removing rank gaps never creates or destroys a run, in the search or in what `--ending` prints.
5. The player who is said to win does win, and has an answer to every reply. Nobody moves once a hand
   is empty.
6. The winning plays that are listed are all of them, including a pass.
7. Every length is exact: the winner can go out in that many turns against every defense, and can't
   force it in fewer. A length is never guessed, however long it takes to find.
8. `--best` names the same winner and winning plays as the usual report. If the mover wins, it lists
   each legal move once, as winning or as failing.
9. The best play is legal, and its winner takes exactly the announced number of turns.
10. Whatever `--ending` prints is accepted as a puzzle. Its hands, its player to move and its play on
    the table are just those that the moves leave.
11. No part of a word is ever dropped as a comment.

## Other rules
- A full ending has up to 20 cards a hand. "In moments" is promised for the usual report, in games
  like the three in README.md's speed table. With 12 cards a hand in those games, `--best` takes a few
  seconds at most. A deal that's composed to be slow may take tens of seconds. Other deals may take
  longer, and there's no limit on time or on the size of a proof.
- A few cards against very many take under a second if a short search, in the report's own order of
  moves, would find the win. Other lopsided deals may be slow.
- A deal takes about as long wherever its cards lie in the 16 ranks.
- There are no suits, wild cards or kickers, and a puzzle can't change the rule for passing.
- Cards that make two combinations count as whichever their player names. A move or a `table:` line
  that could be either is refused without the name.
- Two allowed combinations can't share a size and form, and nor can two overrides. An allowed one and
  an override can.
- Ranks, combinations and `pass` can't share a name. A name can't contain `#`, and a combination's or
  a player's can't contain `:`.
- Only ASCII white space ends a word, so a `#` after a word and a no-break space is in that word, and
  is refused. A line that has only a comment may be indented with any kind of blank.
- An override can be led.
- There's no deck, so the hands and the table aren't checked against one. A hand can't start empty.
- Only one winning play is followed up: one that goes out if there is one. Otherwise, without
  `--best`, it's the first in a fixed order of preference. That isn't always the quickest win, and the
  loser's moves in the sample line aren't always the longest defense.
- With `--best`, the winner always makes the quickest move and the loser the most stubborn, and a tie
  goes to the first in order. A length counts the winner's turns, passes included, from the position
  that the command line's moves leave.
- `(only)` marks a winning move whose player has other moves, which all lose, unless it's `(out)` or
  `(necessary)`. It's never printed without `--best`, or with `--proof`.
- The output is the same on every run, however many cores there are.
- If the moves on the command line end the game, only the winner is printed. With `--ending` that's a
  mistake, and its message names the winner.
- `--ending` closes the gaps in the ranks from the lowest up. A gap gets a `|` only if closing it too
  would give either hand a new run, of a size that the puzzle allows or that overrides.
- `--ending` with `--best` or `--proof` is refused before the puzzle is read.
