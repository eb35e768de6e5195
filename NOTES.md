# Notes

## Open questions about the spec
- **How large is a "full ending"?** It's taken to be up to about 20 cards a hand, as in the
  columnist's batch. Larger hands are accepted, but the time grows steeply.
- **Does "in moments" cover every game, and lopsided deals?** It's met for games like the three in
  that batch. With other rules, 20 cards a hand can take over 20 s, and 40 cards against a few can
  take minutes. The search then runs on with no limit and no message. It could be tuned for such
  games, or could give up after a time.
- **What do "the rules" say about a pass?** It's taken that a player may pass whenever there's a
  play to beat, even with one that would beat it, and that the other player then leads anything.
  A puzzle can't choose another rule.
- **Can a game have no single cards?** Both players could then be stuck, and the spec has no draws,
  so such rules are refused.
- **Are there suits, wild cards or kickers,** as in a full house? The spec names only ranks, sets,
  runs and overriding combinations, so there aren't.

## Rules that must always hold
1. Every play uses cards that its player really holds.
2. Every play beats the one before it, and no legal play is overlooked.
3. A pass clears the table and gives the other player the lead. The leader can't pass.
4. Removing rank gaps never creates or destroys a run.
5. The player who is said to win does win, and has an answer to every reply. Nobody moves once a hand
   is empty.
6. The winning plays that are listed are all of them, including a pass.

## Other rules
- Cards that make two combinations count as whichever their player names. A move or a `table:` line
  that could be either is refused without the name.
- Two allowed combinations can't share a size and form, and nor can two overrides. An allowed one and
  an override can.
- Ranks, combinations and `pass` can't share a name. A name can't contain `#`, and a combination's or
  a player's can't contain `:`.
- An override can be led.
- There's no deck, so the hands and the table aren't checked against one. A hand can't start empty.
- Only one winning play is followed up: one that goes out if there is one, and otherwise the first
  in a fixed order of preference. It isn't always the quickest win, and the loser's moves in the sample line
  aren't always the longest defense.
- The output is the same on every run, however many cores there are.
- If the moves on the command line end the game, only the winner is printed.
