# Notes

## Open questions about the spec
- **How large is a "full ending"?** It's taken to be up to about 17 cards a hand, which is a third
  of a deck each. Larger hands are accepted, but each further pair of cards triples the time.
- **What do "the rules" say about a pass?** It's taken that a player may pass whenever there's a
  play to beat, even with one that would beat it, and that the other player then leads anything.
  A puzzle can't choose another rule.
- **Can a game have no single cards?** Both players could then be stuck, and the spec has no draws,
  so such rules are refused.
- **Are there suits, wild cards or kickers,** as in a full house? The spec names only ranks, sets,
  runs and overriding combinations, so there aren't.

## Rules that must always hold
1. Every play uses cards that its player really holds.
2. Every play beats the one before it, and no legal play is overlooked.
3. A pass clears the table and gives the other player the lead. The leader can't pass.
4. Removing rank gaps never creates or destroys a run.
5. The player who is said to win does win, and has an answer to every reply.
6. The winning plays that are listed are all of them, including a pass.

## Other rules
