# Reviews

## 2027-01-09, of 3f76d39: no bug found

What was tried, on the built program:
- About 170,000 invented games, against a plain solver written for this review. They had 2 to 16
  ranks, breaks, runs of two, named cards, several overrides and plays on the table. Most had up to 16
  cards a hand, and some had 24 to 60 against a few. That checked each line of the usual report and of
  `--proof`, and each byte of `--best`. About 1,500 more were too large for the plain solver.
- About 6,800 endings, after up to 7 moves. Each read back, and had the same `--best` as its source.
- CRLF, names that aren't ASCII, ranks such as `-1`, the sixteenth rank, bad sizes, empty lines and
  moves, a move after the end, a full disk, several core counts, and the program piped into itself.
- Times in the speed table's three games. The slowest of 226 deals of 20 cards each took 5 s (the
  table's 30 deals have 0.9 s). With 20 cards against 1 to 5, `--best` took at most 2.2 s.

### For the owner to decide
README.md or NOTES.md names each of these gaps, so they aren't counted as bugs. The first two use the
rules of puzzles/full-deal.txt.

1. **`--proof` can fill the disk or the memory on a full ending.** README.md says to run it before
   publishing, and the only size it gives is 7 MB. Ten deals of 20 cards each typically took 6 s. This
   one's usual report takes 0.1 s, but its `--proof` was stopped after 200 s, having printed 33 GB and
   taken 8 GB of memory. Should there be a warning, or a way to check a win without printing it?

       hand Ann: 3 4 5 5 6 6 7 8 8 9 10 10 J K A A A 2 2 Joker
       hand Bob: 3 4 4 5 5 6 6 7 7 7 8 8 9 10 10 J J Q 2 joker

2. **A very large hand against a small one can take minutes.** This deal from one deck took 95 s. A
   hand of 58 cards against 5, with only singles and pairs, was stopped after 150 s. Both are past the
   20 cards of a full ending.

       hand Ann: 3 4 4 4 5 5 6 6 7 7 7 8 8 8 9 9 9 9 10 10 10 10 J J J Q Q Q Q K K K A A A A 2 2
       hand Bob: 5 6 joker Joker

3. **A `#` in a rank's name can change the winner without a warning.** NOTES.md says that a name can't
   contain one, but it isn't refused: the rest of the line is taken as a comment. This prints `Ann
   wins.` and `single F (out)`, with exit code 0, though Ann has three cards. With `Fs` for `F#`, Bob
   wins. Should a `#` in the middle of a word be a mistake?

       ranks: D E F# G A B
       allow single: set 1
       hand Ann: F# D D
       hand Bob: E F#

4. **`--ending` can add a `|` that its ticket doesn't ask for.** That's the open question in NOTES.md.
   It kept the solution in every ending that was tried.
