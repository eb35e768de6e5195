# Reviews

## 2027-01-09, of 3f76d39: no bug found

What was tried, on the built program:
- About 170,000 invented games, against a plain solver written for this review. They had 2 to 16
  ranks, breaks, runs of two, named cards, several overrides and plays on the table. Most had up to 16
  cards a hand, and some had 24 to 60 against a few. That checked each line of the usual report and of
  `--proof`, and each byte of `--best`. About 1,500 more were too large for the plain solver.
- About 6,800 endings, after up to 7 moves. Each read back, and had the same `--best` as its source.
- CRLF, names that aren't ASCII, ranks such as `-1`, the sixteenth rank, bad sizes, empty lines and
  moves, a move after the end, a full disk, several core counts, and the program piped into itself.
- Times in the speed table's three games. The slowest of 226 deals of 20 cards each took 5 s (the
  table's 30 deals have 0.9 s). With 20 cards against 1 to 5, `--best` took at most 2.2 s.

### For the owner to decide
README.md or NOTES.md names each of these gaps, so they aren't counted as bugs. The first two use the
rules of puzzles/full-deal.txt.

1. **`--proof` can fill the disk or the memory on a full ending.** README.md says to run it before
   publishing, and the only size it gives is 7 MB. Ten deals of 20 cards each typically took 6 s. This
   one's usual report takes 0.1 s, but its `--proof` was stopped after 200 s, having printed 33 GB and
   taken 8 GB of memory. Should there be a warning, or a way to check a win without printing it?

       hand Ann: 3 4 5 5 6 6 7 8 8 9 10 10 J K A A A 2 2 Joker
       hand Bob: 3 4 4 5 5 6 6 7 7 7 8 8 9 10 10 J J Q 2 joker

2. **A very large hand against a small one can take minutes.** This deal from one deck took 95 s. A
   hand of 58 cards against 5, with only singles and pairs, was stopped after 150 s. Both are past the
   20 cards of a full ending.

       hand Ann: 3 4 4 4 5 5 6 6 7 7 7 8 8 8 9 9 9 9 10 10 10 10 J J J Q Q Q Q K K K A A A A 2 2
       hand Bob: 5 6 joker Joker

3. **A `#` in a rank's name can change the winner without a warning.** NOTES.md says that a name can't
   contain one, but it isn't refused: the rest of the line is taken as a comment. This prints `Ann
   wins.` and `single F (out)`, with exit code 0, though Ann has three cards. With `Fs` for `F#`, Bob
   wins. Should a `#` in the middle of a word be a mistake?

       ranks: D E F# G A B
       allow single: set 1
       hand Ann: F# D D
       hand Bob: E F#

4. **`--ending` can add a `|` that its ticket doesn't ask for.** That's the open question in NOTES.md.
   It kept the solution in every ending that was tried.

## 2027-01-09, of 2e839e9: one bug, of speed

This looked where the review above didn't. No wrong answer, panic or lost output was found. Times are
on four cores.

### Bug: ranks that nobody holds can turn two seconds into two minutes
This is a full ending of 20 cards each, with at most four of a rank in a hand:

    ranks: 1 2 3 4 5 6 7 8 9 10 11 12 13 14 15 16
    allow single: set 1
    allow pair: set 2
    allow triple: set 3
    allow straight: run 2+
    allow stairs: run 2+ of 2
    allow plane: run 2+ of 3
    hand Ann: 8 10 11 11 12 12 12 13 14 14 14 14 15 15 15 15 16 16 16 16
    hand Bob: 8 8 10 12 12 12 13 13 13 13 14 14 14 15 15 15 15 16 16 16

- **What's right:** the usual report, `Ann wins.`, in about 2 s. That's how long the program takes to
  print the very same bytes if `1 2 3` is deleted from the `ranks:` line, and nobody holds those ranks.
  SPEC.md asks for full endings in moments, with irrelevant rank gaps removed, and README.md allows 16
  ranks.
- **What it did:** it took 115 s. With the line starting at 2 it took 65 s, at 3 it took 21 s, and at
  4 it took 1.8 s.
- **How common it is:** 23 deals of this game were drawn with three or four of each of the top three
  ranks in each hand, and kept if they took 1.5 to 10 s with 13 ranks, on one core. With 16 ranks, each
  was at least 6 times slower, and typically 18 times. It also showed with `run 3+` for the straight.
- NOTES.md says that games outside the speed table may be slower. This is counted all the same, since
  the program solves this same game and deal in seconds.

### What else was tried
- 349 million positions of 8,380 invented games, against a plain search, through a caller that isn't
  committed. Each was put to the counted wins, and to three searches that shared a small memo. The
  games drew their overrides, named cards and sizes freely, with hands of about 3 to 30 cards. No
  verdict differed. One more batch of 20 games was stopped after 90 s, and wasn't looked into.
- 20,000 puzzles with odd words put in or used as names, such as `cards`, `table`, `a:b`, control
  characters and huge numbers. Each was solved, or refused with exit code 2 and no output. For the
  3,942 that were solved, `--ending` read back with the same `--best`, and was its own ending.
- A puzzle reached through links, a named pipe or a slow pipe, in UTF-16, given twice over, and cut
  short at each byte. A cut is refused unless it happens to leave a whole puzzle. Also closed input and
  output, a limit on the output's size, a slow reader of `--proof`, and options among the moves.
- Deals in the speed table's games that were changed a card at a time to be slow, deals with two equal
  hands, and 20 cards against 1 to 12. The slowest `--best` for 12 cards each took under 4 s.

### For the owner to decide
The docs name both gaps. Both deals use the rules of puzzles/full-deal.txt.

1. **A composed full ending can take 16 s, in a game where "in moments" is promised.** The speed table's
   slowest is 0.9 s, from shuffled deals. This one was found by looking for slow deals, and takes 40 s
   on one core. Is that still "in moments"?

       hand Ann: 3 3 4 6 6 6 7 8 8 9 9 10 10 J J Q K A A Joker
       hand Bob: 3 4 4 5 5 7 7 8 8 9 10 J J Q Q K K A 2 joker

2. **`--best` can run for minutes on a full ending, with no sign of progress.** README.md's times for
   it stop at 17 cards. Both shuffled deals of 20 cards each that were tried were stopped after 100 s.
   This one's usual report takes 0.7 s. Should README.md say how large a deal `--best` is good for?

       hand Ann: 3 3 3 4 5 5 7 9 9 9 10 10 J Q Q K A A 2 Joker
       hand Bob: 4 5 5 6 7 7 8 8 8 8 10 J Q Q K K K A 2 joker
