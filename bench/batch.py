"""Times a built solver on a columnist's batch of shuffled deals, each in a run of its own.

usage: python3 bench/batch.py PROGRAM [SEED]

The checksum covers all that was printed, so two builds that agree have the same one.
"""
import os
import random
import subprocess
import sys
import tempfile
import time
import zlib

RANKS = "3 4 5 6 7 8 9 10 J Q K A 2".split()
SETS = "allow single: set 1\nallow pair: set 2\nallow triple: set 3\n"

# Each game's rules, and the cards that it adds to the deck.
GAMES = [
    ("ranks: 3 4 5 6 7 8 9 10 J Q K A | 2 | joker Joker\n" + SETS
     + "allow straight: run 5+\nallow stairs: run 3+ of 2\nallow plane: run 2+ of 3\n"
     + "override bomb: set 4\noverride rocket: cards joker Joker\n", ["joker", "Joker"]),
    ("ranks: 3 4 5 6 7 8 9 10 J Q K A | 2\n" + SETS
     + "allow straight: run 3+\noverride stairs: run 3+ of 2\noverride bomb: set 4\n", []),
    ("ranks: 3 4 5 6 7 8 9 10 J Q K A 2\n" + SETS + "allow quad: set 4\n", []),
]

PARTS = [(17, 17, []), (20, 17, []), (20, 20, []), (14, 14, ["--proof"]),
         (12, 12, ["--best"]), (12, 12, ["--best", "--proof"]), (14, 14, ["--best"])]


def deal(rng, game, first, second):
    rules, jokers = game
    deck = RANKS * 4 + jokers
    rng.shuffle(deck)
    ann, bob = " ".join(deck[:first]), " ".join(deck[first:first + second])
    return f"{rules}hand Ann: {ann}\nhand Bob: {bob}\n"


def run(command, puzzle):
    """Returns the seconds, the peak megabytes and a checksum of the output."""
    with tempfile.NamedTemporaryFile("w") as given, tempfile.TemporaryFile() as printed:
        given.write(puzzle)
        given.flush()
        start = time.perf_counter()
        child = subprocess.Popen(command + [given.name], stdout=printed)
        _, status, usage = os.wait4(child.pid, 0)
        seconds = time.perf_counter() - start
        if status != 0:
            sys.exit(f"the solver failed on:\n{puzzle}")
        printed.seek(0)
        checksum = 0
        while piece := printed.read(1 << 16):
            checksum = zlib.crc32(piece, checksum)
        return seconds, usage.ru_maxrss / 1024, checksum


def main():
    rng = random.Random(int(sys.argv[2]) if len(sys.argv) > 2 else 1)
    total = 0
    for first, second, options in PARTS:
        puzzles = [deal(rng, GAMES[i % 3], first, second) for i in range(30)]
        times, peaks, sums = zip(*(run([sys.argv[1]] + options, each) for each in puzzles))
        total += sum(times)
        print(f"{first} and {second} {' '.join(options):14} {sum(times):8.3f} s in all,"
              f" median {sorted(times)[15]:.3f} s, slowest {max(times):.3f} s,"
              f" peak {max(peaks):.0f} MB, checksum {zlib.crc32(repr(sums).encode()):08x}",
              flush=True)
    print(f"total {total:.3f} s")


main()
