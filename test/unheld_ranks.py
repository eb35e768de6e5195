#!/usr/bin/env python3
"""Checks that the built program, $PROGRAM, is about as quick wherever a deal lies in the 16 ranks.

Each drawn deal is solved with just its own ranks, and then with the rest of the 16 below, among or
above them. It compares the processor's time on one core, which other work barely changes, and adds
up many deals, since one alone can be lucky in the order of its moves.
"""
import collections
import os
import pathlib
import random
import subprocess
import sys
import zlib

SETS = "allow single: set 1\nallow pair: set 2\nallow triple: set 3\n"
GAMES = [
    SETS + "allow straight: run 2+\nallow stairs: run 2+ of 2\nallow plane: run 2+ of 3\n",
    SETS + "allow straight: run 3+\noverride stairs: run 3+ of 2\noverride bomb: set 4\n",
    SETS + "allow straight: run 3+\nallow stairs: run 2+ of 2\noverride crown: cards f g\n",
]

UNHELD = "r s t u v w x y z"
SHORT = "a | b c d e f g"
LONG = [f"{UNHELD} {SHORT}", f"a {UNHELD} b c d e f g", f"r s a t u v b c d e f g w x y z",
        f"{SHORT} {UNHELD}"]
MOST_TIMES_SLOWER = 3
FULL_DEAL = pathlib.Path(__file__).parent.parent / "puzzles" / "full-deal.txt"


def solve(options, puzzle):
    """Returns the seconds that it took, and what it printed."""
    before = os.times().children_user
    solved = subprocess.run([os.environ["PROGRAM"], *options, "-"], input=puzzle.encode(),
                            check=True, stdout=subprocess.PIPE, timeout=100,
                            env={**os.environ, "STET_CORES": "1"})
    return os.times().children_user - before, solved.stdout


def compare(seconds, short_seconds, what):
    times = f"{seconds:.2f} s against {short_seconds:.2f} s, for {what}"
    print(times, flush=True)
    if seconds > MOST_TIMES_SLOWER * short_seconds:
        sys.exit(f"unheld ranks slow the search down: {times}")


def try_drawn_deals():
    rng = random.Random(1)
    for options, size in [([], 16), (["--best"], 13)]:
        totals = collections.Counter()
        for rules in GAMES * 6:
            ann, bob = (" ".join(rng.sample(list("abcdefg") * 4, size)) for _ in range(2))
            for ranks in [SHORT] + LONG:
                puzzle = f"ranks: {ranks}\n{rules}hand Ann: {ann}\nhand Bob: {bob}\n"
                totals[ranks] += solve(options, puzzle)[0]

        for ranks in LONG:
            compare(totals[ranks], totals[SHORT], f"'{ranks}' {options}")


def try_full_ending(low, unheld, checksum):
    ranks = [str(rank) for rank in range(1, 17)]
    deal = (f"{GAMES[0]}hand Ann: {low} 10 11 11 12 12 12 13 14 14 14 14 15 15 15 15 16 16 16 16\n"
            f"hand Bob: {low} {low} 10 12 12 12 13 13 13 13 14 14 14 15 15 15 15 16 16 16\n")
    fewer = [rank for rank in ranks if rank not in unheld.split()]
    seconds, report = solve([], f"ranks: {' '.join(ranks)}\n{deal}")
    short_seconds, short_report = solve([], f"ranks: {' '.join(fewer)}\n{deal}")
    compare(seconds, short_seconds, f"a full ending with {unheld}")
    if report != short_report or zlib.crc32(report) != checksum:
        sys.exit(f"the report is wrong:\n{report.decode()}")


def main():
    # This deal takes an optimized build 0.05 s. A development build is fifty times slower.
    if solve([], FULL_DEAL.read_text())[0] > 1:
        reason = "it times an optimized build, so use --thorough"
        pathlib.Path(os.environ["SKIP_FILE"]).write_text(reason)
        return

    try_drawn_deals()
    try_full_ending(8, "1 2 3", 0x781e88d1)
    try_full_ending(1, "3 4 5 6 7 8 9", 0x9b8414f5)


main()
