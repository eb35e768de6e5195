#!/usr/bin/env python3
"""Checks that the built program, $PROGRAM, is about as quick wherever a deal lies in the 16 ranks.

Each drawn deal is solved with just its own ranks, and then with the rest of the 16 below, among or
above them. It compares the processor's time on one core, which other work barely changes, and adds
up many deals, since one alone can be lucky in the order of its moves.
"""
import collections
import os
import random
import subprocess
import sys

SETS = "allow single: set 1\nallow pair: set 2\nallow triple: set 3\n"
GAMES = [
    SETS + "allow straight: run 2+\nallow stairs: run 2+ of 2\nallow plane: run 2+ of 3\n",
    SETS + "allow straight: run 3+\noverride stairs: run 3+ of 2\noverride bomb: set 4\n",
    SETS + "allow straight: run 3+\nallow stairs: run 2+ of 2\noverride crown: cards f g\n",
]

UNHELD = "r s t u v w x y z"
SHORT = "a | b c d e f g"
LONG = [f"{UNHELD} {SHORT}", f"a {UNHELD} b c d e f g", f"r s a t u v b c d e f g w x y z",
        f"{SHORT} {UNHELD}"]
MOST_TIMES_SLOWER = 3


def seconds(options, puzzle):
    before = os.times().children_user
    subprocess.run([os.environ["PROGRAM"], *options, "-"], input=puzzle, text=True, check=True,
                   stdout=subprocess.DEVNULL, env={**os.environ, "STET_CORES": "1"}, timeout=100)
    return os.times().children_user - before


def main():
    rng = random.Random(1)
    for options, size in [([], 16), (["--best"], 13)]:
        totals = collections.Counter()
        for rules in GAMES * 6:
            ann, bob = (" ".join(rng.sample(list("abcdefg") * 4, size)) for _ in range(2))
            for ranks in [SHORT] + LONG:
                puzzle = f"ranks: {ranks}\n{rules}hand Ann: {ann}\nhand Bob: {bob}\n"
                totals[ranks] += seconds(options, puzzle)

        for ranks in LONG:
            times = f"{totals[ranks]:.2f} s against {totals[SHORT]:.2f} s, for '{ranks}' {options}"
            print(times, flush=True)
            if totals[ranks] > MOST_TIMES_SLOWER * totals[SHORT]:
                sys.exit(f"unheld ranks slow the deals down: {times}")


main()
