#!/usr/bin/env python3
"""Replays what the built program, $PROGRAM, prints for --proof on deals of full size.

If every reply is answered with a legal move until the winner is out, it's a win, so this needs no
search. With --best, the longest line also has to have just the length that's announced. The rules
here are written from README.md, and share nothing with the program.
"""
import functools
import os
import pathlib
import random
import subprocess
import sys

PUZZLES = pathlib.Path(__file__).parent.parent / "puzzles"


def check(holds, what):
    if not holds:
        raise AssertionError(what)


def sizes(word, most):
    low, _, high = word.rstrip("+").partition("-")
    return range(int(low), (most if word.endswith("+") else int(high or low)) + 1)


class Game:
    """A hand is a count for each rank, and a play is known by its text."""

    def __init__(self, text):
        lines = [line.partition("#")[0].partition(":") for line in text.splitlines()]
        self.plays, self.hands = {}, {}
        for number, (head, _, body) in enumerate(lines):
            head, words = head.split(), body.split()
            if head == ["ranks"]:
                self.ranks = [word for word in words if word != "|"]
                self.stretches = [part.split() for part in body.split("|")]
            elif head[:1] == ["hand"]:
                self.hands[head[1]] = self.counts(words)
            elif head:
                for cards in self.combinations(words):
                    counts = self.counts(cards)
                    power = (number, len(cards)) if head[0] == "override" else (-1, 0)
                    self.plays[f"{head[1]} {self.spelled(counts)}"] = (
                        counts, (number, len(cards)), self.ranks.index(cards[0]), power)

    def combinations(self, words):
        if words[0] == "cards":
            return [words[1:]]
        if words[0] == "set":
            return [[rank] * size for size in sizes(words[1], 7) for rank in self.ranks]
        copies = int(words[3]) if len(words) > 2 else 1
        return [stretch[low:low + length] * copies for length in sizes(words[1], 16)
                for stretch in self.stretches for low in range(len(stretch) - length + 1)]

    def counts(self, cards):
        return tuple(cards.count(rank) for rank in self.ranks)

    def spelled(self, hand):
        return " ".join(rank for rank, count in zip(self.ranks, hand) for _ in range(count))

    def beats(self, play, last):
        (_, kind, rank, power), (_, last_kind, last_rank, last_power) = \
            self.plays[play], self.plays[last]
        return rank > last_rank if kind == last_kind else power > last_power

    @functools.cache
    def moves(self, hand, last):
        """Returns the hand that each legal move leaves. After a pass, the player has the lead."""
        if last != "pass":
            leads = self.moves(hand, "pass")
            return {"pass": hand} | {play: leads[play] for play in leads if self.beats(play, last)}
        return {play: tuple(held - used for held, used in zip(hand, counts))
                for play, (counts, *_) in self.plays.items() if all(map(int.__le__, counts, hand))}


def replay(puzzle, printed, has_length):
    game = Game(puzzle)
    verdict, *sections = printed.rstrip("\n").split("\n\n")
    winner = verdict.partition(" ")[0]
    [loser] = [player for player in game.hands if player != winner]
    promised, followers = {}, {}

    def follow_answer(text, losing, winning, last):
        text, _, number = text.partition(", see ")
        move, _, remark = text.partition(" (")
        moves = game.moves(winning, last)
        check(move in moves, f"{move} isn't legal after {last}")
        if not any(moves[move]):
            return check((remark, number) == ("out)", ""), f"{text} goes out")
        may_be_necessary = move == "pass" and len(moves) > 1
        check(remark == "" or (remark == "necessary)" and may_be_necessary), f"the remark in {text}")
        faced = (losing, moves[move], move)
        check(promised.setdefault(int(number), faced) == faced, f"{number} is two positions")
        return int(number)

    @functools.cache
    def most_turns(number):
        """Counts the winner's turns from a position, or from None if they're out."""
        return 0 if number is None else 1 + max(map(most_turns, followers[number]))

    start = (game.hands[loser], game.hands[winner], "pass")
    mover_wins = winner == next(iter(game.hands))
    if mover_wins:
        first = follow_answer(sections.pop(0).removeprefix("Start with "), *start)
    else:
        first, promised[1] = 1, start

    for number, section in enumerate(sections, 1):
        heading, *lines = section.split("\n")
        losing, winning, last = promised[number]
        task = "lead" if last == "pass" else f"beat {last}"
        hands = f"{loser}: {game.spelled(losing)} | {winner}: {game.spelled(winning)}"
        check(heading == f"{number}. {hands} | {loser} to {task}", f"the heading {heading}")
        replies = game.moves(losing, last)
        exchanges = [line.removeprefix("  ").split(" -> ") for line in lines]
        check(sorted(reply for reply, _ in exchanges) == sorted(replies), f"the replies in {number}")
        for reply, answer in exchanges:
            check(any(replies[reply]), f"{loser} goes out in {number}")
            follower = follow_answer(answer, replies[reply], winning, reply)
            followers.setdefault(number, []).append(follower)

    check(len(promised) == len(sections), "a position is never answered")
    length = f" in {mover_wins + most_turns(first)}" if has_length else ""
    check(verdict == f"{winner} wins{length}.", f"the first line, {verdict}")
    return len(sections)


def deal(seed, rules, copies, first, second):
    deck = Game(rules).ranks * copies
    random.Random(seed).shuffle(deck)
    ann, bob = " ".join(deck[:first]), " ".join(deck[first:first + second])
    return f"{rules}hand Ann: {ann}\nhand Bob: {bob}\n"


USUAL = """ranks: 3 4 5 6 7 8 9 10 J Q K A | 2
allow set: set 1-3
allow straight: run 3+
override stairs: run 3+ of 2
override bomb: set 4
"""

# This has more kinds of run than the search has slots, and named cards in the middle of its runs.
CROWDED = """ranks: a b c d e f g
override crown: cards d f f
allow set: set 1-5
allow straight: run 2+
allow stairs: run 2+ of 2
allow plane: run 2+ of 3
override bomb: set 6+
"""


def main():
    puzzles = [(PUZZLES / "full-deal.txt").read_text()]
    puzzles += [deal(seed, USUAL, 4, 14, 14) for seed in range(4)]
    puzzles += [deal(seed, CROWDED, 7, 20, 20) for seed in range(3)]
    puzzles += [deal(seed, CROWDED, 7, 32, 6) for seed in range(2)]
    puzzles += [deal(seed, CROWDED, 7, 6, 32) for seed in range(2, 4)]
    runs = [(puzzle, []) for puzzle in puzzles]
    runs += [(deal(seed, rules, 4, 12, 12), ["--best"])
             for rules in (USUAL, CROWDED) for seed in range(4)]
    for puzzle, options in runs:
        solved = subprocess.run([os.environ["PROGRAM"], *options, "--proof", "-"], input=puzzle,
                                text=True, stdout=subprocess.PIPE, check=True, timeout=100)
        try:
            print(replay(puzzle, solved.stdout, "--best" in options), "positions", flush=True)
        except (AssertionError, KeyError, ValueError) as error:
            sys.exit(f"the proof is wrong ({error!r}), for:\n{puzzle}")


main()
