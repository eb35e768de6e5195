#!/bin/sh
# Tests the output and exit codes of the built program, $PROGRAM. It runs in an empty folder.
set -eu

# Runs a command, saves what it prints in the files out and err, and checks its exit code.
expect_exit() {
  expected_code=$1
  shift
  code=0
  "$@" > out 2> err || code=$?
  if [ "$code" != "$expected_code" ]; then
    echo "$*: expected exit code $expected_code, but got $code: $(cat err)"
    exit 1
  fi
}

expect_text() {
  grep -qF -- "$2" "$1" || { echo "expected '$2' in $1, but got: $(cat "$1")"; exit 1; }
}

puzzles=$(dirname "$0")/../puzzles

expect_exit 0 "$PROGRAM" "$puzzles/patience.txt"
expect_text out 'single Q -> pass (necessary)'

expect_exit 0 "$PROGRAM" - 8 Q 2 < "$puzzles/patience.txt"
expect_text out 'Bob wins.'

# A whole deal. The limit is far above its usual time, and far below a search with no shortcuts.
expect_exit 0 timeout 50 "$PROGRAM" "$puzzles/full-deal.txt"
cat > expected <<'END'
Ann wins.

Winning plays:
  single 3
  single 4
  single 6
  single 9
  single Q
  single 2
  pair 3 3
  pair K K
  triple 3 3 3
  straight 6 7 8 9 10 J
  straight 6 7 8 9 10 J Q

END
head -n 15 out | diff expected -

# Every byte is the same on any number of cores. The sums are from the plain, one-core solver.
for cores in 1 2 4 7; do
  expect_exit 0 env STET_CORES=$cores timeout 50 "$PROGRAM" "$puzzles/full-deal.txt"
  cksum < out > sum
  expect_text sum '3653464713 596'
  expect_exit 0 env STET_CORES=$cores timeout 50 "$PROGRAM" --proof "$puzzles/full-deal.txt"
  cksum < out > sum
  expect_text sum '2686035399 7465471'
done

# The slowest of 1,500 deals of 12 cards a hand. Its first moves' lengths were checked against a
# search that tries every move.
for cores in 1 4; do
  expect_exit 0 env STET_CORES=$cores timeout 50 "$PROGRAM" --best "$puzzles/long-defense.txt"
  expect_text out 'Ann wins in 15.'
  cksum < out > sum
  expect_text sum '1344926310 1036'
done

# The fullest hands that fit in a word: seven cards of each of sixteen ranks.
ranks='a b c d e f g h i j k l m n o p'
hand="$ranks $ranks $ranks $ranks $ranks $ranks $ranks"
printf 'ranks: %s\nallow single: set 1\nhand Ann: %s\nhand Bob: %s\n' "$ranks" "$hand" "$hand" > in
expect_exit 0 timeout 50 "$PROGRAM" in
expect_text out 'Ann wins.'
expect_text out '(out)'

# Bob can't beat a card, so Ann takes a turn for each of hers.
printf 'ranks: %s\nallow single: set 1\nhand Ann: %s\nhand Bob: a\n' "$ranks" "$hand" > in
expect_exit 0 timeout 50 "$PROGRAM" --best in
expect_text out 'Ann wins in 112.'
expect_exit 0 timeout 50 "$PROGRAM" --best --proof in
expect_text out 'Ann wins in 112.'

# The same hand with runs, which has too many ways to be split for the search to try them all.
cat > in <<END
ranks: $ranks
allow single: set 1
allow pair: set 2
allow s: run 3+
allow t: run 2+ of 2
override bomb: set 4
hand Ann: $hand
hand Bob: a a b c d e e f k k l p
END
expect_exit 0 timeout 100 "$PROGRAM" in
cksum < out > sum
expect_text sum '3047505498 7275'

# team.tests limits the search for this deal's winner. Here the whole report has to arrive.
expect_exit 0 timeout 100 "$PROGRAM" "$puzzles/lopsided.txt"
expect_text out 'Bob wins.'

# An ending can be piped back in, and has the same solution.
expect_exit 0 "$PROGRAM" --best "$puzzles/patience.txt" 8 Q
mv out expected
"$PROGRAM" --ending "$puzzles/patience.txt" 8 Q | "$PROGRAM" --best - | diff expected -

# Nothing is solved, so the fullest hands with every kind of run are printed at once.
{
  echo "ranks: $ranks"
  echo 'allow sets: set 1+'
  for size in 1 2 3 4 5 6 7; do echo "allow run$size: run 2+ of $size"; done
  printf 'hand Ann: %s\nhand Bob: %s\n' "$hand" "$hand"
} > in
expect_exit 0 timeout 50 "$PROGRAM" --ending in "$ranks"
expect_text out "table: run1 $ranks"
mv out expected
"$PROGRAM" --ending expected | diff expected -

expect_exit 2 "$PROGRAM" missing
expect_text err 'no such file or folder'

expect_exit 0 "$PROGRAM" --help
expect_text out usage
