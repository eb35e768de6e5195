import ./puzzle

// Returns the ranks that are left of a puzzle with these ranks, single cards and these other lines.
fn ranks_left(ranks: Str, lines: Str) -> Text {
  read = puzzle.parse("ranks: {ranks}\nallow single: set 1\n{lines}")
  Ranking.new(read.rules, read.start).text(read.rules)
}

test "only the ranks in a hand or on the table are left" {
  expect ranks_left("3 4 5 6 7 8", "hand Ann: 7 4 4\nhand Bob: 4") == "4 7"
  expect ranks_left("3 4 5 6 7 8", "hand Ann: 7\nhand Bob: 4\ntable: 5") == "4 5 7"
  expect ranks_left("3 4 5", "hand Ann: 4\nhand Bob: 4") == "4"
}

test "one break is kept between two ranks, and none at either end" {
  expect ranks_left("| 3 | 4 | | 5 | 6 7 | 8 9 | 10 |", "hand Ann: 4 6\nhand Bob: 7 9")
    == "4 | 6 7 | 9"
}

test "a gap becomes a break if closing it would give either hand a run" {
  hands = each("hand Ann: 3 4 6\nhand Bob: 9", "hand Ann: 9\nhand Bob: 3 4 6")
  keyword = each("allow", "override")
  expect ranks_left("3 4 5 6 7 8 9", "{keyword} straight: run 3+\n{hands}") == "3 4 | 6 9"
}

test "a gap is closed unless a hand would get a run that the rules have" {
  for (lines, expected) in [
    ("allow s: run 4+\nhand Ann: 3 4 6\nhand Bob: 9", "3 4 6 9"),
    ("allow s: run 3+\nhand Ann: 3 4\nhand Bob: 6 9", "3 4 6 9"),
    ("allow s: run 3+\nhand Ann: 3 4 9\nhand Bob: 9\ntable: 6", "3 4 6 9"),
    ("allow s: run 2 of 2\nhand Ann: 3 3 5 7 7 9 9\nhand Bob: 9", "3 5 7 | 9"),
    ("allow s: run 3\nhand Ann: 3 4 5 7\nhand Bob: 9", "3 4 5 | 7 9"),
    ("allow s: run 3\nhand Ann: 3 5 6 7\nhand Bob: 9", "3 | 5 6 7 9"),
  ] {
    expect ranks_left("3 4 5 6 7 8 9", lines) == expected
  }
}

test "one break is enough for a run that would cross several gaps" {
  expect ranks_left("3 4 5 6 7 8 9", "allow s: run 4\nhand Ann: 3 5 7 9\nhand Bob: 3")
    == "3 5 7 | 9"
}
