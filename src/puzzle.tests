import random
import ./model

const every_part = """
  # A comment.
  ranks: 3 4 5 6 | 2 | joker
  table: 3 4 5  # So is this.
  allow single: set 1
  allow straight: run 3-4
  allow stairs: run 2 of 2
  override bomb: set 6+
  override rocket: cards joker 2

  hand Ann: 6 3 3 joker
  hand Bob: 2
  """

type Reading = accepted(Puzzle) | refused(Text)

fn reading(text: Str) -> Reading {
  puzzle = parse(text) catch e { return :refused(e.message) }
  :accepted(puzzle)
}

test "every part of the format is read" {
  puzzle = parse(every_part)
  expect puzzle.players == ["Ann", "Bob"]
  expect puzzle.rules.rank_names == ["3", "4", "5", "6", "2", "joker"]
  expect puzzle.rules.joins == 0x888
  expect puzzle.rules.shapes == [
    Shape.new("single", :run(1, 1), 0),
    Shape.new("straight", :run(1, 3), 0),
    Shape.new("straight", :run(1, 4), 0),
    Shape.new("stairs", :run(2, 2), 0),
    Shape.new("bomb", :run(6, 1), 5),
    Shape.new("bomb", :run(7, 1), 6),
    Shape.new("rocket", :named(0x11, 4), 7),
  ]
  on_table = rules.Play { shape: 1, rank: 0 }
  expect puzzle.start == Position { mover: 0x101002, waiter: 0x010000, on_table }
}

test "a file from Windows is read" {
  expect parse("\u{feff}" + every_part.replace("\n", "\r\n")).start == parse(every_part).start
}

// Puts a # at each place of each line, with some text after it.
test "a comment takes whole words, and a # in a word is refused" (seed: u64) {
  var rng = random.new(seed), added = "#"
  for _ in 0..rng.below(4) { added.add(["#", " ", "\t", "3", ":", "é"][rng.below(6)]) }
  space = [" ", "\t", "  ", "\u{c}"][rng.below(4)]
  lines = every_part.lines().map(line => line.cut('#').0.replace(" ", space))
  for index, line in lines {
    for place in 0..=line.size {
      (before, after) = (line[..place], "{added}{line[place..]}")
      var marked = copy lines, cut_short = copy lines
      (marked[index], cut_short[index]) = ("{before}{after}", before)
      if before == before.trim_end() and before.words().list().last() is some(start) {
        word = "{start}{after.words().list()[0]}"
        expect reading(marked.join("\n")) is :refused(message)
          and message.starts_with("line {index + 1}: '{word}' has a # in it")
      } else {
        expect reading(marked.join("\n")) == reading(cut_short.join("\n"))
      }
    }
  }
}

test "a comment may be indented with any kind of blank" {
  expect parse("\u{a0}\u{3000}# a#b\n{every_part}") == parse(every_part)
}

test "a mistake in a line is reported with its number" {
  for (line, message) in [
    ("hand Ann 3", "expected a colon"),
    ("deal: 3", "expected 'allow NAME:', 'override NAME:', 'hand NAME:' or 'table:'"),
    ("ranks: 3", "the ranks are given twice"),
    ("table: 3", "the table is given twice"),
    ("hand Cy: 3", "more than two hands"),
    ("allow single: set 2", "'single' already means something"),
    ("allow joker: set 2", "'joker' already means something"),
    ("allow pass: set 2", "'pass' already means something"),
    ("allow long: run 4+", "long overlaps straight"),
    ("allow x: set 8", "expected a number from 1 to 7, but found '8'"),
    ("allow x: run 1+", "expected a number from 2 to 16, but found '1'"),
    ("allow x: run 6-5", "expected a number from 6 to 16, but found '5'"),
    ("allow x: run 2 of 0", "expected a number from 1 to 7, but found '0'"),
    ("allow x: cards", "expected some cards"),
    ("allow x: flush", "expected 'set N', 'run N', 'run N of N' or 'cards ...'"),
  ] {
    expect reading("{every_part}\n{line}") == :refused("line 12: {message}")
  }
}

test "bad ranks, hands and tables are refused" {
  expect reading("hand Ann: 3") == :refused("line 1: expected 'ranks:' first")
  expect reading("ranks: |") == :refused("line 1: expected some ranks")
  expect reading("ranks: 3 4 3") == :refused("line 1: '3' already means something")
  expect reading("ranks: a b c d e f g h i j k l m n o p q")
    == :refused("line 1: more than 16 ranks")
  expect reading("") == :refused("a puzzle needs two hands")
  expect reading(every_part.replace("Bob: 2", "Bob:")) == :refused("line 11: expected some cards")
  expect reading(every_part.replace("Bob", "Ann")) == :refused("line 11: Ann already has a hand")
  expect reading(every_part.replace("table: 3 4 5", "table: 5 6 2"))
    == :refused("line 3: '5 6 2' isn't an allowed combination")
  expect reading(every_part.replace("set 1", "set 2"))
    == :refused("the rules must allow single cards, as in 'allow single: set 1'")
}

test "a damaged puzzle is read or refused, and never panics" (place: u16, new_byte: u8?) {
  var input = copy every_part.bytes
  index = Int(place) % input.size
  if new_byte is some(byte) { input[index] = byte } else { input.truncate(index) }
  _ = reading(input.utf8_lossy())
}

test "a drawn puzzle is read as it was written" (seed: u64) {
  var rng = random.new(seed)
  invented = model.invent(edit rng)
  start = invented.deal(edit rng, 20)
  puzzle = invented.puzzle(start)
  expect puzzle.start == start.position() and puzzle.rules.shapes.size == invented.kinds.size
  plays = invented.all_plays()
  for _ in 0..200 {
    (laid, last) = (plays[rng.below(plays.size)], plays[rng.below(plays.size)])
    beating = puzzle.rules.beating_ranks(laid.kind, last.play())
    expect cards.has(beating, laid.ranks[0]) == invented.beats(laid, last)
    expect puzzle.rules.cards_of(laid.play()) == model.packed(laid.ranks)
  }
}
