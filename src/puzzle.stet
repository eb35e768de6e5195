// Reads a puzzle: the rules of a game, two hands, and perhaps a play to beat. README.md has the
// format.
import ./cards { Cards }
import ./game { Move, Position }
import ./notation { Mistake }
import ./rules { Form, Play, Rules, Shape }

// The first of the players is the one to move.
pub data Puzzle { rules: Rules, definitions: List<Definition>, players: [Text; 2], start: Position }

// An `allow` or `override` line, in the puzzle's own words.
pub data Definition { name: Text, overrides: Bool, words: List<Text> }

type Hand { player: Text, held: Cards }
  claim cards.is_packed(@held)

// The play on the table is read last, since its combination may be defined below it.
type TableLine { number: Int, text: Text }

type Draft {
  rules: Rules,
  definitions: List<Definition> = [],
  hands: List<Hand> = [],
  table_line: TableLine? = none,
}
  claim has_rising_tiers(@rules.shapes)

// A shape that overrides is in a tier above all that came before it.
spec fn has_rising_tiers(shapes: [Shape]) -> Bool {
  every index, shape in shapes { shape.tier == 0 or shape.tier == index + 1 }
}

// Says whether the earlier shapes are untouched, and any new ones override or don't as they should.
spec fn only_adds(earlier: [Shape], shapes: [Shape], overrides: Bool) -> Bool {
  earlier.size <= shapes.size
    and (every index in 0..earlier.size { shapes[index] == earlier[index] })
    and (every index in earlier.size..shapes.size { (shapes[index].tier > 0) == overrides })
}

pub fn parse(text: Str) -> Puzzle {
  claim if succeeds { result.rules.could_lie(result.start.on_table) }
  claim if succeeds {
    cards.is_packed(result.start.mover) and cards.is_packed(result.start.waiter)
  }

  // An override beats any play of an ordinary shape, or of one that was read before it. No other
  // play beats one of another shape.
  claim if succeeds {
    every own in 0..result.rules.shapes.size {
      every last: Play {
        if last.shape < result.rules.shapes.size and last.shape != own {
          every rank in 0..16 {
            result.rules.beats(own, rank, last)
              == (result.rules.shapes[own].tier > 0
                and (result.rules.shapes[last.shape].tier == 0 or last.shape < own))
          }
        }
      }
    }
  }

  var draft = Draft { rules: Rules { rank_names: [], joins: 0, shapes: [] } }
  for index, line in text.trim_prefix("\u{feff}").lines() {
    content = without_comment(line) catch e { fail on_line(index + 1, e) }
    if content.is_blank() { continue }
    draft.add_line(index + 1, content) catch e { fail on_line(index + 1, e) }
  }

  [first, second] = draft.hands else fail Mistake { message: "a puzzle needs two hands" }
  if not draft.rules.shapes.any(shape => shape.form == :run(1, 1) and shape.tier == 0) {
    fail Mistake { message: "the rules must allow single cards, as in 'allow single: set 1'" }
  }

  var start = Position { mover: first.held, waiter: second.held }
  if draft.table_line is some(line) {
    start.on_table = notation.read_play(draft.rules, line.text.words().list()) catch e {
      fail on_line(line.number, e)
    }
  }

  Puzzle {
    rules: draft.rules,
    definitions: draft.definitions,
    players: [first.player, second.player],
    start,
  }
}

// A # starts a comment at the start of a line or after white space. In a word, it's a mistake.
fn without_comment(line: Str) -> Str {
  // A line is only cut at a #, and never inside a word.
  claim if succeeds and result != line {
    line.starts_with(result)
      and line[result.size] == '#'
      and (result.is_blank() or line[result.size - 1].is_space())
  }

  (content, some(_)) = line.cut('#') else return line
  if content.is_blank() or content[content.size - 1].is_space() { return content }
  word = line.words().first_where(word => word.has('#')) else panic("the # isn't in a word")
  fail Mistake { message: "'{word}' has a # in it, but a comment needs a space before its #" }
}

// Moves the start of the puzzle on by one turn.
pub fn Puzzle.make_move(edit self, text: Str) {
  claim if fails { identical(self, old self) }

  // A move is made only if it's legal, and the other player is then to move.
  claim if succeeds {
    notation.read_move(old @rules, text) returns move
      and not (old @start).is_over()
      and (old @start).allows(old @rules, move)
      and @start == (old @start).after(old @rules, move)
      and @players[0] == old @players[1]
      and @players[1] == old @players[0]
  }

  // A legal move that can be read is never refused.
  claim if notation.read_move(old @rules, text) returns move
      and not (old @start).is_over()
      and (old @start).allows(old @rules, move) {
    succeeds
  }

  move = notation.read_move(@rules, text)
  [mover, waiter] = copy @players
  if @start.is_over() { fail Mistake { message: "{waiter} has already won" } }
  if not @start.moves(@rules).has(move) {
    fail Mistake { message: "{mover} {why_illegal(@rules, @start, move)}" }
  }

  @start = @start.after(@rules, move)
  @players = [waiter, mover]
}

fn why_illegal(rules: Rules, position: Position, move: Move) -> Text {
  :play(play) = move else return "has the lead, and can't pass"
  if not cards.holds(position.mover, rules.cards_of(play)) { return "doesn't hold those cards" }
  last = position.on_table else panic("the leader may make any play")
  "has to beat {notation.move_text(rules, :play(last))}, or pass"
}

fn on_line(number: Int, mistake: Mistake) -> Mistake {
  Mistake { message: "line {number}: {mistake.message}" }
}

fn Draft.add_line(edit self, number: Int, line: Str) {
  // Shapes are kept in the order of their lines, and only an override line gives them a tier.
  claim only_adds(
    old @rules.shapes,
    @rules.shapes,
    line.cut(':').0.word_list().first() == "override",
  )

  (head, some(body)) = line.cut(':') else fail Mistake { message: "expected a colon" }
  words = body.words().list()
  match head.words().list() {
    ["ranks"] => @set_ranks(words)
    _ if @rules.rank_names.is_empty() => fail Mistake { message: "expected 'ranks:' first" }
    ["allow", name] => @add_combination(name, words, overrides: false)
    ["override", name] => @add_combination(name, words, overrides: true)
    ["hand", player] => @add_hand(player, words)
    ["table"] => {
      if @table_line is not none { fail Mistake { message: "the table is given twice" } }
      @table_line = TableLine { number, text: body }
    }
    else => {
      fail Mistake { message: "expected 'allow NAME:', 'override NAME:', 'hand NAME:' or 'table:'" }
    }
  }
}

fn Draft.set_ranks(edit self, words: [Str]) {
  if not @rules.rank_names.is_empty() { fail Mistake { message: "the ranks are given twice" } }
  var follows_rank = false
  for word in words {
    if word != "|" {
      rank = @rules.rank_names.size
      if rank == cards.max_ranks {
        fail Mistake { message: "more than {cards.max_ranks} ranks" }
      }

      @check_unused(word)
      @rules.rank_names.push(word)
      if follows_rank { @rules.joins |= cards.one_rank(rank - 1) }
    }

    follows_rank = word != "|"
  }

  if @rules.rank_names.is_empty() { fail Mistake { message: "expected some ranks" } }
}

// A move is written with these words, so each of them can only mean one thing.
fn Draft.check_unused(self, word: Str) {
  if word == "pass" or @rules.has_name(word) or @rules.rank_names.any(name => name == word) {
    fail Mistake { message: "'{word}' already means something" }
  }
}

fn Draft.add_hand(edit self, player: Str, words: [Str]) {
  if @hands.size == 2 { fail Mistake { message: "more than two hands" } }
  if @hands.any(hand => hand.player == player) {
    fail Mistake { message: "{player} already has a hand" }
  }

  @hands.push(Hand { player, held: notation.read_cards(@rules, words) })
}

fn Draft.add_combination(edit self, name: Str, words: [Str], overrides: Bool) {
  claim only_adds(old @rules.shapes, @rules.shapes, overrides)

  // A line's sizes go from the smallest up, so an override beats its own smaller sizes.
  claim if succeeds { @rules.shapes.size > old @rules.shapes.size }
  claim every index in old @rules.shapes.size + 1..@rules.shapes.size {
    is_next_size(@rules.shapes[index - 1].form, @rules.shapes[index].form)
  }

  @check_unused(name)
  spec first = @rules.shapes.size
  forms = read_forms(@rules, words)
  for at, form in forms {
    invariant @rules.shapes.size == first + at
    invariant every index in first..first + at { @rules.shapes[index].form == forms[index - first] }

    same = @rules.shapes.first_where(shape => shape.form == form and (shape.tier > 0) == overrides)
    if same is some(earlier) { fail Mistake { message: "{name} overlaps {earlier.name}" } }

    @rules.shapes.push(Shape.new(name, form, if overrides { @rules.shapes.size + 1 } else { 0 }))
  }

  @definitions.push(Definition { name, overrides, words: words.map(word => "{word}") })
}

spec fn is_next_size(smaller: Form, larger: Form) -> Bool {
  smaller is :run(copies, length)
    and larger is :run(more_copies, more_length)
    and more_copies >= copies
    and more_length >= length
    and more_copies + more_length == copies + length + 1
}

// Returns each size of a combination, from the smallest up.
fn read_forms(rules: Rules, words: [Str]) -> List<Form> {
  claim if succeeds {
    result.size > 0
      and every index in 1..result.size { is_next_size(result[index - 1], result[index]) }
  }

  match words {
    ["set", sizes] => read_sizes(sizes, 1, cards.max_copies).map(copies => Form.run(copies, 1))
    ["run", lengths] => runs(lengths, 1)
    ["run", lengths, "of", size] => runs(lengths, read_number(size, 1, cards.max_copies))
    ["cards", ..] => {
      named = notation.read_cards(rules, words[1..])
      lowest = cards.lowest(named)
      [:named(named >> (4 * lowest), lowest)]
    }
    else => fail Mistake { message: "expected 'set N', 'run N', 'run N of N' or 'cards ...'" }
  }
}

fn runs(lengths: Str, copies: Int) -> List<Form> {
  read_sizes(lengths, 2, cards.max_ranks).map(length => Form.run(copies, length))
}

// Reads "3", "3-5" or "3+".
fn read_sizes(word: Str, least: Int, most: Int) -> List<Int> {
  claim if succeeds {
    result.size > 0 and every index, size in result { size == result[0] + index }
  }

  var low = least, high = most
  if word.strip_suffix("+") is some(start) {
    low = read_number(start, least, most)
  } else {
    (start, end) = word.cut('-')
    low = read_number(start, least, most)
    high = read_number(end else start, low, most)
  }

  List.filled_by(high - low + 1, i => low + i)
}

fn read_number(word: Str, least: Int, most: Int) -> Int {
  if word.parse_digits(10) is some(number) and least <= number <= most { return Int(number) }
  fail Mistake { message: "expected a number from {least} to {most}, but found '{word}'" }
}
