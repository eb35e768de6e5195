// Writes the whole strategy. Each position that the loser can face is numbered, and lists every
// move with its answer and the position that follows.
//
// Pages of positions go through four stages, which all run at once on different pages: the plain
// answers are filled in, the rest are searched for and all are numbered, the text is set, and it's
// written. The first and the third use any number of cores.
import parallel
import ./cards { Cards }
import ./chooser { Chooser }
import ./game { Move, MoveId, Position, move_id, pass }
import ./notation { move_text }
import ./numbering { Numbering, Spot }
import ./rules { Rules }
import ./sheet { Piece, Sheet }
import ./solver { Solver }
import ./strategy { Aim }

const pages_per_stage = 12

// `unknown` is for a line whose answer, or whose remark, takes a search.
type Remark = unknown | none_needed | necessary | out

// A move of the loser's, and what follows from it. The answer is the next spot's last move.
data Line { reply: MoveId, next: Spot, remark: Remark, number: Int = 0 }

type Page {
  first_number: Int = 0,
  spots: List<Spot> = [],
  line_ends: List<Size> = [],
  lines: List<Line> = [],
  sheet: Sheet = Sheet.new(),
}

// The loser is to move in `first`. If they could go out after all, no answer is found, and this
// panics.
pub fn write<E>(
  edit solver: Solver,
  first: Position,
  aim: Aim,
  winner: Str,
  loser: Str,
  spots_per_page: Size,
  add: fn([u8]) fails E,
) {
  chooser = copy solver.chooser
  wording = Wording.new(chooser.rules, winner, loser)
  var numbering = Numbering.new(), begun = 0
  _ = numbering.number_of(spot_of(first))
  var (drafted, settled, set, written) =
    (blank_pages(), blank_pages(), blank_pages(), blank_pages())
  loop {
    for edit page in drafted {
      page.first_number = begun + 1
      page.spots.clear()
      page.spots.extend(numbering.spots[begun..].first_items(spots_per_page))
      begun += page.spots.size
    }

    if is_blank(drafted) and is_blank(settled) and is_blank(set) and is_blank(written) { return }
    _ = parallel.both_complete(
      () => for page in written { add(page.sheet.bytes()) },
      () => parallel.both_complete(
        () => for edit page in settled { page.settle(edit solver, aim, edit numbering) },
        () => parallel.each_index(pages_per_stage, index => {
          drafted[index].draft(chooser, aim)
          set[index].set_text(wording)
        }),
      ),
    )

    (drafted, settled, set, written) = (written, drafted, settled, set)
  }
}

fn blank_pages() -> List<Page> { List.filled_by(pages_per_stage, _ => Page {}) }
fn is_blank(pages: [Page]) -> Bool { pages[0].spots.is_empty() }

inline fn spot_of(faced: Position) -> Spot {
  Spot { loser: faced.mover, winner: faced.waiter, last_move: move_id(faced.on_table) }
}

inline fn position_of(spot: Spot) -> Position {
  Position { mover: spot.loser, waiter: spot.winner, on_table: game.play_of(spot.last_move) }
}

simd fn Page.draft(edit self, chooser: Chooser, aim: Aim) {
  var lines = replace(edit @lines, []), line_ends = replace(edit @line_ends, [])
  var replies = List<Move>(), answers = List<Move>()
  lines.clear()
  line_ends.clear()
  for spot in @spots {
    faced = position_of(spot)
    chooser.catalog.list_moves(faced, edit replies)
    for reply in replies {
      replied = faced.after(chooser.rules, reply)
      chooser.catalog.list_moves(replied, edit answers)
      var next = spot, remark = Remark.unknown

      // A plain win may not be the quickest, unless there's no choice.
      if (aim is :plainest or answers.size == 1)
          and chooser.plain_win(replied, answers) is some(answer) {
        next = spot_of(replied.after(chooser.rules, answer))
        if answer is :play(_) or answers.size == 1 { remark = remark_on(next) }
      }

      lines.push(Line { reply: move_id(replied.on_table), next, remark })
    }

    line_ends.push(lines.size)
  }

  (@lines, @line_ends) = (lines, line_ends)
}

inline fn remark_on(next: Spot) -> Remark {
  if next.winner == 0 { :out } else { :none_needed }
}

fn Page.settle(edit self, edit solver: Solver, aim: Aim, edit numbering: Numbering) {
  var start = 0
  for index, spot in @spots {
    for edit line in @lines[start..@line_ends[index]] {
      if line.remark is :unknown { line.search(edit solver, aim, position_of(spot)) }
    }

    start = @line_ends[index]
  }

  for index in 0..@lines.size {
    if @lines.get(index + 12) is some(later) { numbering.prefetch(later.next) }
    edit line = @lines[index]
    if line.remark is not :out { line.number = numbering.number_of(line.next) }
  }
}

fn Line.search(edit self, edit solver: Solver, aim: Aim, faced: Position) {
  replied = faced.after(solver.rules, game.move_of(@reply))
  answer = strategy.choose(edit solver, replied, aim)
  @next = spot_of(replied.after(solver.rules, answer))
  is_necessary = strategy.is_necessary_pass(edit solver, replied, answer)
  @remark = if is_necessary { :necessary } else { remark_on(@next) }
}

// The ways in which a move is written.
data Spellings { reply: Piece, answer: Piece, out: Piece, task: Piece }

type Wording {
  moves: List<Spellings>,  // By MoveId.
  sets: List<Piece>,       // By rank, and then by the number of cards.
  loser: Piece,
  winner: Piece,
  loser_to: Piece,
  necessary: Piece = Piece.new("pass (necessary), see "),
  newline: Piece = Piece.new("\n"),
}

fn Wording.new(rules: Rules, winner: Str, loser: Str) -> Wording {
  moves = List.filled_by(1 + cards.max_ranks * rules.shapes.size, id => {
    text = match game.play_of(id) {
      none => "pass"
      some(play) if rules.fits(play) => move_text(rules, :play(play))
      some(_) => ""
    }

    Spellings {
      reply: Piece.new("  {text} -> "),
      answer: Piece.new("{text}, see "),
      out: Piece.new("{text} (out)\n"),
      task: Piece.new(if id == pass { "lead\n" } else { "beat {text}\n" }),
    }
  })

  var sets = List<Piece>()
  for name in rules.rank_names {
    for copies in 0..=cards.max_copies { sets.push(Piece.new(" {name}".repeat(copies))) }
  }

  Wording {
    moves,
    sets,
    loser: Piece.new(". {loser}:"),
    winner: Piece.new(" | {winner}:"),
    loser_to: Piece.new(" | {loser} to "),
  }
}

simd fn Page.set_text(edit self, wording: Wording) {
  var sheet = replace(edit @sheet, Sheet.new()), start = 0
  sheet.clear()
  for index, spot in @spots {
    sheet.add(wording.newline)
    sheet.add_number(@first_number + index)
    sheet.add(wording.loser)
    wording.add_hand(edit sheet, spot.loser)
    sheet.add(wording.winner)
    wording.add_hand(edit sheet, spot.winner)
    sheet.add(wording.loser_to)
    sheet.add(wording.moves[spot.last_move].task)
    for line in @lines[start..@line_ends[index]] { wording.add_line(edit sheet, line) }
    start = @line_ends[index]
  }

  @sheet = sheet
}

inline fn Wording.add_hand(self, edit sheet: Sheet, hand: Cards) {
  cards.each_rank(cards.ranks_with(hand, 1), rank => {
    sheet.add(@sets[(cards.max_copies + 1) * rank + cards.count(hand, rank)])
  })
}

inline fn Wording.add_line(self, edit sheet: Sheet, line: Line) {
  sheet.add(@moves[line.reply].reply)
  answer = @moves[line.next.last_move]
  if line.remark is :out { return sheet.add(answer.out) }
  sheet.add(if line.remark is :necessary { @necessary } else { answer.answer })
  sheet.add_number(line.number)
  sheet.add(@newline)
}
