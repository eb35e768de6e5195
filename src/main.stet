// empty-hand [--best] [--proof] PUZZLE [MOVE...]
// empty-hand --ending PUZZLE [MOVE...]
//
// Solves an open-hand ending of a climbing card game, and prints how it's won. With --ending, it
// prints the ending itself.
import cli
import cores
import io
import system
import ./ending
import ./notation { Mistake }
import ./puzzle
import ./report { Report }
import ./strategy { Aim }
import ./team { Setup }

// Solves an open-hand ending of a climbing card game.
data Options {
  file: cli.FileOrDash,  // the rules and the two hands, or - for standard input
  moves: List<Text>,     // moves to make before solving, such as "9 9" or pass
  best: Bool,            // print the quickest win against the longest defense
  proof: Bool,           // print the answer to every reply, all the way to the end
  ending: Bool,          // don't solve, but print the position that the moves leave, as a puzzle
} where not (ending and (best or proof)), "--ending can't be given with --best or --proof"

Options is cli.Cli { file as "PUZZLE", moves as "MOVE" }

fn read_puzzle(options: Options) -> puzzle.Puzzle {
  input = io.reader_or_stdin(options.file.path()).read_all() catch e {
    fail Mistake { message: "{e}" }
  }

  var given = puzzle.parse(input.utf8() else fail Mistake { message: "the puzzle isn't UTF-8" })
  for index, move in options.moves {
    given.make_move(move) catch e { fail Mistake { message: "move {index + 1}: {e.message}" } }
  }

  given
}

fn print_solution(given: puzzle.Puzzle, options: Options) {
  var solution = Report.new(given, Setup { searches: cores.count() })
  aim: Aim = if options.best { :quickest } else { :plainest }
  if options.proof {
    solution.write_proof(aim, bytes => print_now(bytes))
  } else {
    print_now(solution.summary(aim))
  }
}

fn print_now(bytes: [u8]) { io.with_stdout(add => add(bytes)) }

fn answer(options: Options) {
  given = read_puzzle(options)
  if options.ending { print_now(ending.text(given)) } else { print_solution(given, options) }
}

fn main() -> u8 {
  options = cli.read<Options>("empty-hand") catch e { return cli.report(e) }
  answer(options) catch e {
    return match e {
      Mistake(mistake) => io.report(2, "empty-hand: {system.unquoted_line(mistake.message)}")
      io.Error(reason) => io.report(101, "empty-hand: the output is incomplete: {reason}")
    }
  }

  0
}
