// These tests run the real main on a simulated machine.
import server/scenarios { CommandResult, run_command, start_command }

const house_rules = """
  ranks: 3 4 5 6 7 8 9 10 J Q K A | 2
  allow single: set 1
  allow pair: set 2
  allow straight: run 3+
  override bomb: set 4

  """

const sets_rules = """
  ranks: 3 4 5 6 7 8 9 10 J Q K A 2
  allow single: set 1
  allow pair: set 2
  allow triple: set 3

  """

const joker_rules = """
  ranks: 3 4 5 6 7 8 9 10 J Q K A | 2 | joker Joker
  allow single: set 1
  allow pair: set 2
  allow straight: run 5+
  override bomb: set 4
  override rocket: cards joker Joker

  """

const patience = "{house_rules}hand Ann: 4 5 6 8 9 9 9 2\nhand Bob: 5 8 9 10 Q A"

// Runs a test's commands on a machine whose file "in" has this puzzle.
fn with_puzzle(text: Str, scene: fn()) {
  scenarios.run(main, autostart: false, files: [("in", "{text}")], scene)
}

// Runs one command on a machine that has no files, with the puzzle on standard input.
fn run_piped(command: Str, input: Str) -> CommandResult {
  var ended = CommandResult {}
  scenarios.run(main, autostart: false, () => { ended = run_command(command, input: input) })
  ended
}

test "it prints the winning plays, an answer to each reply, and a line" with scenarios {
  stdout = """
    Ann wins.

    Winning plays:
      single 8

    Answers to Bob, after single 8:
      single 9 -> single 2
      single 10 -> single 2
      single Q -> pass (necessary)
      single A -> pass (necessary)
      pass -> single 9

    One way to the end:
      Ann: single 8
      Bob: single Q
      Ann: pass (necessary)
      Bob: straight 8 9 10
      Ann: pass
      Bob: single 5
      Ann: single 2
      Bob: pass
      Ann: pair 9 9
      Bob: pass
      Ann: straight 4 5 6
      Bob: pass
      Ann: single 9 (out)

    """
  with_puzzle(patience, () => { expect run_command("in") == CommandResult { stdout } })
}

test "if the first player loses, each of their plays is answered" with scenarios {
  stdout = """
    Bob wins.

    Answers to Ann:
      single 3 -> single K (out)
      single 5 -> single K (out)

    One way to the end:
      Ann: single 3
      Bob: single K (out)

    """
  expect run_piped("-", "{house_rules}hand Ann: 3 5\nhand Bob: K") == CommandResult { stdout }
}

test "a win in one play needs no answers" with scenarios {
  with_puzzle("{house_rules}hand Ann: A A\nhand Bob: K", () => {
    expect run_command("in")
      == CommandResult { stdout: "Ann wins.\n\nWinning plays:\n  single A\n  pair A A (out)\n" }
  })
}

test "a pass is only called necessary if there's a play and it loses" with scenarios {
  (deal, winning) = each(
    ("table: Q\nhand Ann: 4 5 6 9 9 9 2\nhand Bob: 5 8 9 10 A", "  pass (necessary)\n"),
    ("table: 2\nhand Ann: A\nhand Bob: 3 4", "  pass\n"),
    ("table: K\nhand Ann: A\nhand Bob: 3 4", "  single A (out)\n  pass\n"),
  )
  with_puzzle("{house_rules}{deal}", () => {
    expect "{run_command("in").stdout}\n".starts_with("Ann wins.\n\nWinning plays:\n{winning}\n")
  })
}

// Ann's pairs can't be beaten, but if she lets Bob shed his pair, he goes out on her low singles.
test "four high pairs don't make a losing lead win" with scenarios {
  input = """
    ranks: 3 4 5 6 7 8 9 10 J Q K A 2
    allow single: set 1
    allow pair: set 2
    hand Ann: 3 5 5 7 8 8 Q Q K K A A
    hand Bob: 7 7 7 A
    """
  expect not run_piped("-", input).stdout.contains("\n  pair 5 5\n")
  expect run_piped("- '5 5'", input).stdout.starts_with("Bob wins.\n")
  expect run_piped("--proof - '5 5'", input).stdout.starts_with("Bob wins.\n")
}

test "a larger bomb beats a smaller one, and a later override beats both" with scenarios {
  given = """
    ranks: 3 4 5 6 7 | joker Joker
    allow single: set 1
    allow pair: set 2
    override bomb: set 3-4
    override rocket: cards joker Joker
    hand Ann: 3 3 3 3 4 6 6 6
    hand Bob: 5 joker Joker
    table: bomb 7 7 7
    """
  stdout = """
    Bob wins.

    Answers to Ann:
      bomb 3 3 3 3 -> rocket joker Joker
      pass -> single 5

    One way to the end:
      Ann: bomb 3 3 3 3
      Bob: rocket joker Joker
      Ann: pass
      Bob: single 5 (out)

    """
  with_puzzle(given, () => { expect run_command("in") == CommandResult { stdout } })
}

test "a puzzle from Windows is solved, and a name needn't be ASCII" with scenarios {
  input = """
    # Saved on Windows
    ranks: 3 4 5 6 7
    allow single: set 1
    allow stairs: run 2 of 2
    hand Zoë: 3 3 4 4 5
    hand Bob: 6 7

    """
  stdout = """
    Zoë wins.

    Winning plays:
      stairs 3 3 4 4

    Answers to Bob, after stairs 3 3 4 4:
      pass -> single 5 (out)

    One way to the end:
      Zoë: stairs 3 3 4 4
      Bob: pass
      Zoë: single 5 (out)

    """
  expect run_piped("-", "\u{feff}" + input.replace("\n", "\r\n")) == CommandResult { stdout }
}

test "three cards beat 56 at once" with scenarios {
  many = "a a a a a a a b b b b b b b c c c c d d d d d d e e e e "
    + "e e f f f f f g g g g g g g h h h h h h i i i i i j j j"
  input = """
    ranks: a | b c d e f g h i j
    override n0: cards e
    allow s3: set 3
    allow r1: run 3+ of 1
    allow r3: run 4+ of 3
    allow n1: cards i
    allow single: set 1
    allow s5: set 5
    allow s2: set 2
    allow s4: set 4
    hand Ann: c e g
    hand Bob: {many}
    """
  stdout = """
    Ann wins.

    Winning plays:
      single c
      single g

    Answers to Bob, after single c:
      n0 e -> pass
      single d -> single g
      single e -> single g
      single f -> single g
      single g -> n0 e
      single h -> n0 e
      single i -> n0 e
      single j -> n0 e
      pass -> single g

    One way to the end:
      Ann: single c
      Bob: single d
      Ann: single g
      Bob: single h
      Ann: n0 e (out)

    """
  expect run_piped("-", input) == CommandResult { stdout }
}

test "45 cards beat four at once" with scenarios {
  many =
    "a a b b c c c c d d d d e e f g g g h h h i " + "i i i i i i j j j j k k k k l l l l m m m m m"
  input = """
    ranks: a b c d e f g h i j k l m
    allow r1: run 2-3 of 1
    override n0: cards h
    allow r3: run 3+ of 3
    allow r2: run 2 of 2
    allow single: set 1
    allow s3: set 3
    allow s5: set 5
    hand Ann: g g h j
    hand Bob: {many}
    """
  stdout = """
    Bob wins.

    Answers to Ann:
      r1 g h -> r1 h i
      n0 h -> pass
      single g -> single j
      single h -> single i
      single j -> single k

    One way to the end:
      Ann: r1 g h
      Bob: r1 h i
      Ann: pass
      Bob: r1 c d e
      Ann: pass
      Bob: r1 a b
      Ann: pass
      Bob: r1 a b
      Ann: pass
      Bob: r1 c d
      Ann: pass
      Bob: r1 c d
      Ann: pass
      Bob: r1 c d
      Ann: pass
      Bob: r1 e f
      Ann: pass
      Bob: r1 g h
      Ann: pass
      Bob: r1 g h
      Ann: pass
      Bob: r1 i j
      Ann: pass
      Bob: r1 i j
      Ann: pass
      Bob: r1 i j
      Ann: pass
      Bob: r1 i j
      Ann: pass
      Bob: r1 k l
      Ann: pass
      Bob: r1 k l
      Ann: pass
      Bob: r1 k l
      Ann: pass
      Bob: r1 k l
      Ann: pass
      Bob: single g
      Ann: single j
      Bob: single m
      Ann: pass
      Bob: single i
      Ann: pass
      Bob: single i
      Ann: pass
      Bob: single m
      Ann: pass
      Bob: s3 m m m (out)

    """
  expect run_piped("-", input) == CommandResult { stdout }
}

test "--proof prints every position that the loser can face" with scenarios {
  stdout = """
    Ann wins.

    Start with single 3, see 1

    1. Bob: 4 5 | Ann: A | Bob to beat single 3
      single 4 -> single A (out)
      single 5 -> single A (out)
      pass -> single A (out)

    """
  with_puzzle("{house_rules}hand Ann: 3 A\nhand Bob: 4 5", () => {
    expect run_command("--proof in") == CommandResult { stdout }
  })
}

test "--proof can start against a play on the table" with scenarios {
  stdout = """
    Ann wins.

    Start with single 2, see 1

    1. Bob: 4 5 K | Ann: 3 8 8 | Bob to beat single 2
      pass -> single 8, see 2

    2. Bob: 4 5 K | Ann: 3 8 | Bob to beat single 8
      single K -> pass, see 3
      pass -> single 3, see 4

    3. Bob: 4 5 | Ann: 3 8 | Bob to lead
      single 4 -> single 8, see 5
      single 5 -> single 8, see 6

    4. Bob: 4 5 K | Ann: 8 | Bob to beat single 3
      single 4 -> single 8 (out)
      single 5 -> single 8 (out)
      single K -> pass, see 7
      pass -> single 8 (out)

    5. Bob: 5 | Ann: 3 | Bob to beat single 8
      pass -> single 3 (out)

    6. Bob: 4 | Ann: 3 | Bob to beat single 8
      pass -> single 3 (out)

    7. Bob: 4 5 | Ann: 8 | Bob to lead
      single 4 -> single 8 (out)
      single 5 -> single 8 (out)

    """
  with_puzzle("{house_rules}hand Ann: 3 8 8 2\nhand Bob: 4 5 K\ntable: single Q", () => {
    expect run_command("--proof in") == CommandResult { stdout }
  })
}

test "moves on the command line are made first" with scenarios {
  with_puzzle(patience, () => {
    expect run_command("in 8 Q").stdout
      .starts_with("Ann wins.\n\nWinning plays:\n  pass (necessary)\n\n")
    expect run_command("in 8 Q 2").stdout.starts_with("Bob wins.\n\nWinning plays:\n")
    expect run_command("in '4 5 6' '8 9 10'").exit_code == 0
  })
}

test "--best gives each move a length, answers each try, and shows the best play" with scenarios {
  stdout = """
    Ann wins in 9.

    Winning plays:
      single 8 (only), in 9

    Tries that fail:
      single 4 -> single 5, in 6
      single 5 -> single Q, in 6
      single 6 -> single Q, in 6
      single 9 -> single Q, in 8
      single 2 -> pass, in 6
      pair 9 9 -> pass, in 8
      straight 4 5 6 -> straight 8 9 10 (only), in 6

    Answers to Bob, after single 8:
      single 9 -> single 2, in 4
      single 10 -> single 2, in 4
      single Q -> pass (necessary), in 8
      single A -> pass (necessary), in 8
      pass -> single 9, in 4

    Best play:
      Ann: single 8 (only)
      Bob: single Q
      Ann: pass (necessary)
      Bob: single A
      Ann: single 2 (only)
      Bob: pass
      Ann: single 9 (only)
      Bob: single 10
      Ann: pass
      Bob: single 9
      Ann: pass
      Bob: single 5
      Ann: single 9 (only)
      Bob: pass
      Ann: single 9
      Bob: pass
      Ann: straight 4 5 6 (out)

    """
  with_puzzle(patience, () => { expect run_command("--best in") == CommandResult { stdout } })
}

test "--best lists the quickest wins first" with scenarios {
  stdout = """
    Ann wins in 2.

    Winning plays:
      straight 5 6 7 8, in 2
      single 8, in 4
      straight 5 6 7, in 4
      straight 6 7 8, in 4

    Tries that fail:
      single 5 -> single 8 (only), in 3
      single 6 -> single 8, in 3
      single 7 -> single 8, in 3
      single Q -> single 2 (only), in 3

    Answers to Bob, after straight 5 6 7 8:
      pass -> single Q (out), in 1

    Best play:
      Ann: straight 5 6 7 8
      Bob: pass
      Ann: single Q (out)

    """
  with_puzzle("{house_rules}hand Ann: 5 6 7 8 Q\nhand Bob: 3 8 2", () => {
    expect run_command("--best in") == CommandResult { stdout }
  })
}

test "of equally quick or stubborn moves, --best takes the first" with scenarios {
  stdout = """
    Ann wins in 3.

    Winning plays:
      single J, in 3
      straight 3 4 5, in 3
      single 8, in 4

    Tries that fail:
      single 3 -> single 5, in 4
      single 4 -> single 5, in 4
      single 5 -> single 10, in 4

    Answers to Bob, after single J:
      pass -> straight 3 4 5 (only), in 2

    Best play:
      Ann: single J
      Bob: pass
      Ann: straight 3 4 5 (only)
      Bob: pass
      Ann: single 8 (out)

    """
  input = "{house_rules}hand Ann: 3 4 5 8 J\nhand Bob: 5 10 J"
  expect run_piped("--best -", input) == CommandResult { stdout }
}

test "--best counts a pass on the table's play as a turn, and may have no tries to list"
    with scenarios {
  stdout = """
    Ann wins in 2.

    Winning plays:
      bomb 7 7 7 7, in 2
      pass, in 3

    Answers to Bob, after bomb 7 7 7 7:
      pass -> single 4 (out), in 1

    Best play:
      Ann: bomb 7 7 7 7
      Bob: pass
      Ann: single 4 (out)

    """
  with_puzzle("{house_rules}hand Ann: 4 7 7 7 7\nhand Bob: 5 K K\ntable: pair 9 9", () => {
    expect run_command("--best in") == CommandResult { stdout }
  })
}

test "--best shows no answers and no line if the mover can go out" with scenarios {
  stdout = """
    Ann wins in 1.

    Winning plays:
      pair 6 6 (out), in 1

    Tries that fail:
      single 6 -> single K (only), in 2

    """
  with_puzzle("{house_rules}hand Ann: 6 6\nhand Bob: 3 K", () => {
    expect run_command("--best in") == CommandResult { stdout }
  })
}

test "--best counts from the position that the moves leave, in which the mover may lose"
    with scenarios {
  stdout = """
    Bob wins in 3.

    Answers to Ann:
      single 8 -> single J, in 2
      single J -> pass, in 3
      pass -> single J, in 2

    Best play:
      Ann: single J
      Bob: pass
      Ann: single 4
      Bob: single 10
      Ann: pass
      Bob: single J (out)

    """
  with_puzzle("{house_rules}hand Ann: 3 4 5 8 J\nhand Bob: 5 10 J", () => {
    expect run_command("--best in 'single 3' 'single 5'") == CommandResult { stdout }
  })
}

test "--best --proof gives the length, and only the quickest answers" with scenarios {
  stdout = """
    Ann wins in 3.

    1. Bob: 5 10 J | Ann: 3 4 5 J | Bob to beat single 8
      single 10 -> single J, see 2
      single J -> pass, see 3
      pass -> single J, see 4

    2. Bob: 5 J | Ann: 3 4 5 | Bob to beat single J
      pass -> straight 3 4 5 (out)

    3. Bob: 5 10 | Ann: 3 4 5 J | Bob to lead
      single 5 -> single J, see 5
      single 10 -> single J, see 6

    4. Bob: 5 10 J | Ann: 3 4 5 | Bob to beat single J
      pass -> straight 3 4 5 (out)

    5. Bob: 10 | Ann: 3 4 5 | Bob to beat single J
      pass -> straight 3 4 5 (out)

    6. Bob: 5 | Ann: 3 4 5 | Bob to beat single J
      pass -> straight 3 4 5 (out)

    """
  with_puzzle("{house_rules}hand Ann: 3 4 5 8 J\nhand Bob: 5 10 J", () => {
    expect run_command("--best --proof in 'single 8'") == CommandResult { stdout }
  })
}

test "--best --proof starts with the quickest play, and doesn't mark it as the only one"
    with scenarios {
  (given, start) = each(
    (patience, "Ann wins in 9.\n\nStart with single 8, see 1\n"),
    ("{house_rules}hand Ann: 6 6\nhand Bob: 3", "Ann wins in 1.\n\nStart with pair 6 6 (out)\n"),
  )
  with_puzzle(given, () => {
    expect run_command("--best --proof in").stdout.starts_with(start)
  })
}

test "--best prints only the winner if the moves end the game" with scenarios {
  stdout = "Ann wins.\n"
  with_puzzle("{house_rules}hand Ann: 6 6\nhand Bob: 3 K", () => {
    expect run_command("--best in 'pair 6 6'") == CommandResult { stdout }
  })
}

test "--best refuses the same mistakes" with scenarios {
  with_puzzle(patience, () => {
    arguments = each("in pass", "in 8 5", "x")
    expect run_command("--best {arguments}") == run_command(arguments)
    expect run_command(arguments).exit_code == 2
  })
}

test "a move that breaks the rules is refused" with scenarios {
  with_puzzle("{house_rules}hand Ann: 5 9\nhand Bob: 5 K K", () => {
    expect run_command("in 5 pass 9") == CommandResult { stdout: "Ann wins.\n" }
    expect run_command("--proof in 5 pass 9") == CommandResult { stdout: "Ann wins.\n" }
    expect run_command("--best --proof in 5 pass 9") == CommandResult { stdout: "Ann wins.\n" }
    for (moves, message) in [
      ("pass", "move 1: Ann has the lead, and can't pass"),
      ("K", "move 1: Ann doesn't hold those cards"),
      ("'5 9'", "move 1: '5 9' isn't an allowed combination"),
      ("5 5", "move 2: Bob has to beat single 5, or pass"),
      ("5 'K K'", "move 2: Bob has to beat single 5, or pass"),
      ("5 pass pass", "move 3: Ann has the lead, and can't pass"),
      ("5 pass 9 K", "move 4: Ann has already won"),
    ] {
      expect run_command("in {moves}")
        == CommandResult { exit_code: 2, stderr: "empty-hand: {message}\n" }
    }
  })
}

test "a move that could be either of two combinations is refused" with scenarios {
  given = """
    ranks: 9 10 J
    allow single: set 1
    allow pair: set 2
    override twins: cards 10 10
    hand Ann: 9 10 10
    hand Bob: J J
    """
  stderr = "empty-hand: move 1: say which you mean: 'pair 10 10' or 'twins 10 10'\n"
  with_puzzle(given, () => {
    expect run_command("in '10 10'") == CommandResult { exit_code: 2, stderr }
  })
}

test "a hand with eight cards of a rank is refused" with scenarios {
  stderr = "empty-hand: line 3: more than 7 cards of rank 3\n"
  with_puzzle("ranks: 3 4\nallow single: set 1\nhand Ann: 3 3 3 3 3 3 3 3\nhand Bob: 4", () => {
    expect run_command("in") == CommandResult { exit_code: 2, stderr }
  })
}

test "a puzzle that can't be read exits with 2" with scenarios {
  with_puzzle("{house_rules}hand Ann: 1", () => {
    expect run_command("in")
      == CommandResult { exit_code: 2, stderr: "empty-hand: line 6: '1' isn't a rank\n" }
    expect run_command("x")
      == CommandResult { exit_code: 2, stderr: "empty-hand: \"x\": no such file or folder\n" }
    scenarios.write_file("bytes", [u8(0xff)])
    expect run_command("bytes")
      == CommandResult { exit_code: 2, stderr: "empty-hand: the puzzle isn't UTF-8\n" }
    expect run_command("--help").stdout.contains("usage")
  })
}

test "a # in a word is refused, whatever the option" with scenarios {
  (input, message) = each(
    (
      "ranks: D E F# G A B\nallow single: set 1\nhand Ann: F# D D\nhand Bob: E F#\n",
      "line 1: 'F#'",
    ),
    ("ranks: 3 4 5 6\nallow single: set 1\nhand Ann: 3#4 5\nhand Bob: 6\n", "line 3: '3#4'"),
    (
      "# Pairs are allowed.\nranks: 3 4 5 6\nallow single: set 1\nallow pair: set 2# pairs\n"
        + "hand Ann: 3 3 5\nhand Bob: 4 6\n",
      "line 4: '2#'",
    ),
  )
  command = each("-", "--best -", "--proof -", "--ending -")
  stderr = "empty-hand: {message} has a # in it, but a comment needs a space before its #\n"
  expect run_piped(command, input) == CommandResult { exit_code: 2, stderr }
}

test "a comment starts a line or follows white space, and may contain anything" with scenarios {
  input = """
    #In the key of F# minor
    ranks: D E Fs G A B #F# is written Fs
      # a#b
    allow single: set 1\t#one card
    hand Ann: Fs D D ## three cards
    hand Bob: E Fs #

    """
  stdout = """
    Bob wins.

    Answers to Ann:
      single D -> single Fs
      single Fs -> pass

    One way to the end:
      Ann: single D
      Bob: single Fs
      Ann: pass
      Bob: single E (out)

    """
  expect run_piped("-", input) == CommandResult { stdout }
}

test "a reader that goes away ends the tool with 141" with scenarios {
  with_puzzle("{house_rules}hand Ann: 3\nhand Bob: 4", () => {
    process = start_command("in")
    process.close_output()
    expect process.wait_for_exit(1m) == 141
  })
}

test "--ending tidies a puzzle, and keeps the order and the words of its rules" with scenarios {
  given = """
    # From a club night
    ranks:  3 4 5 6 7 8 9 10 J Q K A 2   # low to high

    hand Ann: K 4 9 4 2
    override   bomb : set 4+
    allow single:set 1
    allow pair: set 2   # no triples
    hand Bob: A 9 6 6

    """
  stdout = """
    ranks: 4 6 9 K A 2
    override bomb: set 4+
    allow single: set 1
    allow pair: set 2
    hand Ann: 4 4 9 K 2
    hand Bob: 6 6 9 A

    """
  with_puzzle(given, () => {
    expect run_command("--ending in") == CommandResult { stdout }
  })
}

test "--ending starts with the mover's hand, and names the play to beat" with scenarios {
  given = "{sets_rules}hand Ann: 3 3 5 7 7 10 10 K 2\nhand Bob: 4 4 5 8 J J A"
  stdout = """
    ranks: 5 7 8 10 J K A 2
    allow single: set 1
    allow pair: set 2
    allow triple: set 3
    hand Bob: 5 8 J J A
    hand Ann: 5 10 10 K 2
    table: pair 7 7

    """
  with_puzzle(given, () => {
    expect run_command("--ending in '3 3' '4 4' '7 7'") == CommandResult { stdout }
  })
}

test "--ending has no table after a pass, and drops the rank that was on it" with scenarios {
  given = "{sets_rules}hand Ann: 3 3 5 7 7 10 10 K 2\nhand Bob: 4 4 5 8 J J A"
  stdout = """
    ranks: 5 8 10 J K A 2
    allow single: set 1
    allow pair: set 2
    allow triple: set 3
    hand Ann: 5 10 10 K 2
    hand Bob: 5 8 J J A

    """
  with_puzzle(given, () => {
    expect run_command("--ending in '3 3' '4 4' '7 7' pass") == CommandResult { stdout }
  })
}

test "--ending leaves out a cards line that names a rank which has gone" with scenarios {
  given = "{joker_rules}hand Ann: 3 7 8 9 10 J 2 Joker\nhand Bob: 4 8 8 Q"
  stdout = """
    ranks: 7 8 9 10 J Q | Joker
    allow single: set 1
    allow pair: set 2
    allow straight: run 5+
    override bomb: set 4
    hand Ann: 7 8 9 10 J Joker
    hand Bob: 8 8 Q

    """
  with_puzzle(given, () => {
    expect run_command("--ending in 3 4 2 pass") == CommandResult { stdout }
  })
}

test "--ending reads standard input, and keeps the ranks that are only on the table"
    with scenarios {
  given = "{joker_rules}hand Ann: 5 5 5 5 9\nhand Bob: 6 K K\ntable: Joker joker"
  stdout = """
    ranks: 5 6 9 K | joker Joker
    allow single: set 1
    allow pair: set 2
    allow straight: run 5+
    override bomb: set 4
    override rocket: cards joker Joker
    hand Ann: 5 5 5 5 9
    hand Bob: 6 K K
    table: rocket joker Joker

    """
  expect run_piped("--ending -", given) == CommandResult { stdout }
}

test "--ending keeps each break, and a cards line whose ranks are in different hands"
    with scenarios {
  given = "{joker_rules}hand Ann: 4 5 6 7 8 J 2 joker\nhand Bob: 5 6 7 8 9 9 10 Joker"
  stdout = """
    ranks: 5 6 7 8 9 10 J | 2 | joker Joker
    allow single: set 1
    allow pair: set 2
    allow straight: run 5+
    override bomb: set 4
    override rocket: cards joker Joker
    hand Ann: J 2 joker
    hand Bob: 5 9 Joker
    table: straight 6 7 8 9 10

    """
  with_puzzle(given, () => {
    expect run_command("--ending in '4 5 6 7 8' 'straight 6 7 8 9 10'") == CommandResult { stdout }
  })
}

// Without the break, Ann would go out at once with 3 4 6.
test "--ending doesn't turn a loss into a win by closing a gap" with scenarios {
  stdout = """
    ranks: 3 4 | 6 9
    allow single: set 1
    allow pair: set 2
    allow straight: run 3+
    override bomb: set 4
    hand Ann: 3 4 6
    hand Bob: 9

    """
  with_puzzle("{house_rules}hand Ann: 3 4 6\nhand Bob: 9", () => {
    expect run_command("--ending in") == CommandResult { stdout }
    expect run_command("-", input: stdout).stdout.starts_with("Bob wins.\n")
  })
}

test "--ending adds a break where the moves leave a gap in a straight" with scenarios {
  stdout = """
    ranks: 4 5 6 8 9 10 | A | 2
    allow single: set 1
    allow pair: set 2
    allow straight: run 3+
    override bomb: set 4
    hand Bob: 5 8 9 10 A
    hand Ann: 4 5 6 9 9 9
    table: single 2

    """
  with_puzzle(patience, () => {
    expect run_command("--ending in 8 Q 2") == CommandResult { stdout }
  })
}

test "--ending is refused if the moves end the game" with scenarios {
  (moves, winner) = each(("5 7 K", "Ann"), ("5 7 pass 9", "Bob"))
  stderr = "empty-hand: {winner} has already won, so there's no ending to print\n"
  with_puzzle("{sets_rules}hand Ann: 5 K\nhand Bob: 7 9", () => {
    expect run_command("--ending in {moves}") == CommandResult { exit_code: 2, stderr }
  })
}

test "--ending is refused with --best or --proof" with scenarios {
  options = each("--ending --best", "--proof --ending", "--best --ending --proof")
  stderr = "empty-hand: --ending can't be given with --best or --proof (see --help)\n"
  with_puzzle("{sets_rules}hand Ann: 5 K\nhand Bob: 7 9", () => {
    expect run_command("{options} {each("in", "x")}") == CommandResult { exit_code: 2, stderr }
  })
}

test "--ending refuses the same mistakes, and is in the help" with scenarios {
  with_puzzle("{house_rules}hand Ann: 5\nhand Bob: 7 9", () => {
    arguments = each("in pass", "in K", "in 5 7", "x", "-")
    expect run_command("--ending {arguments}") == run_command(arguments)
    expect run_command(arguments).exit_code == 2
    expect run_command("--help").stdout.contains("--ending")
  })
}
