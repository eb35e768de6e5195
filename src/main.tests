// These tests run the real main on a simulated machine.
import server/scenarios { CommandResult, run_command, start_command }

const house_rules = """
  ranks: 3 4 5 6 7 8 9 10 J Q K A | 2
  allow single: set 1
  allow pair: set 2
  allow straight: run 3+
  override bomb: set 4

  """

// Runs a test's commands on a machine whose file "in" has the house rules and these lines.
fn with_deal(deal: Str, scene: fn()) {
  scenarios.run(main, autostart: false, files: [("in", "{house_rules}{deal}")], scene)
}

const patience = "hand Ann: 4 5 6 8 9 9 9 2\nhand Bob: 5 8 9 10 Q A"

test "it prints the winning plays, an answer to each reply, and a line" with scenarios {
  stdout = """
    Ann wins.

    Winning plays:
      single 8

    Answers to Bob, after single 8:
      single 9 -> single 2
      single 10 -> single 2
      single Q -> pass (necessary)
      single A -> pass (necessary)
      pass -> single 9

    One way to the end:
      Ann: single 8
      Bob: single Q
      Ann: pass (necessary)
      Bob: straight 8 9 10
      Ann: pass
      Bob: single 5
      Ann: single 2
      Bob: pass
      Ann: pair 9 9
      Bob: pass
      Ann: straight 4 5 6
      Bob: pass
      Ann: single 9 (out)

    """
  with_deal(patience, () => { expect run_command("in") == CommandResult { stdout } })
}

test "if the first player loses, each of their plays is answered" with scenarios {
  stdout = """
    Bob wins.

    Answers to Ann:
      single 3 -> single K (out)
      single 5 -> single K (out)

    One way to the end:
      Ann: single 3
      Bob: single K (out)

    """
  with_deal("", () => {
    expect run_command("-", input: "{house_rules}hand Ann: 3 5\nhand Bob: K")
      == CommandResult { stdout }
  })
}

test "a win in one play needs no answers" with scenarios {
  with_deal("hand Ann: A A\nhand Bob: K", () => {
    expect run_command("in")
      == CommandResult { stdout: "Ann wins.\n\nWinning plays:\n  single A\n  pair A A (out)\n" }
  })
}

test "a pass is only called necessary if there's a play and it loses" with scenarios {
  (deal, winning) = each(
    ("table: Q\nhand Ann: 4 5 6 9 9 9 2\nhand Bob: 5 8 9 10 A", "  pass (necessary)\n"),
    ("table: 2\nhand Ann: A\nhand Bob: 3 4", "  pass\n"),
    ("table: K\nhand Ann: A\nhand Bob: 3 4", "  single A (out)\n  pass\n"),
  )
  with_deal(deal, () => {
    expect "{run_command("in").stdout}\n".starts_with("Ann wins.\n\nWinning plays:\n{winning}\n")
  })
}

// Ann's pairs can't be beaten, but if she lets Bob shed his pair, he goes out on her low singles.
test "four high pairs don't make a losing lead win" with scenarios {
  input = """
    ranks: 3 4 5 6 7 8 9 10 J Q K A 2
    allow single: set 1
    allow pair: set 2
    hand Ann: 3 5 5 7 8 8 Q Q K K A A
    hand Bob: 7 7 7 A
    """
  with_deal("", () => {
    expect not run_command("-", input: input).stdout.contains("\n  pair 5 5\n")
    expect run_command("- '5 5'", input: input).stdout.starts_with("Bob wins.\n")
    expect run_command("--proof - '5 5'", input: input).stdout.starts_with("Bob wins.\n")
  })
}

test "--proof prints every position that the loser can face" with scenarios {
  stdout = """
    Ann wins.

    Start with single 3, see 1

    1. Bob: 4 5 | Ann: A | Bob to beat single 3
      single 4 -> single A (out)
      single 5 -> single A (out)
      pass -> single A (out)

    """
  with_deal("hand Ann: 3 A\nhand Bob: 4 5", () => {
    expect run_command("--proof in") == CommandResult { stdout }
  })
}

test "moves on the command line are made first" with scenarios {
  with_deal(patience, () => {
    expect run_command("in 8 Q").stdout
      .starts_with("Ann wins.\n\nWinning plays:\n  pass (necessary)\n\n")
    expect run_command("in 8 Q 2").stdout.starts_with("Bob wins.\n\nWinning plays:\n")
    expect run_command("in '4 5 6' '8 9 10'").exit_code == 0
  })
}

test "a move that breaks the rules is refused" with scenarios {
  with_deal("hand Ann: 5 9\nhand Bob: 5 K K", () => {
    expect run_command("in 5 pass 9") == CommandResult { stdout: "Ann wins.\n" }
    expect run_command("--proof in 5 pass 9") == CommandResult { stdout: "Ann wins.\n" }
    for (moves, message) in [
      ("pass", "move 1: Ann has the lead, and can't pass"),
      ("K", "move 1: Ann doesn't hold those cards"),
      ("'5 9'", "move 1: '5 9' isn't an allowed combination"),
      ("5 5", "move 2: Bob has to beat single 5, or pass"),
      ("5 'K K'", "move 2: Bob has to beat single 5, or pass"),
      ("5 pass pass", "move 3: Ann has the lead, and can't pass"),
      ("5 pass 9 K", "move 4: Ann has already won"),
    ] {
      expect run_command("in {moves}")
        == CommandResult { exit_code: 2, stderr: "empty-hand: {message}\n" }
    }
  })
}

test "a puzzle that can't be read exits with 2" with scenarios {
  with_deal("hand Ann: 1", () => {
    expect run_command("in")
      == CommandResult { exit_code: 2, stderr: "empty-hand: line 6: '1' isn't a rank\n" }
    expect run_command("x")
      == CommandResult { exit_code: 2, stderr: "empty-hand: \"x\": no such file or folder\n" }
    scenarios.write_file("bytes", [u8(0xff)])
    expect run_command("bytes")
      == CommandResult { exit_code: 2, stderr: "empty-hand: the puzzle isn't UTF-8\n" }
    expect run_command("--help").stdout.contains("usage")
  })
}

test "a reader that goes away ends the tool with 141" with scenarios {
  with_deal("hand Ann: 3\nhand Bob: 4", () => {
    process = start_command("in")
    process.close_output()
    expect process.wait_for_exit(1m) == 141
  })
}
