// These tests run the real main on a simulated machine.
import server/scenarios { CommandResult, run_command, start_command }

const house_rules = """
  ranks: 3 4 5 6 7 8 9 10 J Q K A | 2
  allow single: set 1
  allow pair: set 2
  allow straight: run 3+
  override bomb: set 4

  """

// Runs a test's commands on a machine whose file "in" has the house rules and these lines.
fn with_deal(deal: Str, scene: fn()) {
  scenarios.run(main, autostart: false, files: [("in", "{house_rules}{deal}")], scene)
}

test "it lists the winning plays" with scenarios {
  with_deal("hand Ann: 3 A A\nhand Bob: K K", () => {
    expect run_command("in") == CommandResult {
      stdout: "Ann wins.\n\nWinning plays:\n  single 3\n  single A\n  pair A A\n",
    }
  })
}

test "it reads standard input" with scenarios {
  with_deal("", () => {
    expect run_command("-", input: "{house_rules}hand Ann: 3 5\nhand Bob: K")
      == CommandResult { stdout: "Bob wins.\n" }
  })
}

test "a puzzle that can't be read exits with 2" with scenarios {
  with_deal("hand Ann: 1", () => {
    expect run_command("in")
      == CommandResult { exit_code: 2, stderr: "empty-hand: line 6: '1' isn't a rank\n" }
    expect run_command("x")
      == CommandResult { exit_code: 2, stderr: "empty-hand: \"x\": no such file or folder\n" }
    scenarios.write_file("bytes", [u8(0xff)])
    expect run_command("bytes")
      == CommandResult { exit_code: 2, stderr: "empty-hand: the puzzle isn't UTF-8\n" }
    expect run_command("--help").stdout.contains("usage")
  })
}

test "a reader that goes away ends the tool with 141" with scenarios {
  with_deal("hand Ann: 3\nhand Bob: 4", () => {
    process = start_command("in")
    process.close_output()
    expect process.wait_for_exit(1m) == 141
  })
}
