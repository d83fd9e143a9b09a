// These tests run the real main on a simulated machine.
import server/scenarios { CommandResult, run_command, write_file }
import ./helpers { cents }
import ./model_report { expected_report }
import ./worlds { for_each_world, random_world }

const library: Str = embed "../examples/library.txt"
const library_report: Str = embed "../examples/library.out"
const runaway: Str = embed "../examples/runaway.txt"
const runaway_report: Str = embed "../examples/runaway.out"

fn with_tool(scene: fn()) {
  scenarios.run(main, autostart: false, files: [("library.txt", library)], scene)
}

test "the examples, from a file and from standard input" with scenarios {
  with_tool(() => {
    expect run_command("library.txt") == CommandResult { stdout: library_report }
    expect run_command("", input: runaway) == CommandResult { stdout: runaway_report }
    expect run_command("-", input: runaway) == CommandResult { stdout: runaway_report }
  })
}

test "the size of the donation can be chosen" with scenarios {
  with_tool(() => {
    expect run_command("library.txt --donation 1,000").stdout
      .contains("donation of 1,000.00 would add 15,227.28, for a total of 57,500.00")
    refused = run_command("library.txt --donation 0.001")
    expect refused.exit_code == 2 and refused.stderr.contains("must be an amount")
  })
}

test "a goal that has to be passed is a cent short at a tie" with scenarios {
  with_tool(() => {
    expect run_command("", input: "public: 5\nA: give 1 once public passes 5").stdout
      .contains("Not triggered: without this pledge public giving is 5.00, which is 0.01 short.")
  })
}

test "a name can't send escape codes to the terminal" with scenarios {
  with_tool(() => {
    expect run_command("", input: "A\u{1b}[2J: give 1").stdout.starts_with("A\u{fffd}[2J owes 1.00")
    expect run_command("", input: "A: match 1% of B\u{1b}[2J").stderr.ends_with("'B\\x1b[2J'\n")
  })
}

test "bad input gets a message and an exit code, and no bills" with scenarios {
  with_tool(() => {
    expect run_command("", input: "A: give 5\nB: match 50% of C") == CommandResult {
      exit_code: 1,
      stderr: "pledges: line 2, column 17: no sponsor is named 'C'\n",
    }

    write_file("latin1.txt", [0xe9])
    expect run_command("latin1.txt")
      == CommandResult { exit_code: 1, stderr: "pledges: the campaign isn't UTF-8 text\n" }
    expect run_command("x")
      == CommandResult { exit_code: 2, stderr: "pledges: \"x\": no such file or folder\n" }
    expect run_command("--help").stdout.contains("usage")
  })
}

// Leaves out the indents, and the padding that lines up a table.
fn evenly_spaced(report: Str) -> List<Text> {
  report.lines().map(line => line.words().list().join(" "))
}

type Donation = Int where 0 <= it <= 20

test "every word and figure of the report is the model's" (seed: u32, drawn: Donation)
    with scenarios {
  with_tool(() => for_each_world(seed, random_world, small => {
    for factor in [1, 98_765] {
      world = small.scaled(factor)
      donation = drawn * factor
      run = run_command("--donation {cents(donation)}", input: world.campaign_text())
      expect run.exit_code == 0 and run.stderr.is_empty()
      expect evenly_spaced(run.stdout) == expected_report(world, donation)
    }
  }))
}
