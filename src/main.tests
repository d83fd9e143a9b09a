// The whole command: the examples, the model's reports and bad input. Each other topic has its own
// file in end_to_end/.
import server/scenarios { CommandResult, run_command, write_file }
import ./end_to_end/tool { run_with_list, with_tool }
import ./helpers { cents, day }
import ./model_report { expected_report }
import ./worlds { Day, Donation, for_each_world, random_world }

const library_report: Str = embed "../examples/library.out"
const runaway: Str = embed "../examples/runaway.txt"
const runaway_report: Str = embed "../examples/runaway.out"
const tuesday: Str = embed "../examples/tuesday.txt"
const tuesday_list: Str = embed "../examples/tuesday.csv"
const tuesday_report: Str = embed "../examples/tuesday.out"

test "the examples, from a file and from standard input" with scenarios {
  with_tool(() => {
    expect run_command("library.txt") == CommandResult { stdout: library_report }
    expect run_command("", input: runaway) == CommandResult { stdout: runaway_report }
    expect run_command("-", input: runaway) == CommandResult { stdout: runaway_report }
    expect run_with_list(tuesday, tuesday_list) == CommandResult { stdout: tuesday_report }
  })
}

test "a goal that has to be passed is a cent short at a tie" with scenarios {
  with_tool(() => {
    expect run_command("", input: "public: 5\nA: give 1 once public passes 5").stdout
      .contains("Not triggered: without this pledge public giving is 5.00, which is 0.01 short.")
  })
}

test "bad input gets a message and an exit code, and no bills" with scenarios {
  with_tool(() => {
    expect run_command("", input: "A: give 5\nB: match 50% of C") == CommandResult {
      exit_code: 1,
      stderr: "pledges: line 2, column 17: no sponsor is named 'C'\n",
    }

    write_file("latin1.txt", [0xe9])
    expect run_command("latin1.txt")
      == CommandResult { exit_code: 1, stderr: "pledges: the campaign isn't UTF-8 text\n" }
    expect run_command("x")
      == CommandResult { exit_code: 2, stderr: "pledges: \"x\": no such file or folder\n" }
    expect run_command("--help").stdout.contains("usage")
  })
}

// Leaves out the indents, and the padding that lines up a table.
fn evenly_spaced(report: Str) -> List<Text> {
  report.lines().map(line => line.words().list().join(" "))
}

test "every word and figure of the report is the model's" (seed: u32, drawn: Donation, chosen: Day?)
    with scenarios {
  with_tool(() => for_each_world(seed, random_world, small => {
    for factor in [1, 98_765] {
      world = small.scaled(factor)
      donation = drawn * factor
      latest = world.rows().map(row => row.day).max()
      on = chosen else latest else 0
      var options = "--donation {cents(donation)}"
      if world.list_file() is some(list) {
        write_file("gifts.csv", list)
        options.add(" --gifts gifts.csv")
        if on != latest { options.add(" --on {day(on)}") }
      }

      run = run_command(options, input: world.campaign_text())
      expect run.exit_code == 0 and run.stderr.is_empty()
      expect evenly_spaced(run.stdout) == expected_report(world, donation, on)
    }
  }))
}
