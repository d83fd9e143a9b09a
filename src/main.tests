// These tests run the real main on a simulated machine.
import server/scenarios { CommandResult, run_command, write_file }
import ./helpers { cents }
import ./model_report { expected_report }
import ./worlds { for_each_world, random_world }

const library: Str = embed "../examples/library.txt"
const library_report: Str = embed "../examples/library.out"
const runaway: Str = embed "../examples/runaway.txt"
const runaway_report: Str = embed "../examples/runaway.out"

fn with_tool(scene: fn()) {
  scenarios.run(main, autostart: false, files: [("library.txt", library)], scene)
}

test "the examples, from a file and from standard input" with scenarios {
  with_tool(() => {
    expect run_command("library.txt") == CommandResult { stdout: library_report }
    expect run_command("", input: runaway) == CommandResult { stdout: runaway_report }
    expect run_command("-", input: runaway) == CommandResult { stdout: runaway_report }
  })
}

test "the size of the donation can be chosen" with scenarios {
  with_tool(() => {
    expect run_command("library.txt --donation 1,000").stdout
      .contains("donation of 1,000.00 would add 15,227.28, for a total of 57,500.00")
    refused = run_command("library.txt --donation 0.001")
    expect refused.exit_code == 2 and refused.stderr.contains("must be an amount")
  })
}

test "a goal that has to be passed is a cent short at a tie" with scenarios {
  with_tool(() => {
    expect run_command("", input: "public: 5\nA: give 1 once public passes 5").stdout
      .contains("Not triggered: without this pledge public giving is 5.00, which is 0.01 short.")
  })
}

test "a name can't send escape codes to the terminal" with scenarios {
  with_tool(() => {
    expect run_command("", input: "A\u{1b}[2J: give 1").stdout.starts_with("A\u{fffd}[2J owes 1.00")
    expect run_command("", input: "A: match 1% of B\u{1b}[2J").stderr.ends_with("'B\\x1b[2J'\n")
  })
}

test "bad input gets a message and an exit code, and no bills" with scenarios {
  with_tool(() => {
    expect run_command("", input: "A: give 5\nB: match 50% of C") == CommandResult {
      exit_code: 1,
      stderr: "pledges: line 2, column 17: no sponsor is named 'C'\n",
    }

    write_file("latin1.txt", [0xe9])
    expect run_command("latin1.txt")
      == CommandResult { exit_code: 1, stderr: "pledges: the campaign isn't UTF-8 text\n" }
    expect run_command("x")
      == CommandResult { exit_code: 2, stderr: "pledges: \"x\": no such file or folder\n" }
    expect run_command("--help").stdout.contains("usage")
  })
}

// Leaves out the indents, and the padding that lines up a table.
fn evenly_spaced(report: Str) -> List<Text> {
  report.lines().map(line => line.words().list().join(" "))
}

type Donation = Int where 0 <= it <= 20

test "every word and figure of the report is the model's" (seed: u32, drawn: Donation)
    with scenarios {
  with_tool(() => for_each_world(seed, random_world, small => {
    for factor in [1, 98_765] {
      world = small.scaled(factor)
      donation = drawn * factor
      run = run_command("--donation {cents(donation)}", input: world.campaign_text())
      expect run.exit_code == 0 and run.stderr.is_empty()
      expect evenly_spaced(run.stdout) == expected_report(world, donation)
    }
  }))
}

// Runs the tool on campaign.txt and gifts.csv.
fn run_with_list(campaign: Str, list: Str, options: Str = "") -> CommandResult {
  write_file("campaign.txt", campaign)
  write_file("gifts.csv", list)
  run_command("campaign.txt --gifts gifts.csv {options}")
}

const header = "date,donor,amount\n"

test "one more donation is on the list's latest date, unless --on gives one" with scenarios {
  with_tool(() => {
    campaign = "public: 1\nA: match 50% of public"
    list = "{header}2026-12-01,Ann,3\n2027-01-02,Ann,0\n2026-12-31,Bo,6"
    expect run_with_list(campaign, list).stdout
      .contains("of 100.00 from a new donor on 2027-01-02 would add 150.00, for a total of 165.00")
    expect run_with_list(campaign, each(list, header), "--on 2020-02-29").stdout
      .contains("of 100.00 from a new donor on 2020-02-29 would add 150.00")
  })
}

test "a mistake in the list is refused with its file and line" with scenarios {
  with_tool(() => {
    expect run_with_list(
      "Acme Tools: give 500 once total reaches 600\n",
      "{header}2026-12-01,Ann,100\n2026-12-02,ACME  tools,500\n",
    )
      == CommandResult {
        exit_code: 1,
        stderr: "pledges: gifts.csv, line 3: 'ACME tools' is a sponsor, "
          + "so this may be their pledge being paid\n",
      }

    expect run_with_list(
      "Acme: match 100% of public\n",
      "{header}2027-02-28,Ann,100\n2027-02-29,Bo,100\n",
    )
      == CommandResult {
        exit_code: 1,
        stderr: "pledges: gifts.csv, line 3: expected a real date, such as 2026-12-01\n",
      }
  })
}

test "a list that can't be read, or a donation that can't be dated, exits with 2" with scenarios {
  with_tool(() => {
    write_file("none.csv", header)
    (options, reason) = each(
      ("--gifts missing.csv", "no such file"),
      ("--gifts none.csv", "the list has no gifts"),
      ("--gifts none.csv --on 2027-02-29", "--on"),
      ("--on 2026-12-01", "--on needs --gifts"),
    )
    refused = run_command("library.txt {options}")
    expect refused.exit_code == 2 and refused.stdout.is_empty() and refused.stderr.contains(reason)
  })
}

test "a donor goal counts the different donors who gave something, and no sponsors" with scenarios {
  with_tool(() => {
    campaign = "public: 9\nA: give 1 once donors reach 1,200\nB: give 2 once donors reach 1,201"
    rows = List.filled_by(1_200, i => "2026-12-01,Donor {i},1\n").join("")
    list = "{header}{rows}2026-12-01,DONOR 7,1\n2026-12-01,Donor 8,0\n2026-12-01,Nil,0"
    output = run_with_list(campaign, list).stdout
    expect output.starts_with("""
      A owes 1.00
        Promised a lump sum of 1.00, once donors reach 1,200.
        Triggered: the donor count is 1,200.

      B owes 0.00
        Promised a lump sum of 2.00, once donors reach 1,201.
        Not triggered: the donor count is 1,200, which is 1 short.
      """)
    expect output.ends_with("+2.00  is triggered\n")
    expect run_with_list(campaign, list, "--donation 0").stdout.contains("would add 0.00,")
  })
}
