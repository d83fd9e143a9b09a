// The whole command: the examples, the model's reports and bad input. Each other topic has its own
// file in end_to_end/.
import server/scenarios { CommandResult, run_command, write_file }
import ./end_to_end/tool { run_with_list, with_tool }
import ./helpers { cents, day, header }
import ./model_report { expected_report }
import ./worlds { Day, Donation, for_each_world, random_world }

const library_report: Str = embed "../examples/library.out"
const runaway: Str = embed "../examples/runaway.txt"
const runaway_report: Str = embed "../examples/runaway.out"
const tuesday: Str = embed "../examples/tuesday.txt"
const tuesday_list: Str = embed "../examples/tuesday.csv"
const tuesday_report: Str = embed "../examples/tuesday.out"

test "the examples, from a file and from standard input" with scenarios {
  with_tool(() => {
    expect run_command("library.txt") == CommandResult { stdout: library_report }
    expect run_command("", input: runaway) == CommandResult { stdout: runaway_report }
    expect run_command("-", input: runaway) == CommandResult { stdout: runaway_report }
    expect run_with_list(tuesday, tuesday_list) == CommandResult { stdout: tuesday_report }
  })
}

test "a goal that has to be passed is a cent short at a tie" with scenarios {
  with_tool(() => {
    expect run_command("", input: "public: 5\nA: give 1 once public passes 5").stdout
      .contains("Not triggered: without this pledge public giving is 5.00, which is 0.01 short.")
  })
}

test "a name can't send escape codes to the terminal" with scenarios {
  with_tool(() => {
    expect run_command("", input: "A\u{1b}[2J: give 1").stdout.starts_with("A\u{fffd}[2J owes 1.00")
    expect run_command("", input: "A: match 1% of B\u{1b}[2J").stderr.ends_with("'B\\x1b[2J'\n")
  })
}

test "bad input gets a message and an exit code, and no bills" with scenarios {
  with_tool(() => {
    expect run_command("", input: "A: give 5\nB: match 50% of C") == CommandResult {
      exit_code: 1,
      stderr: "pledges: line 2, column 17: no sponsor is named 'C'\n",
    }

    write_file("latin1.txt", [0xe9])
    expect run_command("latin1.txt")
      == CommandResult { exit_code: 1, stderr: "pledges: the campaign isn't UTF-8 text\n" }
    expect run_command("x")
      == CommandResult { exit_code: 2, stderr: "pledges: \"x\": no such file or folder\n" }
    expect run_command("--help").stdout.contains("usage")
  })
}

// Leaves out the indents, and the padding that lines up a table.
fn evenly_spaced(report: Str) -> List<Text> {
  report.lines().map(line => line.words().list().join(" "))
}

test "every word and figure of the report is the model's" (seed: u32, drawn: Donation, chosen: Day?)
    with scenarios {
  with_tool(() => for_each_world(seed, random_world, small => {
    for factor in [1, 98_765] {
      world = small.scaled(factor)
      donation = drawn * factor
      latest = world.rows().map(row => row.day).max()
      on = chosen else latest else 0
      var options = "--donation {cents(donation)}"
      if world.list_file() is some(list) {
        write_file("gifts.csv", list)
        options.add(" --gifts gifts.csv")
        if on != latest { options.add(" --on {day(on)}") }
      }

      run = run_command(options, input: world.campaign_text())
      expect run.exit_code == 0 and run.stderr.is_empty()
      expect evenly_spaced(run.stdout) == expected_report(world, donation, on)
    }
  }))
}

test "a curly apostrophe makes no second donor or sponsor" with scenarios {
  with_tool(() => {
    campaign = """
      Joe’s Diner: match 100% of public, first 250 per donor
      Birch: match 50% of Joe's Diner
      Cedar: give 1,000 once donors reach 3
      """
    list = """
      date,donor,amount
      2026-12-01,Pat O'Neil,250
      2026-12-01,Pat O\u{2019}Neil,250
      2026-12-01,PAT O\u{2bc}NEIL,10
      2026-12-01,pat o\u{2018}neil,5
      2026-12-01,Pat ONeil,40

      """
    stdout = """
      Joe’s Diner owes 290.00
        Promised 100% of gifts from the public, first 250.00 per donor, with no cap.
        It leaves out 265.00 over its limit per donor.
        It matches 290.00 from the public.
        100% of 290.00 is 290.00.

      Birch owes 145.00
        Promised 50% of gifts from Joe’s Diner, with no cap.
        It matches 290.00 from Joe’s Diner.
        50% of 290.00 is 145.00.

      Cedar owes 0.00
        Promised a lump sum of 1,000.00, once donors reach 3.
        Not triggered: the donor count is 2, which is 1 short.

      Public gifts     555.00
      Sponsors' bills  435.00
      Total raised     990.00

      One more public donation of 100.00 from a new donor on 2026-12-01 would add 1,250.00, for a total of 2,240.00:
        The donation    +100.00
        Joe’s Diner     +100.00
        Birch            +50.00
        Cedar         +1,000.00  is triggered

      """
    expect run_with_list(campaign, list) == CommandResult { stdout }
  })
}

test "a sponsor's row is refused with another kind of apostrophe" with scenarios {
  with_tool(() => {
    list = "{header}2026-12-01,Ann,100\n2026-12-01,Joe’s Diner,500\n"
    expect run_with_list("Joe's Diner: give 500\n", list) == CommandResult {
      exit_code: 1,
      stderr: "pledges: gifts.csv, line 3: 'Joe’s Diner' is a sponsor, "
        + "so this may be their pledge being paid\n",
    }
  })
}

test "a control character is no name, and hides no sponsor" with scenarios {
  with_tool(() => {
    campaign = "Acme: give 1,000 once donors reach 2\n"
    start = "{header}2026-12-01,Ann,5\n2026-12-01,"
    expect run_with_list(campaign, "{start}\u{0},5\n")
      == CommandResult { exit_code: 1, stderr: "pledges: gifts.csv, line 3: the donor is blank\n" }

    paid = run_with_list(campaign, "{start}Acme\u{0},5\n")
    expect paid.exit_code == 1 and paid.stdout.is_empty()
    expect paid.stderr.contains("line 3: 'Acme\\x00' is a sponsor")

    expect run_command("", input: "Acme: give 5\nAcme\u{7f}: give 5\n") == CommandResult {
      exit_code: 1,
      stderr: "pledges: line 2, column 1: 'Acme\\x7f' already has a pledge\n",
    }

    expect run_command("", input: "Acme: give 5\n\u{0}\u{1b}: give 5\n") == CommandResult {
      exit_code: 1,
      stderr: "pledges: line 2, column 1: expected 'public:', or a sponsor's name and a colon\n",
    }
  })
}

test "a control character makes no second donor, and a tab still parts words" with scenarios {
  with_tool(() => {
    campaign = """
      Acme: match 100% of public, first 250 per donor
      Birch: give 1,000 once donors reach 3
      """
    list = """
      date,donor,amount,note
      2026-12-01,Ann Lee,200,
      2026-12-01,Ann Lee\u{7f},200,
      2026-12-01,Ann \u{1b} Lee,50,
      2026-12-01,Ann\tLee,50,
      2026-12-01,Bo,30,Good luck\u{2028}from us all

      """
    stdout = """
      Acme owes 280.00
        Promised 100% of gifts from the public, first 250.00 per donor, with no cap.
        It leaves out 250.00 over its limit per donor.
        It matches 280.00 from the public.
        100% of 280.00 is 280.00.

      Birch owes 0.00
        Promised a lump sum of 1,000.00, once donors reach 3.
        Not triggered: the donor count is 2, which is 1 short.

      Public gifts     530.00
      Sponsors' bills  280.00
      Total raised     810.00

      One more public donation of 100.00 from a new donor on 2026-12-01 would add 1,200.00, for a total of 2,010.00:
        The donation    +100.00
        Acme            +100.00
        Birch         +1,000.00  is triggered

      """
    expect run_with_list(campaign, list) == CommandResult { stdout }
  })
}
