// How the names of sponsors and donors are compared and printed.
import server/scenarios { CommandResult, run_command }
import ../helpers { header }
import ./tool { run_with_list, saved_report, with_tool }

test "a curly apostrophe makes no second donor or sponsor" with scenarios {
  with_tool(() => {
    campaign = """
      Joe’s Diner: match 100% of public, first 250 per donor
      Birch: match 50% of Joe's Diner
      Cedar: give 1,000 once donors reach 3
      """
    list = """
      date,donor,amount
      2026-12-01,Pat O'Neil,250
      2026-12-01,Pat O\u{2019}Neil,250
      2026-12-01,PAT O\u{2bc}NEIL,10
      2026-12-01,pat o\u{2018}neil,5
      2026-12-01,Pat ONeil,40

      """
    run = run_with_list(campaign, list)
    expect run.stdout.contains("It matches 290.00 from Joe’s Diner.")
    expect run.stdout.contains("the donor count is 2,")
    expect run == saved_report("apostrophes")
  })
}

test "a sponsor's row is refused with another kind of apostrophe" with scenarios {
  with_tool(() => {
    list = "{header}2026-12-01,Ann,100\n2026-12-01,Joe’s Diner,500\n"
    expect run_with_list("Joe's Diner: give 500\n", list) == CommandResult {
      exit_code: 1,
      stderr: "pledges: gifts.csv, line 3: 'Joe’s Diner' is a sponsor, "
        + "so this may be their pledge being paid\n",
    }
  })
}

test "a control character makes no second donor, and a tab still parts words" with scenarios {
  with_tool(() => {
    campaign = """
      Acme: match 100% of public, first 250 per donor
      Birch: give 1,000 once donors reach 3
      """
    list = """
      date,donor,amount,note
      2026-12-01,Ann Lee,200,
      2026-12-01,Ann Lee\u{7f},200,
      2026-12-01,Ann \u{1b} Lee,50,
      2026-12-01,Ann\tLee,50,
      2026-12-01,Bo,30,Good luck\u{2028}from us all

      """
    run = run_with_list(campaign, list)
    expect run.stdout.contains("It leaves out 250.00 over its limit per donor.")
    expect run.stdout.contains("the donor count is 2,")
    expect run == saved_report("control_characters")
  })
}

test "a control character is no name, and hides no sponsor" with scenarios {
  with_tool(() => {
    campaign = "Acme: give 1,000 once donors reach 2\n"
    start = "{header}2026-12-01,Ann,5\n2026-12-01,"
    expect run_with_list(campaign, "{start}\u{0},5\n")
      == CommandResult { exit_code: 1, stderr: "pledges: gifts.csv, line 3: the donor is blank\n" }

    paid = run_with_list(campaign, "{start}Acme\u{0},5\n")
    expect paid.exit_code == 1 and paid.stdout.is_empty()
    expect paid.stderr.contains("line 3: 'Acme\\x00' is a sponsor")

    expect run_command("", input: "Acme: give 5\nAcme\u{7f}: give 5\n") == CommandResult {
      exit_code: 1,
      stderr: "pledges: line 2, column 1: 'Acme\\x7f' already has a pledge\n",
    }

    expect run_command("", input: "Acme: give 5\n\u{0}\u{1b}: give 5\n") == CommandResult {
      exit_code: 1,
      stderr: "pledges: line 2, column 1: expected 'public:', or a sponsor's name and a colon\n",
    }
  })
}

test "a name can't send escape codes to the terminal" with scenarios {
  with_tool(() => {
    expect run_command("", input: "A\u{1b}[2J: give 1").stdout.starts_with("A\u{fffd}[2J owes 1.00")
    expect run_command("", input: "A: match 1% of B\u{1b}[2J").stderr.ends_with("'B\\x1b[2J'\n")
  })
}
