// How a campaign's comments, quotes and commas are read.
import server/scenarios { CommandResult, run_command }
import ../helpers { header }
import ./tool { run_with_list, saved_report, with_tool }

test "a name that starts with # is a comment, and a quoted one may have a comma" with scenarios {
  with_tool(() => {
    campaign = """
      public: 1,000
      #1 Auto: give 5,000
      Hatfield: match 100% of public + "McCoy, Inc."
      "McCoy, Inc.": match 100% of Hatfield
      Cedar: match 50% of others up to 2,000

      """
    run = run_command("", input: campaign)
    expect not run.stdout.contains("Auto")
    expect run.stdout.contains("Runaway: Hatfield and McCoy, Inc.")
    expect run == saved_report("quoted_runaway")
  })
}

test "a line may end with a comma, and a goal may follow one" with scenarios {
  with_tool(() => {
    campaign = """
      public: 1,000,
      Acme: match 50% of public, first 250 per donor, up to 1,000, in steps of 100, once total reaches 1,000,
      Birch: give 1,200, once donors reach 2,
      Cedar: match 10% of Birch,
      Dana: match 1/3 of Acme up to 50,in steps of 7

      """
    list = "{header}2026-12-01,Ann,400\n2026-12-02,Bo,20\n"
    expect run_with_list(campaign, list) == saved_report("spare_commas")
  })
}

test "steps after a cap need just one comma" with scenarios {
  with_tool(() => {
    start = "public: 100\nAcme: match 50% of public up to 5,000"
    (comma, rest, column) = each(("", "in steps of 100", 39), (",", ", in steps of 100", 40))
    expect run_command("", input: "{start}{comma} {rest}\n") == CommandResult {
      exit_code: 1,
      stderr: "pledges: line 2, column {column}: expected the end of the line, but found '{rest}'\n",
    }
  })
}
