// What a list lets a pledge say: its dates, its limit per donor and a donor goal.
import server/scenarios { CommandResult, run_command }
import ../helpers { header }
import ./tool { run_with_list, saved_report, with_tool }

test "terms are refused without a list" with scenarios {
  with_tool(() => {
    campaign = "public: 1,000\nAcme: match 100% of public, first 250 per donor\n"
    expect run_command("", input: campaign) == CommandResult {
      exit_code: 1,
      stderr: "pledges: line 2, column 1: this pledge needs a list of gifts, from --gifts\n",
    }
  })
}

test "a match says what it leaves out, and a new donor can meet a goal" with scenarios {
  with_tool(() => {
    campaign = """
      public: 40
      Acme: match 100% of public, dated 2026-12-01 to 2026-12-02, first 250 per donor, up to 5,000
      Birch: give 1,000 once donors reach 5
      """
    list = """
      date,donor,amount
      2026-12-02,Ann Lee,200
      2026-11-30,Bo Chan,300
      2026-12-01,ann  LEE,200
      2026-12-01,Bo Chan,100
      2026-11-29,Cy Diaz,200
      2026-12-02,Di Fox,250
      2026-12-01,Ed Gray,0

      """
    run = run_with_list(campaign, list)
    expect run.stdout.contains("40.00 with no donor or date, 500.00 outside its dates and 150.00")
    expect run.stdout.contains("+1,000.00  is triggered")
    expect run == saved_report("left_out")
  })
}

test "matches with different terms match each other whole" with scenarios {
  with_tool(() => {
    campaign = """
      Acme: match 50% of others, first 100 per donor
      Birch: match 50% of others, dated 2026-12-01 to 2026-12-01 up to 900
      Cedar: give 300 once total reaches 2,450
      """
    list = """
      date,donor,amount
      2026-12-01,Ann,600
      2026-12-02,Bo,900
      2026-12-01,Cy,50

      """
    run = run_with_list(campaign, list, "--donation 400 --on 2026-12-01")
    expect run.stdout.contains("250.00 from the public and 516.6666... from other sponsors.")
    expect run.stdout.contains("650.00 from the public and 383.3333... from other sponsors.")
    expect run == saved_report("different_terms")
  })
}

test "one more donation within a match's dates can start a runaway" with scenarios {
  with_tool(() => {
    campaign = """
      Hatfield: match 100% of others, dated 2026-12-01 to 2026-12-02
      McCoy: match 100% of Hatfield
      """
    list = """
      date,donor,amount
      2026-11-30,Ann,75
      2026-12-03,Bo,25

      """
    run = run_with_list(campaign, list, "--on 2026-12-02")
    expect run.stdout.contains("Hatfield        +0.00  runs away, and is left unbilled")
    expect run == saved_report("dated_runaway")
  })
}

test "a donor goal counts the different donors who gave something, and no sponsors" with scenarios {
  with_tool(() => {
    campaign = "public: 9\nA: give 1 once donors reach 1,200\nB: give 2 once donors reach 1,201"
    rows = List.filled_by(1_200, i => "2026-12-01,Donor {i},1\n").join("")
    list = "{header}{rows}2026-12-01,DONOR 7,1\n2026-12-01,Donor 8,0\n2026-12-01,Nil,0"
    output = run_with_list(campaign, list).stdout
    expect output.starts_with("""
      A owes 1.00
        Promised a lump sum of 1.00, once donors reach 1,200.
        Triggered: the donor count is 1,200.

      B owes 0.00
        Promised a lump sum of 2.00, once donors reach 1,201.
        Not triggered: the donor count is 1,200, which is 1 short.
      """)
    expect output.ends_with("+2.00  is triggered\n")
    expect run_with_list(campaign, list, "--donation 0").stdout.contains("would add 0.00,")
  })
}
