// Rounding a bill up in steps.
import server/scenarios { CommandResult, run_command }
import ./tool { run_with_list, saved_report, with_tool }

test "a bill is raised to the next step, and one more donation may not move it" with scenarios {
  with_tool(() => {
    campaign = """
      public: 1,234
      Acme: match 50% of public, in steps of 100
      """
    run = run_command("", input: campaign)
    expect run.stdout.contains("Rounding up in steps of 100.00 adds 83.00.")
    expect run.stdout.contains("donation of 100.00 would add 100.00,")
    expect run == saved_report("next_step")
  })
}

test "a multiple of the step stays as it is, and so does zero" with scenarios {
  with_tool(() => {
    campaign = """
      public: 300.01
      Acme: match 1/3 of public, in steps of 100
      Birch: match 100% of Cedar, in steps of 50
      Cedar: give 500 once public reaches 9,000
      """
    run = run_command("", input: campaign)
    expect run.stdout.contains("Acme owes 100.00")
    expect run.stdout.contains("Birch owes 0.00")
    expect run == saved_report("multiple_of_step")
  })
}

test "other sponsors match the exact amount, before it's rounded up" with scenarios {
  with_tool(() => {
    campaign = """
      public: 1,000
      Acme: match 50% of others up to 5,000, in steps of 250
      Birch: match 25% of others
      """
    run = run_command("", input: campaign)
    expect run.stdout.contains("Acme owes 750.00")
    expect run.stdout.contains("and 714.2857... from other sponsors.")
    expect run == saved_report("matched_before_steps")
  })
}

test "a goal counts the bills once they're rounded up" with scenarios {
  with_tool(() => {
    campaign = """
      public: 1,000
      Acme: match 1/3 of public, in steps of 100 once public reaches 500
      Birch: give 200 once total reaches 1,400
      Cedar: give 50 once total passes 1,600
      """
    run = run_command("", input: campaign)
    expect run.stdout.contains("Triggered: the total got to 1,400.00 without this pledge.")
    expect run == saved_report("steps_meet_goal")
  })
}

test "steps go with dates, a limit per donor and a donor goal, and may have cents" with scenarios {
  with_tool(() => {
    campaign = """
      Acme: match 100% of public, dated 2026-12-01 to 2026-12-02, first 250 per donor, in steps of 12.50
      Birch: match 10% of public, in steps of 1,000 once donors reach 4
      """
    list = """
      date,donor,amount
      2026-12-01,Ann,400
      2026-12-02,Bo,30.10
      2026-11-30,Cy,75

      """
    run = run_with_list(campaign, list, "--donation 20")
    expect run.stdout.contains("Rounding up in steps of 12.50 adds 7.40.")
    expect run.stdout.contains("+1,000.00  is triggered")
    expect run == saved_report("steps_with_terms")
  })
}

test "if a cap cuts rounding up short, the report says what's really added" with scenarios {
  with_tool(() => {
    campaign = "public: 1,234\nAcme: match 50% of public up to 650, in steps of 100"
    run = run_command("", input: campaign)
    expect run.stdout.contains("in steps of 100.00 stops at the cap, and adds 33.00.")
    expect run == saved_report("stopped_at_cap")
  })
}

test "rounding up only stops at a cap that's below the next multiple" with scenarios {
  with_tool(() => {
    campaign = """
      public: 1,100
      Acme: match 100% of public up to 1,250, in steps of 500
      Birch: match 100% of public up to 1,500, in steps of 500
      Cedar: match 100% of public up to 1,050, in steps of 500
      """
    run = run_command("", input: campaign)
    expect run.stdout.contains("in steps of 500.00 stops at the cap, and adds 150.00.")
    expect run.stdout.contains("in steps of 500.00 adds 400.00.")
    expect run.stdout.contains("is 1,100.00, so the cap applies.")
    expect run == saved_report("three_caps")
  })
}

test "a step of zero, or steps on a lump sum, get their line and no report" with scenarios {
  with_tool(() => {
    start = "public: 100\nAcme: match 50% of public, in steps of"
    expect run_command("", input: "{start} 0\n") == CommandResult {
      exit_code: 1,
      stderr: "pledges: line 2, column 40: a step has to be more than zero\n",
    }

    expect run_command("", input: "{start} 10\nBirch: give 120, in steps of 100\n")
      == CommandResult {
        exit_code: 1,
        stderr: "pledges: line 3, column 18: "
          + "expected the end of the line, but found 'in steps of 100'\n",
      }
  })
}
