// Reading a donor list, or refusing it.
import server/scenarios { CommandResult }
import ../helpers { header, odd_line_ends }
import ./tool { run_with_list, saved_report, with_tool }

test "a spreadsheet's export is read as it comes" with scenarios {
  with_tool(() => {
    campaign = """
      First Friends: give 60 once donors reach 2
      Acme: match 200% of public + First Friends, dated 2028-02-28 to 2028-02-29, first 1,000 per donor once public reaches 1,300
      """
    list = "\u{feff}Amount,Note,DONOR,Date\r\n\"1,250.50\",\"Good luck,\r\nall\",\"Wu, Dana\",2028-02-29\r\n\r\n"
      + " 49.5 ,,\"Al \"\"Bud\"\" Ray\", 2028-03-01\r\n"
    run = run_with_list(campaign, list)
    expect run.stdout.contains("the donor count is 2.")
    expect run.stdout.contains("Public gifts     1,300.00")
    expect run == saved_report("spreadsheet")
  })
}

test "a list may have no gifts yet" with scenarios {
  with_tool(() => {
    campaign = """
      Acme: match 100% of public, first 25 per donor once donors reach 1
      Birch: give 500 once donors reach 1,000
      """
    run = run_with_list(campaign, header, "--on 2026-12-01")
    expect run.stdout.contains("the donor count is 0, which is 1 short.")
    expect run == saved_report("no_gifts")
  })
}

test "a mistake in the list is refused with its file and line" with scenarios {
  with_tool(() => {
    expect run_with_list(
      "Acme Tools: give 500 once total reaches 600\n",
      "{header}2026-12-01,Ann,100\n2026-12-02,ACME  tools,500\n",
    )
      == CommandResult {
        exit_code: 1,
        stderr: "pledges: gifts.csv, line 3: 'ACME tools' is a sponsor, "
          + "so this may be their pledge being paid\n",
      }

    expect run_with_list(
      "Acme: match 100% of public\n",
      "{header}2027-02-28,Ann,100\n2027-02-29,Bo,100\n",
    )
      == CommandResult {
        exit_code: 1,
        stderr: "pledges: gifts.csv, line 3: expected a real date, such as 2026-12-01\n",
      }
  })
}

test "a list with odd line ends is refused, and not read as having no gifts" with scenarios {
  with_tool(() => {
    odd = each(odd_line_ends)
    list = "date,donor,amount,note{odd}2026-12-01,Ann,500,hi"
    expect run_with_list("Acme: match 100% of public\n", list, "--on 2026-12-01") == CommandResult {
      exit_code: 1,
      stderr: "pledges: gifts.csv, line 1: a line has to end with LF or CR LF\n",
    }
  })
}

test "valid CSV is believed, with its repeats, refunds, namesakes and long notes" with scenarios {
  with_tool(() => {
    campaign =
      "Acme: match 100% of public, first 250 per donor\nBirch: give 500 once donors reach 5\n"
    list = """
      date,donor,amount,note
      2026-12-01,Anonymous,200,
      2026-12-01,Anonymous,150,
      2026-12-01,Ann,40,refunded
      2026-12-01,Bo,30,
      2026-12-01,Bo,30,
      2026-12-02,Cy,10,"
      2026-12-03,Di,999,hi
      2026-12-03,Ed,999,"

      """
    run = run_with_list(campaign, list)
    expect run.stdout.contains("It leaves out 100.00 over its limit per donor.")
    expect run.stdout.contains("the donor count is 4,")
    expect run.stdout.contains("Public gifts     460.00")
    expect run == saved_report("believed_list")
  })
}

test "a negative refund is refused" with scenarios {
  with_tool(() => {
    list = "{header}2026-12-01,Ann,40\n2026-12-02,Ann,-40\n"
    expect run_with_list("Acme: match 100% of public\n", list) == CommandResult {
      exit_code: 1,
      stderr: "pledges: gifts.csv, line 3: expected an amount, such as 25 or 1,250.50\n",
    }
  })
}
