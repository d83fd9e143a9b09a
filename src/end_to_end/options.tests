// The command line: --donation, --on and --gifts.
import server/scenarios { run_command, write_file }
import ../helpers { cents, day, header }
import ../worlds { Day, Donation }
import ./tool { run_with_list, saved_report, with_tool }

test "the size of the donation can be chosen" with scenarios {
  with_tool(() => {
    expect run_command("library.txt --donation 1,000").stdout
      .contains("donation of 1,000.00 would add 15,227.28, for a total of 57,500.00")
    refused = run_command("library.txt --donation 0.001")
    expect refused.exit_code == 2 and refused.stderr.contains("must be an amount")
  })
}

test "the last --donation counts, even one that loses money" with scenarios {
  with_tool(() => {
    campaign = """
      public: 950
      Acme: match 100% of others
      Birch: match 100% of others once total reaches 2,000
      Cedar: give 25 once public passes 950

      """
    run = run_command("--donation 1 --donation 50", input: campaign)
    expect run.stdout.contains("donation of 50.00 would lose 875.00,")
    expect run == saved_report("donation_loses")
  })
}

test "one more donation is on the list's latest date, unless --on gives one" with scenarios {
  with_tool(() => {
    campaign = "public: 1\nA: match 50% of public"
    list = "{header}2026-12-01,Ann,3\n2027-01-02,Ann,0\n2026-12-31,Bo,6"
    expect run_with_list(campaign, list).stdout
      .contains("of 100.00 from a new donor on 2027-01-02 would add 150.00, for a total of 165.00")
    expect run_with_list(campaign, each(list, header), "--on 2020-02-29").stdout
      .contains("of 100.00 from a new donor on 2020-02-29 would add 150.00")
  })
}

test "a list that can't be read, or a donation that can't be dated, exits with 2" with scenarios {
  with_tool(() => {
    write_file("none.csv", header)
    (options, reason) = each(
      ("--gifts missing.csv", "no such file"),
      ("--gifts none.csv", "the list has no gifts"),
      ("--gifts none.csv --on 2027-02-29", "--on"),
      ("--on 2026-12-01", "--on needs --gifts"),
    )
    refused = run_command("library.txt {options}")
    expect refused.exit_code == 2 and refused.stdout.is_empty() and refused.stderr.contains(reason)
  })
}

test "a second list is refused, even if it's the same one" with scenarios {
  with_tool(() => {
    write_file("web.csv", "{header}2026-12-01,Ann,500\n")
    write_file("post.csv", "{header}2026-12-01,Bo,20\n")
    gifts = each("--gifts ", "--gifts=")
    refused = run_command(
      "{gifts}web.csv {gifts}{each("post.csv", "web.csv")}",
      input: "Acme: match 100% of public\n",
    )
    expect refused.exit_code == 2 and refused.stdout.is_empty()
    expect refused.stderr.contains("--gifts")
  })
}

test "a campaign's file isn't a second list, whatever it's named" with scenarios {
  with_tool(() => {
    write_file("--gifts", "Acme: match 100% of public\n")
    write_file("web.csv", "{header}2026-12-01,Ann,500\n")
    expect run_command("--gifts web.csv -- --gifts").stdout.starts_with("Acme owes 500.00\n")
  })
}

// The lists have 1, 10 and 100, so that a total shows which were counted.
type ListNumber = Int where 0 <= it <= 2
type Argument = list(ListNumber) | joined_list(ListNumber) | donation(Donation) | on(Day)
type Arguments = List<Argument> where it.size <= 5

test "every list that's named is counted, or the run is refused" (arguments: Arguments)
    with scenarios {
  with_tool(() => {
    for number in 0..=2 {
      write_file("{number}.csv", "{header}{day(0)},Ann,{10.pow(number)}\n")
    }

    var words = List<Text>(), amounts = List<Int>(), donation = 10_000, on: Int? = none
    for argument in arguments {
      match argument {
        :list(number) | :joined_list(number) => {
          words.push(
            if argument is :list(_) { "--gifts {number}.csv" } else { "--gifts={number}.csv" }
          )
          amounts.push(100 * 10.pow(number))
        }
        :donation(amount) => {
          words.push("--donation {cents(amount)}")
          donation = amount
        }
        :on(number) => {
          words.push("--on {day(number)}")
          on = number
        }
      }
    }

    run = run_command(words.join(" "), input: "Acme: match 100% of public\n")
    if run.exit_code != 0 {
      expect run.exit_code == 2 and run.stdout.is_empty() and run.stderr.contains("--gifts")
      expect amounts.size > 1 or (amounts.is_empty() and on is not none)
      return
    }

    expect run.stdout.starts_with("Acme owes {cents(amounts.sum())}\n")

    // Any other option may be repeated, and its last value is used.
    from_whom = if amounts.is_empty() { "" } else { " from a new donor on {day(on else 0)}" }
    expect run.stdout.contains("donation of {cents(donation)}{from_whom} would add")
  })
}
