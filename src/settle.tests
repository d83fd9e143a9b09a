import ./parse { read_campaign }

// Each bill, the total raised, and any runaways.
fn settled(text: Text) -> Text {
  campaign = read_campaign(text)
  settlement = settle(campaign)
  var parts = List<Text>()
  for sponsor, bill in settlement.outcome.bills {
    parts.push("{campaign.pledges[sponsor].sponsor} {bill}")
  }

  parts.push("total {settlement.outcome.total}")
  for group in settlement.runaways {
    parts.push("runaway " + group.map(sponsor => campaign.pledges[sponsor].sponsor).join("+"))
  }

  parts.join("; ")
}

test "a campaign with no pledges raises what the public gave" {
  expect settled("") == "total 0.00"
  expect settled("public: 7") == "total 7.00"
}

test "bills are rounded down, and the total is the sum of the rounded bills" {
  expect settled("public: 1\nA: match 50% of public + B\nB: match 50% of A")
    == "A 0.66; B 0.33; total 1.99"
}

test "a runaway is named, and nobody matches its money" {
  expect settled("""
    public: 10
    A: match 100% of others
    B: match 100% of others
    Capped: match 50% of others up to 900
    """)
    == "A 0.00; B 0.00; Capped 5.00; total 15.00; runaway A+B"
}

test "three halves run away together, though no two of them would" {
  expect settled("""
    public: 0.01
    A: match 50% of others
    B: match 50% of others
    C: match 50% of others
    """)
    == "A 0.00; B 0.00; C 0.00; total 0.01; runaway A+B+C"
}

test "an uncapped pledge that only feeds a runaway, or only follows one, is billed" {
  expect settled("""
    public: 10
    Feeder: match 100% of public
    A: match 100% of Feeder + B
    B: match 100% of A
    Follower: match 50% of public + A
    """)
    == "Feeder 10.00; A 0.00; B 0.00; Follower 5.00; total 25.00; runaway A+B"
}

test "a circle needs money to run away with" {
  expect settled("A: match 200% of others\nB: match 200% of others") == "A 0.00; B 0.00; total 0.00"
}

test "a circle that all but runs away is billed exactly, however large that is" {
  expect settled("public: 1\nA: match 100% of others\nB: match 99.999999999999999999% of A")
    == "A 100,000,000,000,000,000,000.00; B 99,999,999,999,999,999,999.00; "
      + "total 200,000,000,000,000,000,000.00"
}
