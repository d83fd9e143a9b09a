import ./helpers { header }
import ./parse { read_campaign }

// Each bill, the total raised, and any runaways.
fn settled(text: Text, list: [u8]? = none) -> Text {
  campaign = read_campaign(text, list)
  settlement = settle(campaign)
  var parts = List<Text>()
  for sponsor, bill in settlement.outcome.bills {
    parts.push("{campaign.pledges[sponsor].sponsor} {bill.amount}")
  }

  parts.push("total {settlement.outcome.total}")
  for group in settlement.runaways {
    parts.push("runaway " + group.map(sponsor => campaign.pledges[sponsor].sponsor).join("+"))
  }

  parts.join("; ")
}

test "a campaign with no pledges raises what the public gave" {
  expect settled("") == "total 0.00"
  expect settled("public: 7") == "total 7.00"
}

test "bills are rounded down, and the total is the sum of the rounded bills" {
  expect settled("public: 1\nA: match 50% of public + B\nB: match 50% of A")
    == "A 0.66; B 0.33; total 1.99"
}

test "a runaway is named, and nobody matches its money" {
  expect settled("""
    public: 10
    A: match 100% of others
    B: match 100% of others
    Capped: match 50% of others up to 900
    """)
    == "A 0.00; B 0.00; Capped 5.00; total 15.00; runaway A+B"
}

test "three halves run away together, though no two of them would" {
  expect settled("""
    public: 0.01
    A: match 50% of others
    B: match 50% of others
    C: match 50% of others
    """)
    == "A 0.00; B 0.00; C 0.00; total 0.01; runaway A+B+C"
}

test "an uncapped pledge that only feeds a runaway, or only follows one, is billed" {
  expect settled("""
    public: 10
    Feeder: match 100% of public
    A: match 100% of Feeder + B
    B: match 100% of A
    Follower: match 50% of public + A
    """)
    == "Feeder 10.00; A 0.00; B 0.00; Follower 5.00; total 25.00; runaway A+B"
}

test "a circle needs money to run away with" {
  expect settled("A: match 200% of others\nB: match 200% of others") == "A 0.00; B 0.00; total 0.00"
}

test "a circle that all but runs away is billed exactly, however large that is" {
  expect settled("public: 1\nA: match 100% of others\nB: match 99.999999999999999999% of A")
    == "A 100,000,000,000,000,000,000.00; B 99,999,999,999,999,999,999.00; "
      + "total 200,000,000,000,000,000,000.00"
}

test "a tie reaches a goal, and doesn't pass it" {
  expect settled("public: 10\nA: give 1 once total reaches 10") == "A 1.00; total 11.00"
  expect settled("public: 10\nA: give 1 once total passes 10") == "A 0.00; total 10.00"
  expect settled("public: 10.01\nA: give 1 once total passes 10") == "A 1.00; total 11.01"
}

test "a goal for the public leaves out the sponsors" {
  expect settled("public: 5\nA: give 50\nB: give 1 once public reaches 10")
    == "A 50.00; B 0.00; total 55.00"
}

test "a pledge doesn't trigger itself, directly or through its matchers" {
  expect settled("public: 4\nA: give 50 once total reaches 10\nB: match 100% of others")
    == "A 0.00; B 4.00; total 8.00"
}

test "two pledges that each wait for the other both go on waiting" {
  expect settled("public: 1\nA: give 50 once total reaches 10\nB: give 50 once total reaches 10")
    == "A 0.00; B 0.00; total 1.00"
}

test "one goal leads to the next, and a late match covers the earlier gifts too" {
  expect settled("""
    public: 10
    C: match 10% of others once total reaches 30
    B: give 5 once total reaches 20
    A: match 100% of others up to 16
    """)
    == "C 3.10; B 5.00; A 16.00; total 34.10"
}

test "parts of a cent that nobody pays don't meet a goal" {
  expect settled("""
    public: 1
    A: match 1/3 of public
    B: match 2/3 of public
    C: give 5 once total reaches 2
    """)
    == "A 0.33; B 0.66; C 0.00; total 1.99"
}

test "a pledge that's still waiting isn't part of a runaway" {
  expect settled(
    "public: 9\nA: match 100% of others\nB: match 100% of others once total reaches 20"
  ) == "A 9.00; B 0.00; total 18.00"
}

test "a pledge whose goal is met is part of a runaway, even one that doesn't need it" {
  goal = each("", "once public reaches 5", "once total reaches 5", "once total reaches 50")
  expect settled("""
    public: 10
    Lump: give 90
    A: match 100% of others
    B: match 100% of others
    C: match 100% of others {goal}
    """)
    == "Lump 90.00; A 0.00; B 0.00; C 0.00; total 100.00; runaway A+B+C"
}

test "a goal that only a runaway's money met isn't met" {
  expect settled("""
    public: 10
    A: match 100% of others
    Lump: give 5 once total reaches 20
    B: match 100% of others once total reaches 30
    """)
    == "A 0.00; Lump 0.00; B 0.00; total 10.00; runaway A+B"
}

test "a runaway's money doesn't meet a higher goal, and so start a second runaway" {
  goal = each("", "once public reaches 1", "once total reaches 150", "once total reaches 399.99")
  expect settled("""
    public: 100
    Lump: give 100
    A: match 100% of public + B
    B: match 100% of A {goal}
    C: match 100% of public + D
    D: match 100% of C once total reaches 400
    """)
    == "Lump 100.00; A 0.00; B 0.00; C 100.00; D 0.00; total 300.00; runaway A+B"
}

test "a second runaway can be waiting behind a goal" {
  expect settled("""
    public: 10
    A: match 100% of public + B
    B: match 100% of A
    C: match 100% of public + D
    D: match 100% of C once total reaches 20
    """)
    == "A 0.00; B 0.00; C 0.00; D 0.00; total 10.00; runaway A+B; runaway C+D"
}

test "two pledges that would run away don't, if each is waiting for the other" {
  expect settled("""
    public: 10
    A: match 100% of others once total reaches 15
    B: match 100% of others once total reaches 15
    """)
    == "A 0.00; B 0.00; total 10.00"
}

test "a circle that only a runaway's money reaches is named too, if its goals are met" {
  campaign = """
    public: 10
    A: match 100% of public + B
    B: match 100% of A
    C: match 100% of A + D
    D: match 100% of C
    """
  bills = "A 0.00; B 0.00; C 0.00; D 0.00; total 10.00"
  expect settled(campaign) == "{bills}; runaway A+B; runaway C+D"
  expect settled("{campaign} once public reaches 10") == "{bills}; runaway A+B; runaway C+D"
  expect settled("{campaign} once total reaches 11") == "{bills}; runaway A+B"
}

const ann_and_bo: List<u8> = concat([header, "2026-12-01,Ann,30\n2026-12-02,Bo,10"])

test "terms limit only the public's money, and a goal measures all of it" {
  expect settled(
    """
      public: 60
      Lump: give 500
      A: match 50% of {each("others", "public + Lump")}, first 20 per donor once public reaches 100
      """,
    ann_and_bo,
  ) == "Lump 500.00; A 265.00; total 865.00"
}

test "money that a match leaves out starts no runaway there, but a sponsor's does" {
  pair = """
    public: 60
    A: match 100% of others, dated 2026-12-03 to 2026-12-04
    B: match 100% of {each("A", "others, first 0 per donor")}
    """
  expect settled(pair, ann_and_bo) == "A 0.00; B 0.00; total 100.00"
  expect settled("{pair}\nC: give 1 once donors reach 2", ann_and_bo)
    == "A 0.00; B 0.00; C 1.00; total 101.00; runaway A+B"
}

test "a bill is worked out to the cent before it's raised to a step" {
  pledge = "A: match 1/3 of public, in steps of 100"
  expect settled("public: 0.02\n{pledge}") == "A 0.00; total 0.02"
  expect settled("public: 300.02\n{pledge}") == "A 100.00; total 400.02"
  expect settled("public: 300.03\n{pledge}") == "A 200.00; total 500.03"
}

test "rounding up stops at the cap" {
  (cap, bill) = each((0, 0), (610, 610), (617, 617), (650, 650), (700, 700), (710, 700))
  expect settled("public: 1,234\nA: match 50% of public up to {cap}, in steps of 100")
    .starts_with("A {bill}.00;")
}

test "what rounding up adds is matched by nobody, but counts toward their goals" {
  expect settled("""
    public: 10
    A: match 10% of public, in steps of 100
    B: match 100% of A
    C: give 5 once total reaches 111
    """)
    == "A 100.00; B 1.00; C 5.00; total 116.00"
}

test "a pledge can't round itself up to its own goal" {
  expect settled("public: 10\nA: match 10% of public, in steps of 100 once total reaches 50")
    == "A 0.00; total 10.00"
}

test "rounding up can meet the goal of a runaway, whose own steps add nothing" {
  expect settled("""
    public: 10
    Round: match 10% of public, in steps of 100
    A: match 100% of public + B, in steps of 7
    B: match 100% of A, in steps of 7 once total reaches 110
    """)
    == "Round 100.00; A 0.00; B 0.00; total 110.00; runaway A+B"
}
