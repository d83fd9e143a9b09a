import ./helpers { fraction, header }
import ./parse { read_campaign }

const pair = Circle { downstream: [0, 1], upstream: [0, 1] }

// Offers A and B as a runaway with these rises. Money is said to reach A first.
fn approves_pair(text: Text, rises: [Int] = [1, 1], in_force: [Bool] = [true, true]) -> Bool {
  runaway = Runaway { circle: pair, rises: rises.map(rise => fraction(rise)) }
  approves(read_campaign(text), in_force, [runaway], [0, 1])
}

test "a pair is approved just when its rates feed back all that comes in" {
  percent = each(0, 49, 50, 51)
  campaign = "public: 1\nA: match 200% of {each("others", "public + B")}\nB: match {percent}% of A"
  expect approves_pair(campaign, rises: [2, 1]) == (percent >= 50)
}

test "no rises get a pair approved if it settles" {
  campaign = "public: 1\nA: match 200% of others\nB: match 49% of others"
  expect not approves_pair(campaign, rises: [each(0..5), each(0..5)])
}

test "a pledge with a cap isn't approved, however high that is" {
  pledge = each("match 100% of A up to 1,000,000,000", "give 5")
  expect not approves_pair("public: 1\nA: match 100% of others\nB: {pledge}")
}

test "a pair that no money reaches isn't approved" {
  expect not approves_pair("A: match 100% of others\nB: match 100% of others")
  expect not approves_pair("public: 1\nA: match 100% of B\nB: match 100% of A")
}

test "a pledge that isn't in force isn't approved" {
  campaign = "public: 1\nA: match 100% of others\nB: match 100% of others"
  in_force = [each(true, false), each(true, false)]
  expect approves_pair(campaign, in_force: in_force) == (in_force == [true, true])
}

test "a sponsor who promised nothing isn't where the money came from" {
  feeder = each("give 0", "match 0% of public", "match 50% of public up to 0", "give 1")
  campaign = read_campaign("public: 1\nA: match 100% of B + C\nB: match 100% of A\nC: {feeder}")
  runaway = Runaway { circle: pair, rises: [fraction(1), fraction(1)] }
  expect approves(campaign, [true; 3], [runaway], [2, 0, 1]) == (feeder == "give 1")
  expect not approves(campaign, [true; 3], [runaway], [])
}

test "a third sponsor is approved as part of a runaway only if they both drive it and follow it" {
  drives_it = each(true, false)
  follows_it = each(true, false)
  campaign = read_campaign("""
    public: 1
    A: match 100% of public + B{if drives_it { " + C" } else { "" }}
    B: match 100% of A
    C: match 1% of {if follows_it { each("others", "public + B") } else { "public" }}
    """)

  orders: List<List<Size>> = [[0, 1, 2], [0, 2, 1], [1, 0, 2], [1, 2, 0], [2, 0, 1], [2, 1, 0]]
  rises = [fraction(1), fraction(1), fraction(0)]
  is_approved = orders.any(downstream => orders.any(upstream => {
    runaway = Runaway { circle: Circle { downstream, upstream }, rises }
    approves(campaign, [true; 3], [runaway], [0, 1, 2])
  }))

  expect is_approved == (drives_it and follows_it)
}

test "a pair isn't approved if its terms leave out all the money" {
  limit = each(0, 1)
  campaign = read_campaign(
    "public: 1\nA: match 100% of others, first {limit} per donor\nB: match 100% of A",
    "{header}2026-12-01,Ann,5".bytes,
  )
  runaway = Runaway { circle: pair, rises: [fraction(1), fraction(1)] }
  expect approves(campaign, [true, true], [runaway], [0, 1]) == (limit > 0)
}
