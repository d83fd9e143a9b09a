import ./helpers { fraction, no_gifts }
import ./parse { read_campaign }

fn gifts_of(cents: [Int]) -> SponsorGifts { SponsorGifts(cents.map(amount => fraction(amount))) }

test "a gift that's a cent too high or too low is caught" {
  campaign = read_campaign("public: 1\nA: match 50% of others\nB: match 50% of others up to 0.60")
  a = each(78..83)
  b = each(59, 60, 61, 90)
  expect is_consistent(campaign, [true, true], gifts_of([a, b])) == (a == 80 and b == 60)
}

test "a pledge has to give just when it's in force" {
  campaign = read_campaign("A: give 1")
  in_force = each(true, false)
  expect is_consistent(campaign, [in_force], gifts_of([100])) == in_force
  expect is_consistent(campaign, [in_force], gifts_of([0])) != in_force
  expect not is_consistent(campaign, [in_force], gifts_of([]))
}

test "a circle that holds itself up is consistent, but isn't approved in any order" {
  campaign = read_campaign("public: 1\nA: match 100% of B up to 5\nB: match 100% of A up to 5")
  inflated = gifts_of([500, 500])
  expect is_consistent(campaign, [true, true], inflated)
  expect not approves(campaign, [true, true], inflated, [0, 1])
  expect not approves(campaign, [true, true], inflated, [1, 0])
  expect approves(campaign, [true, true], gifts_of([0, 0]), [])
}

test "money that a match leaves out doesn't hold up a circle" {
  campaign = read_campaign(
    "public: 1\nA: match 100% of others, first 9 per donor\nB: match 100% of A up to 5",
    no_gifts,
  )
  expect is_consistent(campaign, [true, true], gifts_of([500, 500]))
  expect not approves(campaign, [true, true], gifts_of([500, 500]), [0, 1])
  expect approves(campaign, [true, true], gifts_of([0, 0]), [])
}
