import ./helpers { fraction }
import ./parse { read_campaign }

fn gifts_of(campaign: Campaign, cents: [Int]) -> Gifts {
  Gifts(campaign.public, cents.map(amount => fraction(amount)))
}

test "a gift that's a cent too high or too low is caught" {
  campaign = read_campaign("public: 1\nA: match 50% of others\nB: match 50% of others up to 0.60")
  a = each(78..83)
  b = each(59, 60, 61, 90)
  expect is_consistent(campaign, [true, true], gifts_of(campaign, [a, b])) == (a == 80 and b == 60)
}

test "a pledge has to give just when it's in force" {
  campaign = read_campaign("A: give 1")
  in_force = each(true, false)
  expect is_consistent(campaign, [in_force], gifts_of(campaign, [100])) == in_force
  expect is_consistent(campaign, [in_force], gifts_of(campaign, [0])) != in_force
  expect not is_consistent(campaign, [in_force], gifts_of(campaign, []))
}

test "a circle that holds itself up is consistent, but isn't approved in any order" {
  campaign = read_campaign("public: 1\nA: match 100% of B up to 5\nB: match 100% of A up to 5")
  inflated = gifts_of(campaign, [500, 500])
  expect is_consistent(campaign, [true, true], inflated)
  expect not approves(campaign, [true, true], inflated, [0, 1])
  expect not approves(campaign, [true, true], inflated, [1, 0])
  expect approves(campaign, [true, true], gifts_of(campaign, [0, 0]), [])
}
