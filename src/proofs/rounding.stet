// Why a larger gift never has a smaller bill, and why no bill is far above its gift.
part of settle

proof fn bills_keep_order(campaign: Campaign, low: Plan, high: Plan, sponsor: Int) {
  require low.is_well_formed(campaign) and high.is_well_formed(campaign) and low.is_at_most(high)
  require 0 <= sponsor < campaign.pledges.size

  claim low.bill(campaign, sponsor) <= high.bill(campaign, sponsor)

  rounding_keeps_order(
    low.gift(sponsor),
    low.parts_per_cent,
    high.gift(sponsor),
    high.parts_per_cent,
  )
}

proof fn rounding_keeps_order(a: Int, b: Int, c: Int, d: Int) {
  require a >= 0 and b > 0 and c >= 0 and d > 0 and a * d <= c * b

  claim a / b <= c / d

  prove a / b * b * d <= a * d
}

proof fn bills_are_fairly_rounded(campaign: Campaign, settlement: Settlement) {
  require settlement.outcome.follows_from(campaign)

  claim settlement.rounds_fairly(campaign)

  plan = settlement.outcome.sponsor_gifts.plan()
  prove every sponsor, pledge in campaign.pledges {
    is_fairly_rounded(pledge, plan.whole_cents(sponsor), settlement.outcome.bills[sponsor].value())
  } by {
    steps_are_fair(pledge, plan.whole_cents(sponsor))
  }
}

// Stopping at the cap can't lower a bill, since the gift is within that cap.
proof fn steps_are_fair(pledge: Pledge, cents: Int) {
  require cents >= 0
  require if pledge.cap() is some(cap) { cents <= cap.value() }

  claim is_fairly_rounded(pledge, cents, in_steps(pledge, cents))
}
