part of settle

proof fn goal_is_still_met(campaign: Campaign, announced: Outcome, sponsor: Size) {
  require announced.follows_from(campaign) and goals_were_met(campaign, announced.in_force)
  require sponsor < campaign.pledges.size

  spec bill = announced.bills[sponsor].value()
  claim if bill > 0 {
    is_goal_met(campaign.pledges[sponsor], campaign.public.value(), announced.total.value() - bill)
  }

  prove if bill > 0 { announced.in_force[sponsor] }
  prove every earlier: Outcome {
    if earlier.follows_from(campaign)
        and is_subset(earlier.in_force, announced.in_force)
        and earlier.in_force.get(sponsor) == false {
      earlier.total.value() <= announced.total.value() - bill
    }
  } by {
    more_pledges_lower_no_bill(campaign, earlier, announced)
    prove earlier.bills[sponsor].value() == 0
    rest_is_no_lower(earlier.bills, announced.bills, sponsor)
  }
}

proof fn more_pledges_lower_no_bill(campaign: Campaign, earlier: Outcome, later: Outcome) {
  require earlier.follows_from(campaign) and later.follows_from(campaign)
  require is_subset(earlier.in_force, later.in_force)

  claim earlier.bills.size == later.bills.size
  claim every sponsor, bill in earlier.bills { bill.value() <= later.bills[sponsor].value() }

  low = earlier.gifts.plan()
  high = later.gifts.plan()
  prove high.keeps_pledges(campaign, earlier.in_force)
  prove low.is_at_most(high)
  prove every sponsor in 0..earlier.bills.size {
    low.whole_cents(sponsor) <= high.whole_cents(sponsor)
  } by {
    rounding_keeps_order(
      low.gift(sponsor),
      low.parts_per_cent,
      high.gift(sponsor),
      high.parts_per_cent,
    )
  }
}

proof fn rounding_keeps_order(a: Int, b: Int, c: Int, d: Int) {
  require a >= 0 and b > 0 and c >= 0 and d > 0 and a * d <= c * b

  claim a / b <= c / d

  prove a / b * b * d <= a * d
  prove a / b * d <= c
}

proof fn rest_is_no_lower(low: [Money], high: [Money], sponsor: Size) {
  require low.size == high.size
  require every each, bill in low { bill.value() <= high[each].value() }

  claim high.sum(bill => bill.value()) - low.sum(bill => bill.value())
    >= if sponsor < low.size { high[sponsor].value() - low[sponsor].value() } else { 0 }

  if low.size > 0 {
    rest_is_no_lower(low[..low.size - 1], high[..high.size - 1], sponsor)
  }
}

proof fn goals_stay_met(campaign: Campaign, earlier: Outcome, in_force: [Bool]) {
  require earlier.follows_from(campaign) and goals_were_met(campaign, earlier.in_force)
  require is_subset(earlier.in_force, in_force)
  require every sponsor, pledge in campaign.pledges {
    if in_force[sponsor] and not earlier.in_force[sponsor] { earlier.meets_goal_of(pledge) }
  }

  claim goals_were_met(campaign, in_force)
}
