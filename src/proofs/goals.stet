part of settle

proof fn earlier_totals_leave_out_bill(campaign: Campaign, announced: Outcome, sponsor: Size) {
  require announced.follows_from(campaign) and sponsor < campaign.pledges.size

  spec bill = announced.bills[sponsor].value()
  claim every earlier: Outcome {
    if earlier.follows_from(campaign)
        and is_subset(earlier.in_force, announced.in_force)
        and earlier.in_force.get(sponsor) == false {
      earlier.total.value() <= announced.total.value() - bill
    }
  } by {
    more_pledges_lower_no_bill(campaign, earlier, announced)
  }
}

proof fn more_pledges_lower_no_bill(campaign: Campaign, earlier: Outcome, later: Outcome) {
  require earlier.follows_from(campaign) and later.follows_from(campaign)
  require is_subset(earlier.in_force, later.in_force)

  claim earlier.bills.size == later.bills.size
  claim every sponsor, bill in earlier.bills { bill.value() <= later.bills[sponsor].value() }

  low = earlier.sponsor_gifts.plan()
  high = later.sponsor_gifts.plan()
  prove high.keeps_pledges(campaign, earlier.in_force)
  prove every sponsor in 0..earlier.bills.size {
    low.bill(campaign, sponsor) <= high.bill(campaign, sponsor)
  } by {
    bills_keep_order(campaign, low, high, sponsor)
  }
}

// The richer campaign's gifts honor every promise of the poorer one, whose own are the lowest to.
pub proof fn more_public_money_lowers_no_bill(
  poorer: Campaign,
  low: Settlement,
  richer: Campaign,
  high: Settlement,
) {
  require richer.pledges == poorer.pledges and richer.public.value() >= poorer.public.value()
  require richer.donor_count.value() >= poorer.donor_count.value()
  require every sponsor in 0..poorer.pledges.size {
    covered_cents(richer, sponsor) >= covered_cents(poorer, sponsor)
  }

  require low.outcome.follows_from(poorer) and low.is_lowest(poorer)
  require high.outcome.follows_from(richer) and high.leaves_nobody_out(richer)

  claim if high.names_no_more_than(low) {
    every sponsor, bill in low.outcome.bills { bill.value() <= high.outcome.bills[sponsor].value() }
  }

  if high.names_no_more_than(low) {
    lower = low.outcome.sponsor_gifts.plan()
    higher = high.outcome.sponsor_gifts.plan()
    first_bills_add_up(poorer, high.outcome, high.outcome.bills.size)
    prove higher.billed_cents(poorer) == high.outcome.sponsors_total.value()
    prove every sponsor in 0..poorer.pledges.size {
      if higher.gives_enough(richer, sponsor) { higher.gives_enough(poorer, sponsor) }
    }

    prove honors_every_promise(higher, poorer, low.runaways)
    prove every sponsor in 0..low.outcome.bills.size {
      lower.bill(poorer, sponsor) <= higher.bill(poorer, sponsor)
    } by {
      bills_keep_order(poorer, lower, higher, sponsor)
    }
  }
}

proof fn goals_stay_met_in_turn(campaign: Campaign, earlier: Outcome, in_force: [Bool]) {
  require earlier.follows_from(campaign) and goals_were_met_in_turn(campaign, earlier.in_force)
  require is_subset(earlier.in_force, in_force)
  require every sponsor, pledge in campaign.pledges {
    if in_force[sponsor] and not earlier.in_force[sponsor] {
      earlier.meets_goal_of(campaign, pledge)
    }
  }

  claim goals_were_met_in_turn(campaign, in_force)
}

// Any plan that honors every promise raises at least what this outcome does. So it meets the same
// goals, and has to keep the pledges that they trigger.
proof fn triggered_pledges_bind_every_plan(
  campaign: Campaign,
  runaways: [List<Size>],
  outcome: Outcome,
  in_force: [Bool],
) {
  require outcome.follows_from(campaign) and are_unavoidable(campaign, runaways, outcome.in_force)
  require in_force.size == campaign.pledges.size
  require every sponsor, pledge in campaign.pledges {
    if in_force[sponsor] and not outcome.in_force[sponsor] {
      outcome.meets_goal_of(campaign, pledge) and not is_among(runaways, sponsor)
    }
  }

  claim are_unavoidable(campaign, runaways, in_force)

  prove every other: Plan {
    if honors_every_promise(other, campaign, runaways) { other.keeps_pledges(campaign, in_force) }
  } by {
    first_bills_are_no_higher(campaign, outcome, other, outcome.bills.size)
  }
}

proof fn first_bills_are_no_higher(campaign: Campaign, outcome: Outcome, other: Plan, count: Int) {
  require other.is_well_formed(campaign) and outcome.sponsor_gifts.plan().is_at_most(other)
  require outcome.follows_from(campaign) and 0 <= count <= outcome.bills.size

  claim outcome.bills[..count].sum(bill => bill.value())
    <= range_list(0, count).sum(sponsor => other.bill(campaign, sponsor))

  if count > 0 {
    last = count - 1
    first_bills_are_no_higher(campaign, outcome, other, last)
    bills_keep_order(campaign, outcome.sponsor_gifts.plan(), other, last)
  }
}

spec fn are_unavoidable(campaign: Campaign, runaways: [List<Size>], in_force: [Bool]) -> Bool {
  every other: Plan {
    if honors_every_promise(other, campaign, runaways) { other.keeps_pledges(campaign, in_force) }
  }
}
