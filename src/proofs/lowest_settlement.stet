// Why a settlement is the lowest, whichever goals another plan meets. lowest.stet has the proof for
// one set of pledges in force.
part of settle

// Every plan that honors the promises has to keep these pledges.
spec fn are_unavoidable(campaign: Campaign, runaways: [List<Size>], in_force: [Bool]) -> Bool {
  every other: Plan {
    if honors_every_promise(other, campaign, runaways) { other.keeps_pledges(campaign, in_force) }
  }
}

// Any plan that honors every promise raises at least what this outcome does. So it meets the same
// goals, and has to keep the pledges that they trigger.
proof fn triggered_pledges_bind_every_plan(
  campaign: Campaign,
  runaways: [List<Size>],
  outcome: Outcome,
  in_force: [Bool],
) {
  require outcome.follows_from(campaign) and are_unavoidable(campaign, runaways, outcome.in_force)
  require in_force.size == campaign.pledges.size
  require every sponsor, pledge in campaign.pledges {
    if in_force[sponsor] and not outcome.in_force[sponsor] {
      outcome.meets_goal_of(campaign, pledge) and not is_among(runaways, sponsor)
    }
  }

  claim are_unavoidable(campaign, runaways, in_force)

  prove every other: Plan {
    if honors_every_promise(other, campaign, runaways) { other.keeps_pledges(campaign, in_force) }
  } by {
    first_bills_are_no_higher(campaign, outcome, other, outcome.bills.size)
  }
}

proof fn first_bills_are_no_higher(campaign: Campaign, outcome: Outcome, other: Plan, count: Int) {
  require other.is_well_formed(campaign) and outcome.sponsor_gifts.plan().is_at_most(other)
  require outcome.follows_from(campaign) and 0 <= count <= outcome.bills.size

  claim outcome.bills[..count].sum(bill => bill.value())
    <= range_list(0, count).sum(sponsor => other.bill(campaign, sponsor))

  if count > 0 {
    last = count - 1
    first_bills_are_no_higher(campaign, outcome, other, last)
    bills_keep_order(campaign, outcome.sponsor_gifts.plan(), other, last)
  }
}
