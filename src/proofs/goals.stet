// Why no pledge helps meet its own goal. Pledges come into force in turn, and more of them lower no
// bill, so the total that triggered one is within the final total less its own bill.
part of settle

proof fn earlier_totals_leave_out_bills(campaign: Campaign, announced: Outcome) {
  require announced.follows_from(campaign)

  claim every earlier: Outcome {
    if earlier.follows_from(campaign) and is_subset(earlier.in_force, announced.in_force) {
      every sponsor, bill in announced.bills {
        if earlier.in_force.get(sponsor) == false {
          earlier.total.value() <= announced.total.value() - bill.value()
        }
      }
    }
  } by {
    more_pledges_lower_no_bill(campaign, earlier, announced)
  }
}

proof fn more_pledges_lower_no_bill(campaign: Campaign, earlier: Outcome, later: Outcome) {
  require earlier.follows_from(campaign) and later.follows_from(campaign)
  require is_subset(earlier.in_force, later.in_force)

  claim earlier.bills.size == later.bills.size
  claim every sponsor, bill in earlier.bills { bill.value() <= later.bills[sponsor].value() }

  low = earlier.sponsor_gifts.plan()
  high = later.sponsor_gifts.plan()
  prove high.keeps_pledges(campaign, earlier.in_force)
  prove every sponsor in 0..earlier.bills.size {
    low.bill(campaign, sponsor) <= high.bill(campaign, sponsor)
  } by {
    bills_keep_order(campaign, low, high, sponsor)
  }
}

proof fn goals_stay_met_in_turn(campaign: Campaign, earlier: Outcome, in_force: [Bool]) {
  require earlier.follows_from(campaign) and goals_were_met_in_turn(campaign, earlier.in_force)
  require is_subset(earlier.in_force, in_force)
  require every sponsor, pledge in campaign.pledges {
    if in_force[sponsor] and not earlier.in_force[sponsor] {
      earlier.meets_goal_of(campaign, pledge)
    }
  }

  claim goals_were_met_in_turn(campaign, in_force)
}
