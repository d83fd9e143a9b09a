// The rules that a settlement keeps, in the order that `settle` claims them. None of this is run.
part of settle

// A pledge is only out of force if it's named as a runaway, or the final amounts miss its goal.
spec fn Settlement.leaves_nobody_out(self, campaign: Campaign) -> Bool {
  every sponsor, pledge in campaign.pledges {
    @outcome.in_force.get(sponsor) == true
      or @is_runaway(sponsor)
      or not @outcome.meets_goal_of(campaign, pledge)
  }
}

// Nobody gives less in any plan that honors every promise, whichever goals that plan meets.
spec fn Settlement.is_lowest(self, campaign: Campaign) -> Bool {
  every other: Plan {
    if honors_every_promise(other, campaign, @runaways) {
      @outcome.sponsor_gifts.plan().is_at_most(other)
    }
  }
}

// The plan keeps each pledge whose goal it meets, apart from the runaways'.
spec fn honors_every_promise(plan: Plan, campaign: Campaign, runaways: [List<Size>]) -> Bool {
  public = campaign.public.value()
  plan.is_well_formed(campaign) and every sponsor, pledge in campaign.pledges {
    if is_goal_met(campaign, pledge, public + plan.billed_cents(campaign))
        and not is_among(runaways, sponsor) {
      plan.gives_enough(campaign, sponsor)
    }
  }
}

// A pledge has a trigger just when it has a goal and is in force. The trigger is what the goal
// measures in an outcome of some of the other pledges in force, and it meets that goal.
spec fn triggers_are_true(campaign: Campaign, in_force: [Bool], triggers: [Nat?]) -> Bool {
  triggers.size == campaign.pledges.size and every sponsor, pledge in campaign.pledges {
    if pledge.goal is some(goal) and in_force.get(sponsor) == true {
      any earlier: Outcome {
        earlier.follows_from(campaign)
          and is_subset(earlier.in_force, in_force)
          and earlier.in_force.get(sponsor) == false
          and earlier.meets_goal_of(campaign, pledge)
          and triggers[sponsor] is some(trigger)
          and trigger.value() == measured(campaign, goal, earlier.total.value())
      }
    } else {
      triggers[sponsor] is none
    }
  }
}

// Nor do several pledges trigger one another. Among any of those in force, one came first, and
// needed none of them for its goal.
spec fn goals_were_met_in_turn(campaign: Campaign, in_force: [Bool]) -> Bool {
  every group: List<Size> {
    is_out_of_force(in_force, group)
      or any first in group { came_in_without(campaign, in_force, first, group) }
  }
}

spec fn came_in_without(campaign: Campaign, in_force: [Bool], sponsor: Int, group: [Size]) -> Bool {
  pledge = campaign.pledges.get(sponsor) else return false
  public = campaign.public.value()
  in_force.get(sponsor) == true
    and (is_goal_met(campaign, pledge, public) or any earlier: Outcome {
      earlier.follows_from(campaign)
        and is_subset(earlier.in_force, in_force)
        and is_out_of_force(earlier.in_force, group)
        and earlier.meets_goal_of(campaign, pledge)
    })
}

spec fn is_out_of_force(in_force: [Bool], group: [Size]) -> Bool {
  every member in group { in_force.get(member) != true }
}

spec fn is_subset(fewer: [Bool], more: [Bool]) -> Bool {
  fewer.size == more.size and every sponsor in 0..fewer.size {
    if fewer[sponsor] { more[sponsor] }
  }
}

// Each trigger meets its goal, and none of it is the sponsor's own bill or money that's unbilled.
spec fn Settlement.triggers_leave_out_own_bills(self, campaign: Campaign) -> Bool {
  every sponsor, pledge in campaign.pledges {
    if pledge.goal is some(goal) and @unlocked_by[sponsor] is some(amount) {
      is_enough(goal, amount.value()) and match goal.measure {
        :public => amount.value() == campaign.public.value()
        :donors => amount.value() == campaign.donor_count.value()
        :total => amount.value() + @outcome.bills[sponsor].value() <= @outcome.total.value()
      }
    }
  }
}

// If a sponsor is billed at all, the announced amounts less that bill meet their goal.
spec fn Settlement.bills_only_met_goals(self, campaign: Campaign) -> Bool {
  every sponsor, bill in @outcome.bills {
    bill.value() == 0
      or is_goal_met(campaign, campaign.pledges[sponsor], @outcome.total.value() - bill.value())
  }
}

spec fn Settlement.keeps_caps(self, campaign: Campaign) -> Bool {
  every sponsor, pledge in campaign.pledges {
    match pledge.offer {
      :lump(amount) => @outcome.bills[sponsor].value() <= amount.value()
      :matching(offer) => if offer.cap is some(cap) {
        @outcome.bills[sponsor].value() <= cap.value()
      }
    }
  }
}

// Rounding up never lowers a bill, and adds less than one step. With no steps, it adds nothing.
spec fn Settlement.rounds_fairly(self, campaign: Campaign) -> Bool {
  every sponsor, pledge in campaign.pledges {
    is_fairly_rounded(
      pledge,
      @outcome.sponsor_gifts.plan().whole_cents(sponsor),
      @outcome.bills[sponsor].value(),
    )
  }
}

// A bill in steps is a multiple of the step or else the cap, and a multiple stays as it is.
spec fn is_fairly_rounded(pledge: Pledge, cents: Int, bill: Int) -> Bool {
  :matching(offer) = pledge.offer else return bill == cents
  step = offer.step else return bill == cents
  cents <= bill < cents + step.value()
    and (bill % step.value() == 0 or (offer.cap is some(cap) and bill == cap.value()))
    and (cents % step.value() != 0 or bill == cents)
}

// Whoever is named as a runaway is unbilled, and gives nothing for anyone to match.
spec fn Settlement.bills_no_runaway(self) -> Bool {
  every sponsor, bill in @outcome.bills {
    if @is_runaway(sponsor) {
      bill.value() == 0 and @outcome.sponsor_gifts.plan().gift(sponsor) == 0
    }
  }
}

// All the groups run away among the pledges whose goals one total meets, which were met in turn.
spec fn are_rightly_named(campaign: Campaign, groups: [List<Size>]) -> Bool {
  any total: Money {
    goals_were_met_in_turn(campaign, goals_met_by(campaign, total.value()))
      and every group in groups {
        runs_away(campaign, goals_met_by(campaign, total.value()), group)
      }
  }
}

// No sponsor who set a cap is let off their bill as a runaway.
spec fn Settlement.names_no_capped_pledge(self, campaign: Campaign) -> Bool {
  every sponsor, pledge in campaign.pledges {
    if @is_runaway(sponsor) { pledge.offer is :matching(offer) and offer.cap is none }
  }
}

// It names just these runaways, has none of them in force, and keeps the rules for everyone else.
spec fn Settlement.is_settled_without(self, campaign: Campaign, runaways: [List<Size>]) -> Bool {
  @outcome.follows_from(campaign)
    and goals_were_met_in_turn(campaign, @outcome.in_force)
    and triggers_are_true(campaign, @outcome.in_force, @unlocked_by)
    and @runaways == runaways
    and @leaves_nobody_out(campaign)
    and @is_lowest(campaign)
    and every sponsor, is_in_force in @outcome.in_force {
      not (is_in_force and @is_runaway(sponsor))
    }
}

// Each goal was either met, with a true trigger, or is missed by the final amounts.
pub spec fn Settlement.accounts_for_goals(self, campaign: Campaign) -> Bool {
  triggers_are_true(campaign, @outcome.in_force, @unlocked_by) and @leaves_nobody_out(campaign)
}

pub spec fn Settlement.names_no_more_than(self, other: Settlement) -> Bool {
  every group in @runaways {
    every member in group { other.is_runaway(member) }
  }
}
