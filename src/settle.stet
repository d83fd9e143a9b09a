// Decides which pledges are in force, and so settles a campaign.
part proofs/donation, proofs/ending, proofs/goals, proofs/lowest_settlement, proofs/rounding

import big { Nat }
import ./campaign { Campaign, Pledge }
import ./money { Money }
import ./outcome { Outcome }
import ./promises {
  Plan, covered_cents, goals_met_by, in_steps, is_enough, is_goal_met, measured, runs_away,
}
import ./runaways { Runaways, levels }

pub data Settlement {
  outcome: Outcome,
  // For each sponsor whose goal was met, the cents or donors that met it before they gave anything.
  unlocked_by: List<Nat?>,
  // The groups that are left unbilled because they would drive each other up forever.
  runaways: List<List<Size>>,
}

pub fn Settlement.is_runaway(self, sponsor: Size) -> Bool {
  // Most claims excuse a runaway, so this can't be true of anyone who isn't in a named group.
  claim result == any group in @runaways { group.has(sponsor) }

  is_among(@runaways, sponsor)
}

pub fn Settlement.is_triggered(self, sponsor: Size) -> Bool { @unlocked_by[sponsor] is not none }

pub fn settle(campaign: Campaign) -> Settlement {
  claim terminates

  // Apart from the runaways, every promise is kept exactly, and in the lowest way.
  claim result.outcome.follows_from(campaign) and result.leaves_nobody_out(campaign)
  claim result.is_lowest(campaign)

  // A pledge never helps trigger its own threshold. What triggered it was really raised without it.
  claim triggers_are_true(campaign, result.outcome.in_force, result.unlocked_by)
  claim goals_were_met_in_turn(campaign, result.outcome.in_force)

  // That amount meets the goal, and none of it is the sponsor's own bill or money that's unbilled.
  claim every sponsor, pledge in campaign.pledges {
    if pledge.goal is some(goal) and result.unlocked_by[sponsor] is some(amount) {
      is_enough(goal, amount.value()) and match goal.measure {
        :public => amount.value() == campaign.public.value()
        :donors => amount.value() == campaign.donor_count.value()
        :total =>
          amount.value() + result.outcome.bills[sponsor].value() <= result.outcome.total.value()
      }
    }
  } by {
    earlier_totals_leave_out_bill(campaign, result.outcome, sponsor)
  }

  // If a sponsor is billed at all, the announced amounts less that bill meet their goal.
  claim every sponsor, bill in result.outcome.bills {
    bill.value() == 0
      or is_goal_met(
        campaign,
        campaign.pledges[sponsor],
        result.outcome.total.value() - bill.value(),
      )
  }

  // No sponsor is billed above their cap.
  claim every sponsor, pledge in campaign.pledges {
    match pledge.offer {
      :lump(amount) => result.outcome.bills[sponsor].value() <= amount.value()
      :matching(offer) => if offer.cap is some(cap) {
        result.outcome.bills[sponsor].value() <= cap.value()
      }
    }
  }

  // Rounding up never lowers a bill, and adds less than one step. With no steps, it adds nothing.
  claim every sponsor, pledge in campaign.pledges {
    is_fairly_rounded(
      pledge,
      result.outcome.sponsor_gifts.plan().whole_cents(sponsor),
      result.outcome.bills[sponsor].value(),
    )
  } by {
    bill_is_fairly_rounded(campaign, result.outcome, sponsor)
  }

  // Whoever is named as a runaway is unbilled, and gives nothing for anyone to match.
  claim every sponsor, bill in result.outcome.bills {
    if result.is_runaway(sponsor) {
      bill.value() == 0 and result.outcome.sponsor_gifts.plan().gift(sponsor) == 0
    }
  }

  // Nobody is named but those who would really drive each other up forever.
  claim are_rightly_named(campaign, result.runaways)

  // No sponsor who set a limit is let off their bill as a runaway.
  claim every sponsor, pledge in campaign.pledges {
    if result.is_runaway(sponsor) { pledge.offer is :matching(offer) and offer.cap is none }
  }

  // Go up through the totals at which more pledges run away. Each one starts afresh, since a goal
  // may have been met by money that's no longer billed.
  totals = levels(campaign)
  for at, total in totals {
    invariant if at < totals.size {
      goals_were_met_in_turn(campaign, goals_met_by(campaign, totals[at].value()))
    }

    found = Runaways.at_total(campaign, total)
    if settle_without(campaign, found.groups(), limit: totals.get(at + 1)) is some(settlement) {
      found.audit(campaign)
      return settlement
    }
  }

  panic("the last level has no limit")
}

// Settles the campaign as if the runaways had never pledged. Returns none if the total gets to
// `limit`, at which more pledges run away.
//
// A pledge with a goal only comes into force once an outcome without it has met that goal. So
// neither its own gift nor anyone's match of that gift can help to trigger it.
fn settle_without(campaign: Campaign, runaways: [List<Size>], limit: Money?) -> Settlement? {
  claim if result is some(settled) {
    settled.outcome.follows_from(campaign)
      and goals_were_met_in_turn(campaign, settled.outcome.in_force)
      and triggers_are_true(campaign, settled.outcome.in_force, settled.unlocked_by)
      and settled.runaways == runaways
      and settled.leaves_nobody_out(campaign)
      and settled.is_lowest(campaign)
      and every sponsor, is_in_force in settled.outcome.in_force {
        not (is_in_force and settled.is_runaway(sponsor))
      }
  }

  claim if result is none {
    limit is some(total) and goals_were_met_in_turn(campaign, goals_met_by(campaign, total.value()))
  }

  count = campaign.pledges.size
  is_runaway = List.filled_by(count, sponsor => is_among(runaways, sponsor))
  var in_force = List.filled_by(count, sponsor => {
    campaign.pledges[sponsor].goal is none and not is_runaway[sponsor]
  })

  var unlocked_by: List<Nat?> = List.filled(count, none)
  loop {
    invariant in_force.size == count and goals_were_met_in_turn(campaign, in_force)
    invariant triggers_are_true(campaign, in_force, unlocked_by)
    invariant are_unavoidable(campaign, runaways, in_force)
    invariant if limit is some(total) { is_subset(in_force, goals_met_by(campaign, total.value())) }
    invariant every each in 0..count {
      if is_runaway[each] {
        not in_force[each]
      } else if campaign.pledges[each].goal is none {
        in_force[each]
      }
    }

    decreases in_force.count(is_in_force => not is_in_force)

    outcome = Outcome(campaign, in_force)
    if limit is some(total) and not outcome.total.is_below(total) {
      proof goals_stay_met_in_turn(campaign, outcome, goals_met_by(campaign, total.value()))
      return none
    }

    for sponsor, pledge in campaign.pledges {
      invariant in_force.size == count and is_subset(outcome.in_force, in_force)
      invariant triggers_are_true(campaign, in_force, unlocked_by)
      invariant every each in 0..count {
        in_force[each]
          == (outcome.in_force[each]
            or (each < sponsor
              and not is_runaway[each]
              and outcome.meets_goal_of(campaign, campaign.pledges[each])))
      }

      if in_force[sponsor] or is_runaway[sponsor] { continue }
      goal = pledge.goal else continue
      progress = campaign.progress(goal.measure, outcome.total)
      if goal.is_met_by(progress) {
        in_force[sponsor] = true
        unlocked_by[sponsor] = progress
      }
    }

    if in_force == outcome.in_force { return Settlement { outcome, unlocked_by, runaways } }
    proof fewer_are_waiting(outcome.in_force, in_force)
    proof goals_stay_met_in_turn(campaign, outcome, in_force)
    proof triggered_pledges_bind_every_plan(campaign, runaways, outcome, in_force)
  }
}

fn is_among(groups: [List<Size>], sponsor: Size) -> Bool {
  claim result == any group in groups { group.has(sponsor) }

  groups.any(group => group.has(sponsor))
}

// A bill in steps is a multiple of the step or else the cap, and a multiple stays as it is.
spec fn is_fairly_rounded(pledge: Pledge, cents: Int, bill: Int) -> Bool {
  :matching(offer) = pledge.offer else return bill == cents
  step = offer.step else return bill == cents
  cents <= bill < cents + step.value()
    and (bill % step.value() == 0 or (offer.cap is some(cap) and bill == cap.value()))
    and (cents % step.value() != 0 or bill == cents)
}

// A pledge has a trigger just when it has a goal and is in force. The trigger is what the goal
// measures in an outcome of some of the other pledges in force, and it meets that goal.
spec fn triggers_are_true(campaign: Campaign, in_force: [Bool], triggers: [Nat?]) -> Bool {
  triggers.size == campaign.pledges.size and every sponsor, pledge in campaign.pledges {
    if pledge.goal is some(goal) and in_force.get(sponsor) == true {
      any earlier: Outcome {
        earlier.follows_from(campaign)
          and is_subset(earlier.in_force, in_force)
          and earlier.in_force.get(sponsor) == false
          and earlier.meets_goal_of(campaign, pledge)
          and triggers[sponsor] is some(trigger)
          and trigger.value() == measured(campaign, goal, earlier.total.value())
      }
    } else {
      triggers[sponsor] is none
    }
  }
}

// Nor do several pledges trigger one another. Among any of those in force, one came first, and
// needed none of them for its goal.
spec fn goals_were_met_in_turn(campaign: Campaign, in_force: [Bool]) -> Bool {
  every group: List<Size> {
    is_out_of_force(in_force, group)
      or any first in group { came_in_without(campaign, in_force, first, group) }
  }
}

spec fn came_in_without(campaign: Campaign, in_force: [Bool], sponsor: Int, group: [Size]) -> Bool {
  pledge = campaign.pledges.get(sponsor) else return false
  public = campaign.public.value()
  in_force.get(sponsor) == true
    and (is_goal_met(campaign, pledge, public) or any earlier: Outcome {
      earlier.follows_from(campaign)
        and is_subset(earlier.in_force, in_force)
        and is_out_of_force(earlier.in_force, group)
        and earlier.meets_goal_of(campaign, pledge)
    })
}

spec fn is_out_of_force(in_force: [Bool], group: [Size]) -> Bool {
  every member in group { in_force.get(member) != true }
}

// All the groups run away among the pledges whose goals one total meets, which were met in turn.
spec fn are_rightly_named(campaign: Campaign, groups: [List<Size>]) -> Bool {
  any total: Money {
    goals_were_met_in_turn(campaign, goals_met_by(campaign, total.value()))
      and every group in groups {
        runs_away(campaign, goals_met_by(campaign, total.value()), group)
      }
  }
}

// Each goal was either met, with a true trigger, or is missed by the final amounts.
pub spec fn Settlement.accounts_for_goals(self, campaign: Campaign) -> Bool {
  triggers_are_true(campaign, @outcome.in_force, @unlocked_by) and @leaves_nobody_out(campaign)
}

// A pledge is only out of force if it's named as a runaway, or the final amounts miss its goal.
spec fn Settlement.leaves_nobody_out(self, campaign: Campaign) -> Bool {
  every sponsor, pledge in campaign.pledges {
    @outcome.in_force.get(sponsor) == true
      or @is_runaway(sponsor)
      or not @outcome.meets_goal_of(campaign, pledge)
  }
}

// Nobody gives less in any plan that honors every promise, whichever goals that plan meets.
spec fn Settlement.is_lowest(self, campaign: Campaign) -> Bool {
  every other: Plan {
    if honors_every_promise(other, campaign, @runaways) {
      @outcome.sponsor_gifts.plan().is_at_most(other)
    }
  }
}

pub spec fn Settlement.names_no_more_than(self, other: Settlement) -> Bool {
  every group in @runaways {
    every member in group { other.is_runaway(member) }
  }
}

// The plan keeps each pledge whose goal it meets, apart from the runaways'.
spec fn honors_every_promise(plan: Plan, campaign: Campaign, runaways: [List<Size>]) -> Bool {
  public = campaign.public.value()
  plan.is_well_formed(campaign) and every sponsor, pledge in campaign.pledges {
    if is_goal_met(campaign, pledge, public + plan.billed_cents(campaign))
        and not is_among(runaways, sponsor) {
      plan.gives_enough(campaign, sponsor)
    }
  }
}

spec fn is_subset(fewer: [Bool], more: [Bool]) -> Bool {
  fewer.size == more.size and every sponsor in 0..fewer.size {
    if fewer[sponsor] { more[sponsor] }
  }
}
