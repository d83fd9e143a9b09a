// Decides which pledges are in force, and so settles a campaign.
// settlement_rules.stet defines what the claims here say, and proofs/ has their lemmas.
part settlement_rules
part proofs/donation, proofs/ending, proofs/goals, proofs/lowest_settlement, proofs/rounding

import big { Nat }
import ./campaign { Campaign, Pledge }
import ./money { Money }
import ./outcome { Outcome }
import ./promises {
  Plan, covered_cents, goals_met_by, in_steps, is_enough, is_goal_met, measured, runs_away,
}
import ./runaways { Runaways, levels }

pub data Settlement {
  outcome: Outcome,
  // For each sponsor whose goal was met, the cents or donors that met it before they gave anything.
  unlocked_by: List<Nat?>,
  // The groups that are left unbilled because they would drive each other up forever.
  runaways: List<List<Size>>,
}

pub fn Settlement.is_runaway(self, sponsor: Size) -> Bool {
  // Most claims excuse a runaway, so this can't be true of anyone who isn't in a named group.
  claim result == any group in @runaways { group.has(sponsor) }

  is_among(@runaways, sponsor)
}

pub fn Settlement.is_triggered(self, sponsor: Size) -> Bool { @unlocked_by[sponsor] is not none }

pub fn settle(campaign: Campaign) -> Settlement {
  claim terminates

  // Apart from the runaways, every promise is kept exactly, and in the lowest way.
  claim result.outcome.follows_from(campaign) and result.leaves_nobody_out(campaign)
  claim result.is_lowest(campaign)

  // A pledge never helps trigger its own threshold.
  claim triggers_are_true(campaign, result.outcome.in_force, result.unlocked_by)
  claim goals_were_met_in_turn(campaign, result.outcome.in_force)
  claim result.triggers_leave_out_own_bills(campaign) by {
    earlier_totals_leave_out_bills(campaign, result.outcome)
  }

  claim result.bills_only_met_goals(campaign)

  // No sponsor is billed above their cap, or a whole step above their gift.
  claim result.keeps_caps(campaign)
  claim result.rounds_fairly(campaign) by { bills_are_fairly_rounded(campaign, result) }

  // Those who are named as runaways are unbilled, and would really drive each other up forever.
  claim result.bills_no_runaway()
  claim are_rightly_named(campaign, result.runaways)
  claim result.names_no_capped_pledge(campaign)

  // Go up through the totals at which more pledges run away. Each one starts afresh, since a goal
  // may have been met by money that's no longer billed.
  totals = levels(campaign)
  for at, total in totals {
    invariant if at < totals.size {
      goals_were_met_in_turn(campaign, goals_met_by(campaign, totals[at].value()))
    }

    found = Runaways.at_total(campaign, total)
    if settle_without(campaign, found.groups(), limit: totals.get(at + 1)) is some(settlement) {
      found.audit(campaign)
      return settlement
    }
  }

  panic("the last level has no limit")
}

// Settles the campaign as if the runaways had never pledged. Returns none if the total gets to
// `limit`, at which more pledges run away.
//
// A pledge with a goal only comes into force once an outcome without it has met that goal. So
// neither its own gift nor anyone's match of that gift can help to trigger it.
fn settle_without(campaign: Campaign, runaways: [List<Size>], limit: Money?) -> Settlement? {
  claim if result is some(settled) { settled.is_settled_without(campaign, runaways) }
  claim if result is none {
    limit is some(total) and goals_were_met_in_turn(campaign, goals_met_by(campaign, total.value()))
  }

  count = campaign.pledges.size
  is_runaway = List.filled_by(count, sponsor => is_among(runaways, sponsor))
  var in_force = List.filled_by(count, sponsor => {
    campaign.pledges[sponsor].goal is none and not is_runaway[sponsor]
  })

  var unlocked_by: List<Nat?> = List.filled(count, none)
  loop {
    invariant in_force.size == count and goals_were_met_in_turn(campaign, in_force)
    invariant triggers_are_true(campaign, in_force, unlocked_by)
    invariant are_unavoidable(campaign, runaways, in_force)
    invariant if limit is some(total) { is_subset(in_force, goals_met_by(campaign, total.value())) }
    invariant every each in 0..count {
      if is_runaway[each] {
        not in_force[each]
      } else if campaign.pledges[each].goal is none {
        in_force[each]
      }
    }

    decreases in_force.count(is_in_force => not is_in_force)

    outcome = Outcome(campaign, in_force)
    if limit is some(total) and not outcome.total.is_below(total) {
      proof goals_stay_met_in_turn(campaign, outcome, goals_met_by(campaign, total.value()))
      return none
    }

    for sponsor, pledge in campaign.pledges {
      invariant in_force.size == count and is_subset(outcome.in_force, in_force)
      invariant triggers_are_true(campaign, in_force, unlocked_by)
      invariant every each in 0..count {
        in_force[each]
          == (outcome.in_force[each]
            or (each < sponsor
              and not is_runaway[each]
              and outcome.meets_goal_of(campaign, campaign.pledges[each])))
      }

      if in_force[sponsor] or is_runaway[sponsor] { continue }
      goal = pledge.goal else continue
      progress = campaign.progress(goal.measure, outcome.total)
      if goal.is_met_by(progress) {
        in_force[sponsor] = true
        unlocked_by[sponsor] = progress
      }
    }

    if in_force == outcome.in_force { return Settlement { outcome, unlocked_by, runaways } }
    proof fewer_are_waiting(outcome.in_force, in_force)
    proof goals_stay_met_in_turn(campaign, outcome, in_force)
    proof triggered_pledges_bind_every_plan(campaign, runaways, outcome, in_force)
  }
}

fn is_among(groups: [List<Size>], sponsor: Size) -> Bool {
  claim result == any group in groups { group.has(sponsor) }

  groups.any(group => group.has(sponsor))
}
