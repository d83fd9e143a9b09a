// Decides which pledges are in force, and so settles a campaign.
import ./campaign { Campaign }
import ./money { Money }
import ./outcome { Outcome }

pub data Settlement {
  outcome: Outcome,
  // For each sponsor whose goal was met, the amount that met it before they gave anything.
  unlocked_by: List<Money?>,
  // The groups that are left unbilled because they would drive each other up forever.
  runaways: List<List<Size>>,
}

pub fn Settlement.is_runaway(self, sponsor: Size) -> Bool { is_among(@runaways, sponsor) }

pub fn Settlement.is_triggered(self, sponsor: Size) -> Bool { @unlocked_by[sponsor] is not none }

pub fn settle(campaign: Campaign) -> Settlement {
  claim result.outcome.follows_from(campaign)

  // No sponsor is billed above their cap.
  claim every sponsor, pledge in campaign.pledges {
    match pledge.gift {
      :lump(amount) => result.outcome.bills[sponsor].value() <= amount.value()
      :matching(terms) => if terms.cap is some(cap) {
        result.outcome.bills[sponsor].value() <= cap.value()
      }
    }
  }

  // Whoever is named as a runaway is unbilled, and gives nothing for anyone to match.
  claim every sponsor, bill in result.outcome.bills {
    if result.is_runaway(sponsor) {
      bill.value() == 0 and result.outcome.gifts.plan().gift(sponsor) == 0
    }
  }

  var runaways = List<List<Size>>()
  loop {
    settlement = settle_without(campaign, runaways) catch found {
      // Start again, since a goal may have been met by money that's no longer billed.
      runaways.extend(found.groups)
      continue
    }

    return settlement
  }
}

// Settles the campaign as if the runaways had never pledged. Fails if it meets any more of them.
//
// A pledge with a goal only comes into force once an outcome without it has met that goal. So
// neither its own gift nor anyone's match of that gift can help to trigger it.
fn settle_without(campaign: Campaign, runaways: [List<Size>]) -> Settlement {
  claim if succeeds { result.outcome.follows_from(campaign) }
  claim if succeeds {
    every sponsor, is_in_force in result.outcome.in_force {
      is_in_force
        == (not result.is_runaway(sponsor)
          and (campaign.pledges[sponsor].goal is none or result.is_triggered(sponsor)))
    }
  }

  count = campaign.pledges.size
  is_runaway = List.filled_by(count, sponsor => is_among(runaways, sponsor))
  var unlocked_by: List<Money?> = List.filled(count, none)
  loop {
    in_force = List.filled_by(count, sponsor => {
      not is_runaway[sponsor]
        and (campaign.pledges[sponsor].goal is none or unlocked_by[sponsor] is not none)
    })

    outcome = Outcome(campaign, in_force)

    var is_final = true
    for sponsor, pledge in campaign.pledges {
      if in_force[sponsor] or is_runaway[sponsor] { continue }
      if pledge.goal is some(goal) and goal.is_met_by(outcome.progress(goal.measure)) {
        unlocked_by[sponsor] = outcome.progress(goal.measure)
        is_final = false
      }
    }

    if is_final { return Settlement { outcome, unlocked_by, runaways } }
  }
}

fn is_among(groups: [List<Size>], sponsor: Size) -> Bool { groups.any(group => group.has(sponsor)) }
