// Decides which pledges are in force, and so settles a campaign.
import ./campaign { Campaign }
import ./outcome { Outcome }

pub data Settlement {
  outcome: Outcome,
  // The groups that are left unbilled because they would drive each other up forever.
  runaways: List<List<Size>>,
}

pub fn settle(campaign: Campaign) -> Settlement {
  var runaways = List<List<Size>>()
  loop {
    settlement = settle_without(campaign, runaways) catch found {
      runaways.extend(found.groups)
      continue
    }

    return settlement
  }
}

// Settles the campaign as if the runaways had never pledged. Fails if it meets any more of them.
fn settle_without(campaign: Campaign, runaways: [List<Size>]) -> Settlement {
  in_force = List.filled_by(campaign.pledges.size, sponsor => not is_among(runaways, sponsor))
  Settlement { outcome: Outcome(campaign, in_force), runaways }
}

fn is_among(groups: [List<Size>], sponsor: Size) -> Bool { groups.any(group => group.has(sponsor)) }
