// Finds who runs away. That depends on which goals are met, and so on how high the total has got.
import ./campaign { Campaign }
import ./flow { Circle, Flow }
import ./matching
import ./money { Money }
import ./promises { goals_met_by, runs_away }
import ./ratio { Ratio }
import ./runaway_audit

// A group of uncapped pledges that would drive each other up forever. If each member's gift goes up
// by their rise, their pledge calls for at least that much more again. The rises are in the order
// of the circle's members.
pub data Runaway { circle: Circle, rises: List<Ratio> }

// The groups that would drive each other up forever, if every pledge applied whose goal is met.
pub type Runaways { pub readonly goals_met: List<Bool>, givers: List<Size>, found: List<Runaway> }

pub fn Runaways.at_total(campaign: Campaign, total: Money) -> Runaways {
  claim result.goals_met == goals_met_by(campaign, total.value())

  goals_met = campaign.pledges.map(pledge => match pledge.goal {
    some(goal) => goal.is_met_by(campaign.progress(goal.measure, total))
    none => true
  })

  flow = Flow(campaign, goals_met)
  Runaways { goals_met, givers: flow.givers, found: find_runaways(campaign, flow) }
}

// Whether a circle runs away depends only on its rates, once any money reaches it.
fn find_runaways(campaign: Campaign, flow: Flow) -> List<Runaway> {
  zeros = List.filled(campaign.pledges.size, Ratio.zero())
  var runaways = List<Runaway>()
  for circle in flow.uncapped_circles(campaign) {
    members = circle.members()
    _ = matching.solve_for(campaign, members, members, zeros) catch divergence {
      runaways.push(Runaway { circle, rises: divergence.rises[..members.size] })
    }
  }

  runaways
}

pub fn Runaways.groups(self) -> List<List<Size>> { @found.map(runaway => runaway.circle.members()) }

// Stops the program unless every group is a real runaway.
pub fn Runaways.audit(self, campaign: Campaign) {
  claim every group in @groups() { runs_away(campaign, @goals_met, group) }

  if not runaway_audit.approves(campaign, @goals_met, @found, @givers) {
    panic("the solver's runaways are wrong")
  }
}

// The public's gifts, and then each higher total at which more pledges run away, from the lowest.
pub fn levels(campaign: Campaign) -> List<Money> {
  claim result.first() == campaign.public

  var totals = campaign.pledges
    .filter_map(pledge => pledge.goal)
    .filter(goal => goal.measure is :total and not goal.is_met_by(campaign.public.cents))
    .map(goal => Money { cents: goal.least_to_meet() })
  totals.sort_with((a, b) => a.is_below(b))

  highest = totals.last() else return [campaign.public]
  first = Runaways.at_total(campaign, campaign.public).groups()
  last = Runaways.at_total(campaign, highest).groups()
  [campaign.public] + changes_among(campaign, totals, first, last)
}

// The totals at which the runaways change, as they go from the groups `before` all of these totals
// to those `after` them. Meeting a goal never ends a runaway, so equal ends have no change between.
fn changes_among(
  campaign: Campaign,
  totals: [Money],
  before: [List<Size>],
  after: [List<Size>],
) -> List<Money> {
  decreases totals.size

  if before == after { return [] }
  if totals.size <= 1 { return totals }
  half = totals.size / 2
  midway = Runaways.at_total(campaign, totals[half - 1]).groups()
  changes_among(campaign, totals[..half], before, midway)
    + changes_among(campaign, totals[half..], midway, after)
}
