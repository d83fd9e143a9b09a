// The bills and totals that follow from a given set of pledges.
import ./audit
import ./campaign { Campaign, Measure }
import ./flow { Flow }
import ./gifts { Gifts }
import ./matching
import ./money { Money }

pub type Outcome {
  pub readonly gifts: Gifts,
  // Each gift rounded down, so that nobody pays even part of a cent more than they promised.
  pub readonly bills: List<Money>,
  pub readonly public: Money,
  pub readonly sponsors_total: Money,
  pub readonly total: Money,
}

// Groups of sponsors whose pledges would drive each other up forever.
pub data Runaways { groups: List<List<Size>> }

// Fails with the Runaways if no gifts are large enough to keep the pledges that are in force.
pub fn Outcome.new(campaign: Campaign, in_force: [Bool]) -> Outcome {
  flow = Flow(campaign, in_force)
  groups = matching.find_runaways(campaign, flow)
  if not groups.is_empty() { fail Runaways { groups } }

  gifts = matching.lowest_gifts(campaign, flow)
  if not audit.approves(campaign, in_force, gifts, flow.givers) {
    panic("the solver's gifts are wrong")
  }

  Outcome.of_gifts(gifts)
}

fn Outcome.of_gifts(take gifts: Gifts) -> Outcome {
  var bills = List<Money>(), sponsors_total = Money.zero()
  for sponsor in 0..gifts.by_sponsor.size {
    bill = gifts.rounded_down(sponsor)
    sponsors_total = sponsors_total.add(bill)
    bills.push(bill)
  }

  public = gifts.public
  total = public.add(sponsors_total)
  Outcome { gifts, bills, public, sponsors_total, total }
}

// The amount that counts toward a goal. It's money that's really billed, and not the exact gifts.
pub fn Outcome.progress(self, measure: Measure) -> Money {
  match measure {
    :total => @total
    :public => @public
  }
}
