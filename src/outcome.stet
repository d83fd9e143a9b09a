// The bills and totals that follow from a given set of pledges.
import ./audit
import ./campaign { Bill, Campaign, Pledge }
import ./flow { Flow }
import ./matching
import ./money { Money }
import ./promises { is_goal_met }
import ./sponsor_gifts { SponsorGifts }

pub type Outcome {
  pub readonly in_force: List<Bool>,
  pub readonly sponsor_gifts: SponsorGifts,
  // Each gift rounded down, so that nobody pays even part of a cent more than they promised, and
  // then up, if they promised to pay in steps.
  pub readonly bills: List<Bill>,
  pub readonly public: Money,
  pub readonly sponsors_total: Money,
  pub readonly total: Money,
}
  claim @bills.size == @sponsor_gifts.by_sponsor.size
  // The bills sum to the announced totals.
  claim @sponsors_total.value() == @bills.sum(bill => bill.value())
  claim @total.value() == @public.value() + @sponsors_total.value()

// The gifts are exactly what the pledges in force promise, and are the lowest that keep them.
// Each bill is its gift, rounded as its pledge says.
pub spec fn Outcome.follows_from(self, campaign: Campaign) -> Bool {
  @public == campaign.public
    and @sponsor_gifts.plan().is_consistent(campaign, @in_force)
    and @sponsor_gifts.plan().is_lowest(campaign, @in_force)
    and every sponsor, bill in @bills {
      bill.value() == @sponsor_gifts.plan().bill(campaign, sponsor)
    }
}

// The pledges in force mustn't have a runaway among them.
pub fn Outcome.new(campaign: Campaign, in_force: [Bool]) -> Outcome {
  claim result.in_force == in_force and result.follows_from(campaign)

  flow = Flow(campaign, in_force)
  gifts = matching.lowest_gifts(campaign, flow)
  if not audit.approves(campaign, in_force, gifts, flow.givers) {
    panic("the solver's gifts are wrong")
  }

  Outcome.of_gifts(campaign, in_force, gifts)
}

fn Outcome.of_gifts(campaign: Campaign, in_force: [Bool], take gifts: SponsorGifts) -> Outcome {
  claim result.in_force == in_force
    and result.sponsor_gifts == gifts
    and result.public == campaign.public
  claim every sponsor, bill in result.bills { bill.value() == gifts.plan().bill(campaign, sponsor) }

  var bills = List<Bill>(), sponsors_total = Money.zero()
  for sponsor in 0..gifts.by_sponsor.size {
    bill = campaign.pledges[sponsor].bill(gifts.rounded_down(sponsor))
    sponsors_total = sponsors_total.add(bill.amount)
    bills.push(bill)
  }

  public = campaign.public
  total = public.add(sponsors_total)
  Outcome { in_force, sponsor_gifts: gifts, bills, public, sponsors_total, total }
}

// What counts toward a goal is money that's really billed, and not the exact gifts.
pub spec fn Outcome.meets_goal_of(self, campaign: Campaign, pledge: Pledge) -> Bool {
  is_goal_met(campaign, pledge, @total.value())
}
