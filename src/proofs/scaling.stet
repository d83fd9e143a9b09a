// Lemmas for comparing two plans, by scaling one until it just fits under the other.
import ../campaign { Campaign }
import ../promises { Plan }

// Compares `other` with `plan` scaled by top/bottom, each in its own parts of a cent.
pub spec data Scaling { plan: Plan, other: Plan, top: Int, bottom: Int }

// How far the sponsor's gift in `other` is above their scaled gift.
pub spec fn Scaling.excess(self, sponsor: Int) -> Int {
  @other.gift(sponsor) * @bottom - @plan.gift(sponsor) * @top
}

// Nobody in `other` gives less than their scaled gift.
pub spec fn Scaling.is_floor(self) -> Bool {
  @top >= 0
    and @bottom > 0
    and @plan.gifts.size == @other.gifts.size
    and every sponsor in 0..@plan.gifts.size { @excess(sponsor) >= 0 }
}

// Of `giver` and the first `count` sponsors, the one who keeps the least of their gift in `other`.
pub spec fn most_shrunk(plan: Plan, other: Plan, giver: Int, count: Int) -> Int {
  if count <= 0 { return giver }
  worst = most_shrunk(plan, other, giver, count - 1)
  last = count - 1
  if other.gift(last) * plan.gift(worst) < plan.gift(last) * other.gift(worst) {
    last
  } else {
    worst
  }
}

pub proof fn none_shrinks_more(
  campaign: Campaign,
  plan: Plan,
  other: Plan,
  giver: Int,
  count: Int,
) {
  require plan.is_well_formed(campaign) and other.is_well_formed(campaign)
  require plan.gift(giver) > 0 and count >= 0

  spec worst = most_shrunk(plan, other, giver, count)
  claim plan.gift(worst) > 0
  claim every sponsor in 0..count {
    other.gift(sponsor) * plan.gift(worst) >= plan.gift(sponsor) * other.gift(worst)
  }

  if count > 0 { none_shrinks_more(campaign, plan, other, giver, count - 1) }
}

pub proof fn excesses_add_up(scaling: Scaling, sponsors: [Int]) {
  require scaling.is_floor()

  spec sum = sponsors.sum(source => scaling.other.gift(source)) * scaling.bottom
    - sponsors.sum(source => scaling.plan.gift(source)) * scaling.top
  claim sum >= 0
  claim every source in sponsors { sum >= scaling.excess(source) }

  if sponsors.last() is some(last) { excesses_add_up(scaling, sponsors[..sponsors.size - 1]) }
}

// A gift has an excess if it's a share of an amount that has one.
pub proof fn share_has_excess(
  scaling: Scaling,
  giver: Int,
  amount: Int,
  other_amount: Int,
  numerator: Int,
  denominator: Int,
) {
  require scaling.top >= 0 and scaling.bottom > 0 and numerator >= 0 and denominator > 0
  require scaling.plan.gift(giver) > 0
  require scaling.plan.gift(giver) * denominator <= amount * numerator
  require scaling.other.gift(giver) * denominator >= other_amount * numerator
  require other_amount * scaling.bottom > amount * scaling.top

  claim scaling.excess(giver) > 0

  prove scaling.other.gift(giver) * denominator * scaling.bottom
    >= other_amount * numerator * scaling.bottom
}
