// Why a consistent plan in which every match is fed is the lowest.
//
// Suppose that another plan keeps the pledges and has someone give less. Take the sponsor whose
// gift shrinks the most, to top/bottom of what it was. Caps, lump sums and the public's gift don't
// shrink at all, so each giver in order of rank keeps more than that fraction. That includes the
// sponsor who keeps exactly that fraction, which is impossible.
part of audit

proof fn fed_plan_is_lowest(campaign: Campaign, in_force: [Bool], plan: Plan, ranks: [Size]) {
  require is_fed_solution(campaign, in_force, plan, ranks)

  claim plan.is_lowest(campaign, in_force)

  prove every other: Plan {
    if other.keeps_pledges(campaign, in_force) { plan.is_at_most(other) }
  } by {
    prove every sponsor in 0..plan.gifts.size {
      plan.gift(sponsor) * other.parts_per_cent <= other.gift(sponsor) * plan.parts_per_cent
    } by {
      nobody_gives_less(campaign, in_force, plan, ranks, other, sponsor)
    }
  }
}

spec fn is_fed_solution(campaign: Campaign, in_force: [Bool], plan: Plan, ranks: [Size]) -> Bool {
  plan.is_well_formed(campaign)
    and plan.is_consistent(campaign, in_force)
    and every sponsor in 0..plan.gifts.size { is_fed(campaign, plan, ranks, sponsor) }
}

// The scaling shrinks the plan, and by so much that nobody in `other` gives less.
spec fn is_shrinking_floor(scaling: Scaling) -> Bool {
  scaling.is_floor()
    and scaling.plan.parts_per_cent * scaling.top < scaling.other.parts_per_cent * scaling.bottom
}

proof fn nobody_gives_less(
  campaign: Campaign,
  in_force: [Bool],
  plan: Plan,
  ranks: [Size],
  other: Plan,
  sponsor: Int,
) {
  require is_fed_solution(campaign, in_force, plan, ranks)
  require other.keeps_pledges(campaign, in_force)

  claim plan.gift(sponsor) * other.parts_per_cent <= other.gift(sponsor) * plan.parts_per_cent

  if plan.gift(sponsor) * other.parts_per_cent > other.gift(sponsor) * plan.parts_per_cent {
    worst = most_shrunk(plan, other, sponsor, plan.gifts.size)
    none_shrinks_more(campaign, plan, other, sponsor, plan.gifts.size)
    scaling = Scaling { plan, other, top: other.gift(worst), bottom: plan.gift(worst) }

    // This is the contradiction, since the scaling was chosen to leave `worst` no excess.
    every_giver_has_excess(campaign, in_force, ranks, scaling, worst)
  }
}

proof fn every_giver_has_excess(
  campaign: Campaign,
  in_force: [Bool],
  ranks: [Size],
  scaling: Scaling,
  giver: Int,
) {
  require is_fed_solution(campaign, in_force, scaling.plan, ranks)
  require scaling.other.keeps_pledges(campaign, in_force)
  require is_shrinking_floor(scaling) and scaling.plan.gift(giver) > 0

  claim scaling.excess(giver) > 0
  decreases rank_of(ranks, giver)

  plan = scaling.plan
  other = scaling.other
  pledge = campaign.pledges[giver]
  if pledge.cap() is some(cap) and other.gift(giver) >= cap.value() * other.parts_per_cent {
    // The giver pays their whole cap in the other plan, and a cap doesn't shrink.
    share_has_excess(scaling, giver, plan.parts_per_cent, other.parts_per_cent, cap.value(), 1)
  } else if pledge.offer is :matching(offer) {
    sources = plan.matched_sponsors(giver, offer.sources)
    feeder = sources.first_where(
      source => plan.gift(source) > 0 and rank_of(ranks, source) < rank_of(ranks, giver)
    )
    if feeder is some(source) {
      every_giver_has_excess(campaign, in_force, ranks, scaling, source)
    }

    public = covered_cents(campaign, giver)
    matched_has_excess(scaling, public, giver, offer.sources)
    rate = offer.rate.value
    share_has_excess(
      scaling,
      giver,
      plan.matched(public, giver, offer.sources),
      other.matched(public, giver, offer.sources),
      rate.numerator.value(),
      rate.denominator.value(),
    )
  }
}

// A sum of gifts has an excess if any one of them does.
proof fn matched_has_excess(scaling: Scaling, public: Int, giver: Int, sources: Sources) {
  require is_shrinking_floor(scaling) and public >= 0
  require (matches_public(sources) and public > 0)
    or any source in scaling.plan.matched_sponsors(giver, sources) { scaling.excess(source) > 0 }

  claim scaling.other.matched(public, giver, sources) * scaling.bottom
    > scaling.plan.matched(public, giver, sources) * scaling.top

  sponsors = scaling.plan.matched_sponsors(giver, sources)
  excesses_add_up(scaling, sponsors)
}
