// Checks the solver's answer against the pledges, so that no claim has to trust the solver.
part proofs/lowest

import ./campaign { Campaign, Sources }
import ./promises { Plan, covered_cents, matches_public }
import ./proofs/scaling {
  Scaling, excesses_add_up, most_shrunk, none_shrinks_more, share_has_excess,
}
import ./sponsor_gifts { SponsorGifts }

// `givers` is the order in which money is said to reach the sponsors.
pub fn approves(campaign: Campaign, in_force: [Bool], gifts: SponsorGifts, givers: [Size]) -> Bool {
  claim if result {
    gifts.plan().is_consistent(campaign, in_force) and gifts.plan().is_lowest(campaign, in_force)
  }

  var ranks = List.filled(campaign.pledges.size, Size(0))
  for rank, sponsor in givers { ranks[sponsor] = rank }
  if not is_consistent(campaign, in_force, gifts) { return false }
  for sponsor in 0..ranks.size {
    if not has_earlier_source(campaign, gifts, ranks, sponsor) { return false }
  }

  proof fed_plan_is_lowest(campaign, in_force, gifts.plan(), ranks)
  true
}

// A match that gives anything has to match some money that ranks before it. That rules out a circle
// that only gives because it gives, which is the one way to be consistent and still too high.
spec fn is_fed(campaign: Campaign, plan: Plan, ranks: [Size], sponsor: Int) -> Bool {
  pledge = campaign.pledges.get(sponsor) else return false
  :matching(offer) = pledge.offer else return true
  plan.gift(sponsor) == 0
    or (matches_public(offer.sources) and covered_cents(campaign, sponsor) > 0)
    or any source in plan.matched_sponsors(sponsor, offer.sources) {
      plan.gift(source) > 0 and rank_of(ranks, source) < rank_of(ranks, sponsor)
    }
}

spec fn rank_of(ranks: [Size], sponsor: Int) -> Int { ranks.get(sponsor) else 0 }

fn has_earlier_source(
  campaign: Campaign,
  gifts: SponsorGifts,
  ranks: [Size],
  sponsor: Size,
) -> Bool {
  claim if result { is_fed(campaign, gifts.plan(), ranks, sponsor) }

  :matching(offer) = campaign.pledges[sponsor].offer else return true
  if gifts.by_sponsor[sponsor].is_zero() { return true }
  if offer.sources is :others | :named(true, _) and not campaign.covered(sponsor).is_zero() {
    return true
  }

  candidates: List<Size> = match offer.sources {
    :others => List.filled_by(ranks.size, other => other)
    :named(_, sponsors) => sponsors
  }

  for source in candidates {
    if not gifts.by_sponsor[source].is_zero() and ranks[source] < ranks[sponsor] {
      prove gifts.plan().matched_sponsors(sponsor, offer.sources).has(source)
      return true
    }
  }

  false
}

fn is_consistent(campaign: Campaign, in_force: [Bool], gifts: SponsorGifts) -> Bool {
  claim result == gifts.plan().is_consistent(campaign, in_force)

  count = campaign.pledges.size
  if gifts.by_sponsor.size != count or in_force.size != count { return false }

  for sponsor, gift in gifts.by_sponsor {
    is_right = if in_force[sponsor] {
      is_as_promised(campaign, gifts, sponsor)
    } else {
      gift.is_zero()
    }

    if not is_right { return false }
  }

  true
}

fn is_as_promised(campaign: Campaign, gifts: SponsorGifts, sponsor: Size) -> Bool {
  proved require sponsor < campaign.pledges.size and sponsor < gifts.by_sponsor.size

  claim result
    == (gifts.plan().gives_enough(campaign, sponsor)
      and gifts.plan().gives_no_extra(campaign, sponsor))

  pledge = campaign.pledges[sponsor]
  gift = gifts.by_sponsor[sponsor]

  // Each of these is -1, 0 or 1. A gift is below a limit that its pledge doesn't have.
  versus_cap = if pledge.cap() is some(cap) {
    gift.compare(cap.cents.mul(gifts.parts_per_cent))
  } else {
    -1
  }

  versus_share = match pledge.offer {
    :lump(_) => -1
    :matching(offer) => {
      rate = offer.rate.value
      matched = gifts.matched(campaign.covered(sponsor), sponsor, offer.sources)
      gift.mul(rate.denominator).compare(matched.mul(rate.numerator))
    }
  }

  max(versus_cap, versus_share) == 0
}
