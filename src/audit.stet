// Checks the solver's answer against the pledges, so that no claim has to trust the solver.
import ./campaign { Campaign }
import ./gifts { Gifts }

pub fn is_consistent(campaign: Campaign, in_force: [Bool], gifts: Gifts) -> Bool {
  claim result
    == (gifts.public == campaign.public and gifts.plan().is_consistent(campaign, in_force))

  count = campaign.pledges.size
  if gifts.public != campaign.public or gifts.by_sponsor.size != count or in_force.size != count {
    return false
  }

  for sponsor, gift in gifts.by_sponsor {
    is_right = if in_force[sponsor] {
      is_as_promised(campaign, gifts, sponsor)
    } else {
      gift.is_zero()
    }

    if not is_right { return false }
  }

  true
}

fn is_as_promised(campaign: Campaign, gifts: Gifts, sponsor: Size) -> Bool {
  proved require gifts.public == campaign.public
  proved require sponsor < campaign.pledges.size and sponsor < gifts.by_sponsor.size

  claim result
    == (gifts.plan().gives_enough(campaign, sponsor)
      and gifts.plan().gives_no_extra(campaign, sponsor))

  pledge = campaign.pledges[sponsor]
  gift = gifts.by_sponsor[sponsor]

  // Each of these is -1, 0 or 1. A gift is below a limit that its pledge doesn't have.
  versus_cap = if pledge.cap() is some(cap) {
    gift.compare(cap.cents.mul(gifts.parts_per_cent))
  } else {
    -1
  }

  versus_share = match pledge.gift {
    :lump(_) => -1
    :matching(terms) => {
      rate = terms.rate.value
      gift.mul(rate.denominator).compare(gifts.matched(sponsor, terms.sources).mul(rate.numerator))
    }
  }

  max(versus_cap, versus_share) == 0
}
