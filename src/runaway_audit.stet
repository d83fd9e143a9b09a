// Checks the solver's runaways against the pledges, so that nobody is let off a bill on its word.
part proofs/runaway

import ./campaign { Campaign, Pledge, Sources }
import ./flow { Circle }
import ./money { Money }
import ./promises {
  Plan, cannot_be_kept, covered_cents, drives, is_circle, is_driven_by_the_rest, is_uncapped_match,
  matches_public, runs_away, splits, source_is_matched,
}
import ./proofs/scaling {
  Scaling, excesses_add_up, most_shrunk, none_shrinks_more, share_has_excess,
}
import ./ratio { Ratio }
import ./runaways { Runaway }
import ./sponsor_gifts { SponsorGifts }

// `givers` is the order in which money is said to reach the sponsors.
pub fn approves(campaign: Campaign, in_force: [Bool], runaways: [Runaway], givers: [Size]) -> Bool {
  claim if result {
    every runaway in runaways { runs_away(campaign, in_force, runaway.circle.members()) }
  }

  if not check_money_reaches(campaign, in_force, givers) { return false }
  reached = Set.of(givers)
  for runaway in runaways {
    members = runaway.circle.members()
    if not members.all(member => reached.has(member) and campaign.pledges[member].cap() is none) {
      return false
    }

    if not check_circle(campaign, runaway.circle) { return false }

    var cents = List.filled(campaign.pledges.size, Ratio.zero())
    for index, member in members { cents[member] = runaway.rises[index] }
    rises = SponsorGifts(cents)
    if not check_feeds_itself(campaign, members, rises) { return false }
    proof fed_rise_never_ends(campaign, in_force, givers, members, rises.plan())
  }

  true
}

// Each giver is in force, and has money of their own, the public's or an earlier giver's to go on.
spec fn money_reaches(campaign: Campaign, in_force: [Bool], givers: [Size]) -> Bool {
  in_force.size == campaign.pledges.size and every at, giver in givers {
    giver < in_force.size
      and in_force[giver]
      and not is_capped_at_zero(campaign.pledges[giver])
      and (starts_money(campaign.pledges[giver], campaign.covered(giver))
        or any source in givers[..at] { drives(campaign, source, giver) })
  }
}

fn check_money_reaches(campaign: Campaign, in_force: [Bool], givers: [Size]) -> Bool {
  claim if result { money_reaches(campaign, in_force, givers) }

  if in_force.size != campaign.pledges.size { return false }
  var earlier = Set<Size>()
  for at, giver in givers {
    invariant every source in earlier { givers[..at].has(source) }

    pledge = campaign.pledges[giver]
    if not in_force[giver] or is_capped_at_zero(pledge) { return false }
    if not starts_money(pledge, campaign.covered(giver))
        and not is_driven_by_any(campaign, giver, earlier) {
      return false
    }

    earlier.add(giver)
  }

  true
}

fn is_capped_at_zero(pledge: Pledge) -> Bool { pledge.cap() is some(cap) and cap.is_zero() }

// Whether the pledge calls for money even if no other sponsor gives any, its cap aside.
fn starts_money(pledge: Pledge, covered: Money) -> Bool {
  :matching(offer) = pledge.offer else return true
  offer.sources is :others | :named(true, _)
    and not covered.is_zero()
    and not offer.rate.value.is_zero()
}

fn is_driven_by_any(campaign: Campaign, matcher: Size, sources: Set<Size>) -> Bool {
  claim if result {
    any source in sources { drives(campaign, source, matcher) }
  }

  :matching(offer) = campaign.pledges[matcher].offer else return false
  not offer.rate.value.is_zero() and match offer.sources {
    :others => sources.any(source => source != matcher)
    :named(_, sponsors) => sponsors.any(source => sources.has(source))
  }
}

fn check_circle(campaign: Campaign, circle: Circle) -> Bool {
  claim if result { is_circle(campaign, circle.members()) }

  Circle { downstream, upstream } = circle
  if downstream.size < 2 or downstream.first() != upstream.first() { return false }
  if downstream.sorted() != upstream.sorted() { return false }
  if not check_downstream(campaign, downstream) or not check_upstream(campaign, upstream) {
    return false
  }

  proof two_way_order_is_circle(campaign, circle.members(), downstream, upstream)
  true
}

spec fn leads_downstream(campaign: Campaign, order: [Size]) -> Bool {
  every at in 1..order.size {
    any earlier in 0..at { drives(campaign, order[earlier], order[at]) }
  }
}

fn check_downstream(campaign: Campaign, order: [Size]) -> Bool {
  claim if result { leads_downstream(campaign, order) }

  var earlier = Set<Size>()
  for at, member in order {
    invariant every source in earlier { order[..at].has(source) }

    if at > 0 and not is_driven_by_any(campaign, member, earlier) { return false }
    earlier.add(member)
  }

  true
}

spec fn leads_upstream(campaign: Campaign, order: [Size]) -> Bool {
  every at in 1..order.size {
    any earlier in 0..at { drives(campaign, order[at], order[earlier]) }
  }
}

fn check_upstream(campaign: Campaign, order: [Size]) -> Bool {
  claim if result { leads_upstream(campaign, order) }

  // The sponsors whom an earlier member names, and an earlier member who matches all the others.
  var named = Set<Size>(), matches_all: Size? = none
  for at, member in order {
    invariant every source in named {
      any earlier in 0..at { drives(campaign, source, order[earlier]) }
    }

    invariant if matches_all is some(matcher) {
      order[..at].has(matcher)
        and every source in order { source == matcher or drives(campaign, source, matcher) }
    }

    is_matched = named.has(member) or (matches_all is some(matcher) and matcher != member)
    if at > 0 and not is_matched { return false }

    :matching(offer) = campaign.pledges[member].offer else return false
    if offer.rate.value.is_zero() { return false }
    match offer.sources {
      :others => matches_all = member
      :named(_, sponsors) => named.extend(sponsors)
    }
  }

  true
}

// Some of the members rise, and nobody else does. The rises call for rises that are at least as
// large, with no help from the public and no cap in the way.
spec fn feeds_itself(campaign: Campaign, members: [Size], rises: Plan) -> Bool {
  rises.is_well_formed(campaign)
    and (any sponsor in 0..rises.gifts.size { rises.gift(sponsor) > 0 })
    and every sponsor, pledge in campaign.pledges {
      if rises.gift(sponsor) > 0 {
        members.has(sponsor)
          and pledge.offer is :matching(offer)
          and offer.cap is none
          and rises.gift(sponsor) * offer.rate.value.denominator.value()
            <= rises.matched(0, sponsor, offer.sources) * offer.rate.value.numerator.value()
      }
    }
}

fn check_feeds_itself(campaign: Campaign, members: [Size], rises: SponsorGifts) -> Bool {
  proved require rises.by_sponsor.size == campaign.pledges.size

  claim if result { feeds_itself(campaign, members, rises.plan()) }

  group = Set.of(members)
  for sponsor, rise in rises.by_sponsor {
    if rise.is_zero() { continue }
    :matching(offer) = campaign.pledges[sponsor].offer else return false
    if not group.has(sponsor) or offer.cap is not none { return false }

    rate = offer.rate.value
    called_for = rises.matched(Money.zero(), sponsor, offer.sources).mul(rate.numerator)
    if called_for.compare(rise.mul(rate.denominator)) < 0 { return false }
  }

  rises.by_sponsor.any(rise => not rise.is_zero())
}
