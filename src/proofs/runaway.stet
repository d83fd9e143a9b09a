// Why no gifts can keep the pledges of a group that money reaches, and whose rises feed themselves.
//
// Suppose that a plan keeps them. Scale the rises until they just fit under its gifts, so that one
// member has nothing to spare. The scaled rises call for themselves again, and the money that
// reaches the group calls for something on top. So every giver has some to spare, which is
// impossible.
part of runaway_audit

proof fn fed_rise_never_ends(
  campaign: Campaign,
  in_force: [Bool],
  givers: [Size],
  members: [Size],
  rises: Plan,
) {
  require money_reaches(campaign, in_force, givers) and feeds_itself(campaign, members, rises)
  require every member in members { givers.has(member) }

  claim cannot_be_kept(campaign, in_force, members)

  count = rises.gifts.size
  prove every plan: Plan { not plan.keeps_group(campaign, in_force, members) } by {
    if plan.keeps_group(campaign, in_force, members)
        and rises.gifts.find_where(rise => rise > 0) is some(riser) {
      tightest = most_shrunk(rises, plan, riser, count)
      none_shrinks_more(campaign, rises, plan, riser, count)
      scaling = Scaling {
        plan: rises,
        other: plan,
        top: plan.gift(tightest),
        bottom: rises.gift(tightest),
      }

      // This is the contradiction, since the scaling was chosen to leave `tightest` no excess.
      prove members.has(tightest)
      if givers.find_where(giver => giver == tightest) is some(at) {
        giver_has_excess(campaign, in_force, givers, members, scaling, at)
      }
    }
  }
}

proof fn giver_has_excess(
  campaign: Campaign,
  in_force: [Bool],
  givers: [Size],
  members: [Size],
  scaling: Scaling,
  at: Int,
) {
  require money_reaches(campaign, in_force, givers) and 0 <= at < givers.size
  require feeds_itself(campaign, members, scaling.plan)
  require scaling.other.keeps_group(campaign, in_force, members) and scaling.is_floor()

  claim scaling.excess(givers[at]) > 0
  decreases at

  giver = givers[at]
  rises = scaling.plan
  plan = scaling.other
  pledge = campaign.pledges[giver]
  if pledge.offer is :matching(offer) {
    public = covered_cents(campaign, giver)
    if givers[..at].find_where(source => drives(campaign, source, giver)) is some(earlier) {
      giver_has_excess(campaign, in_force, givers, members, scaling, earlier)
      source_is_matched(plan, giver, offer.sources, givers[earlier])
    }

    rate = offer.rate.value
    matched_exceeds_rises(scaling, public, giver, offer.sources)
    if rises.gift(giver) > 0 {
      share_has_excess(
        scaling,
        giver,
        rises.matched(0, giver, offer.sources),
        plan.matched(public, giver, offer.sources),
        rate.numerator.value(),
        rate.denominator.value(),
      )
    } else {
      prove rises.matched(0, giver, offer.sources) >= 0
      prove plan.gift(giver) > 0
    }
  }
}

proof fn matched_exceeds_rises(scaling: Scaling, public: Int, giver: Int, sources: Sources) {
  require scaling.is_floor() and scaling.other.parts_per_cent > 0 and public >= 0
  require (matches_public(sources) and public > 0)
    or any source in scaling.other.matched_sponsors(giver, sources) { scaling.excess(source) > 0 }

  claim scaling.other.matched(public, giver, sources) * scaling.bottom
    > scaling.plan.matched(0, giver, sources) * scaling.top

  excesses_add_up(scaling, scaling.other.matched_sponsors(giver, sources))
}

// A side that lacks the first member has an earliest member downstream, whom the other side drives.
// If it has the first member, the other side has an earliest member upstream, who drives it.
proof fn two_way_order_is_circle(
  campaign: Campaign,
  group: [Size],
  downstream: [Size],
  upstream: [Size],
) {
  require is_permutation(group, downstream) and is_permutation(group, upstream)
  require group.size > 1 and downstream.first() == upstream.first()
  require leads_downstream(campaign, downstream) and leads_upstream(campaign, upstream)

  claim is_circle(campaign, group)

  prove every side: List<Size> {
    if splits(group, side) { is_driven_by_the_rest(campaign, group, side) }
  } by {
    if side.has(downstream[0]) {
      prove any member in upstream { not side.has(member) }
      if upstream.find_where(member => not side.has(member)) is some(at) {
        prove at > 0 and group.has(upstream[at])
        prove any earlier in 0..at {
          side.has(upstream[earlier])
            and group.has(upstream[earlier])
            and drives(campaign, upstream[at], upstream[earlier])
        }
      }
    } else {
      prove any member in downstream { side.has(member) }
      if downstream.find_where(member => side.has(member)) is some(at) {
        prove at > 0 and group.has(downstream[at])
        prove any earlier in 0..at {
          not side.has(downstream[earlier])
            and group.has(downstream[earlier])
            and drives(campaign, downstream[earlier], downstream[at])
        }
      }
    }
  }
}
