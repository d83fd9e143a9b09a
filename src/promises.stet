// What the pledges mean, in the words that claims use. None of this is run.
import ./campaign { Campaign, Goal, Pledge, Sources }

// A gift for each sponsor. Any fractions of a cent can be written this way.
pub spec data Plan { parts_per_cent: Int, gifts: List<Int> }

pub spec fn Plan.gift(self, sponsor: Int) -> Int { @gifts.get(sponsor) else 0 }

pub spec fn Plan.whole_cents(self, sponsor: Int) -> Int {
  if @parts_per_cent > 0 { @gift(sponsor) / @parts_per_cent } else { 0 }
}

// The least multiple of the pledge's step that covers these cents, or its cap if that's less.
pub spec fn in_steps(pledge: Pledge, cents: Int) -> Int {
  :matching(offer) = pledge.offer else return cents
  step = offer.step else return cents
  multiple = cents.ceil_div(step.value()) * step.value()
  if offer.cap is some(cap) { min(multiple, cap.value()) } else { multiple }
}

pub spec fn Plan.bill(self, campaign: Campaign, sponsor: Int) -> Int {
  pledge = campaign.pledges.get(sponsor) else return 0
  in_steps(pledge, @whole_cents(sponsor))
}

pub spec fn Plan.billed_cents(self, campaign: Campaign) -> Int {
  range_list(0, @gifts.size).sum(sponsor => @bill(campaign, sponsor))
}

pub spec fn matches_public(sources: Sources) -> Bool { sources is :others | :named(true, _) }

pub spec fn Plan.matched_sponsors(self, sponsor: Int, sources: Sources) -> [Int] {
  match sources {
    :others => range_list(0, @gifts.size).filter(other => other != sponsor)
    :named(_, sponsors) => sponsors.map(source => Int(source))
  }
}

// The public's cents that are within this sponsor's terms.
pub spec fn covered_cents(campaign: Campaign, sponsor: Int) -> Int {
  coverage = campaign.coverages.get(sponsor) else return 0
  coverage.covered.value()
}

// The sum of the gifts that this sponsor matches, if they cover `public_cents` of the public's.
pub spec fn Plan.matched(self, public_cents: Int, sponsor: Int, sources: Sources) -> Int {
  from_public = if matches_public(sources) { public_cents * @parts_per_cent } else { 0 }
  from_public + @matched_sponsors(sponsor, sources).sum(source => @gift(source))
}

// The sponsor gives at least their cap, or at least their share of the gifts that they match.
pub spec fn Plan.gives_enough(self, campaign: Campaign, sponsor: Int) -> Bool {
  pledge = campaign.pledges.get(sponsor) else return false
  if pledge.cap() is some(cap) and @gift(sponsor) >= cap.value() * @parts_per_cent { return true }
  :matching(offer) = pledge.offer else return false
  matched = @matched(covered_cents(campaign, sponsor), sponsor, offer.sources)
  rate = offer.rate.value
  @gift(sponsor) * rate.denominator.value() >= matched * rate.numerator.value()
}

// The sponsor gives no more than their cap, and no more than their share.
pub spec fn Plan.gives_no_extra(self, campaign: Campaign, sponsor: Int) -> Bool {
  pledge = campaign.pledges.get(sponsor) else return false
  if pledge.cap() is some(cap) and @gift(sponsor) > cap.value() * @parts_per_cent { return false }
  :matching(offer) = pledge.offer else return true
  matched = @matched(covered_cents(campaign, sponsor), sponsor, offer.sources)
  rate = offer.rate.value
  @gift(sponsor) * rate.denominator.value() <= matched * rate.numerator.value()
}

// Each pledge that's in force gives exactly what it promised, and the rest give nothing.
pub spec fn Plan.is_consistent(self, campaign: Campaign, in_force: [Bool]) -> Bool {
  @gifts.size == campaign.pledges.size
    and in_force.size == campaign.pledges.size
    and every sponsor in 0..in_force.size {
      if in_force[sponsor] {
        @gives_enough(campaign, sponsor) and @gives_no_extra(campaign, sponsor)
      } else {
        @gift(sponsor) == 0
      }
    }
}

pub spec fn Plan.is_well_formed(self, campaign: Campaign) -> Bool {
  @parts_per_cent > 0
    and @gifts.size == campaign.pledges.size
    and every gift in @gifts { gift >= 0 }
}

// No pledge that's in force is broken, though some may be exceeded.
pub spec fn Plan.keeps_pledges(self, campaign: Campaign, in_force: [Bool]) -> Bool {
  @is_well_formed(campaign) and every sponsor in 0..in_force.size {
    if in_force[sponsor] { @gives_enough(campaign, sponsor) }
  }
}

pub spec fn Plan.is_at_most(self, other: Plan) -> Bool {
  every sponsor in 0..@gifts.size {
    @gift(sponsor) * other.parts_per_cent <= other.gift(sponsor) * @parts_per_cent
  }
}

// There's no way to keep these pledges in which anyone gives less.
pub spec fn Plan.is_lowest(self, campaign: Campaign, in_force: [Bool]) -> Bool {
  every other: Plan {
    if other.keeps_pledges(campaign, in_force) { @is_at_most(other) }
  }
}

// The group's pledges are in force and uncapped, and would drive each other up forever.
pub spec fn runs_away(campaign: Campaign, in_force: [Bool], group: [Size]) -> Bool {
  (every member in group {
    in_force.get(member) == true and is_uncapped_match(campaign, member)
  })
    and is_circle(campaign, group)
    and cannot_be_kept(campaign, in_force, group)
}

pub spec fn is_uncapped_match(campaign: Campaign, sponsor: Int) -> Bool {
  campaign.pledges.get(sponsor) is some(pledge)
    and pledge.offer is :matching(offer)
    and offer.cap is none
}

// However the group is split in two, each side drives the other. So it has no bystander, who only
// feeds the rest or only follows them.
pub spec fn is_circle(campaign: Campaign, group: [Size]) -> Bool {
  group.size > 1 and every side: List<Size> {
    if splits(group, side) { is_driven_by_the_rest(campaign, group, side) }
  }
}

pub spec fn splits(group: [Size], side: [Size]) -> Bool {
  (any member in group { side.has(member) }) and (any member in group { not side.has(member) })
}

pub spec fn is_driven_by_the_rest(campaign: Campaign, group: [Size], side: [Size]) -> Bool {
  any matcher in group {
    side.has(matcher)
      and any source in group { not side.has(source) and drives(campaign, source, matcher) }
  }
}

// The plan keeps the group's pledges. Any other pledge in force is let off if it gives anything.
pub spec fn Plan.keeps_group(self, campaign: Campaign, in_force: [Bool], group: [Size]) -> Bool {
  @is_well_formed(campaign) and every sponsor in 0..in_force.size {
    if in_force[sponsor] {
      @gives_enough(campaign, sponsor) or (@gift(sponsor) > 0 and not group.has(sponsor))
    }
  }
}

// No gifts are large enough to keep the group's pledges, however little the other givers give.
pub spec fn cannot_be_kept(campaign: Campaign, in_force: [Bool], group: [Size]) -> Bool {
  every plan: Plan { not plan.keeps_group(campaign, in_force, group) }
}

// Whether the pledge of `matcher` calls for more when `source` gives more, caps aside.
pub spec fn drives(campaign: Campaign, source: Int, matcher: Int) -> Bool {
  pledge = campaign.pledges.get(matcher) else return false
  :matching(offer) = pledge.offer else return false
  offer.rate.value.numerator.value() > 0 and match offer.sources {
    :others => source != matcher
    :named(_, sponsors) => any named in sponsors { named == source }
  }
}

// What the goal measures, in cents or in donors, once this total has been raised.
pub spec fn measured(campaign: Campaign, goal: Goal, total_cents: Int) -> Int {
  match goal.measure {
    :total => total_cents
    :public => campaign.public.value()
    :donors => campaign.donor_count.value()
  }
}

pub spec fn is_enough(goal: Goal, progress: Int) -> Bool {
  progress > goal.target.value()
    or (progress == goal.target.value() and goal.comparison is :reaches)
}

pub spec fn is_goal_met(campaign: Campaign, pledge: Pledge, total_cents: Int) -> Bool {
  goal = pledge.goal else return true
  is_enough(goal, measured(campaign, goal, total_cents))
}

// For each sponsor, whether this total and the public's gifts meet their goal.
pub spec fn goals_met_by(campaign: Campaign, total_cents: Int) -> [Bool] {
  campaign.pledges.map(pledge => is_goal_met(campaign, pledge, total_cents))
}

pub proof fn source_is_matched(plan: Plan, sponsor: Int, sources: Sources, source: Int) {
  require 0 <= source < plan.gifts.size
  require match sources {
    :others => source != sponsor
    :named(_, sponsors) => any named in sponsors { named == source }
  }

  claim plan.matched_sponsors(sponsor, sources).has(source)

  prove range_list(0, plan.gifts.size)[source] == source
}

pub proof fn others_give_the_rest(plan: Plan, sponsor: Int) {
  require 0 <= sponsor < plan.gifts.size

  claim plan.matched_sponsors(sponsor, :others).sum(source => plan.gift(source))
    == plan.gifts.sum() - plan.gifts[sponsor]

  others_among_first(plan, sponsor, plan.gifts.size)
}

proof fn others_among_first(plan: Plan, sponsor: Int, count: Int) {
  require 0 <= sponsor and 0 <= count <= plan.gifts.size

  claim range_list(0, count).filter(other => other != sponsor).sum(source => plan.gift(source))
    == plan.gifts[..count].sum() - if sponsor < count { plan.gifts[sponsor] } else { 0 }

  if count > 0 {
    others_among_first(plan, sponsor, count - 1)
    prove range_list(0, count) == range_list(0, count - 1) + [count - 1]
  }
}
