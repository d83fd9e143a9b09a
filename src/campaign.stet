// What the public gave, and what each sponsor promised. Throughout the program, a sponsor is known
// by the position of their pledge in the campaign.
import big { Nat }
import ./coverage { Coverage, Terms }
import ./money { Money, Step }
import ./promises { in_steps }
import ./public_gifts { PublicGifts }
import ./ratio { Ratio }

// A list can be long, so it's added up just once.
pub type Campaign {
  pub readonly public_gifts: PublicGifts,
  pub readonly pledges: List<Pledge>,
  pub readonly public: Money,
  pub readonly donor_count: Nat,
  // For each sponsor, what their terms leave of the public's gifts. With no terms, that's all.
  pub readonly coverages: List<Coverage>,
}
  claim @public.value() == @public_gifts.cents()
  claim @donor_count.value() == @public_gifts.paying_donors()
  claim @coverages.size == @pledges.size
  claim every sponsor, coverage in @coverages {
    is_coverage_of(coverage, @pledges[sponsor], @public_gifts)
  }

pub data Pledge { sponsor: Text, offer: Offer, goal: Goal? }

// What a sponsor promises to pay, apart from any goal.
pub type Offer = lump(Money) | matching(Match)

pub data Match {
  rate: Rate,
  sources: Sources,
  terms: Terms? = none,
  cap: Money?,
  step: Step? = none,
}

// `text` is the rate as the sponsor wrote it, such as 50% or 1/3.
pub data Rate { value: Ratio, text: Text }

// Whose gifts are matched. `others` is the public and every other sponsor.
pub type Sources = others | named(has_public: Bool, sponsors: List<Size>)

// A threshold. A pledge that has one gives nothing until it's met. Its target, and any progress
// toward that, is a number of cents or of donors.
pub data Goal { measure: Measure, comparison: Comparison, target: Nat }

pub type Measure = total | public | donors

pub type Comparison = reaches | passes

// What a sponsor owes. It's stopped at the cap if rounding up in steps would have gone above that.
pub data Bill { amount: Money, is_stopped_at_cap: Bool = false }

pub spec fn Bill.value(self) -> Int { @amount.value() }

pub fn Campaign.new(take public_gifts: PublicGifts, take pledges: List<Pledge>) -> Campaign {
  claim result.public_gifts == public_gifts and result.pledges == pledges

  public = public_gifts.total()
  donor_count = Nat.from_u64(u64(public_gifts.donor_count()))
  coverages = pledges.map(pledge => match pledge.terms() {
    some(terms) => terms.coverage(public_gifts)
    none => Coverage { covered: public }
  })

  Campaign { public_gifts, pledges, public, donor_count, coverages }
}

// It covers just what the pledge's terms allow, and leaves out the rest of the public's gifts.
spec fn is_coverage_of(coverage: Coverage, pledge: Pledge, public_gifts: PublicGifts) -> Bool {
  coverage.cents() == public_gifts.cents()
    and coverage.covered.value() == match pledge.terms() {
      some(terms) => terms.cents_covered_of(public_gifts)
      none => public_gifts.cents()
    }
}

// The public's money that this sponsor matches, if the public is among their sources.
pub fn Campaign.covered(self, sponsor: Size) -> Money { @coverages[sponsor].covered }

// What counts toward a goal, once this total has been raised.
pub fn Campaign.progress(self, measure: Measure, total: Money) -> Nat {
  match measure {
    :total => total.cents
    :public => @public.cents
    :donors => @donor_count
  }
}

pub fn Goal.is_met_by(self, progress: Nat) -> Bool {
  match @comparison {
    :reaches => progress.compare(@target) >= 0
    :passes => progress.compare(@target) > 0
  }
}

pub fn Goal.least_to_meet(self) -> Nat {
  match @comparison {
    :reaches => @target
    :passes => @target.add(Nat.from_u64(1))
  }
}

pub fn Pledge.terms(self) -> Terms? {
  claim if @offer is :matching(offer) { result == offer.terms } else { result is none }

  :matching(offer) = @offer else return none
  offer.terms
}

// The most that the sponsor can be asked for. A lump sum is its own cap.
pub fn Pledge.cap(self) -> Money? {
  claim if @offer is :lump(amount) { result == amount }
  claim if @offer is :matching(offer) { result == offer.cap }

  match @offer {
    :lump(amount) => amount
    :matching(offer) => offer.cap
  }
}

pub fn Pledge.step(self) -> Step? {
  :matching(offer) = @offer else return none
  offer.step
}

// The bill for a gift that's within the cap. It goes up to the next step, or to the cap if that
// comes first.
pub fn Pledge.bill(self, take gift: Money) -> Bill {
  claim result.value() == in_steps(self, gift.value())

  step = @step() else return Bill { amount: gift }
  raised = gift.round_up(step)
  if @cap() is some(cap) and cap.is_below(raised) {
    Bill { amount: cap, is_stopped_at_cap: true }
  } else {
    Bill { amount: raised }
  }
}
