// What the public gave, and what each sponsor promised. Throughout the program, a sponsor is known
// by the position of their pledge in the campaign.
import big { Nat }
import ./giving { Giving }
import ./money { Money }
import ./ratio { Ratio }

// A list can be long, so it's added up just once.
pub type Campaign {
  pub readonly giving: Giving,
  pub readonly pledges: List<Pledge>,
  pub readonly public: Money,
  pub readonly donor_count: Nat,
}
  claim @public.value() == @giving.cents()
  claim @donor_count.value() == @giving.paying_donors()

pub data Pledge { sponsor: Text, gift: Gift, goal: Goal? }

pub type Gift = lump(Money) | matching(Match)

pub data Match { rate: Rate, sources: Sources, cap: Money? }

// `text` is the rate as the sponsor wrote it, such as 50% or 1/3.
pub data Rate { value: Ratio, text: Text }

// Whose gifts are matched. `others` is the public and every other sponsor.
pub type Sources = others | named(has_public: Bool, sponsors: List<Size>)

// A threshold. A pledge that has one gives nothing until it's met. Its target, and any progress
// toward that, is a number of cents or of donors.
pub data Goal { measure: Measure, comparison: Comparison, target: Nat }

pub type Measure = total | public | donors

pub type Comparison = reaches | passes

pub fn Campaign.new(take giving: Giving, take pledges: List<Pledge>) -> Campaign {
  claim result.giving == giving and result.pledges == pledges

  public = giving.total()
  donor_count = Nat.from_u64(u64(giving.donor_count()))
  Campaign { giving, pledges, public, donor_count }
}

// What counts toward a goal, once this total has been raised.
pub fn Campaign.progress(self, measure: Measure, total: Money) -> Nat {
  match measure {
    :total => total.cents
    :public => @public.cents
    :donors => @donor_count
  }
}

pub fn Goal.is_met_by(self, progress: Nat) -> Bool {
  match @comparison {
    :reaches => progress.compare(@target) >= 0
    :passes => progress.compare(@target) > 0
  }
}

pub fn Goal.least_to_meet(self) -> Nat {
  match @comparison {
    :reaches => @target
    :passes => @target.add(Nat.from_u64(1))
  }
}

// The most that the sponsor can be asked for. A lump sum is its own cap.
pub fn Pledge.cap(self) -> Money? {
  claim if @gift is :lump(amount) { result == amount }
  claim if @gift is :matching(terms) { result == terms.cap }

  match @gift {
    :lump(amount) => amount
    :matching(terms) => terms.cap
  }
}
