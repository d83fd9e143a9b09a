// What the public gave, and what each sponsor promised. Throughout the program, a sponsor is known
// by the position of their pledge in the campaign.
import ./giving { Giving }
import ./money { Money }
import ./ratio { Ratio }

// A list can be long, so it's added up just once.
pub type Campaign {
  pub readonly giving: Giving,
  pub readonly pledges: List<Pledge>,
  pub readonly public: Money,
}
  claim @public.value() == @giving.cents()

pub data Pledge { sponsor: Text, gift: Gift, goal: Goal? }

pub type Gift = lump(Money) | matching(Match)

pub data Match { rate: Rate, sources: Sources, cap: Money? }

// `text` is the rate as the sponsor wrote it, such as 50% or 1/3.
pub data Rate { value: Ratio, text: Text }

// Whose gifts are matched. `others` is the public and every other sponsor.
pub type Sources = others | named(has_public: Bool, sponsors: List<Size>)

// A threshold. A pledge that has one gives nothing until it's met.
pub data Goal { measure: Measure, comparison: Comparison, amount: Money }

pub type Measure = total | public

pub type Comparison = reaches | passes

pub fn Campaign.new(take giving: Giving, take pledges: List<Pledge>) -> Campaign {
  claim result.giving == giving and result.pledges == pledges

  public = giving.total()
  Campaign { giving, pledges, public }
}

pub fn Goal.is_met_by(self, progress: Money) -> Bool {
  match @comparison {
    :reaches => not progress.is_below(@amount)
    :passes => @amount.is_below(progress)
  }
}

pub fn Goal.least_to_meet(self) -> Money {
  match @comparison {
    :reaches => @amount
    :passes => @amount.add(Money.one_cent())
  }
}

// The most that the sponsor can be asked for. A lump sum is its own cap.
pub fn Pledge.cap(self) -> Money? {
  claim if @gift is :lump(amount) { result == amount }
  claim if @gift is :matching(terms) { result == terms.cap }

  match @gift {
    :lump(amount) => amount
    :matching(terms) => terms.cap
  }
}
