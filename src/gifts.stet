// What everyone gives, before it's rounded to cents.
import big { Nat }
import ./campaign { Sources }
import ./money { Money }
import ./ratio { Ratio, quotient }

// The amounts are counted in parts of a cent, small enough that each is a whole number of them.
pub type Gifts {
  pub readonly parts_per_cent: Nat,
  pub readonly public: Nat,
  pub readonly by_sponsor: List<Nat>,
  total: Nat,
}

pub fn Gifts.new(public: Money, cents_by_sponsor: [Ratio]) -> Gifts {
  var parts_per_cent = Nat.from_u64(1)
  for cents in cents_by_sponsor {
    missing_factor = quotient(cents.denominator, parts_per_cent.gcd(cents.denominator))
    parts_per_cent = parts_per_cent.mul(missing_factor)
  }

  by_sponsor =
    cents_by_sponsor.map(cents => cents.numerator.mul(quotient(parts_per_cent, cents.denominator)))
  public_parts = public.cents.mul(parts_per_cent)
  var total = public_parts
  for gift in by_sponsor { total = total.add(gift) }
  Gifts { parts_per_cent, public: public_parts, by_sponsor, total }
}

// The sum of the gifts that this sponsor matches, in parts of a cent.
pub fn Gifts.matched(self, sponsor: Size, sources: Sources) -> Nat {
  match sources {
    :others => @total.checked_sub(@by_sponsor[sponsor]) else panic("a gift is part of the total")
    :named(has_public, sponsors) => {
      var sum = if has_public { @public } else { Nat.zero() }
      for source in sponsors { sum = sum.add(@by_sponsor[source]) }
      sum
    }
  }
}

pub fn Gifts.in_cents(self, parts: Nat) -> Ratio { Ratio(parts, @parts_per_cent) }

pub fn Gifts.rounded_down(self, sponsor: Size) -> Money {
  Money { cents: quotient(@by_sponsor[sponsor], @parts_per_cent) }
}
