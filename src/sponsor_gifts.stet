// What each sponsor gives, before it's rounded to cents.
import big { Nat }
import ./campaign { Sources }
import ./money { Money }
import ./promises { Plan, others_give_the_rest }
import ./ratio { Ratio, quotient }

// Sponsors' gifts are counted in parts of a cent, small enough that each is a whole number of them.
pub type SponsorGifts {
  pub readonly parts_per_cent: Nat,
  pub readonly by_sponsor: List<Nat>,
  total: Nat,
} where not parts_per_cent.is_zero()
  claim @total.value() == @by_sponsor.sum(gift => gift.value())

pub spec fn SponsorGifts.plan(self) -> Plan {
  Plan { parts_per_cent: @parts_per_cent.value(), gifts: @by_sponsor.map(gift => gift.value()) }
}

pub fn SponsorGifts.new(cents_by_sponsor: [Ratio]) -> SponsorGifts {
  var parts_per_cent = Nat.from_u64(1)
  for cents in cents_by_sponsor {
    missing_factor = quotient(cents.denominator, parts_per_cent.gcd(cents.denominator))
    parts_per_cent = parts_per_cent.mul(missing_factor)
  }

  by_sponsor =
    cents_by_sponsor.map(cents => cents.numerator.mul(quotient(parts_per_cent, cents.denominator)))
  var total = Nat.zero()
  for gift in by_sponsor { total = total.add(gift) }
  SponsorGifts { parts_per_cent, by_sponsor, total }
}

// The sum of the gifts that this sponsor matches, in parts of a cent. `public` is as much of the
// public's money as their terms cover.
pub fn SponsorGifts.matched(self, public: Money, sponsor: Size, sources: Sources) -> Nat {
  claim result.value() == @plan().matched(public.value(), sponsor, sources)

  match sources {
    :others => {
      own = @by_sponsor[sponsor]
      proof others_give_the_rest(@plan(), sponsor)
      from_sponsors = @total.checked_sub(own) else panic("a gift is part of the total")
      from_sponsors.add(public.cents.mul(@parts_per_cent))
    }
    :named(has_public, sponsors) => {
      var sum = if has_public { public.cents.mul(@parts_per_cent) } else { Nat.zero() }
      spec from_public = sum.value()
      for index, source in sponsors {
        invariant sum.value() == from_public + sponsors[..index].sum(each => @plan().gift(each))

        sum = sum.add(@by_sponsor[source])
      }

      sum
    }
  }
}

pub fn SponsorGifts.in_cents(self, parts: Nat) -> Ratio { Ratio(parts, @parts_per_cent) }

pub fn SponsorGifts.rounded_down(self, sponsor: Size) -> Money {
  claim result.value() == @plan().whole_cents(sponsor)

  Money { cents: quotient(@by_sponsor[sponsor], @parts_per_cent) }
}
