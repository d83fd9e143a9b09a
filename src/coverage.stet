// How much of the public's money a match covers, given its terms.
import time { Date }
import ./money { Money }
import ./public_gifts { Donor, PublicGifts }

// What narrows a match of the public: its dates, its limit per donor, or both.
pub data Terms { dates: Dates?, limit: Money? }

// Both end days count.
pub data Dates { first: Date, last: Date }

// What a match covers of the public's gifts, and what it leaves out for each reason.
pub data Coverage {
  covered: Money = Money.zero(),
  unlisted: Money = Money.zero(),
  outside_dates: Money = Money.zero(),
  over_limit: Money = Money.zero(),
}

pub spec fn Coverage.cents(self) -> Int {
  @covered.value() + @unlisted.value() + @outside_dates.value() + @over_limit.value()
}

spec fn Terms.is_outside(self, date: Date) -> Bool {
  @dates is some(dates) and (date < dates.first or dates.last < date)
}

spec fn Terms.cents_within(self, donor: Donor) -> Int {
  donor.gifts.sum(gift => if @is_outside(gift.date) { 0 } else { gift.amount.value() })
}

spec fn Terms.cents_covered(self, donor: Donor) -> Int {
  if @limit is some(limit) {
    min(@cents_within(donor), limit.value())
  } else {
    @cents_within(donor)
  }
}

// Each donor's gifts within the dates, added up, as far as the limit. No `public:` line counts.
pub spec fn Terms.cents_covered_of(self, public_gifts: PublicGifts) -> Int {
  public_gifts.donors.sum(donor => @cents_covered(donor))
}

pub fn Terms.coverage(self, public_gifts: PublicGifts) -> Coverage {
  claim result.covered.value() == @cents_covered_of(public_gifts)
  claim result.unlisted == public_gifts.unlisted
  claim result.outside_dates.value()
    == public_gifts.donors.sum(donor => donor.cents() - @cents_within(donor))

  // What it covers and what it leaves out sum to the public's gifts.
  claim result.cents() == public_gifts.cents()

  var sum = Coverage { unlisted: public_gifts.unlisted }
  for donor in public_gifts.donors {
    part = @donor_coverage(donor)
    sum.covered = sum.covered.add(part.covered)
    sum.outside_dates = sum.outside_dates.add(part.outside_dates)
    sum.over_limit = sum.over_limit.add(part.over_limit)
  }

  sum
}

fn Terms.donor_coverage(self, donor: Donor) -> Coverage {
  claim result.covered.value() == @cents_covered(donor)
  claim result.outside_dates.value() == donor.cents() - @cents_within(donor)
  claim result.unlisted.value() == 0 and result.cents() == donor.cents()

  // It covers no gift outside its dates, and no more of a donor's money than its limit.
  claim result.covered.value() <= @cents_within(donor)
  claim if @limit is some(limit) { result.covered.value() <= limit.value() }

  var within = Money.zero(), outside_dates = Money.zero()
  for gift in donor.gifts {
    if @includes(gift.date) {
      within = within.add(gift.amount)
    } else {
      outside_dates = outside_dates.add(gift.amount)
    }
  }

  if @limit is some(limit) and limit.is_below(within) {
    Coverage { covered: limit, outside_dates, over_limit: within.distance(limit) }
  } else {
    Coverage { covered: within, outside_dates }
  }
}

fn Terms.includes(self, date: Date) -> Bool {
  dates = @dates else return true
  dates.first <= date <= dates.last
}
