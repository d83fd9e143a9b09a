// What the public gave: the rows of the --gifts list, and the campaign's `public:` lines.
import time { Date }
import ./money { Money }

// One row of the donor list.
pub data DatedGift { date: Date, amount: Money }

// All that one person on the list gave.
pub data Donor { gifts: List<DatedGift> }

// `unlisted` is the campaign's `public:` lines, which have no donor or date.
pub data PublicGifts { unlisted: Money, donors: List<Donor> = [] }

pub spec fn Donor.cents(self) -> Int { @gifts.sum(gift => gift.amount.value()) }

pub spec fn PublicGifts.cents(self) -> Int {
  @unlisted.value() + @donors.sum(donor => donor.cents())
}

pub spec fn PublicGifts.paying_donors(self) -> Int { @donors.count(donor => donor.cents() > 0) }

fn Donor.total(self) -> Money {
  claim result.value() == @cents()

  var sum = Money.zero()
  for gift in @gifts { sum = sum.add(gift.amount) }
  sum
}

pub fn PublicGifts.total(self) -> Money {
  claim result.value() == @cents()

  var sum = @unlisted
  for donor in @donors { sum = sum.add(donor.total()) }
  sum
}

// How many different donors gave more than zero.
pub fn PublicGifts.donor_count(self) -> Size {
  claim result == @paying_donors()

  @donors.count(donor => not donor.total().is_zero())
}

// Returns none if the list has no gifts.
pub fn PublicGifts.latest_date(self) -> Date? {
  @donors.flat_map(donor => donor.gifts.map(gift => gift.date)).max()
}

// It has one more gift, from a new donor on that day, or with no day, one more `public:` line.
pub spec fn PublicGifts.adds_donation(
  self,
  before: PublicGifts,
  amount: Money,
  day: Date?,
) -> Bool {
  date = day
    else return @donors == before.donors
      and @unlisted.value() == before.unlisted.value() + amount.value()
  @unlisted == before.unlisted
    and @donors.last() is some(newcomer)
    and @donors == before.donors + [newcomer]
    and newcomer.gifts is [gift]
    and gift.date == date
    and gift.amount == amount
}

pub fn PublicGifts.with_donation(self, amount: Money, day: Date?) -> PublicGifts {
  claim result.cents() == @cents() + amount.value()
  claim result.paying_donors() == @paying_donors() + Int(day is not none and amount.value() > 0)
  claim result.adds_donation(self, amount, day)

  date = day else return PublicGifts { ..self, unlisted: @unlisted.add(amount) }
  PublicGifts { ..self, donors: @donors + [Donor { gifts: [DatedGift { date, amount }] }] }
}
