import random
import ./helpers { cents, day }
import ./public_gifts { DatedGift }

// Each gift is a day and a number of cents.
fn donor(gifts: [(Int, Int)]) -> Donor {
  Donor { gifts: gifts.map(((on, amount)) => DatedGift { date: day(on), amount: cents(amount) }) }
}

const days_2_to_4 = Dates { first: day(2), last: day(4) }

test "both end days count, and a public line doesn't" {
  gifts = donor([(5, 1), (4, 10), (1, 100), (2, 1_000), (3, 10_000)])
  expect Terms { dates: days_2_to_4, limit: none }.coverage(PublicGifts {
    unlisted: cents(7),
    donors: [gifts],
  }) == Coverage { covered: cents(11_010), unlisted: cents(7), outside_dates: cents(101) }
}

test "the limit is on each donor's sum, and a gift outside the dates uses none of it" {
  donors: List<Donor> = [donor([(2, 20), (3, 20)]), donor([(1, 30), (2, 10)]), donor([(4, 25)])]
  public_gifts = PublicGifts { unlisted: cents(0), donors }
  expect Terms { dates: days_2_to_4, limit: cents(25) }.coverage(public_gifts)
    == Coverage { covered: cents(60), outside_dates: cents(30), over_limit: cents(15) }
  expect Terms { dates: none, limit: cents(25) }.coverage(public_gifts)
    == Coverage { covered: cents(75), over_limit: cents(30) }
  expect Terms { dates: none, limit: cents(0) }.coverage(public_gifts)
    == Coverage { over_limit: cents(105) }
}

test "it changes nothing to split a donor's gifts into cents, in any order" (seed: u32) {
  var rng = random.new(seed)
  gifts = List.filled_by(5, _ => (Int(rng.below(7)), Int(rng.below(20))))
  var pieces = gifts.flat_map(((on, amount)) => List.filled(amount, (on, 1)))
  rng.shuffle(edit pieces)

  terms = Terms { dates: days_2_to_4, limit: cents(rng.below(30)) }
  expect terms.coverage(PublicGifts { unlisted: cents(0), donors: [donor(pieces)] })
    == terms.coverage(PublicGifts { unlisted: cents(0), donors: [donor(gifts)] })
}
