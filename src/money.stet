// Amounts of money. They have no upper limit, since a circle of pledges that nearly runs away can
// multiply a gift by any factor.
import big { Nat }
import ./ratio { Ratio }

pub data Money { cents: Nat }

// What an amount can be rounded to a multiple of.
pub type Step = Money where not it.is_zero()

pub spec fn Money.value(self) -> Int { @cents.value() }

pub fn Money.zero() -> Money { Money { cents: Nat.zero() } }

pub fn Money.is_zero(self) -> Bool { @cents.is_zero() }

pub fn Money.is_below(self, other: Money) -> Bool { @cents.compare(other.cents) < 0 }

pub fn Money.add(self, other: Money) -> Money { Money { cents: @cents.add(other.cents) } }

// Returns how far apart the two amounts are, whichever is larger.
pub fn Money.distance(self, other: Money) -> Money {
  cents = @cents.checked_sub(other.cents)
    else other.cents.checked_sub(@cents)
    else panic("one of two numbers is at least the other")
  Money { cents }
}

pub fn Money.round_up(self, step: Step) -> Money {
  claim result.value() == @value().ceil_div(step.value()) * step.value()

  division = @cents.div_rem(step.cents) else panic("a step is never zero")
  if division.remainder.is_zero() { return self }
  Money { cents: division.quotient.mul(step.cents) }.add(step)
}

pub Money is Shown {
  fn text(self) -> Text {
    claim result.bytes == spelled(@value())

    proof last_two_digits_are_cents(@value())
    with_decimal_places(@cents, 2)
  }
}

// How this many cents are written, as in 1,250.05.
pub spec fn spelled(cents: Int) -> [u8] {
  if cents < 0 { return [] }
  decimal_with_commas(cents / 100) + ".".bytes + decimal(cents / 10 % 10) + decimal(cents % 10)
}

proof fn last_two_digits_are_cents(cents: Int) {
  require cents >= 0

  spec digits = decimal(cents).pad_start(3, '0')
  claim digits == decimal(cents / 100) + decimal(cents / 10 % 10) + decimal(cents % 10)
}

pub Money is FromText {
  misfit = "must be an amount, such as 25 or 1,250.50"

  fn read(text: Str) -> Money? {
    (whole, after_point) = text.cut('.')
    fraction = after_point else "00"
    if not is_well_grouped(whole) or not (1 <= fraction.size <= 2) { return none }
    digits = whole.replace(",", "") + fraction.pad_end(2, '0')
    Money { cents: try Nat.parse_decimal(digits, max_digits: digits.size) }
  }
}

// Commas are optional, but have to mark thousands. Whoever writes 12,50 doesn't mean 1,250.
pub fn is_well_grouped(whole: Str) -> Bool {
  (first, after_comma) = whole.cut(',')
  rest = after_comma else return not first.is_empty()
  1 <= first.size <= 3
    and not first.starts_with("0")
    and rest.split(',').all(group => group.size == 3)
}

// Shows an exact number of cents. Part of a cent gets two more places, and "..." if it goes on.
pub fn exact_text(cents: Ratio) -> Text {
  if cents.is_whole() { return with_decimal_places(cents.floor(), 2) }
  hundredths = cents.mul(Ratio.whole(Nat.from_u64(100)))
  with_decimal_places(hundredths.floor(), 4) + if hundredths.is_whole() { "" } else { "..." }
}

fn with_decimal_places(units: Nat, places: Size) -> Text {
  digits = units.decimal().pad_start(places + 1, '0')
  point = digits.size - places
  "{digits[..point].with_commas()}.{digits[point..]}"
}
