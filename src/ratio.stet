// Exact fractions of any size. They're never negative, as no gift or rate is.
import big { Nat }

// A fraction in its lowest terms, so `==` compares values.
pub type Ratio { pub readonly numerator: Nat, pub readonly denominator: Nat }
  where not denominator.is_zero()

pub fn Ratio.new(numerator: Nat, denominator: Nat) -> Ratio {
  require not denominator.is_zero()

  common = numerator.gcd(denominator)
  Ratio { numerator: quotient(numerator, common), denominator: quotient(denominator, common) }
}

pub fn Ratio.whole(take number: Nat) -> Ratio {
  Ratio { numerator: number, denominator: Nat.from_u64(1) }
}

pub fn Ratio.zero() -> Ratio { Ratio.whole(Nat.zero()) }

pub fn Ratio.one() -> Ratio { Ratio.whole(Nat.from_u64(1)) }

pub fn Ratio.is_zero(self) -> Bool { @numerator.is_zero() }

pub fn Ratio.is_whole(self) -> Bool { @denominator == Nat.from_u64(1) }

pub fn Ratio.floor(self) -> Nat { quotient(@numerator, @denominator) }

pub fn Ratio.is_below(self, other: Ratio) -> Bool {
  @numerator.mul(other.denominator).compare(other.numerator.mul(@denominator)) < 0
}

pub fn Ratio.add(self, other: Ratio) -> Ratio {
  sum = @numerator.mul(other.denominator).add(other.numerator.mul(@denominator))
  Ratio(sum, @denominator.mul(other.denominator))
}

// Returns none if `other` is larger.
pub fn Ratio.checked_sub(self, other: Ratio) -> Ratio? {
  difference = try @numerator.mul(other.denominator).checked_sub(other.numerator.mul(@denominator))
  Ratio(difference, @denominator.mul(other.denominator))
}

pub fn Ratio.mul(self, other: Ratio) -> Ratio {
  Ratio(@numerator.mul(other.numerator), @denominator.mul(other.denominator))
}

// Returns none for zero.
pub fn Ratio.reciprocal(self) -> Ratio? {
  if @is_zero() { return none }
  Ratio { numerator: @denominator, denominator: @numerator }
}

// Divides, and rounds down.
pub fn quotient(dividend: Nat, divisor: Nat) -> Nat {
  division = dividend.div_rem(divisor) else panic("a divisor is never zero")
  division.quotient
}
