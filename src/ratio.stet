// Exact fractions of any size. They're never negative, as no gift or rate is.
import big { Nat }

// A fraction in its lowest terms, so `==` compares values.
pub type Ratio { pub readonly numerator: Nat, pub readonly denominator: Nat }
  where not denominator.is_zero()

pub fn Ratio.new(numerator: Nat, denominator: Nat) -> Ratio {
  require not denominator.is_zero()

  common = numerator.gcd(denominator)
  Ratio { numerator: quotient(numerator, common), denominator: quotient(denominator, common) }
}

pub fn Ratio.whole(take number: Nat) -> Ratio {
  Ratio { numerator: number, denominator: Nat.from_u64(1) }
}

pub fn Ratio.zero() -> Ratio { Ratio.whole(Nat.zero()) }

pub fn Ratio.one() -> Ratio { Ratio.whole(Nat.from_u64(1)) }

pub fn Ratio.is_zero(self) -> Bool { @numerator.is_zero() }

pub fn Ratio.is_whole(self) -> Bool { @denominator == Nat.from_u64(1) }

pub fn Ratio.floor(self) -> Nat { quotient(@numerator, @denominator) }

pub fn Ratio.is_below(self, other: Ratio) -> Bool {
  @numerator.mul(other.denominator).compare(other.numerator.mul(@denominator)) < 0
}

// The gcd of two long numbers is slow, so the arithmetic below doesn't reduce a whole result. It
// finds what cancels from the operands, one of which is usually short (Knuth, TAOCP 4.5.1).

// Two fractions over their least common denominator. `shared` is the gcd of their own denominators,
// and has every factor that their sum or difference can cancel.
type Aligned { left: Nat, right: Nat, denominator: Nat, shared: Nat }

fn Aligned.new(left: Ratio, right: Ratio) -> Aligned {
  shared = left.denominator.gcd(right.denominator)
  left_scale = quotient(right.denominator, shared)
  Aligned {
    left: left.numerator.mul(left_scale),
    right: right.numerator.mul(quotient(left.denominator, shared)),
    denominator: left.denominator.mul(left_scale),
    shared,
  }
}

fn Aligned.reduce(self, numerator: Nat) -> Ratio {
  common = numerator.gcd(@shared)
  Ratio { numerator: quotient(numerator, common), denominator: quotient(@denominator, common) }
}

pub fn Ratio.add(self, other: Ratio) -> Ratio {
  both = Aligned(self, other)
  both.reduce(both.left.add(both.right))
}

// Returns none if `other` is larger.
pub fn Ratio.checked_sub(self, other: Ratio) -> Ratio? {
  both = Aligned(self, other)
  both.reduce(try both.left.checked_sub(both.right))
}

pub fn Ratio.mul(self, other: Ratio) -> Ratio {
  first = Ratio(@numerator, other.denominator)
  second = Ratio(other.numerator, @denominator)
  Ratio {
    numerator: first.numerator.mul(second.numerator),
    denominator: first.denominator.mul(second.denominator),
  }
}

// Returns none for zero.
pub fn Ratio.reciprocal(self) -> Ratio? {
  if @is_zero() { return none }
  Ratio { numerator: @denominator, denominator: @numerator }
}

// Divides, and rounds down.
pub fn quotient(dividend: Nat, divisor: Nat) -> Nat {
  if divisor.to_u64() == 1 { return dividend }  // Most gcds are 1, and dividing by it takes time.
  division = dividend.div_rem(divisor) else panic("a divisor is never zero")
  division.quotient
}
