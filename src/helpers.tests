// Short ways for tests to write their values.
import big { Nat }
import ./money { Money }
import ./ratio { Ratio }

pub fn fraction(numerator: Int, denominator: Int = 1) -> Ratio {
  Ratio(Nat.from_u64(u64(numerator)), Nat.from_u64(u64(denominator)))
}

pub fn cents(count: Int) -> Money { Money { cents: Nat.from_u64(u64(count)) } }
