// Short ways for tests to write their values.
import big { Nat }
import ./ratio { Ratio }

pub fn fraction(numerator: Int, denominator: Int = 1) -> Ratio {
  Ratio(Nat.from_u64(u64(numerator)), Nat.from_u64(u64(denominator)))
}
