// Short ways for tests to write their values.
import big { Nat }
import time { Date }
import ./money { Money }
import ./ratio { Ratio }

pub fn fraction(numerator: Int, denominator: Int = 1) -> Ratio {
  Ratio(Nat.from_u64(u64(numerator)), Nat.from_u64(u64(denominator)))
}

pub fn cents(count: Int) -> Money { Money { cents: Nat.from_u64(u64(count)) } }

// Day 0 is 2026-12-29, so that a few days span two years.
pub fn day(number: Int) -> Date {
  Date.of(2026, 12, 29)?.plus_days(number) else panic("a test's days are few")
}
