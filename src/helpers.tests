// Short ways for tests to write their values.
import big { Nat }
import time { Date }
import ./campaign { Campaign }
import ./money { Money }
import ./parse { read_campaign }
import ./ratio { Ratio }

pub const header = "date,donor,amount\n"

// The shortest list, which doesn't even end its header's line.
pub const no_gifts = header.trim_end().bytes

// The line breaks that end no line, apart from a lone CR, which CSV has its own rule for.
pub const odd_line_ends: List<Text> = ["\u{b}", "\u{c}", "\u{85}", "\u{2028}", "\u{2029}"]

pub fn fraction(numerator: Int, denominator: Int = 1) -> Ratio {
  Ratio(Nat.from_u64(u64(numerator)), Nat.from_u64(u64(denominator)))
}

pub fn cents(count: Int) -> Money { Money { cents: Nat.from_u64(u64(count)) } }

// Day 0 is 2026-12-29, so that a few days span two years.
pub fn day(number: Int) -> Date {
  Date.of(2026, 12, 29)?.plus_days(number) else panic("a test's days are few")
}

// Returns none if the campaign or its list is refused.
pub fn accepted(text: Str, list: [u8]? = none) -> Campaign? {
  read_campaign(text, list) catch _ { return none }
}
