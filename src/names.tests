import random
import ./campaign { Campaign }
import ./parse { read_campaign }

fn accepted(text: Str, donors: [Str] = []) -> Campaign? {
  list = "date,donor,amount\n" + donors.map(donor => "2026-12-01,\"{donor}\",1\n").join("")
  read_campaign(text, list.bytes) catch _ { return none }
}

// Whether the names are taken for one, in each place where names are compared.
fn verdicts(a: Str, b: Str) -> List<Bool> {
  pledge = "\"{a}\": give 1\n"
  [
    accepted("", [a, b])?.giving.donors.size == 1,
    accepted(pledge, [b]) is none,
    accepted("{pledge}\"{b}\": give 1") is none,
    accepted("{pledge}Z: match 1% of \"{b}\"") is not none,
    accepted("{pledge}Z: match 1% of {b} up to 5") is not none,
  ]
}

// Each row has the ways to write one part of a name. No two rows are the same part.
const spellings: List<List<Text>> = [
  ["'", "\u{2018}", "\u{2019}", "\u{2bc}"],
  ["'n", "\u{2019}N", "\u{2bc}n", "\u{149}"],
  ["x y", "X  Y", "x\ty", "x\u{a0}y"],
  ["xy", "XY"],
  ["é", "É", "e\u{301}"],
  ["e", "E"],
  ["i", "I"],
  ["ı"],
  ["`"],
  ["\u{b4}"],
  ["\u{2bb}"],
  ["\u{201b}"],
  ["\u{2032}"],
]

fn spell(parts: [Int], edit rng: random.Rng) -> Text {
  var name = "O"
  for part in parts { name.add(spellings[part][rng.below(spellings[part].size)]) }
  name
}

test "two names are one just when they spell the same parts, wherever they're compared" (
  seed: u32,
) {
  var rng = random.new(seed)
  for _ in 0..10 {
    parts = List.filled_by(1 + rng.below(5), _ => Int(rng.below(spellings.size)))
    var other = copy parts
    at = rng.below(parts.size)
    match rng.below(4) {
      0 => _ = other.remove(at)
      1 => other[at] = rng.below(spellings.size)
      else => {}
    }

    (a, b) = (spell(parts, edit rng), spell(other, edit rng))
    expect verdicts(a, b) == List.filled(5, parts == other)
  }
}

test "nothing more is guessed" {
  (a, b) = each(("ONeil", "O'Neil"), ("ONeil", "O’Neil"), ("Yılmaz", "YILMAZ"))
  expect not verdicts(a, b).has(true)
}
