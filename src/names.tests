import random
import ./helpers { accepted, header, odd_line_ends }

// A list with one gift for each of these names.
fn list_of(donors: [Str]) -> List<u8> {
  concat([header, donors.map(donor => "2026-12-01,\"{donor}\",1\n").join("")])
}

// Returns none if a list of these names is refused.
fn count_donors(names: [Str]) -> Size? { accepted("", list_of(names))?.public_gifts.donors.size }

// Whether the names are taken for one, in each place where names are compared.
fn verdicts(a: Str, b: Str) -> List<Bool> {
  pledge = "\"{a}\": give 1\n"
  [
    count_donors([a, b]) == 1,
    accepted(pledge, list_of([b])) is none,
    accepted("{pledge}\"{b}\": give 1") is none,
    accepted("{pledge}Z: match 1% of \"{b}\"") is not none,
    accepted("{pledge}Z: match 1% of {b} up to 5") is not none,
  ]
}

// Each row has the ways to write one part of a name. No two rows are the same part.
const spellings: List<List<Text>> = [
  ["'", "\u{2018}", "\u{2019}", "\u{2bc}"],
  ["'n", "\u{2019}N", "\u{2bc}n", "\u{149}"],
  ["x y", "X  Y", "x\ty", "x\u{a0}y"],
  ["xy", "XY"],
  ["é", "É", "e\u{301}"],
  ["e", "E"],
  ["i", "I"],
  ["ı"],
  ["`"],
  ["\u{b4}"],
  ["\u{2bb}"],
  ["\u{201b}"],
  ["\u{2032}"],
]

const word_breaks: Text = "\t\n\r" + odd_line_ends.join("")

// Every control character that doesn't part words, and some of the other invisible ones.
fn ignored_characters() -> List<Char> {
  controls = List.filled_by(0xa0, code => Char(u8(code))).filter(c => c is not ' '..='~')
  controls.filter(c => not word_breaks.char_list().has(c))
    + "\u{ad}\u{200b}\u{200e}\u{202e}\u{2060}\u{feff}".char_list()
}

// Picks a spelling of each part, and sometimes puts in a character that's ignored.
fn spell(parts: [Int], edit rng: random.Rng) -> Text {
  ignored = ignored_characters()
  spelled = "O" + parts.map(part => spellings[part][rng.below(spellings[part].size)]).join("")
  var name = ""
  for c in spelled.chars {
    name.push_char(c)
    if rng.below(6) == 0 { name.push_char(ignored[rng.below(ignored.size)]) }
  }

  name
}

test "two names are one just when they spell the same parts, wherever they're compared" (
  seed: u32,
) {
  var rng = random.new(seed)
  for _ in 0..10 {
    parts = List.filled_by(1 + rng.below(5), _ => Int(rng.below(spellings.size)))
    var other = copy parts
    at = rng.below(parts.size)
    match rng.below(4) {
      0 => _ = other.remove(at)
      1 => other[at] = rng.below(spellings.size)
      else => {}
    }

    (a, b) = (spell(parts, edit rng), spell(other, edit rng))
    expect verdicts(a, b) == List.filled(5, parts == other)
  }
}

test "nothing more is guessed" {
  (a, b) = each(("ONeil", "O'Neil"), ("ONeil", "O’Neil"), ("Yılmaz", "YILMAZ"))
  expect not verdicts(a, b).has(true)
}

test "an ignored character is no name, and changes none" {
  for c in ignored_characters() {
    expect count_donors([" {c} "]) is none
    expect accepted("{c}: give 1") is none and accepted("\"{c}\": give 1") is none
    for name in ["{c}Al Li", "A{c}l Li", "Al {c} Li", "Al Li{c}"] {
      expect not verdicts("Al Li", name).has(false)
    }
  }
}

test "tabs and line breaks part words" {
  for c in word_breaks.chars {
    expect count_donors(["Al{c}Li", "Al Li"]) == 1
    expect count_donors(["Al{c}Li", "AlLi"]) == 2
  }
}

test "a sponsor is printed with their own apostrophe, and a mark for each control character" {
  expect accepted("\u{1}Jo’s\u{7f}\tBar: give 1")?.pledges.map(pledge => pledge.sponsor)
    == ["\u{fffd}Jo’s\u{fffd} Bar"]
}
