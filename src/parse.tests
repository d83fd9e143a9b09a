import random
import ./helpers { accepted, cents, day, fraction, header, no_gifts, odd_line_ends }
import ./worlds { for_each_world, random_world }

fn first_match(text: Str) -> Match {
  :matching(offer) = read_campaign(text).pledges[0].offer else panic("the test's pledge is a match")
  offer
}

fn complaint(text: Str, list: [u8]? = none) -> Text {
  _ = read_campaign(text, list) catch ParseError(error) {
    return "{error.line}:{error.column}: {error.message}"
  }

  "accepted"
}

test "public gifts add up, past comments, blank lines and a byte-order mark" {
  expect read_campaign("\u{feff}# Gala\r\npublic: 1,000\r\n\r\n  Public : 0.50\r\n")
    == Campaign(PublicGifts { unlisted: cents(100_050) }, [])
  expect read_campaign("").public == cents(0)
}

test "a lump sum" {
  [pledge] = read_campaign("  Acme,  Inc. : give 500").pledges else panic("there's one line")
  expect pledge.sponsor == "Acme, Inc."
  expect pledge.offer == :lump(cents(50_000))
}

test "a match, with or without a cap" {
  half = Rate { value: fraction(1, 2), text: "50%" }
  expect first_match("A: match 50% of others") == Match { rate: half, sources: :others, cap: none }
  expect first_match("A: match 50% of others{each("", ",")} up to 1,000")
    == Match { rate: half, sources: :others, cap: cents(100_000) }
}

test "rates are exact" {
  expect first_match("A: match 12.5% of others").rate.value == fraction(1, 8)
  expect first_match("A: match 300% of others").rate.value == fraction(3)
  expect first_match("A: match 2/6 of others").rate.value == fraction(1, 3)
}

test "sources are named in any case, and quoted if they could be misread" {
  offer = first_match("""
    A: match 1% of "Up to You + Co: Ltd" + public+école  du nord up to 5
    École du Nord: give 1
    "Up to You + Co: Ltd": give 1
    """)
  expect offer.sources == :named(true, [2, 1])
  expect offer.cap == cents(500)
}

test "a mistake is reported with its line and column" {
  expect complaint("\n# x\nAcme give 5")
    == "3:1: expected 'public:', or a sponsor's name and a colon"
  expect complaint(": give 5") == "1:1: expected 'public:', or a sponsor's name and a colon"
  expect complaint("A: pay 5") == "1:4: expected 'give' or 'match'"
  expect complaint("A: give -5") == "1:9: expected an amount, such as 25 or 1,250.50"
  expect complaint("A: match 5% others") == "1:13: expected 'of', as in '50% of others'"
  expect complaint("A: match 5% of") == "1:15: expected 'others', 'public' or a sponsor"
  expect complaint("\"A: give 5") == "1:11: expected a closing quote"
  expect complaint("A: match {each("50", "1/0", ".5%", "5.%", "1/2%", "1.2.3%")} of others")
    == "1:10: expected a rate, such as 50%, 12.5% or 1/3"
}

test "a mistyped cap is never taken for no cap, or for another one" {
  expect complaint("A: match 5% of others upto 9") == "1:16: no sponsor is named 'others upto 9'"
  expect complaint("A: match 5% of others, max 9")
    == "1:24: expected the end of the line, but found 'max 9'"
  expect complaint("A: match 5% of others up to 9k")
    == "1:30: expected the end of the line, but found 'k'"
}

test "names that would count a gift twice are refused" {
  expect complaint("A: give 1\na: give 2") == "2:1: 'a' already has a pledge"
  expect complaint("Others: give 1") == "1:1: a sponsor can't be named 'Others'"
  expect complaint("A: match 5% of a") == "1:16: a pledge can't match itself"
  expect complaint("A: match 5% of B + b\nB: give 1") == "1:20: 'b' is listed twice"
  expect complaint("A: match 5% of others + public")
    == "1:16: 'others' is everyone else, so nobody can be added to it"
  expect complaint("A: match 5% of public + others")
    == "1:25: 'others' is everyone else, so nobody can be added to it"
}

test "any pledge can end with a goal" {
  offer = each("give 5", "give 5,", "match 1% of public", "match 1% of others, up to 1,000,")
  expect read_campaign("A: {offer} once total passes 9").pledges[0].goal
    == Goal { measure: :total, comparison: :passes, target: cents(900).cents }
  expect read_campaign("A: {offer} once public reaches 9").pledges[0].goal
    == Goal { measure: :public, comparison: :reaches, target: cents(900).cents }
}

// Whether the line is read as it is with nothing at its `_`, once this is put there.
fn is_unchanged_by(comma: Str, line: Str) -> Bool {
  accepted(line.replace("_", comma), no_gifts) == read_campaign(line.replace("_", ""), no_gifts)
}

test "a number may have one spare comma, straight after it" {
  line = each(
    "public: 1,000_",
    "A: give 5_",
    "A: give 5_ once total reaches 9",
    "A: give 5 once total reaches 9_",
    "A: give 5 once donors reach 9_",
    "A: match 5% of others, first 9_ per donor",
    "A: match 5% of others up to 5_",
    "A: match 5% of others up to 5_ once total reaches 9",
    "A: match 5% of others, in steps of 5_",
    "A: match 5% of others, in steps of 5_ once total reaches 9",
  )
  expect is_unchanged_by(",", line)
  expect not is_unchanged_by(each(" ,", ",,", ", ,"), line)
}

test "a match's sources or terms may have one spare comma, even after a space" {
  terms = each("", ", dated 2026-12-01 to 2026-12-02", ", first 9 per donor")
  line = "A: match 5% of others{terms}_{each("", " up to 5", " once total reaches 9")}"
  expect is_unchanged_by(each(",", " ,"), line)
  expect not is_unchanged_by(each(",,", ", ,"), line)
}

test "a comma that's refused is reported where it stands, or with the number that it spoils" {
  expect complaint("A: give 5 ,") == "1:11: expected the end of the line, but found ','"
  expect complaint("A: give 5,,") == "1:9: expected an amount, such as 25 or 1,250.50"
  expect complaint("A: match 5% of others,,") == "1:23: expected the end of the line, but found ','"
  expect complaint("A: match 5% of others, first 9 , per donor") == "1:32: expected 'per donor'"
  expect complaint("A: match 5%, of others") == "1:12: expected 'of', as in '50% of others'"
}

test "a goal has to say what it measures, and how" {
  expect complaint("A: give 5 once we pass 9") == "1:16: expected 'donors', 'total' or 'public'"
  expect complaint("A: give 5 once total hits 9") == "1:22: expected 'reaches' or 'passes'"
}

test "a comment doesn't swallow the lines after a lone CR" {
  expect complaint("# Gala\rpublic: 100\rA: give 5\r") == "1:7: a line has to end with LF or CR LF"
}

test "no line is lost, whichever of Unicode's line breaks come before it" (seed: u32) {
  odd = each(odd_line_ends + ["\r"])
  var rng = random.new(seed)
  for_each_world(seed, random_world, world => {
    var plain = "", mixed = ""
    for line in world.campaign_text().lines().flat_map(entry => ["# A note", "{entry}"]) {
      plain.add("{line}\r\n")
      mixed.add(line + if rng.below(6) == 0 { odd } else { "\n" })
    }

    list = world.list_file()
    expect read_campaign(plain, list) == world.campaign()
    if accepted(mixed, list) is some(campaign) { expect campaign == world.campaign() }
  })
}

test "a pasted name or comment is what it looks like" {
  expect complaint("Acme Tools: give 5\nAcme\u{a0}Tools: give 5")
    == "2:1: 'Acme Tools' already has a pledge"
  expect complaint("Acme: give 5\nAcme\u{200b}: give 5").ends_with("already has a pledge")
  expect read_campaign("public: 1\n{each("\u{a0}", "\u{feff}")}# Acme: give 5").pledges.is_empty()
}

test "a source is found whatever invisible characters it has, and a name keeps its own" {
  campaign = read_campaign("A: match 1% of Bo\u{a0}Li\u{200e}\nBo\u{200c} Li: give 1")
  expect campaign.pledges[0].offer is :matching(offer) and offer.sources == :named(false, [1])
  expect campaign.pledges[1].sponsor == "Bo\u{200c} Li"
}

// The text with a no-break or wide space for one of its spaces, or an invisible character added.
fn disguised(text: Str, edit rng: random.Rng) -> Text {
  spaces = "\u{a0}\u{2002}\u{2009}\u{202f}\u{3000}".char_list()
  unseen = "\u{ad}\u{200b}\u{200d}\u{200e}\u{202a}\u{2060}\u{fe0f}\u{feff}".char_list()
  at = rng.below(text.size)
  if text[at] == ' ' {
    return "{text[..at]}{spaces[rng.below(spaces.size)]}{text[at + 1..]}"
  }

  "{text[..at]}{unseen[rng.below(unseen.size)]}{text[at..]}"
}

test "a line that looks like a comment or a repeat never adds a pledge" (seed: u32) {
  line = each("# Acme: give 5", "  #Acme: give 5", "Big Al: give 5", " \"big  al\" : give 5")
  var rng = random.new(seed)
  if accepted("Big Al: give 5\n{disguised(line, edit rng)}") is some(campaign) {
    expect campaign == read_campaign("Big Al: give 5")
  }
}

test "a list's gifts are added to the public lines" {
  list = "{header}2026-12-01,Ann,2\n2026-12-01,public,3\n2026-12-01,Ann,2"
  expect read_campaign("public: 1\nA: give 5\npublic: 0.50", list.bytes).public == cents(850)
}

test "a donor is known for a sponsor, even one whose name isn't printed as it was written" {
  list = "{header}2026-12-01,acme,2"
  expect read_campaign(
    "Ac{each("", "\u{202a}", "\u{200b}")}me: give 5",
    list.bytes,
  ) fails donor_list.ListError { line: 2, .. }
}

test "any pledge can wait for a number of donors, if there's a list" {
  text =
    "A: {each("give 5", "match 1% of others, up to 9,")} once donors reach {each("1200", "1,200")}"
  expect read_campaign(text, no_gifts).pledges[0].goal
    == Goal { measure: :donors, comparison: :reaches, target: Nat.from_u64(1_200) }
  expect complaint("\n{text}") == "2:1: this pledge needs a list of gifts, from --gifts"
}

test "donors reach a whole number of 1 or more" {
  count = each("0", "000", "2.5", "2.00", "-1", "1,20", "1,2.5", "")
  expect complaint("A: give 5 once donors reach {count}", no_gifts)
    == "1:29: expected a whole number of 1 or more, such as 200"
  expect complaint("A: give 5 once donors {each("reaches", "pass")} 9", no_gifts)
    == "1:23: expected 'reach'"
}

test "a match may have dates, a limit per donor or both, if there's a list" {
  dates = Dates { first: day(0), last: day(3) }
  (clauses, terms) = each(
    (", dated 2026-12-29 to 2027-01-01", Terms { dates, limit: none }),
    (",first 1,000 per donor", Terms { dates: none, limit: cents(100_000) }),
    (" , dated 2026-12-29 to 2027-01-01, first 0 per donor", Terms { dates, limit: cents(0) }),
  )
  rest = each("", " up to 5", ", up to 5", " once total reaches 5", ", once total reaches 5")
  text = "A: match 5% of {each("others", "public", "public + First")}{clauses}{rest}\nFirst: give 1"
  expect read_campaign(text, no_gifts).pledges[0].terms() == terms
  expect complaint(text) == "1:1: this pledge needs a list of gifts, from --gifts"
}

test "a mistyped or misplaced term is never taken for no term" {
  start = "A: match 5% of others"
  one_day = "dated 2026-12-01 to 2026-12-01"
  expect complaint("{start}, {one_day}", no_gifts) == "accepted"
  expect complaint("{start}, dated 2026-12-02 to 2026-12-01", no_gifts)
    == "1:30: the dates end before they start"
  expect complaint("{start}, dated 2026-12-01 to 2027-02-29", no_gifts)
    == "1:44: expected a real date, such as 2026-12-01"
  expect complaint("{start}, dated 2026-12-01", no_gifts) == "1:40: expected 'to', and the last day"
  expect complaint("{start}, first 250", no_gifts) == "1:33: expected 'per donor'"
  expect complaint("{start} first 9 per donor", no_gifts).contains("no sponsor is named")

  misplaced = each(
    "{start}, {one_day} first 9 per donor",
    "{start}, first 9 per donor, {one_day}",
    "{start}, {one_day}, {one_day}",
    "{start} up to 5, first 9 per donor",
    "A: give 5, {one_day}",
  )
  expect complaint(misplaced, no_gifts).contains("expected the end of the line")
}

test "only a match of the public can have terms" {
  expect complaint("B: give 1\nA: match 5% of B, first 9 per donor", no_gifts)
    == "2:17: only a match of the public can have dates or a limit per donor"
}

test "a match may have steps, after its other clauses and before its goal" {
  terms = each("", ", dated 2026-12-01 to 2026-12-02", ", first 9 per donor")
  start = "A: match 5% of others{terms}{each("", " up to 5,000", ", up to 5")}"
  goal = each("", " once total reaches 5", ", once total reaches 5")
  text = "{start}{each(", ", ",", " ,\t")}in steps of 1,012.50{goal}"

  var expected = read_campaign("{start}{goal}", no_gifts).pledges[0]
  if edit expected.offer is :matching(plain) { plain.step = cents(101_250) }
  expect read_campaign(text, no_gifts).pledges == [expected]
  if terms.is_empty() { expect read_campaign(text).pledges == [expected] }
}

test "a step is an amount above zero" {
  start = "A: match 5% of others, in steps of"
  expect complaint("{start} {each("0", "0.00")}") == "1:36: a step has to be more than zero"
  expect complaint("{start} {each("", "-5", "0.001", "12,50", "ten")}")
    == "1:36: expected an amount, such as 25 or 1,250.50"
}

test "steps are refused without their comma, out of place, or on a lump sum" {
  start = "A: match 5% of others"
  expect complaint("{start} in steps of 9") == "1:16: no sponsor is named 'others in steps of 9'"

  misplaced = each(
    "{start} up to 5,000 in steps of 9",
    "{start}, up to 5 in steps of 9",
    "{start}, first 9 per donor in steps of 9",
    "A: match 5% of \"B,\" in steps of 9\nB,: give 1",
    "{start},, in steps of 9",
    "{start} up to 5, , in steps of 9",
    "{start}, in steps 9",
    "{start}, in steps of 9k",
    "{start}, in steps of 9, up to 5",
    "{start}, in steps of 9, first 9 per donor",
    "{start}, in steps of 9, in steps of 9",
    "{start} once total reaches 5, in steps of 9",
    "A: give 5, in steps of 9",
  )
  expect complaint(misplaced, no_gifts).contains("expected the end of the line")
}

test "a name that has the words for steps needs no quotes" {
  offer = first_match("A: match 5% of Walk in steps of 10\nWalk in steps of 10: give 1")
  expect offer.sources == :named(false, [1]) and offer.step is none
}
