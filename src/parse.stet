// Reads a campaign file, whose format README.md describes.
//
// Only two functions consume a comma that isn't inside a number or a name. `eat_clause` takes the
// one that opens a clause, and `skip_spare_comma` one that opens none.
import big { Nat }
import printf
import scan { ParseError, Scanner }
import time { Date }
import unicode
import ./campaign { Campaign, Comparison, Offer, Goal, Match, Measure, Pledge, Rate, Sources }
import ./coverage { Dates, Terms }
import ./donor_list { read_donors }
import ./line_ends { find_odd_line_end, odd_line_end_message }
import ./money { Money, Step, is_well_grouped }
import ./names { name_key, tidy_name }
import ./public_gifts { PublicGifts }
import ./ratio { Ratio }

const letters = ascii_set_where(c => c.is_letter())
const amount_characters = ascii_set("0123456789,.")
const date_characters = ascii_set("0123456789-")
const rate_characters = ascii_set("0123456789./%")
const word_ends = ascii_set(" \t+,")

// Each sponsor's position, by the key of their name.
type Roster { positions: Map<Text, Size> = Map() }

// A mistake in the text fails with a ParseError, and one in the donor list with a ListError.
pub fn read_campaign(text: Str, list: [u8]? = none) -> Campaign {
  // A pledge may match a sponsor who's further down, so the names are read first.
  var roster = Roster {}
  for_each_entry(text, (name, edit line) => {
    if not is_public(name) { roster.enroll(name, line) }
  })

  var public_gifts = PublicGifts { unlisted: Money.zero() }, pledges = List<Pledge>()
  for_each_entry(text, (name, edit line) => {
    if is_public(name) {
      public_gifts.unlisted = public_gifts.unlisted.add(read_amount(edit line))
      skip_spare_comma(edit line)
    } else {
      pledge = read_pledge(edit line, name, roster)
      if list is none and needs_list(pledge) {
        fail line.error_at(0, "this pledge needs a list of gifts, from --gifts")
      }

      pledges.push(pledge)
    }

    if line.skip_to_token() is not none {
      fail line.error("expected the end of the line, but found '{line.rest}'")
    }
  })

  if list is some(csv) {
    public_gifts.donors = read_donors(csv, Set.of(roster.positions.keys()))
  }

  Campaign(public_gifts, pledges)
}

// Calls `handle` for each line that isn't blank or a comment, with the name before its colon and a
// scanner that's just past the colon.
fn for_each_entry(text: Str, handle: fn(Str, edit Scanner) fails ParseError) {
  for index, content in text.trim_prefix("\u{feff}").lines() {
    var line = scan.new(content)
    {
      check_is_one_line(line)
      _ = line.eat_chars_while(c => c.is_space() or unicode.is_default_ignorable(c))
      if line.peek_byte() is none | some('#') { continue }
      name = read_quoted_name(edit line) else tidy_name(line.eat_until(':'))
      if name_key(name).is_empty() or not line.eat_token(":") {
        fail line.error_at(0, "expected 'public:', or a sponsor's name and a colon")
      }

      handle(name, edit line)
    } catch error {
      fail ParseError { ..error, line: index + 1 }
    }
  }
}

// A comment would swallow the lines after an odd line end.
fn check_is_one_line(take line: Scanner) {
  start = token_start(edit line)
  if find_odd_line_end(line.rest) is some(at) {
    fail line.error_at(start + at, odd_line_end_message)
  }
}

fn is_public(name: Str) -> Bool { name_key(name) == "public" }

fn is_others(name: Str) -> Bool { name_key(name) == "others" }

fn Roster.position(self, name: Str) -> Size? { @positions.get(name_key(name)) }

fn Roster.enroll(edit self, name: Str, line: Scanner) {
  if is_others(name) { fail line.error_at(0, "a sponsor can't be named '{name}'") }
  if @position(name) is not none { fail line.error_at(0, "'{name}' already has a pledge") }
  position = @positions.size
  @positions[name_key(name)] = position
}

fn read_pledge(edit line: Scanner, sponsor: Str, roster: Roster) -> Pledge {
  offer = read_offer(edit line, sponsor, roster)
  skip_spare_comma(edit line)
  var goal: Goal? = none
  if eat_phrase(edit line, "once") {
    goal = read_goal(edit line)
    skip_spare_comma(edit line)
  }

  Pledge { sponsor: printf.replace_control_chars(sponsor), offer, goal }
}

fn needs_list(pledge: Pledge) -> Bool {
  pledge.terms() is not none or pledge.goal?.measure == :donors
}

fn read_goal(edit line: Scanner) -> Goal {
  measure_start = token_start(edit line)
  measure = Measure.from_name(line.eat_word(letters))
    else fail line.error_at(measure_start, "expected 'donors', 'total' or 'public'")
  if measure is :donors {
    if not eat_phrase(edit line, "reach") { fail line.error("expected 'reach'") }
    return Goal { measure, comparison: :reaches, target: read_donor_count(edit line) }
  }

  comparison_start = token_start(edit line)
  comparison = Comparison.from_name(line.eat_word(letters))
    else fail line.error_at(comparison_start, "expected 'reaches' or 'passes'")
  Goal { measure, comparison, target: read_amount(edit line).cents }
}

fn read_offer(edit line: Scanner, sponsor: Str, roster: Roster) -> Offer {
  if eat_phrase(edit line, "give") { return :lump(read_amount(edit line)) }
  if not eat_phrase(edit line, "match") { fail line.error("expected 'give' or 'match'") }
  :matching(read_match(edit line, sponsor, roster))
}

fn read_match(edit line: Scanner, sponsor: Str, roster: Roster) -> Match {
  rate = read_rate(edit line)
  if not eat_phrase(edit line, "of") { fail line.error("expected 'of', as in '50% of others'") }
  sources = read_sources(edit line, sponsor, roster)
  terms_start = token_start(edit line)
  terms = read_terms(edit line)
  if terms is not none and sources is :named(false, _) {
    fail line.error_at(
      terms_start,
      "only a match of the public can have dates or a limit per donor",
    )
  }

  has_cap = eat_clause(edit line, "up to") or eat_phrase(edit line, "up to")
  cap: Money? = if has_cap { read_amount(edit line) } else { none }
  step: Step? = if eat_clause(edit line, "in steps of") { read_step(edit line) } else { none }

  // A spare comma has to touch a number, but may stand apart from the sources or the terms.
  if cap is none and step is none { _ = line.skip_to_token() }
  Match { rate, sources, terms, cap, step }
}

fn read_step(edit line: Scanner) -> Step {
  start = token_start(edit line)
  Step.of(read_amount(edit line)) else fail line.error_at(start, "a step has to be more than zero")
}

// Returns none if no term comes next.
fn read_terms(edit line: Scanner) -> Terms? {
  dates: Dates? = if eat_clause(edit line, "dated") { read_dates(edit line) } else { none }
  limit: Money? = if eat_clause(edit line, "first") { read_limit(edit line) } else { none }
  if dates is none and limit is none { return none }
  Terms { dates, limit }
}

fn read_dates(edit line: Scanner) -> Dates {
  start = token_start(edit line)
  first = read_date(edit line)
  if not eat_phrase(edit line, "to") { fail line.error("expected 'to', and the last day") }
  last = read_date(edit line)
  if last < first { fail line.error_at(start, "the dates end before they start") }
  Dates { first, last }
}

fn read_date(edit line: Scanner) -> Date {
  start = token_start(edit line)
  Date.read(line.eat_while(date_characters))
    else fail line.error_at(start, "expected a real date, such as 2026-12-01")
}

fn read_limit(edit line: Scanner) -> Money {
  limit = read_amount(edit line)
  skip_spare_comma(edit line)
  if not eat_phrase(edit line, "per donor") { fail line.error("expected 'per donor'") }
  limit
}

fn read_sources(edit line: Scanner, sponsor: Str, roster: Roster) -> Sources {
  var seen = Set<Text>(), sponsors = List<Size>()
  own_position = roster.position(sponsor)
  loop {
    start = token_start(edit line)
    name = read_quoted_name(edit line) else read_bare_name(edit line)
    if name.is_empty() {
      fail line.error_at(start, "expected 'others', 'public' or a sponsor")
    }

    if not seen.add(name_key(name)) { fail line.error_at(start, "'{name}' is listed twice") }

    has_more = line.eat_token("+")

    if is_others(name) {
      if seen.size == 1 and not has_more { return :others }
      fail line.error_at(start, "'others' is everyone else, so nobody can be added to it")
    }

    if not is_public(name) {
      position =
        roster.position(name) else fail line.error_at(start, "no sponsor is named '{name}'")
      if position == own_position { fail line.error_at(start, "a pledge can't match itself") }
      sponsors.push(position)
    }

    if not has_more { return :named(seen.has("public"), sponsors) }
  }
}

// Returns none if no quote comes next.
fn read_quoted_name(edit line: Scanner) -> Text? {
  if not line.eat_token("\"") { return none }
  name = tidy_name(line.eat_until('"'))
  if not line.eat("\"") { fail line.error("expected a closing quote") }
  name
}

// Reads words as far as a plus, a comma or the next clause.
fn read_bare_name(edit line: Scanner) -> Text {
  start = line.offset()
  while not is_at_clause(line) {
    _ = line.skip_to_token()
    if line.eat_until_one_of(word_ends).is_empty() { break }
  }

  tidy_name(line.text_since(start))
}

fn is_at_clause(take line: Scanner) -> Bool {
  eat_phrase(edit line, "up to") or eat_phrase(edit line, "once")
}

fn read_amount(edit line: Scanner) -> Money {
  start = token_start(edit line)
  Money.read(eat_number(edit line))
    else fail line.error_at(start, "expected an amount, such as 25 or 1,250.50")
}

fn read_donor_count(edit line: Scanner) -> Nat {
  start = token_start(edit line)
  text = eat_number(edit line)
  if is_well_grouped(text)
      and parse_digits(text.replace(",", "")) is some(count)
      and not count.is_zero() {
    return count
  }

  fail line.error_at(start, "expected a whole number of 1 or more, such as 200")
}

// A comma at the end isn't part of the number, and is left unread.
fn eat_number(edit line: Scanner) -> Str {
  var ahead = copy line
  number = ahead.eat_while(amount_characters).trim_suffix(",")
  _ = line.eat(number)
  number
}

fn read_rate(edit line: Scanner) -> Rate {
  start = token_start(edit line)
  text = line.eat_while(rate_characters)
  value = parse_percentage(text)
    else parse_fraction(text)
    else fail line.error_at(start, "expected a rate, such as 50%, 12.5% or 1/3")
  Rate { value, text }
}

fn parse_percentage(text: Str) -> Ratio? {
  (whole, after_point) = (try text.strip_suffix("%")).cut('.')
  decimals = after_point else "0"
  if whole.is_empty() or decimals.is_empty() { return none }
  Ratio(try parse_digits(whole + decimals), Nat.from_u64(10).pow(decimals.size + 2))
}

fn parse_fraction(text: Str) -> Ratio? {
  (above, below) = text.cut('/')
  denominator = try parse_digits(try below)
  if denominator.is_zero() { return none }
  Ratio(try parse_digits(above), denominator)
}

fn parse_digits(digits: Str) -> Nat? { Nat.parse_decimal(digits, max_digits: digits.size) }

// Consumes a comma and the phrase, if both come next.
fn eat_clause(edit line: Scanner, phrase: Str) -> Bool {
  var ahead = line
  if not ahead.eat_token(",") or not eat_phrase(edit ahead, phrase) { return false }
  line = ahead
  true
}

// Consumes a comma that nothing needs, as in `give 5, once`, unless a space comes before it.
fn skip_spare_comma(edit line: Scanner) { _ = line.eat(",") }

// Consumes the phrase if all of its words come next.
fn eat_phrase(edit line: Scanner, phrase: Str) -> Bool {
  _ = line.skip_to_token()
  var ahead = line
  for word in phrase.words() {
    if not ahead.eat_keyword(word, letters) { return false }
  }

  line = ahead
  true
}

fn token_start(edit line: Scanner) -> Size {
  _ = line.skip_to_token()
  line.offset()
}
