// Writes the report that the brute-force model's answer calls for, with none of the program's code.
// The lines have no indents, and their words are one space apart.
import ./helpers { day }
import ./model { Expected, expected_of }
import ./worlds { Promise, Split, Target, World }

// The donation is made on day `on`, if there's a list.
pub fn expected_report(world: World, donation: Int, on: Int) -> List<Text> {
  expected = expected_of(world)
  var lines = world.everyone().flat_map(i => paragraph(world, expected, i))
  for group in expected.runaways {
    lines += [
      "Runaway: {listed(group.map(i => "S{i}"))}",
      "These uncapped pledges would drive each other up forever, so they're unbilled.",
      "",
    ]
  }

  lines += [
    "Public gifts {amount(world.public())}",
    "Sponsors' bills {amount(expected.bills.sum())}",
    "Total raised {amount(total(world, expected))}",
    "",
  ]
  lines + forecast(world, expected, donation, on)
}

fn total(world: World, expected: Expected) -> Int { world.public() + expected.bills.sum() }

fn is_named(expected: Expected, i: Int) -> Bool { expected.runaways.any(group => group.has(i)) }

fn matches_others(promise: Promise) -> Bool {
  promise.has_public and promise.matches.count(is_matched => not is_matched) == 1
}

fn paragraph(world: World, expected: Expected, i: Int) -> List<Text> {
  heading: List<Text> = [
    "S{i} owes {amount(expected.bills[i])}",
    "Promised {promised(world, world.promises[i])}.",
  ]
  heading + reasons(world, expected, i) + [""]
}

fn promised(world: World, promise: Promise) -> Text {
  goal = if promise.target is some(target) {
    verb = if target.is_strict { "passes" } else { "reaches" }
    if target.counted is :donors {
      ", once donors reach {target.amount}"
    } else {
      ", once {measure(target)} {verb} {amount(target.amount)}"
    }
  } else {
    ""
  }

  sixths = promise.sixths else return "a lump sum of {amount(promise.cap else 0)}{goal}"
  var names = world.everyone().filter(j => promise.matches[j]).map(j => "S{j}")
  if promise.has_public { names.insert(0, "the public") }
  whose = if matches_others(promise) { "everyone else" } else { listed(names) }
  var text = "{sixths}/6 of gifts from {whose}"
  if promise.days is some((first, last)) { text.add(", dated {day(first)} to {day(last)}") }
  if promise.limit is some(limit) { text.add(", first {amount(limit)} per donor") }
  text.add(promise.cap.map(cap => ", up to {amount(cap)}") else ", with no cap")
  if promise.step is some(step) { text.add(", in steps of {amount(step)}") }
  text + goal
}

fn measure(target: Target) -> Text {
  if target.counted is :public { "public giving" } else { "the total" }
}

fn reasons(world: World, expected: Expected, i: Int) -> List<Text> {
  if is_named(expected, i) { return ["Left unbilled, as part of a runaway named below."] }
  target = world.promises[i].target else return working(world, expected, i)
  if expected.triggers[i] is some(trigger) {
    line = if target.counted is :donors {
      "Triggered: the donor count is {trigger}."
    } else {
      "Triggered: {measure(target)} got to {amount(trigger)} without this pledge."
    }

    return [line] + working(world, expected, i)
  }

  progress = world.progress(target, total(world, expected))
  short = target.amount + Int(target.is_strict) - progress
  if target.counted is :donors {
    return ["Not triggered: the donor count is {progress}, which is {short} short."]
  }

  [
    "Not triggered: without this pledge {measure(target)} is {amount(progress)}, "
      + "which is {amount(short)} short.",
  ]
}

fn working(world: World, expected: Expected, i: Int) -> List<Text> {
  promise = world.promises[i]
  sixths = promise.sixths else return []
  gifts = expected.gifts.numerators
  over = expected.gifts.denominator
  sources = world.everyone().filter(j => promise.matches[j])
  from_sponsors = sources.sum(j => gifts[j])

  var parts: List<Text> = if matches_others(promise) {
    ["{exact(from_sponsors, over)} from other sponsors"]
  } else {
    sources.map(j => "{exact(gifts[j], over)} from S{j}")
  }

  split = world.split(i)
  if promise.has_public { parts.insert(0, "{amount(split.covered)} from the public") }
  base = from_sponsors + split.covered * over
  ending = if sixths * base > 6 * gifts[i] {
    ", so the cap applies"
  } else if gifts[i] % over != 0 {
    ", rounded down to the cent"
  } else {
    ""
  }

  var lines = left_out(split) + [
    "It matches {listed(parts)}.",
    "{sixths}/6 of {exact(base, over)} is {exact(sixths * base, 6 * over)}{ending}.",
  ]
  added = expected.bills[i] - gifts[i] / over
  if promise.step is some(step) and added > 0 {
    next_multiple = (gifts[i] / over / step + 1) * step
    if promise.cap is some(cap) and cap < next_multiple {
      lines.push(
        "Rounding up in steps of {amount(step)} stops at the cap, and adds {amount(added)}."
      )
    } else {
      lines.push("Rounding up in steps of {amount(step)} adds {amount(added)}.")
    }
  }

  lines
}

fn left_out(split: Split) -> List<Text> {
  var parts = List<Text>()
  if split.unlisted > 0 { parts.push("{amount(split.unlisted)} with no donor or date") }
  if split.outside > 0 { parts.push("{amount(split.outside)} outside its dates") }
  if split.over > 0 { parts.push("{amount(split.over)} over its limit per donor") }
  if parts.is_empty() { [] } else { ["It leaves out {listed(parts)}."] }
}

fn forecast(world: World, before: Expected, donation: Int, on: Int) -> List<Text> {
  richer = world.with_donation(donation, on)
  who = if world.list is none { "" } else { " from a new donor on {day(on)}" }
  after = expected_of(richer)
  gain = total(richer, after) - total(world, before)
  var lines: List<Text> = [
    "One more public donation of {amount(donation)}{who} "
      + "would {if gain < 0 { "lose" } else { "add" }} "
      + "{amount(gain.abs())}, for a total of {amount(total(richer, after))}:",
    "The donation +{amount(donation)}",
  ]
  for i in world.everyone() {
    change = after.bills[i] - before.bills[i]
    note = news(world, before, after, i)
    if change != 0 or not note.is_empty() {
      lines.push("S{i} {if change < 0 { "-" } else { "+" }}{amount(change.abs())}{note}")
    }
  }

  lines
}

fn news(world: World, before: Expected, after: Expected, i: Int) -> Text {
  if is_named(after, i) and not is_named(before, i) { return " runs away, and is left unbilled" }
  if is_named(before, i) and not is_named(after, i) { return " no longer runs away" }
  match (before.triggers[i], after.triggers[i]) {
    (none, some(_)) => " is triggered"
    (some(_), none) => " is no longer triggered"
    else => {
      bill = after.bills[i]
      is_newly_capped = bill > before.bills[i] and world.promises[i].cap == bill
      if is_newly_capped { " reaches its cap" } else { "" }
    }
  }
}

fn amount(cents: Int) -> Text { "{(cents / 100).with_commas()}.{(cents % 100).zero_pad(2)}" }

// An amount of `parts / over` cents.
fn exact(parts: Int, over: Int) -> Text {
  if parts % over == 0 { return amount(parts / over) }
  hundredths = parts % over * 100
  ellipsis = if hundredths % over == 0 { "" } else { "..." }
  "{amount(parts / over)}{(hundredths / over).zero_pad(2)}{ellipsis}"
}

fn listed(items: [Text]) -> Text {
  var text = ""
  for at, item in items {
    if at > 0 {
      text.add(if at == items.size - 1 { " and " } else { ", " })
    }

    text.add(item)
  }

  text
}
