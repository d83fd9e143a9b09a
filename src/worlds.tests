// Random campaigns in plain Ints, for the tests that compare the program with a model.
import random
import ./campaign { Campaign }
import ./helpers { cents, day, header }
import ./outcome { Outcome }
import ./parse { read_campaign }
import ./settle { Settlement, settle }

// Amounts are in cents, and rates in sixths. A lump sum has no rate, and `cap` is its amount.
pub data Promise {
  sixths: Int?,
  has_public: Bool,
  matches: List<Bool>,
  days: (Int, Int)? = none,
  limit: Int? = none,
  cap: Int?,
  step: Int? = none,
  target: Target?,
}

pub type Counted = total | public | donors
pub data Target { counted: Counted, is_strict: Bool, amount: Int }
pub data Row { day: Int, donor: Int, amount: Int }
pub data World { unlisted: Int, list: List<Row>? = none, promises: List<Promise> }

pub fn World.rows(self) -> List<Row> { @list else [] }

pub fn World.public(self) -> Int { @unlisted + @rows().sum(row => row.amount) }

pub fn World.progress(self, target: Target, total: Int) -> Int {
  match target.counted {
    :total => total
    :public => @public()
    :donors => Set.of(@rows().filter(row => row.amount > 0).map(row => row.donor)).size
  }
}

// What becomes of the public's cents, for one match.
pub data Split { covered: Int = 0, unlisted: Int = 0, outside: Int = 0, over: Int = 0 }

// Goes down the list, and uses up each donor's limit as their gifts come.
pub fn World.split(self, i: Int) -> Split {
  promise = @promises[i]
  if not promise.has_public { return Split {} }
  if promise.days is none and promise.limit is none { return Split { covered: @public() } }
  var split = Split { unlisted: @unlisted }, room = Map<Int, Int>()
  for row in @rows() {
    if promise.days is some((first, last)) and (row.day < first or row.day > last) {
      split.outside += row.amount
      continue
    }

    edit left = room.get_or_insert(row.donor, promise.limit else Int.max_value())
    part = min(left, row.amount)
    left -= part
    split.covered += part
    split.over += row.amount - part
  }

  split
}

// The world once someone new has given this much. The day only matters if there's a list.
pub fn World.with_donation(self, amount: Int, on: Int) -> World {
  rows = @list else return World { ..self, unlisted: @unlisted + amount }
  World { ..self, list: rows + [Row { day: on, donor: donors_per_list, amount }] }
}

pub fn World.everyone(self) -> List<Int> { List.filled_by(@promises.size, i => Int(i)) }

pub fn World.is_target_met(self, i: Int, total: Int) -> Bool {
  target = @promises[i].target else return true
  progress = @progress(target, total)
  progress > target.amount or (progress == target.amount and not target.is_strict)
}

pub fn World.met_by(self, total: Int) -> List<Int> {
  @everyone().filter(i => @is_target_met(i, total))
}

// The public's gifts, and then each higher total that just meets a goal, from the lowest.
pub fn World.levels(self) -> List<Int> {
  needed = @promises
    .filter_map(promise => promise.target)
    .filter(target => target.counted is :total)
    .map(target => target.amount + Int(target.is_strict))
  [@public()] + needed.filter(total => total > @public()).sorted()
}

// The amounts are small, so that ties and parts of a cent are common.
pub fn random_world(edit rng: random.Rng) -> World {
  count = 2 + rng.below(3)
  var promises = List<Promise>()
  for i in 0..count {
    is_lump = rng.below(5) == 0
    matches = List.filled_by(count, j => j != i and rng.below(3) > 0)
    target = Target {
      counted: if rng.below(5) == 0 { :public } else { :total },
      is_strict: rng.below(2) == 0,
      amount: rng.below(25),
    }

    promises.push(Promise {
      sixths: if is_lump { none } else { rng.below(11) },
      has_public: not matches.has(true) or rng.below(3) > 0,
      matches,
      cap: if is_lump or rng.below(2) == 0 { rng.below(30) } else { none },
      target: if rng.below(3) == 0 { target } else { none },
    })
  }

  World { unlisted: rng.below(10), promises }
}

// Has 5 to 12 sponsors. They mostly match within a team, so that there can be several circles.
pub fn large_world(edit rng: random.Rng) -> World {
  count = 5 + rng.below(8)
  team = 2 + rng.below(4)
  var promises = List<Promise>()
  for i in 0..count {
    is_lump = rng.below(8) == 0
    matches_all = rng.below(10) == 0
    matches = List.filled_by(count, j => {
      is_picked = if j / team == i / team { rng.below(team) < 3 } else { rng.below(3 * count) == 0 }
      j != i and (matches_all or is_picked)
    })

    target = Target {
      counted: if rng.below(5) == 0 { :public } else { :total },
      is_strict: rng.below(2) == 0,
      amount: rng.below(if rng.below(2) == 0 { 12 } else { 100 }),
    }

    promises.push(Promise {
      sixths: if is_lump {
        none
      } else {
        rng.below(if matches_all { 3 } else { 11 })
      },
      has_public: matches_all or not matches.has(true) or rng.below(2) == 0,
      matches,
      cap: if is_lump or rng.below(5) == 0 { rng.below(30) } else { none },
      target: if rng.below(4) == 0 { target } else { none },
    })
  }

  World { unlisted: rng.below(10), promises }
}

const days_per_list = 5
const donors_per_list = 4

pub type Donation = Int where 0 <= it <= 20
pub type Day = Int where 0 <= it < days_per_list

// Adds a short list, and some terms and donor goals. Donors often give twice, or give nothing.
pub fn World.with_list(self, edit rng: random.Rng) -> World {
  var listed = copy self
  listed.list = List.filled_by(rng.below(7), _ => Row {
    day: rng.below(days_per_list),
    donor: rng.below(donors_per_list),
    amount: rng.below(5),
  })

  for edit promise in listed.promises {
    if promise.sixths is not none and promise.has_public {
      first = rng.below(days_per_list)
      if rng.below(2) == 0 { promise.days = (first, first + rng.below(3)) }
      if rng.below(2) == 0 { promise.limit = rng.below(5) }
    }

    if rng.below(5) == 0 {
      promise.target = Target { counted: :donors, is_strict: false, amount: 1 + rng.below(4) }
    }
  }

  listed
}

// Gives most of the matches a step, which seldom divides their cap. Some are large enough to meet
// a goal by themselves.
pub fn World.with_steps(self, edit rng: random.Rng) -> World {
  var stepped = copy self
  for edit promise in stepped.promises {
    if promise.sixths is not none and rng.below(4) > 0 {
      promise.step = 1 + rng.below(if rng.below(3) == 0 { 5 } else { 30 })
    }
  }

  stepped
}

// Multiplies every amount, so that they can run to thousands.
pub fn World.scaled(self, factor: Int) -> World {
  var scaled = copy self
  scaled.unlisted *= factor
  scaled.list = @list.map(rows => rows.map(row => Row { ..row, amount: row.amount * factor }))
  for edit promise in scaled.promises {
    promise.cap = promise.cap.map(cap => cap * factor)
    promise.step = promise.step.map(step => step * factor)
    promise.limit = promise.limit.map(limit => limit * factor)
    if edit promise.target is some(target) and target.counted is not :donors {
      target.amount *= factor
    }
  }

  scaled
}

fn Promise.offer_text(self) -> Text {
  cap = @cap.map(amount => "{cents(amount)}") else ""
  sixths = @sixths else return "give {cap}"
  var sources: List<Text> = if @has_public { ["public"] } else { [] }
  for j, is_matched in @matches {
    if is_matched { sources.push("S{j}") }
  }

  whose = if sources.size == @matches.size { "others" } else { sources.join(" + ") }
  up_to = if cap.is_empty() { "" } else { " up to {cap}" }
  "match {sixths}/6 of {whose}{@terms_text()}{up_to}{@step_text()}"
}

fn Promise.step_text(self) -> Text { @step.map(step => ", in steps of {cents(step)}") else "" }

fn Promise.terms_text(self) -> Text {
  dates = if @days is some((first, last)) { ", dated {day(first)} to {day(last)}" } else { "" }
  dates + if @limit is some(limit) { ", first {cents(limit)} per donor" } else { "" }
}

fn Promise.goal_text(self) -> Text {
  target = @target else return ""
  if target.counted is :donors { return " once donors reach {target.amount}" }
  measure = target.counted.name
  " once {measure} {if target.is_strict { "passes" } else { "reaches" }} {cents(target.amount)}"
}

// The world as a campaign file.
pub fn World.campaign_text(self) -> Text {
  var text = "public: {cents(@unlisted)}\n"
  for i, promise in @promises {
    text.add("S{i}: {promise.offer_text()}{promise.goal_text()}\n")
  }

  text
}

// The world's list as a file. A donor's name isn't always written in the same way.
pub fn World.list_file(self) -> List<u8>? {
  var text = "{header}"
  for at, row in try @list {
    name = if at % 2 == 0 { "Donor {row.donor}" } else { "DONOR  {row.donor}" }
    text.add("{day(row.day)},{name},\"{cents(row.amount)}\"\n")
  }

  text.into_bytes()
}

pub fn World.campaign(self) -> Campaign { read_campaign(@campaign_text(), @list_file()) }

// Settles the world with the real code.
pub fn World.settled(self) -> Settlement { settle(@campaign()) }

pub fn total_cents(outcome: Outcome) -> Int {
  outcome.total.cents.to_integer().to_int() else panic("a world's amounts are small")
}

const worlds_per_seed = 10

// Checks each world as it was drawn, again with a list, and then one of those two with steps.
pub fn for_each_world(seed: u32, draw: fn(edit random.Rng) -> World, check: fn(World)) {
  var rng = random.new(seed)
  for round in 0..worlds_per_seed {
    world = draw(edit rng)
    listed = world.with_list(edit rng)
    check(world)
    check(listed)
    check((if round % 2 == 0 { world } else { listed }).with_steps(edit rng))
  }
}
