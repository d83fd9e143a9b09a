// Random campaigns in plain Ints, for the tests that compare the program with a model.
import random
import ./helpers { cents }
import ./outcome { Outcome }
import ./parse { read_campaign }
import ./settle { Settlement, settle }

// Amounts are in cents, and rates in sixths. A lump sum has no rate, and `cap` is its amount.
pub data Promise { sixths: Int?, has_public: Bool, matches: List<Bool>, cap: Int?, target: Target? }
pub data Target { is_public: Bool, is_strict: Bool, amount: Int }
pub data World { public: Int, promises: List<Promise> }

pub fn World.everyone(self) -> List<Int> { List.filled_by(@promises.size, i => Int(i)) }

pub fn World.is_target_met(self, i: Int, total: Int) -> Bool {
  target = @promises[i].target else return true
  progress = if target.is_public { @public } else { total }
  progress > target.amount or (progress == target.amount and not target.is_strict)
}

pub fn World.met_by(self, total: Int) -> List<Int> {
  @everyone().filter(i => @is_target_met(i, total))
}

// The public's gifts, and then each higher total that just meets a goal, from the lowest.
pub fn World.levels(self) -> List<Int> {
  needed = @promises
    .filter_map(promise => promise.target)
    .filter(target => not target.is_public)
    .map(target => target.amount + Int(target.is_strict))
  [@public] + needed.filter(total => total > @public).sorted()
}

// The amounts are small, so that ties and parts of a cent are common.
pub fn random_world(edit rng: random.Rng) -> World {
  count = 2 + rng.below(3)
  var promises = List<Promise>()
  for i in 0..count {
    is_lump = rng.below(5) == 0
    matches = List.filled_by(count, j => j != i and rng.below(3) > 0)
    target = Target {
      is_public: rng.below(5) == 0,
      is_strict: rng.below(2) == 0,
      amount: rng.below(25),
    }

    promises.push(Promise {
      sixths: if is_lump { none } else { rng.below(11) },
      has_public: not matches.has(true) or rng.below(3) > 0,
      matches,
      cap: if is_lump or rng.below(2) == 0 { rng.below(30) } else { none },
      target: if rng.below(3) == 0 { target } else { none },
    })
  }

  World { public: rng.below(10), promises }
}

// Has 5 to 12 sponsors. They mostly match within a team, so that there can be several circles.
pub fn large_world(edit rng: random.Rng) -> World {
  count = 5 + rng.below(8)
  team = 2 + rng.below(4)
  var promises = List<Promise>()
  for i in 0..count {
    is_lump = rng.below(8) == 0
    matches_all = rng.below(10) == 0
    matches = List.filled_by(count, j => {
      is_picked = if j / team == i / team { rng.below(team) < 3 } else { rng.below(3 * count) == 0 }
      j != i and (matches_all or is_picked)
    })

    target = Target {
      is_public: rng.below(5) == 0,
      is_strict: rng.below(2) == 0,
      amount: rng.below(if rng.below(2) == 0 { 12 } else { 100 }),
    }

    promises.push(Promise {
      sixths: if is_lump {
        none
      } else {
        rng.below(if matches_all { 3 } else { 11 })
      },
      has_public: matches_all or not matches.has(true) or rng.below(2) == 0,
      matches,
      cap: if is_lump or rng.below(5) == 0 { rng.below(30) } else { none },
      target: if rng.below(4) == 0 { target } else { none },
    })
  }

  World { public: rng.below(10), promises }
}

// Multiplies every amount, so that they can run to thousands.
pub fn World.scaled(self, factor: Int) -> World {
  var scaled = copy self
  scaled.public *= factor
  for edit promise in scaled.promises {
    promise.cap = promise.cap.map(cap => cap * factor)
    if edit promise.target is some(target) { target.amount *= factor }
  }

  scaled
}

fn Promise.gift_text(self) -> Text {
  cap = @cap.map(amount => "{cents(amount)}") else ""
  sixths = @sixths else return "give {cap}"
  var sources: List<Text> = if @has_public { ["public"] } else { [] }
  for j, is_matched in @matches {
    if is_matched { sources.push("S{j}") }
  }

  whose = if sources.size == @matches.size { "others" } else { sources.join(" + ") }
  "match {sixths}/6 of {whose}" + if cap.is_empty() { "" } else { " up to {cap}" }
}

fn Promise.goal_text(self) -> Text {
  target = @target else return ""
  measure = if target.is_public { "public" } else { "total" }
  " once {measure} {if target.is_strict { "passes" } else { "reaches" }} {cents(target.amount)}"
}

// The world as a campaign file.
pub fn World.campaign_text(self) -> Text {
  var text = "public: {cents(@public)}\n"
  for i, promise in @promises {
    text.add("S{i}: {promise.gift_text()}{promise.goal_text()}\n")
  }

  text
}

// Settles the world with the real code.
pub fn World.settled(self) -> Settlement { settle(read_campaign(@campaign_text())) }

pub fn total_cents(outcome: Outcome) -> Int {
  outcome.total.cents.to_integer().to_int() else panic("a world's amounts are small")
}

const worlds_per_seed = 10

pub fn for_each_world(seed: u32, draw: fn(edit random.Rng) -> World, check: fn(World)) {
  var rng = random.new(seed)
  for _ in 0..worlds_per_seed { check(draw(edit rng)) }
}
