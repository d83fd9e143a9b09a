// Compares the settlement with a slow model, which shares no code with it. The model tries every
// way that the sponsors could stand, and keeps the lowest outcome that fits every promise.
import random
import ./helpers { cents }
import ./worlds { World, for_each_world, random_world, total_cents }

// Each sponsor gives their numerator over the denominator.
pub data Fractions { numerators: List<Int>, denominator: Int }

// A sponsor's trigger is the amount that met their goal.
pub data Expected {
  gifts: Fractions,
  bills: List<Int>,
  triggers: List<Int?>,
  runaways: List<List<Int>>,
}

// Counts up in steps until the gift's whole cents are covered, and never bills more than a cap.
fn World.bills(self, gifts: Fractions) -> List<Int> {
  @everyone().map(i => {
    owed = gifts.numerators[i] / gifts.denominator
    step = @promises[i].step else return owed
    var bill = 0
    while bill < owed { bill += step }
    min(bill, @promises[i].cap else bill)
  })
}

type Stance = nothing | whole_cap | exact_share

fn determinant(rows: [List<Int>]) -> Int {
  if rows.is_empty() { return 1 }
  var sum = 0
  for column, entry in rows[0] {
    if entry == 0 { continue }
    minor = determinant(rows[1..].map(row => row[..column] + row[column + 1..]))
    sum += if column % 2 == 0 { entry * minor } else { -entry * minor }
  }

  sum
}

// Solves for these stances by Cramer's rule.
fn World.gifts_for(self, stances: [Stance]) -> Fractions? {
  var rows = List<List<Int>>(), constants = List<Int>()
  for i, promise in @promises {
    var row = List.filled(@promises.size, 0)
    row[i] = 6
    match stances[i] {
      :nothing => constants.push(0)
      :whole_cap => constants.push(6 * (try promise.cap))
      :exact_share => {
        sixths = try promise.sixths
        for j, is_matched in promise.matches {
          if is_matched { row[j] = -sixths }
        }

        constants.push(sixths * @split(i).covered)
      }
    }

    rows.push(row)
  }

  denominator = determinant(rows)
  if denominator == 0 { return none }
  numerators = List.filled_by(rows.size, column => {
    var replaced = copy rows
    for i, constant in constants { replaced[i][column] = constant }
    determinant(replaced) * denominator.sign()
  })

  Fractions { numerators, denominator: denominator.abs() }
}

fn World.is_kept(self, i: Int, gifts: Fractions) -> Bool {
  promise = @promises[i]
  limit = promise.cap.map(cap => 6 * cap * gifts.denominator) else Int.max_value()
  sixths = promise.sixths else return 6 * gifts.numerators[i] == limit
  var base = @split(i).covered * gifts.denominator
  for j, is_matched in promise.matches {
    if is_matched { base += gifts.numerators[j] }
  }

  gifts.numerators[i] >= 0 and 6 * gifts.numerators[i] == min(limit, sixths * base)
}

// Returns none if no outcome keeps all of the active promises.
fn World.lowest_gifts(self, active: [Int]) -> Fractions? {
  var consistent = List<Fractions>()
  for code in 0..3.pow(@promises.size) {
    stances = @everyone().map(i => Stance.all[code / 3.pow(i) % 3])
    if @everyone().any(i => not active.has(i) and stances[i] != :nothing) { continue }
    gifts = @gifts_for(stances) else continue
    if active.all(i => @is_kept(i, gifts)) { consistent.push(gifts) }
  }

  consistent.sort_with(
    (a, b) => a.numerators.sum() * b.denominator < b.numerators.sum() * a.denominator
  )
  consistent.first()
}

// Whether a gift of `from`'s raises `to`'s, by way of these sponsors only.
fn World.drives(self, from: Int, to: Int, among: [Int]) -> Bool {
  promise = @promises[to]
  if not among.has(to) or (promise.sixths else 0) == 0 { return false }
  rest = among.filter(i => i != to)
  promise.matches[from] or rest.any(i => promise.matches[i] and @drives(from, i, rest))
}

// A circle runs away if it has no outcome even when everyone outside it has a cap.
fn World.runaways(self, active: [Int]) -> List<List<Int>> {
  uncapped = active.filter(i => @promises[i].cap is none)
  var circles = List<List<Int>>()
  for i in uncapped {
    circle = uncapped.filter(j => @drives(i, j, uncapped) and @drives(j, i, uncapped))
    var tamed = copy self
    for j in uncapped {
      if not circle.has(j) { tamed.promises[j].cap = 1 }
    }

    if tamed.lowest_gifts(active) is none { circles.push_unique(circle) }
  }

  circles
}

pub fn expected_of(world: World) -> Expected { expected_from(world, world.levels()) }

// Unbills the runaways of the first level, and moves on if the total gets to a level that has more.
fn expected_from(world: World, levels: [Int]) -> Expected {
  runaways = world.runaways(world.met_by(levels[0]))
  billable = world.everyone().filter(i => not runaways.any(group => group.has(i)))
  var active = billable.filter(i => world.promises[i].target is none)
  var triggers: List<Int?> = List.filled(world.promises.size, none)
  loop {
    gifts = world.lowest_gifts(active) else panic("the runaways are left out")
    bills = world.bills(gifts)
    total = world.public() + bills.sum()
    if levels[1..].any(
      level => level <= total and world.runaways(world.met_by(level)) != runaways
    ) {
      return expected_from(world, levels[1..])
    }

    next = billable.filter(i => world.is_target_met(i, total))
    if next == active { return Expected { gifts, bills, triggers, runaways } }
    for i in next {
      if not active.has(i) and world.promises[i].target is some(target) {
        triggers[i] = world.progress(target, total)
      }
    }

    active = next
  }
}

test "the bills, the total and the runaways are the model's" (seed: u32) {
  for_each_world(seed, random_world, world => {
    expected = expected_of(world)
    settlement = world.settled()
    expect settlement.outcome.bills.map(bill => bill.amount)
      == expected.bills.map(bill => cents(bill))
    expect total_cents(settlement.outcome) == world.public() + expected.bills.sum()
    expect settlement.runaways.map(group => group.map(i => Int(i))) == expected.runaways
  })
}

test "a pledge is triggered just when the campaign would meet its goal without it" (seed: u32) {
  for_each_world(seed, random_world, world => {
    settlement = world.settled()
    var without_runaways = copy world
    for group in settlement.runaways {
      for i in group { without_runaways.promises[i].cap = 0 }
    }

    for i, promise in world.promises {
      if promise.target is none or settlement.runaways.any(group => group.has(i)) { continue }
      var without = copy without_runaways
      without.promises[i].cap = 0
      expect (settlement.unlocked_by[i] is not none)
        == world.is_target_met(i, total_cents(without.settled().outcome))
    }
  })
}

test "the random worlds often have runaways, and goals that are met" {
  var rng = random.new(1)
  settlements = List.filled_by(500, _ => random_world(edit rng).settled())
  expect settlements.count(settlement => not settlement.runaways.is_empty()) >= 15
  expect settlements.count(settlement => settlement.unlocked_by.any(by => by is not none)) >= 100
}

test "the lists often leave money out, meet a donor goal, or keep a circle from running away" {
  var rng = random.new(1)
  worlds = List.filled_by(500, _ => random_world(edit rng).with_list(edit rng))
  splits = worlds.flat_map(world => world.everyone().map(i => world.split(i)))
  expect splits.count(split => split.covered > 0 and split.outside > 0 and split.over > 0) >= 20
  expect worlds.count(world => world.everyone().any(i => {
    world.promises[i].target?.counted == :donors and world.settled().is_triggered(i)
  })) >= 50

  expect worlds.count(world => {
    var unlimited = copy world
    for edit promise in unlimited.promises { (promise.days, promise.limit) = (none, none) }
    world.settled().runaways.size < unlimited.settled().runaways.size
  }) >= 5
}

test "the steps often raise a bill, stop at a cap, or meet a goal" {
  var rng = random.new(1), raised = 0, stopped = 0, triggered = 0
  for _ in 0..500 {
    plain = random_world(edit rng)
    world = plain.with_steps(edit rng)
    (before, after) = (expected_of(plain), expected_of(world))
    for i, bill in after.bills {
      if before.triggers[i] is none and after.triggers[i] is not none { triggered += 1 }
      step = world.promises[i].step else continue
      if after.gifts == before.gifts and bill > before.bills[i] {
        if bill % step == 0 { raised += 1 } else { stopped += 1 }
      }
    }
  }

  expect raised >= 100 and stopped >= 10 and triggered >= 10
}
