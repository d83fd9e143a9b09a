// Says who runs away in campaigns that are too large for the brute-force model. It takes totals
// from the real Outcome, whose gifts are checked, and finds the runaways in a way of its own.
import random
import ./outcome { Outcome }
import ./worlds { World, for_each_world, large_world, total_cents }

fn is_driven(world: World, from: Int, to: Int) -> Bool {
  (world.promises[to].sixths else 0) > 0 and world.promises[to].matches[from]
}

// The starts, and whoever among these sponsors they drive, directly or through the rest.
fn spread(world: World, starts: [Int], among: [Int]) -> List<Int> {
  next = among.filter(to => starts.has(to) or starts.any(from => is_driven(world, from, to)))
  if next == starts { next } else { spread(world, next, among) }
}

fn givers(world: World, active: [Int]) -> List<Int> {
  able = active.filter(i => world.promises[i].cap != 0 and world.promises[i].sixths != 0)
  starts = able.filter(i => world.promises[i].sixths is none or world.split(i).covered > 0)

  spread(world, starts, able)
}

// This is the Hawkins-Simon condition. A circle settles just when every leading minor of the
// identity less its rates is positive. Bareiss's elimination leaves those on the diagonal.
fn settles(world: World, circle: [Int]) -> Bool {
  var rows = circle.map(to => circle.map(from => {
    sixths = if is_driven(world, from, to) { world.promises[to].sixths else 0 } else { 0 }
    i128(if from == to { 6 } else { -sixths })
  }))

  var last_minor = i128(1)
  for k in 0..rows.size {
    minor = rows[k][k]
    if minor <= 0 { return false }
    for i in k + 1..rows.size {
      for j in k + 1..rows.size {
        rows[i][j] = (rows[i][j] * minor - rows[i][k] * rows[k][j]) / last_minor
      }
    }

    last_minor = minor
  }

  true
}

fn runaways_among(world: World, active: [Int]) -> List<List<Int>> {
  uncapped = givers(world, active).filter(i => world.promises[i].cap is none)
  var circles = List<List<Int>>()
  for i in uncapped {
    circle = spread(world, [i], uncapped).filter(j => spread(world, [j], uncapped).has(i))
    if not settles(world, circle) { circles.push_unique(circle) }
  }

  circles
}

// Unbills the runaways of the first level, and moves on if the total gets to a level that has more.
fn expected_runaways(world: World, levels: [Int]) -> List<List<Int>> {
  campaign = world.campaign()
  named = runaways_among(world, world.met_by(levels[0]))
  billable = world.everyone().filter(i => not named.any(group => group.has(i)))
  var active = billable.filter(i => world.promises[i].target is none)
  loop {
    total = total_cents(Outcome(campaign, world.everyone().map(i => active.has(i))))
    if runaways_among(world, world.met_by(max(total, levels[0]))) != named {
      return expected_runaways(world, levels[1..])
    }

    next = billable.filter(i => world.is_target_met(i, total))
    if next == active { return named }
    active = next
  }
}

test "the runaways of a large campaign are the model's, group by group" (seed: u32) {
  for_each_world(seed, large_world, world => {
    expect world.settled().runaways.map(group => group.map(i => Int(i)))
      == expected_runaways(world, world.levels())
  })
}

// These three laws don't depend on the order in which the program or a model comes to the goals.
test "nobody goes unnamed who runs away among the pledges whose goals are met" (seed: u32) {
  for_each_world(seed, large_world, world => {
    settlement = world.settled()
    for circle in runaways_among(world, world.met_by(total_cents(settlement.outcome))) {
      expect settlement.runaways.any(group => circle.all(i => group.has(i)))
    }
  })
}

test "nobody more is named, if it's enough to unbill the runaways of the lower goals" (seed: u32) {
  for_each_world(seed, large_world, world => {
    named = world.settled().runaways.flat_map(group => group.map(i => Int(i)))
    for level in world.levels() {
      unbilled = runaways_among(world, world.met_by(level)).join([])
      var rest = copy world
      for i in unbilled { rest.promises[i].cap = 0 }
      settlement = rest.settled()
      left = runaways_among(world, world.met_by(total_cents(settlement.outcome))).join([])
      if settlement.runaways.is_empty() and left.all(i => unbilled.has(i)) {
        expect named.all(i => unbilled.has(i))
      }
    }
  })
}

test "a goal that the public meets alone is as good as no goal" (seed: u32) {
  for_each_world(seed, large_world, world => {
    var plain = copy world
    for i in world.everyone() {
      if world.is_target_met(i, world.public()) { plain.promises[i].target = none }
    }

    expect world.settled().outcome.bills == plain.settled().outcome.bills
    expect world.settled().runaways == plain.settled().runaways
  })
}

test "the large worlds often have no runaway, several, a long one, or a circle that settles" {
  var rng = random.new(1)
  worlds = List.filled_by(500, _ => large_world(edit rng))
  runaways = worlds.map(world => world.settled().runaways)
  expect runaways.count(groups => groups.is_empty()) >= 100
  expect runaways.count(groups => groups.size > 1) >= 10
  expect runaways.count(groups => groups.any(group => group.size > 4)) >= 10
  expect worlds.count(world => has_circle_that_settles(world)) >= 50
}

fn has_circle_that_settles(world: World) -> Bool {
  bills = world.settled().outcome.bills.map(bill => bill.amount)
  uncapped = world.everyone().filter(i => world.promises[i].cap is none and not bills[i].is_zero())
  uncapped.any(i => spread(world, [i], uncapped).any(j => j != i and is_driven(world, j, i)))
}
