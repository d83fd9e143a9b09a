// Compares the settlement with a slow model, which shares no code with it. The model tries every
// way that the sponsors could stand, and keeps the lowest outcome that fits every promise.
import random
import ./helpers { cents }
import ./worlds { World, for_each_world, random_world, total_cents }

// Each sponsor gives their numerator over the denominator.
data Fractions { numerators: List<Int>, denominator: Int }
data Expected { bills: List<Int>, runaways: List<Int> }

type Stance = nothing | whole_cap | exact_share

fn determinant(rows: [List<Int>]) -> Int {
  if rows.is_empty() { return 1 }
  var sum = 0
  for column, entry in rows[0] {
    if entry == 0 { continue }
    minor = determinant(rows[1..].map(row => row[..column] + row[column + 1..]))
    sum += if column % 2 == 0 { entry * minor } else { -entry * minor }
  }

  sum
}

// Solves for these stances by Cramer's rule.
fn World.gifts_for(self, stances: [Stance]) -> Fractions? {
  var rows = List<List<Int>>(), constants = List<Int>()
  for i, promise in @promises {
    var row = List.filled(@promises.size, 0)
    row[i] = 6
    match stances[i] {
      :nothing => constants.push(0)
      :whole_cap => constants.push(6 * (try promise.cap))
      :exact_share => {
        sixths = try promise.sixths
        for j, is_matched in promise.matches {
          if is_matched { row[j] = -sixths }
        }

        constants.push(if promise.has_public { sixths * @public } else { 0 })
      }
    }

    rows.push(row)
  }

  denominator = determinant(rows)
  if denominator == 0 { return none }
  numerators = List.filled_by(rows.size, column => {
    var replaced = copy rows
    for i, constant in constants { replaced[i][column] = constant }
    determinant(replaced) * denominator.sign()
  })

  Fractions { numerators, denominator: denominator.abs() }
}

fn World.is_kept(self, i: Int, gifts: Fractions) -> Bool {
  promise = @promises[i]
  limit = promise.cap.map(cap => 6 * cap * gifts.denominator) else Int.max_value()
  sixths = promise.sixths else return 6 * gifts.numerators[i] == limit
  var base = if promise.has_public { @public * gifts.denominator } else { 0 }
  for j, is_matched in promise.matches {
    if is_matched { base += gifts.numerators[j] }
  }

  gifts.numerators[i] >= 0 and 6 * gifts.numerators[i] == min(limit, sixths * base)
}

// Returns none if no outcome keeps all of the active promises.
fn World.lowest_bills(self, active: [Int]) -> List<Int>? {
  var consistent = List<Fractions>()
  for code in 0..3.pow(@promises.size) {
    stances = @everyone().map(i => Stance.all[code / 3.pow(i) % 3])
    if @everyone().any(i => not active.has(i) and stances[i] != :nothing) { continue }
    gifts = @gifts_for(stances) else continue
    if active.all(i => @is_kept(i, gifts)) { consistent.push(gifts) }
  }

  consistent.sort_with(
    (a, b) => a.numerators.sum() * b.denominator < b.numerators.sum() * a.denominator
  )
  lowest = try consistent.first()
  lowest.numerators.map(numerator => numerator / lowest.denominator)
}

// Whether a gift of `from`'s raises `to`'s, by way of these sponsors only.
fn World.drives(self, from: Int, to: Int, among: [Int]) -> Bool {
  promise = @promises[to]
  if not among.has(to) or (promise.sixths else 0) == 0 { return false }
  rest = among.filter(i => i != to)
  promise.matches[from] or rest.any(i => promise.matches[i] and @drives(from, i, rest))
}

// A sponsor runs away if their circle has no outcome even when everyone outside it has a cap.
fn World.runs_away(self, i: Int, active: [Int]) -> Bool {
  uncapped = active.filter(j => @promises[j].cap is none)
  var tamed = copy self
  for j in uncapped {
    if not (@drives(i, j, uncapped) and @drives(j, i, uncapped)) { tamed.promises[j].cap = 1 }
  }

  tamed.lowest_bills(active) is none
}

fn World.expected(self, unbilled: [Int]) -> Expected {
  billable = @everyone().filter(i => not unbilled.has(i))
  var active = billable.filter(i => @promises[i].target is none)
  loop {
    bills = @lowest_bills(active)
      else return @expected(unbilled + active.filter(i => @runs_away(i, active)))
    next = billable.filter(i => @is_target_met(i, @public + bills.sum()))
    if next == active { return Expected { bills, runaways: unbilled.sorted() } }
    active = next
  }
}

test "the bills, the total and the runaways are the model's" (seed: u32) {
  for_each_world(seed, random_world, world => {
    expected = world.expected([])
    settlement = world.settled()
    expect settlement.outcome.bills == expected.bills.map(bill => cents(bill))
    expect total_cents(settlement.outcome) == world.public + expected.bills.sum()
    expect settlement.runaways.flat_map(group => group.map(i => Int(i))).sorted()
      == expected.runaways
  })
}

test "a pledge is triggered just when the campaign would meet its goal without it" (seed: u32) {
  for_each_world(seed, random_world, world => {
    settlement = world.settled()
    var without_runaways = copy world
    for group in settlement.runaways {
      for i in group { without_runaways.promises[i].cap = 0 }
    }

    for i, promise in world.promises {
      if promise.target is none or settlement.runaways.any(group => group.has(i)) { continue }
      var without = copy without_runaways
      without.promises[i].cap = 0
      expect (settlement.unlocked_by[i] is not none)
        == world.is_target_met(i, total_cents(without.settled().outcome))
    }
  })
}

test "the random worlds often have runaways, and goals that are met" {
  var rng = random.new(1)
  settlements = List.filled_by(500, _ => random_world(edit rng).settled())
  expect settlements.count(settlement => not settlement.runaways.is_empty()) >= 15
  expect settlements.count(settlement => settlement.unlocked_by.any(by => by is not none)) >= 100
}
