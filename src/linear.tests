import ./helpers { fraction }

// Takes a percentage for each unknown.
fn equation(constant: Int, percentages: [Int]) -> Equation {
  var factors = Map<Int, Ratio>()
  for unknown, percentage in percentages {
    if percentage > 0 { factors[unknown] = fraction(percentage, 100) }
  }

  Equation { constant: fraction(constant), factors }
}

test "a circle is solved exactly" {
  values = solve([equation(100, [0, 50]), equation(0, [50, 0])]) else panic("it has a solution")
  expect values == [fraction(400, 3), fraction(200, 3)]
}

test "a circle that feeds back all that it takes in has no solution" {
  expect solve([equation(1, [100])]) is none
  expect solve([equation(1, [0, 200]), equation(0, [each(50, 51), 0])]) is none
  expect solve([equation(1, [0, 200]), equation(0, [49, 0])]) is not none
}

// Four of these add up to less than 100, so that no circle can grow forever.
type SmallPercentage = Int where 0 <= it < 25

test "the values satisfy every equation" (rows: [(u16, [SmallPercentage; 4]); 4]) {
  values = solve(rows.map(row => equation(row.0, row.1.map(percentage => Int(percentage)))))
    else panic("it has a solution")
  for unknown, (constant, percentages) in rows {
    var expected = fraction(constant)
    for other, percentage in percentages {
      expected = expected.add(values[other].mul(fraction(percentage, 100)))
    }

    expect values[unknown] == expected
  }
}
