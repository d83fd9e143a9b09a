import ./helpers { fraction }

// Takes a percentage for each unknown.
fn equation(constant: Int, percentages: [Int]) -> Equation {
  var factors = Map<Int, Ratio>()
  for unknown, percentage in percentages {
    if percentage > 0 { factors[unknown] = fraction(percentage, 100) }
  }

  Equation { constant: fraction(constant), factors }
}

test "a circle is solved exactly" {
  values = solve([equation(100, [0, 50]), equation(0, [50, 0])])
  expect values == [fraction(400, 3), fraction(200, 3)]
}

test "a circle that feeds back all that it takes in has no solution" {
  expect solve([equation(1, [100])]) fails Divergence { .. }
  expect solve([equation(1, [0, 200]), equation(0, [each(50, 51), 0])]) fails Divergence { .. }
  expect solve([equation(1, [0, 200]), equation(0, [49, 0])]) succeeds
}

// Four of these add up to less than 100, so that no circle can grow forever.
type SmallPercentage = Int where 0 <= it < 25

test "the values satisfy every equation" (rows: [(u16, [SmallPercentage; 4]); 4]) {
  values = solve(rows.map(row => equation(row.0, row.1.map(percentage => Int(percentage)))))
  for unknown, (constant, percentages) in rows {
    var expected = fraction(constant)
    for other, percentage in percentages {
      expected = expected.add(values[other].mul(fraction(percentage, 100)))
    }

    expect values[unknown] == expected
  }
}

type Percentage = Int where 0 <= it <= 120

test "a divergence's rises call for rises that are at least as large" (rows: [[Percentage; 4]; 4]) {
  equations = rows.map(row => equation(7, row.map(percentage => Int(percentage))))
  _ = solve(equations) catch divergence {
    expect divergence.rises.any(rise => not rise.is_zero())
    for unknown, percentages in rows {
      var called_for = Ratio.zero()
      for other, percentage in percentages {
        called_for = called_for.add(divergence.rises[other].mul(fraction(percentage, 100)))
      }

      expect not called_for.is_below(divergence.rises[unknown])
    }
  }
}
