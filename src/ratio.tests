import ./helpers { fraction }

type Numerator = Int where 0 <= it <= 1_000_000
type Denominator = Int where 1 <= it <= 1_000_000

test "equal fractions are equal, however they were written" {
  expect fraction(50, 100) == fraction(1, 2)
  expect fraction(0, 7) == Ratio.zero()
  expect fraction(1, 3) != fraction(1, 2)
}

test "arithmetic agrees with that of Ints" (
  a: Numerator,
  b: Denominator,
  c: Numerator,
  d: Denominator,
) {
  left = fraction(a, b)
  right = fraction(c, d)
  expect left.add(right) == fraction(a * d + c * b, b * d)
  expect left.mul(right) == fraction(a * c, b * d)
  expect left.is_below(right) == (a * d < c * b)
  expect left.add(right).checked_sub(right) == left
  expect (left.checked_sub(right) is none) == left.is_below(right)
}

test "a result is in its lowest terms, whichever factors its operands share" {
  fractions = List.filled_by(13 * 12, i => (Int(i) / 12, i % 12 + 1))
  for (a, b) in fractions {
    for (c, d) in fractions {
      (left, right) = (fraction(a, b), fraction(c, d))
      expect left.add(right) == fraction(a * d + c * b, b * d)
      expect left.mul(right) == fraction(a * c, b * d)
      if a * d >= c * b {
        expect left.checked_sub(right) == fraction(a * d - c * b, b * d)
      }
    }
  }
}

test "only zero has no reciprocal" {
  expect fraction(2, 3).reciprocal() == fraction(3, 2)
  expect Ratio.zero().reciprocal() is none
}
