import ./helpers { cents, fraction }

test "amounts are read with or without commas and cents" {
  expect Money.read("25") == cents(2_500)
  expect Money.read("0.5") == cents(50)
  expect Money.read("1,250.05") == cents(125_005)
  expect Money.read("1250000") == Money.read("1,250,000.00")
}

test "an amount that could be misread is refused" {
  text = each(
    "",
    ".5",
    "5.",
    "1.234",
    "12,50",
    "0,500",
    "1234,567",
    ",100",
    "1.2,",
    "-5",
    "+5",
    "1e3",
    "1.é",
  )
  expect Money.read(text) is none
}

test "amounts are shown with commas and cents" {
  expect "{cents(0)} {cents(7)} {cents(123_456_789)}" == "0.00 0.07 1,234,567.89"
}

test "an amount of any size reads back as it was shown" (amount: Money) {
  expect Money.read("{amount}") == amount
}

test "a distance is the same in both directions" {
  expect cents(5).distance(cents(12)) == cents(7)
  expect cents(12).distance(cents(5)) == cents(7)
}

test "an amount is raised to the next multiple of a step, unless it's one already" {
  (amount, raised) = each((0, 0), (1, 1_250), (1_249, 1_250), (1_250, 1_250), (1_251, 2_500))
  expect cents(amount).round_up(cents(1_250)) == cents(raised)
  expect cents(amount).round_up(cents(1)) == cents(amount)
}

test "part of a cent is shown, and never rounded up" {
  expect exact_text(fraction(150_000)) == "1,500.00"
  expect exact_text(fraction(1, 2)) == "0.0050"
  expect exact_text(fraction(200_000, 3)) == "666.6666..."
}
