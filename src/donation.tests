import ./helpers { cents }
import ./parse { read_campaign }

fn forecast_of_ten(text: Text) -> Text {
  campaign = read_campaign(text)
  Forecast(campaign, settle(campaign), cents(1_000)).explain(campaign).trim_end()
}

test "a donation is only matched as far as the cap" {
  expect forecast_of_ten("public: 8\nA: match 100% of others up to 12\nB: give 1") == """
    One more public donation of 10.00 would add 13.00, for a total of 31.00:
      The donation  +10.00
      A              +3.00  reaches its cap
    """
}

test "a donation can round a bill up to its cap" {
  expect forecast_of_ten("public: 95\nA: match 100% of others up to 150, in steps of 100") == """
    One more public donation of 10.00 would add 60.00, for a total of 255.00:
      The donation  +10.00
      A             +50.00  reaches its cap
    """
}

test "a donation that meets a goal brings in the lump sum, and the match of that too" {
  campaign = "A: match 50% of others\nB: give 100 once total reaches 15"
  expect forecast_of_ten(campaign) == """
    One more public donation of 10.00 would add 165.00, for a total of 165.00:
      The donation   +10.00
      A              +55.00
      B             +100.00  is triggered
    """
}

test "a donation that triggers a runaway is shown to lose money" {
  campaign = """
    public: 95
    A: match 100% of others
    B: match 100% of others once public reaches 100
    C: give 5 once total reaches 150
    """
  expect forecast_of_ten(campaign) == """
    One more public donation of 10.00 would lose 95.00, for a total of 105.00:
      The donation   +10.00
      A             -100.00  runs away, and is left unbilled
      B               +0.00  runs away, and is left unbilled
      C               -5.00  is no longer triggered
    """
}

test "a donation can end a runaway, by starting one that takes away the money for its goal" {
  campaign = """
    public: 95
    A: match 100% of public + B
    B: match 100% of A once public reaches 100
    C: match 100% of public + D
    D: match 100% of C once total reaches 330
    E: give 50 once total reaches 250
    """
  expect forecast_of_ten(campaign) == """
    One more public donation of 10.00 would add 20.00, for a total of 210.00:
      The donation   +10.00
      A              -95.00  runs away, and is left unbilled
      B               +0.00  runs away, and is left unbilled
      C             +105.00  no longer runs away
      D               +0.00  no longer runs away
    """
}
