import ./helpers { fraction }
import ./parse { read_campaign }

fn all_in_force(campaign: Campaign) -> Flow { Flow(campaign, campaign.pledges.map(_ => true)) }

fn lowest_cents(text: Text) -> List<Ratio> {
  campaign = read_campaign(text)
  gifts = lowest_gifts(campaign, all_in_force(campaign))
  gifts.by_sponsor.map(gift => gifts.in_cents(gift))
}

test "two halves that match each other each equal the public's gift" {
  expect lowest_cents("public: 10\nA: match 50% of others\nB: match 50% of others")
    == [fraction(1_000), fraction(1_000)]
}

test "parts of a cent are kept" {
  expect lowest_cents("public: 1\nA: match 50% of public + B\nB: match 50% of A")
    == [fraction(200, 3), fraction(100, 3)]
}

test "a lump sum is matched like any other gift" {
  expect lowest_cents("A: match 1/3 of others\nB: give 3") == [fraction(100), fraction(300)]
}

test "one cent drives a circle all the way to a distant cap" {
  expect lowest_cents("""
    public: 0.01
    A: match 100% of others up to 1,000,000,000
    B: match 100% of others
    """)
    == [fraction(100_000_000_000), fraction(100_000_000_001)]
}

test "a circle that no money reaches stays at zero, though its caps would be consistent too" {
  expect lowest_cents("public: 10\nA: match 200% of B up to 5\nB: match 200% of A up to 5")
    == [fraction(0), fraction(0)]
}

test "falling short of one cap can take the next sponsor below theirs" {
  expect lowest_cents("""
    public: 8
    A: match 50% of B up to 2
    B: match 50% of C up to 4
    C: match 50% of public up to 8
    D: match 50% of A up to 0.25
    """)
    == [fraction(100), fraction(200), fraction(400), fraction(25)]
}
