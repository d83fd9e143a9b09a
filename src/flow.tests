import ./parse { read_campaign }

const chain = """
  A: match 50% of B
  B: match 50% of C
  C: give 10
  """

test "givers are listed in the order that money reaches them" {
  expect Flow(read_campaign(chain), [true, true, true]).givers == [2, 1, 0]
}

test "money doesn't pass through a pledge that isn't in force" {
  expect Flow(read_campaign(chain), [true, false, true]).givers == [2]
}

test "a promise of nothing starts nothing" {
  nothing = each("give 0", "match 0% of public", "match 50% of public up to 0")
  campaign = read_campaign("public: 5\nA: {nothing}\nB: match 100% of A")
  expect Flow(campaign, [true, true]).givers.is_empty()
}

test "a circle is uncapped pledges that match one another, and that money reaches" {
  campaign = read_campaign("""
    public: 1
    A: match 1% of public + B
    B: match 1% of A
    Follower: match 1% of A + Capped
    Capped: match 1% of Follower up to 5
    Alone: match 1% of others
    Dry: match 1% of Drier
    Drier: match 1% of Dry
    """)
  expect Flow(campaign, [true; 7]).uncapped_circles(campaign).map(circle => circle.members())
    == [[0, 1]]
}

test "a circle is listed both with the money and against it" {
  campaign =
    read_campaign("public: 1\nA: match 1% of public + B\nB: match 1% of C\nC: match 1% of A")
  expect Flow(campaign, [true; 3]).uncapped_circles(campaign)
    == [Circle { downstream: [0, 2, 1], upstream: [0, 1, 2] }]
}
