// Explains what one more public donation would add.
import time { Date }
import unicode
import ./campaign { Campaign, Pledge }
import ./money { Money }
import ./settle { Settlement, more_public_money_lowers_no_bill, settle }

// How far an amount goes up or down.
data Change { is_loss: Bool, amount: Money } where not (is_loss and amount.is_zero())

spec fn Change.value(self) -> Int {
  if @is_loss { -@amount.value() } else { @amount.value() }
}

fn Change.between(before: Money, after: Money) -> Change {
  claim result.value() == after.value() - before.value()

  Change { is_loss: after.is_below(before), amount: after.distance(before) }
}

data Row { sponsor: Size, change: Change, note: Text? }

pub type Forecast { donation: Money, day: Date?, headline: Change, total: Money, rows: List<Row> }
  // The donation and the sponsors' rows sum to the headline.
  claim @headline.value() == @donation.value() + @rows.sum(row => row.change.value())

// The whole campaign is settled again, since no multiplier holds across a cap or a goal.
// The donation comes from a new donor on `day`, which is none if the campaign has no list.
pub fn Forecast.new(
  campaign: Campaign,
  before: Settlement,
  donation: Money,
  day: Date? = none,
) -> Forecast {
  proved require settle(campaign) returns _ and before == settle(campaign)

  // What the donation is said to add is what it would really add.
  claim result.donation == donation
    and result.day == day
    and result.compares(before, settle(with_donation(campaign, donation, day)))

  // A donation only lowers a bill, or adds less than itself, if it starts a runaway.
  claim if settle(with_donation(campaign, donation, day)).names_no_more_than(before) {
    result.headline.value() >= donation.value()
      and every row in result.rows { not row.change.is_loss }
  }

  after = settle(with_donation(campaign, donation, day))
  proof more_public_money_lowers_no_bill(
    campaign,
    before,
    with_donation(campaign, donation, day),
    after,
  )

  var rows = List<Row>()
  for sponsor, pledge in campaign.pledges {
    invariant rows.sum(row => row.change.value())
      == after.outcome.bills[..sponsor].sum(bill => bill.value())
        - before.outcome.bills[..sponsor].sum(bill => bill.value())
    invariant lists_changes(rows, before, after, sponsor)

    change =
      Change.between(before.outcome.bills[sponsor].amount, after.outcome.bills[sponsor].amount)
    note = turning_point(pledge, sponsor, before, after)
    if not change.amount.is_zero() or note is not none { rows.push(Row { sponsor, change, note }) }
  }

  total = after.outcome.total
  Forecast { donation, day, headline: Change.between(before.outcome.total, total), total, rows }
}

fn with_donation(campaign: Campaign, donation: Money, day: Date?) -> Campaign {
  claim result.pledges == campaign.pledges
  claim result.public.value() == campaign.public.value() + donation.value()
  claim result.public_gifts.adds_donation(campaign.public_gifts, donation, day)

  Campaign(campaign.public_gifts.with_donation(donation, day), campaign.pledges)
}

spec fn Forecast.compares(self, before: Settlement, after: Settlement) -> Bool {
  @total == after.outcome.total
    and @headline.value() == after.outcome.total.value() - before.outcome.total.value()
    and lists_changes(@rows, before, after, after.outcome.bills.size)
}

// Each of the first `count` sponsors whose bill changes has one row, which has that change.
spec fn lists_changes(rows: [Row], before: Settlement, after: Settlement, count: Int) -> Bool {
  (every row in rows {
    row.sponsor < count
      and row.change.value() == billed(after, row.sponsor) - billed(before, row.sponsor)
  })
    and (every at in 1..rows.size { rows[at - 1].sponsor < rows[at].sponsor })
    and every sponsor in 0..count {
      billed(after, sponsor) == billed(before, sponsor)
        or any row in rows { row.sponsor == sponsor }
    }
}

spec fn billed(settlement: Settlement, sponsor: Int) -> Int {
  bill = settlement.outcome.bills.get(sponsor) else return 0
  bill.value()
}

// What the donation does to this pledge, beyond changing its amount.
fn turning_point(pledge: Pledge, sponsor: Size, before: Settlement, after: Settlement) -> Text? {
  if before.is_runaway(sponsor) != after.is_runaway(sponsor) {
    if after.is_runaway(sponsor) {
      "runs away, and is left unbilled"
    } else {
      "no longer runs away"
    }
  } else if before.is_triggered(sponsor) != after.is_triggered(sponsor) {
    if after.is_triggered(sponsor) { "is triggered" } else { "is no longer triggered" }
  } else if pledge.cap() == after.outcome.bills[sponsor].amount
      and pledge.cap() != before.outcome.bills[sponsor].amount {
    "reaches its cap"
  } else {
    none
  }
}

pub fn Forecast.explain(self, campaign: Campaign) -> Text {
  var table: List<List<Text>> = [["  The donation", "+{@donation}"]]
  for row in @rows {
    sign = if row.change.is_loss { "-" } else { "+" }
    var cells: List<Text> = [
      "  {campaign.pledges[row.sponsor].sponsor}",
      "{sign}{row.change.amount}",
    ]
    if row.note is some(words) { cells.push(words) }
    table.push(cells)
  }

  // The total can fall, if the donation triggers a runaway.
  verb = if @headline.is_loss { "lose" } else { "add" }
  from_whom = if @day is some(date) { " from a new donor on {date}" } else { "" }
  "One more public donation of {@donation}{from_whom} would {verb} {@headline.amount}, "
    + "for a total of {@total}:\n"
    + unicode.format_table(table, [:left, :right])
}
