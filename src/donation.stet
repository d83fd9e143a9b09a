// Explains what one more public donation would add.
import unicode
import ./campaign { Campaign, Pledge }
import ./money { Money }
import ./settle { Settlement, settle }

// The whole campaign is settled again, since no multiplier holds across a cap or a goal.
pub fn forecast(campaign: Campaign, before: Settlement, donation: Money) -> Text {
  after = settle(Campaign { ..campaign, public: campaign.public.add(donation) })

  var rows: List<List<Text>> = [["  The donation", "+{donation}"]]
  for sponsor, pledge in campaign.pledges {
    old_bill = before.outcome.bills[sponsor]
    new_bill = after.outcome.bills[sponsor]
    note = turning_point(pledge, sponsor, before, after)
    if old_bill == new_bill and note is none { continue }
    var row: List<Text> = ["  {pledge.sponsor}", signed_change(old_bill, new_bill)]
    if note is some(words) { row.push(words) }
    rows.push(row)
  }

  headline(donation, before.outcome.total, after.outcome.total)
    + unicode.format_table(rows, [:left, :right])
}

fn headline(donation: Money, before: Money, after: Money) -> Text {
  // The total can fall, if the donation triggers a runaway.
  verb = if after.is_below(before) { "lose" } else { "add" }
  "One more public donation of {donation} would {verb} {after.distance(before)}, "
    + "for a total of {after}:\n"
}

fn signed_change(before: Money, after: Money) -> Text {
  sign = if after.is_below(before) { "-" } else { "+" }
  "{sign}{after.distance(before)}"
}

// What the donation does to this pledge, beyond changing its amount.
fn turning_point(pledge: Pledge, sponsor: Size, before: Settlement, after: Settlement) -> Text? {
  if before.is_runaway(sponsor) != after.is_runaway(sponsor) {
    if after.is_runaway(sponsor) {
      "runs away, and is left unbilled"
    } else {
      "no longer runs away"
    }
  } else if before.is_triggered(sponsor) != after.is_triggered(sponsor) {
    if after.is_triggered(sponsor) { "is triggered" } else { "is no longer triggered" }
  } else if pledge.cap() == after.outcome.bills[sponsor]
      and pledge.cap() != before.outcome.bills[sponsor] {
    "reaches its cap"
  } else {
    none
  }
}
