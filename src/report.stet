// Explains a settlement in words.
import unicode
import ./campaign { Bill, Campaign, Match, Pledge, Sources }
import ./coverage { Coverage }
import ./goal_report { goal_clause, goal_line, states_goal }
import ./money { Money, exact_text, spelled }
import ./outcome { Outcome }
import ./ratio { Ratio }
import ./settle { Settlement }
import ./sponsor_gifts { SponsorGifts }

// Each sponsor's bill with its reasons, then any runaways, and then the totals.
pub fn statement(campaign: Campaign, settlement: Settlement) -> Text {
  proved require settlement.accounts_for_goals(campaign)

  claim opens_with_bills(result, campaign, settlement)

  paragraphs =
    List.filled_by(campaign.pledges.size, sponsor => paragraph(campaign, settlement, sponsor))
  var text = paragraphs.join("")
  for group in settlement.runaways {
    text.add("Runaway: {join_with_and(names(campaign, group))}\n")
    text.add("  These uncapped pledges would drive each other up forever, so they're unbilled.\n\n")
  }

  text + totals(settlement.outcome)
}

// The text begins with a paragraph for each sponsor, in order.
pub spec fn opens_with_bills(text: [u8], campaign: Campaign, settlement: Settlement) -> Bool {
  any paragraphs: List<Text> {
    text.starts_with(paragraphs.join(""))
      and paragraphs.size == campaign.pledges.size
      and every sponsor, paragraph in paragraphs {
        states_bill(paragraph, campaign, settlement, sponsor)
      }
  }
}

// The paragraph opens with the sponsor's bill, and says truly how their goal stands.
spec fn states_bill(
  paragraph: [u8],
  campaign: Campaign,
  settlement: Settlement,
  sponsor: Size,
) -> Bool {
  pledge = campaign.pledges.get(sponsor) else return false
  bill = settlement.outcome.bills.get(sponsor) else return false
  paragraph.starts_with(pledge.sponsor.bytes + " owes ".bytes + spelled(bill.value()) + "\n".bytes)
    and (pledge.goal is none or settlement.is_runaway(sponsor) or any line: Text {
      states_goal(line, campaign, settlement, sponsor) and paragraph.contains(line)
    })
}

fn paragraph(campaign: Campaign, settlement: Settlement, sponsor: Size) -> Text {
  proved require settlement.accounts_for_goals(campaign)

  claim states_bill(result, campaign, settlement, sponsor)

  pledge = campaign.pledges[sponsor]
  heading = "{pledge.sponsor} owes {settlement.outcome.bills[sponsor].amount}\n  Promised {promise(campaign, pledge)}.\n"
  if settlement.is_runaway(sponsor) {
    return heading + "  Left unbilled, as part of a runaway named below.\n\n"
  }

  outcome = settlement.outcome
  if pledge.goal is none { return heading + working(campaign, outcome, sponsor) + "\n" }

  line = goal_line(campaign, settlement, sponsor)
  rest = if settlement.is_triggered(sponsor) { working(campaign, outcome, sponsor) } else { "" }
  "{heading}  {line}\n{rest}\n"
}

fn totals(outcome: Outcome) -> Text {
  rows: List<List<Text>> = [
    ["Public gifts", "{outcome.public}"],
    ["Sponsors' bills", "{outcome.sponsors_total}"],
    ["Total raised", "{outcome.total}"],
  ]
  unicode.format_table(rows, [:left, :right])
}

fn promise(campaign: Campaign, pledge: Pledge) -> Text {
  var clauses = List<Text>()
  match pledge.offer {
    :lump(amount) => clauses.push("a lump sum of {amount}")
    :matching(offer) => {
      clauses.push("{offer.rate.text} of gifts from {whose_gifts(campaign, offer.sources)}")
      if offer.terms?.dates is some(dates) { clauses.push("dated {dates.first} to {dates.last}") }
      if offer.terms?.limit is some(limit) { clauses.push("first {limit} per donor") }
      clauses.push(if offer.cap is some(cap) { "up to {cap}" } else { "with no cap" })
      if offer.step is some(step) { clauses.push("in steps of {step}") }
    }
  }

  if pledge.goal is some(goal) { clauses.push(goal_clause(goal)) }
  clauses.join(", ")
}

fn whose_gifts(campaign: Campaign, sources: Sources) -> Text {
  :named(has_public, sponsors) = sources else return "everyone else"
  var givers = names(campaign, sponsors)
  if has_public { givers.insert(0, "the public") }
  join_with_and(givers)
}

// The lines that show how a match was worked out. A lump sum has none.
fn working(campaign: Campaign, outcome: Outcome, sponsor: Size) -> Text {
  :matching(offer) = campaign.pledges[sponsor].offer else return ""
  gifts = outcome.sponsor_gifts
  covered = campaign.covered(sponsor)
  matched = gifts.in_cents(gifts.matched(covered, sponsor, offer.sources))
  left_out(campaign.coverages[sponsor])
    + "  It matches {join_with_and(matched_gifts(campaign, gifts, offer.sources, covered, matched))}.\n"
    + "  {arithmetic(offer, matched)}\n"
    + rounding(offer, gifts.rounded_down(sponsor), outcome.bills[sponsor])
}

// The line on what rounding up adds to the bill, or nothing if it adds nothing.
fn rounding(offer: Match, gift: Money, bill: Bill) -> Text {
  step = offer.step else return ""
  added = bill.amount.distance(gift)
  if added.is_zero() { return "" }
  stop = if bill.is_stopped_at_cap { "stops at the cap, and " } else { "" }
  "  Rounding up in steps of {step} {stop}adds {added}.\n"
}

// The line on the public's money that a match doesn't cover, or nothing if it covers all of it.
fn left_out(coverage: Coverage) -> Text {
  var parts = List<Text>()
  for (amount, reason) in [
    (coverage.unlisted, "with no donor or date"),
    (coverage.outside_dates, "outside its dates"),
    (coverage.over_limit, "over its limit per donor"),
  ] {
    if not amount.is_zero() { parts.push("{amount} {reason}") }
  }

  if parts.is_empty() { "" } else { "  It leaves out {join_with_and(parts)}.\n" }
}

// Breaks the `matched` cents down by who gave them.
fn matched_gifts(
  campaign: Campaign,
  gifts: SponsorGifts,
  sources: Sources,
  covered: Money,
  matched: Ratio,
) -> List<Text> {
  from_public = "{covered} from the public"
  match sources {
    :others => {
      from_sponsors =
        matched.checked_sub(Ratio.whole(covered.cents)) else panic("the public is among the others")
      [from_public, "{exact_text(from_sponsors)} from other sponsors"]
    }
    :named(has_public, sponsors) => {
      var parts: List<Text> = if has_public { [from_public] } else { [] }
      for source in sponsors {
        gift = gifts.in_cents(gifts.by_sponsor[source])
        parts.push("{exact_text(gift)} from {campaign.pledges[source].sponsor}")
      }

      parts
    }
  }
}

fn arithmetic(offer: Match, matched: Ratio) -> Text {
  share = offer.rate.value.mul(matched)
  product = "{offer.rate.text} of {exact_text(matched)} is {exact_text(share)}"
  if offer.cap is some(cap) and Ratio.whole(cap.cents).is_below(share) {
    "{product}, so the cap applies."
  } else if share.is_whole() {
    "{product}."
  } else {
    "{product}, rounded down to the cent."
  }
}

fn names(campaign: Campaign, sponsors: [Size]) -> List<Text> {
  sponsors.map(sponsor => campaign.pledges[sponsor].sponsor)
}

fn join_with_and(items: [Text]) -> Text {
  if items.size <= 2 { return items.join(" and ") }
  last = items.size - 1
  "{items[..last].join(", ")} and {items[last]}"
}
