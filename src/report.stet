// Explains a settlement in words.
import unicode
import ./campaign { Campaign, Goal, Match, Pledge, Sources }
import ./gifts { Gifts }
import ./money { Money, exact_text }
import ./outcome { Outcome }
import ./ratio { Ratio }
import ./settle { Settlement }

// Each sponsor's bill with its reasons, then any runaways, and then the totals.
pub fn statement(campaign: Campaign, settlement: Settlement) -> Text {
  var text = ""
  for sponsor, pledge in campaign.pledges {
    text.add("{pledge.sponsor} owes {settlement.outcome.bills[sponsor]}\n")
    text.add("  Promised {promise(campaign, pledge)}.\n")
    for reason in reasons(campaign, settlement, sponsor) { text.add("  {reason}\n") }
    text.add("\n")
  }

  for group in settlement.runaways {
    text.add("Runaway: {join_with_and(names(campaign, group))}\n")
    text.add("  These uncapped pledges would drive each other up forever, so they're unbilled.\n\n")
  }

  text + totals(settlement.outcome)
}

fn totals(outcome: Outcome) -> Text {
  rows: List<List<Text>> = [
    ["Public gifts", "{outcome.public}"],
    ["Sponsors' bills", "{outcome.sponsors_total}"],
    ["Total raised", "{outcome.total}"],
  ]
  unicode.format_table(rows, [:left, :right])
}

fn promise(campaign: Campaign, pledge: Pledge) -> Text {
  var clauses = List<Text>()
  match pledge.gift {
    :lump(amount) => clauses.push("a lump sum of {amount}")
    :matching(terms) => {
      clauses.push("{terms.rate.text} of gifts from {whose_gifts(campaign, terms.sources)}")
      clauses.push(if terms.cap is some(cap) { "up to {cap}" } else { "with no cap" })
    }
  }

  if pledge.goal is some(goal) {
    clauses.push("once {subject(goal)} {goal.comparison.name} {goal.amount}")
  }

  clauses.join(", ")
}

fn whose_gifts(campaign: Campaign, sources: Sources) -> Text {
  :named(has_public, sponsors) = sources else return "everyone else"
  var givers = names(campaign, sponsors)
  if has_public { givers.insert(0, "the public") }
  join_with_and(givers)
}

fn subject(goal: Goal) -> Text {
  match goal.measure {
    :total => "the total"
    :public => "public giving"
  }
}

fn reasons(campaign: Campaign, settlement: Settlement, sponsor: Size) -> List<Text> {
  if settlement.is_runaway(sponsor) { return ["Left unbilled, as part of a runaway named below."] }
  pledge = campaign.pledges[sponsor]
  var lines = List<Text>()
  if pledge.goal is some(goal) {
    progress = settlement.unlocked_by[sponsor]
      else return [missed_goal(goal, settlement.outcome.progress(goal.measure))]
    lines.push("Triggered: {subject(goal)} got to {progress} without this pledge.")
  }

  if pledge.gift is :matching(terms) {
    gifts = settlement.outcome.gifts
    matched = gifts.in_cents(gifts.matched(sponsor, terms.sources))
    lines.push(
      "It matches {join_with_and(matched_gifts(campaign, gifts, terms.sources, matched))}."
    )
    lines.push(arithmetic(terms, matched))
  }

  lines
}

fn missed_goal(goal: Goal, progress: Money) -> Text {
  needed = match goal.comparison {
    :reaches => goal.amount
    :passes => goal.amount.add(Money.one_cent())
  }

  "Not triggered: without this pledge {subject(goal)} is {progress}, "
    + "which is {needed.distance(progress)} short."
}

// Breaks the `matched` cents down by who gave them.
fn matched_gifts(campaign: Campaign, gifts: Gifts, sources: Sources, matched: Ratio) -> List<Text> {
  from_public = "{campaign.public} from the public"
  match sources {
    :others => {
      from_sponsors = matched.checked_sub(Ratio.whole(campaign.public.cents))
        else panic("the public is among the others")
      [from_public, "{exact_text(from_sponsors)} from other sponsors"]
    }
    :named(has_public, sponsors) => {
      var parts: List<Text> = if has_public { [from_public] } else { [] }
      for source in sponsors {
        gift = gifts.in_cents(gifts.by_sponsor[source])
        parts.push("{exact_text(gift)} from {campaign.pledges[source].sponsor}")
      }

      parts
    }
  }
}

fn arithmetic(terms: Match, matched: Ratio) -> Text {
  share = terms.rate.value.mul(matched)
  product = "{terms.rate.text} of {exact_text(matched)} is {exact_text(share)}"
  if terms.cap is some(cap) and Ratio.whole(cap.cents).is_below(share) {
    "{product}, so the cap applies."
  } else if share.is_whole() {
    "{product}."
  } else {
    "{product}, rounded down to the cent."
  }
}

fn names(campaign: Campaign, sponsors: [Size]) -> List<Text> {
  sponsors.map(sponsor => campaign.pledges[sponsor].sponsor)
}

fn join_with_and(items: [Text]) -> Text {
  if items.size <= 2 { return items.join(" and ") }
  last = items.size - 1
  "{items[..last].join(", ")} and {items[last]}"
}
