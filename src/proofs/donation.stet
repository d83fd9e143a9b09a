// Why one more donation lowers no bill, unless it gets someone new named as a runaway.
part of settle

// The richer campaign's gifts honor every promise of the poorer one, whose own are the lowest.
pub proof fn more_public_money_lowers_no_bill(
  poorer: Campaign,
  low: Settlement,
  richer: Campaign,
  high: Settlement,
) {
  require richer.pledges == poorer.pledges and richer.public.value() >= poorer.public.value()
  require richer.donor_count.value() >= poorer.donor_count.value()
  require every sponsor in 0..poorer.pledges.size {
    covered_cents(richer, sponsor) >= covered_cents(poorer, sponsor)
  }

  require low.outcome.follows_from(poorer) and low.is_lowest(poorer)
  require high.outcome.follows_from(richer) and high.leaves_nobody_out(richer)

  claim if high.names_no_more_than(low) {
    every sponsor, bill in low.outcome.bills { bill.value() <= high.outcome.bills[sponsor].value() }
  }

  if high.names_no_more_than(low) {
    lower = low.outcome.sponsor_gifts.plan()
    higher = high.outcome.sponsor_gifts.plan()
    first_bills_add_up(poorer, high.outcome, high.outcome.bills.size)
    prove higher.billed_cents(poorer) == high.outcome.sponsors_total.value()
    prove every sponsor in 0..poorer.pledges.size {
      if higher.gives_enough(richer, sponsor) { higher.gives_enough(poorer, sponsor) }
    }

    prove honors_every_promise(higher, poorer, low.runaways)
    prove every sponsor in 0..low.outcome.bills.size {
      lower.bill(poorer, sponsor) <= higher.bill(poorer, sponsor)
    } by {
      bills_keep_order(poorer, lower, higher, sponsor)
    }
  }
}

proof fn first_bills_add_up(campaign: Campaign, outcome: Outcome, count: Int) {
  require 0 <= count <= outcome.bills.size
  require every sponsor, bill in outcome.bills {
    bill.value() == outcome.sponsor_gifts.plan().bill(campaign, sponsor)
  }

  claim outcome.bills[..count].sum(bill => bill.value())
    == range_list(0, count).sum(sponsor => outcome.sponsor_gifts.plan().bill(campaign, sponsor))

  if count > 0 { first_bills_add_up(campaign, outcome, count - 1) }
}
