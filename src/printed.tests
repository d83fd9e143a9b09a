// Reads the printed reports of large campaigns as a treasurer would, and checks that they add up.
import random
import ./campaign { Campaign }
import ./donation { Forecast }
import ./helpers { cents, day }
import ./parse { read_campaign }
import ./report
import ./settle { settle }
import ./worlds { Day, World, for_each_world, large_world }

// Reads an amount such as 1,250.50 or -3.00, which may end a clause.
fn read_cents(word: Str) -> Int {
  word.replace(",", "").replace(".", "").trim_suffix(":").to_int() else panic("that's an amount")
}

// The amount that follows the phrase.
fn figure_after(text: Str, phrase: Str) -> Int? {
  rest = try text.cut_text(phrase).1
  read_cents(try rest.words().first())
}

data Statement {
  bills: List<Int>,
  roundings: List<Int?>,
  triggers: List<Int?>,
  public: Int,
  billed: Int,
  total: Int,
}

fn read_statement(campaign: Campaign) -> Statement {
  text = report.statement(campaign, settle(campaign))
  paragraphs = List.filled_by(campaign.pledges.size, i => {
    text.split_text("\n\n").first_where(paragraph => paragraph.starts_with("S{i} owes "))
      else panic("every sponsor has a bill")
  })

  Statement {
    bills: paragraphs.map(paragraph => figure_after(paragraph, " owes ") else panic("it's there")),
    roundings: paragraphs.map(paragraph => figure_after(paragraph, " adds ")),
    triggers: paragraphs.map(paragraph => {
      figure_after(paragraph, " got to ")
        else figure_after(paragraph, "Triggered: the donor count is")
    }),
    public: figure_after(text, "Public gifts") else panic("every total is printed"),
    billed: figure_after(text, "Sponsors' bills") else panic("every total is printed"),
    total: figure_after(text, "Total raised") else panic("every total is printed"),
  }
}

fn statement_of(world: World) -> Statement { read_statement(world.campaign()) }

test "the printed bills keep their caps and goals, and sum to the printed totals" (seed: u32) {
  for_each_world(seed, large_world, world => {
    printed = statement_of(world)
    expect printed.public == world.public()
    expect printed.billed == printed.bills.sum()
    expect printed.total == printed.public + printed.billed
    for i, bill in printed.bills {
      if world.promises[i].cap is some(cap) { expect bill <= cap }
      if printed.triggers[i] is some(trigger) {
        expect world.is_target_met(i, trigger) and trigger <= printed.total - bill
      } else {
        expect bill == 0 or world.promises[i].target is none
      }
    }
  })
}

test "steps that meet no new goal add just what's printed, which is less than a step" (seed: u32) {
  for_each_world(seed, large_world, world => {
    var plain = copy world
    for edit promise in plain.promises { promise.step = none }
    if plain == world { return }
    (before, after) = (statement_of(plain), statement_of(world))
    if world.met_by(before.total) != world.met_by(after.total) { return }
    if plain.settled().runaways != world.settled().runaways { return }

    for i, promise in world.promises {
      expect after.bills[i] == before.bills[i] + (after.roundings[i] else 0)
      if after.roundings[i] is some(added) {
        expect promise.step is some(step) and 0 < added < step
      }
    }
  })
}

type LargerDonation = Int where 0 <= it <= 50

test "the printed forecast adds up, and comes true once the donation is made" (
  seed: u32,
  donation: LargerDonation,
  on: Day,
) {
  for_each_world(seed, large_world, world => {
    before = statement_of(world)
    after = statement_of(world.with_donation(donation, on))

    campaign = world.campaign()
    date = world.list.map(_ => day(on))
    forecast = Forecast(campaign, settle(campaign), cents(donation), date).explain(campaign)
    headline = figure_after(forecast, "would add")
      else figure_after(forecast, "would lose").map(loss => -loss)
    rows = world.everyone().map(i => figure_after(forecast, " S{i} ") else 0)

    expect figure_after(forecast, "The donation") == donation
    expect headline == donation + rows.sum()
    expect headline == after.total - before.total
    expect figure_after(forecast, "for a total of") == after.total
    expect rows == world.everyone().map(i => after.bills[i] - before.bills[i])
  })
}

test "the order of the lines and rows changes no bill and no trigger" (seed: u32) {
  var rng = random.new(seed)
  for_each_world(seed, large_world, world => {
    var lines = world.campaign_text().lines().map(line => "{line}")
    rng.shuffle(edit lines)
    var shuffled = copy world
    if edit shuffled.list is some(rows) { rng.shuffle(edit rows) }
    expect read_statement(read_campaign(lines.join("\n"), shuffled.list_file()))
      == statement_of(world)
  })
}
