// What the report says about a pledge's goal.
import big { Nat }
import ./campaign { Campaign, Goal }
import ./money { Money, spelled }
import ./promises { is_enough, measured }
import ./settle { Settlement }

type Unit = cents | donors

// The words that go around a goal's figures.
data Wording {
  unit: Unit,
  before_target: Text,
  before_trigger: Text,
  after_trigger: Text,
  before_progress: Text,
}

fn Wording.of(goal: Goal) -> Wording {
  match goal.measure {
    :total => Wording.for_money("the total", goal)
    :public => Wording.for_money("public giving", goal)
    // No pledge adds to this count, so there's no need to say "without this pledge".
    :donors => Wording {
      unit: :donors,
      before_target: "donors reach",
      before_trigger: "the donor count is",
      after_trigger: "",
      before_progress: "the donor count is",
    }
  }
}

fn Wording.for_money(subject: Str, goal: Goal) -> Wording {
  Wording {
    unit: :cents,
    before_target: "{subject} {goal.comparison.name}",
    before_trigger: "{subject} got to",
    after_trigger: " without this pledge",
    before_progress: "without this pledge {subject} is",
  }
}

fn Wording.spell(self, number: Nat) -> Text {
  match @unit {
    :cents => "{Money { cents: number }}"
    :donors => number.decimal().with_commas()
  }
}

// The goal as part of a promise.
pub fn goal_clause(goal: Goal) -> Text {
  claim result.bytes.ends_with(figure(goal, goal.target.value()))

  words = Wording.of(goal)
  "once {words.before_target} {words.spell(goal.target)}"
}

// Says what triggered the sponsor's pledge, or else how far short its goal is.
pub fn goal_line(campaign: Campaign, settlement: Settlement, sponsor: Size) -> Text {
  proved require settlement.accounts_for_goals(campaign) and not settlement.is_runaway(sponsor)

  claim states_goal(result, campaign, settlement, sponsor)

  goal = campaign.pledges[sponsor].goal else panic("the caller saw a goal")
  words = Wording.of(goal)
  if settlement.unlocked_by[sponsor] is some(trigger) {
    return "Triggered: {words.before_trigger} {words.spell(trigger)}{words.after_trigger}."
  }

  progress = campaign.progress(goal.measure, settlement.outcome.total)
  short = goal.least_to_meet().checked_sub(progress) else panic("the goal is missed")
  "Not triggered: {words.before_progress} {words.spell(progress)}, "
    + "which is {words.spell(short)} short."
}

// A shortfall is the least that would meet the goal. This has its own words, since it checks those
// of Wording.
pub spec fn states_goal(
  line: [u8],
  campaign: Campaign,
  settlement: Settlement,
  sponsor: Size,
) -> Bool {
  pledge = campaign.pledges.get(sponsor) else return false
  goal = pledge.goal else return false
  is_count = goal.measure is :donors
  what = if goal.measure is :public { "public giving".bytes } else { "the total".bytes }
  if settlement.unlocked_by.get(sponsor) is some(some(trigger)) {
    if is_count {
      return line
        == "Triggered: the donor count is ".bytes + figure(goal, trigger.value()) + ".".bytes
    }

    return line
      == "Triggered: ".bytes
        + what
        + " got to ".bytes
        + figure(goal, trigger.value())
        + " without this pledge.".bytes
  }

  progress = measured(campaign, goal, settlement.outcome.total.value())
  any short: Nat {
    is_enough(goal, progress + short.value())
      and not is_enough(goal, progress + short.value() - 1)
      and short.value() > 0
      and line
        == "Not triggered: ".bytes
          + (if is_count { "the donor count".bytes } else { "without this pledge ".bytes + what })
          + " is ".bytes
          + figure(goal, progress)
          + ", which is ".bytes
          + figure(goal, short.value())
          + " short.".bytes
  }
}

// How this many of the goal's cents or donors are written.
spec fn figure(goal: Goal, number: Int) -> [u8] {
  if number < 0 { return [] }
  if goal.measure is :donors { decimal_with_commas(number) } else { spelled(number) }
}
