// Finds the lowest gifts that keep a given set of pledges.
import ./campaign { Campaign, Match }
import ./flow { Flow }
import ./linear { Equation }
import ./ratio { Ratio }
import ./sponsor_gifts { SponsorGifts }

// The flow mustn't have a runaway.
//
// Raising the gifts from zero would only ever approach the answer, so this comes down to it. Every
// giver who has a cap starts at it, and the rest are solved for. Any match that then falls short of
// its cap is solved for as well, and so on. The gifts only fall, so nobody returns to their cap.
//
// That ends at the lowest outcome because those whom no money reaches are held at zero, and among
// the rest only one outcome is consistent.
pub fn lowest_gifts(campaign: Campaign, flow: Flow) -> SponsorGifts {
  var cents = List.filled(campaign.pledges.size, Ratio.zero()), below_cap = Set<Size>()
  for sponsor in flow.givers {
    if campaign.pledges[sponsor].cap() is some(cap) {
      cents[sponsor] = Ratio.whole(cap.cents)
    } else {
      below_cap.add(sponsor)
    }
  }

  loop {
    decreases flow.givers.count(sponsor => not below_cap.has(sponsor))

    matchers = below_cap.keys()
    shares = solve_for(campaign, matchers, flow.givers, cents) catch _ {
      panic("no runaway is in force")
    }

    for index, sponsor in matchers { cents[sponsor] = shares[index] }

    gifts = SponsorGifts(cents)
    short = flow.givers.filter(sponsor => {
      not below_cap.has(sponsor) and falls_short(campaign, gifts, sponsor)
    })

    if short.is_empty() { return gifts }
    below_cap.extend(short)
  }
}

// Whether the sponsor's match comes to less than they're giving.
fn falls_short(campaign: Campaign, gifts: SponsorGifts, sponsor: Size) -> Bool {
  :matching(offer) = campaign.pledges[sponsor].offer else return false
  rate = offer.rate.value
  share = gifts.matched(campaign.covered(sponsor), sponsor, offer.sources).mul(rate.numerator)
  share.compare(gifts.by_sponsor[sponsor].mul(rate.denominator)) < 0
}

// Returns the exact share of each matcher, ignoring their caps, if the other givers give `cents`.
// Fails with a Divergence if they would drive each other up forever.
pub fn solve_for(
  campaign: Campaign,
  matchers: [Size],
  givers: [Size],
  cents: [Ratio],
) -> List<Ratio> {
  var unknowns = Map<Size, Size>()
  for unknown, sponsor in matchers { unknowns[sponsor] = unknown }
  problem = Problem { cents, unknowns }

  var equations = List<Equation>()
  for sponsor in matchers {
    :matching(offer) = campaign.pledges[sponsor].offer else panic("a lump sum stays at its cap")
    equations.push(problem.match_equation(offer, Ratio.whole(campaign.covered(sponsor).cents)))
  }

  equations.push(problem.sum_equation(Ratio.one(), Ratio.zero(), givers))
  values = linear.solve(equations)
  values[..matchers.size]
}

// `unknowns` numbers the sponsors who are being solved for, and `cents` has everyone else's gifts.
// One more unknown comes last, which is the total of the sponsors' gifts.
type Problem { cents: [Ratio], unknowns: Map<Size, Size> }

// `covered` is as much of the public's money as is within the offer's dates and limit per donor.
fn Problem.match_equation(self, offer: Match, covered: Ratio) -> Equation {
  rate = offer.rate.value
  match offer.sources {
    :named(has_public, sponsors) =>
      @sum_equation(rate, if has_public { covered } else { Ratio.zero() }, sponsors)
    :others => {
      // Half of what the others give is a third of that and the match together. Put that way, the
      // equation has one factor however many sponsors there are.
      share_of_total = Ratio(rate.numerator, rate.denominator.add(rate.numerator))
      Equation {
        constant: share_of_total.mul(covered),
        factors: Map.of_pairs([(@unknowns.size, share_of_total)]),
      }
    }
  }
}

// The equation for `rate` times the sum of `public` and these sponsors' gifts.
fn Problem.sum_equation(self, rate: Ratio, public: Ratio, sponsors: [Size]) -> Equation {
  var known = public, factors = Map<Int, Ratio>()
  for sponsor in sponsors {
    if @unknowns.get(sponsor) is some(unknown) {
      factors[unknown] = rate
    } else if not @cents[sponsor].is_zero() {
      known = known.add(@cents[sponsor])
    }
  }

  Equation { constant: rate.mul(known), factors }
}
