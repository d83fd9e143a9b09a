// Follows money from the gifts that start it to the pledges that match them, without amounts.
import graph { Graph }
import ./campaign { Campaign, Pledge }

// An edge leads from a gift to a pledge that matches it. The first nodes are the sponsors. Then
// come the public, and a pool of all gifts, so that a match of `others` needs just one edge.
pub type Flow {
  graph: Graph,
  // The sponsors who give anything at all. Each match comes after a gift that it matches.
  pub readonly givers: List<Size>,
}

// `in_force` says which pledges apply. The rest give nothing.
pub fn Flow.new(campaign: Campaign, in_force: [Bool]) -> Flow {
  public = campaign.pledges.size
  pool = public + 1
  var edges: List<(Int, Int)> = [(public, pool)], starts = List<Int>()
  if not campaign.public.is_zero() { starts.push(public) }

  for sponsor, pledge in campaign.pledges {
    if not in_force[sponsor] or promises_nothing(pledge) { continue }
    edges.push((sponsor, pool))
    :matching(terms) = pledge.gift else {
      starts.push(sponsor)
      continue
    }

    match terms.sources {
      :others => edges.push((pool, sponsor))
      :named(has_public, sponsors) => {
        if has_public { edges.push((public, sponsor)) }
        for source in sponsors { edges.push((source, sponsor)) }
      }
    }
  }

  links = Graph.from_edges(pool + 1, edges) else panic("a pledge only names sponsors that exist")
  givers = links.reachable(starts).filter(node => node < public).map(node => Size(node))
  Flow { graph: links, givers }
}

fn promises_nothing(pledge: Pledge) -> Bool {
  (pledge.cap() is some(cap) and cap.is_zero())
    or (pledge.gift is :matching(terms) and terms.rate.value.is_zero())
}

// Returns each group of two or more uncapped givers who match one another, directly or through
// the rest of the group.
pub fn Flow.uncapped_circles(self, campaign: Campaign) -> List<List<Size>> {
  is_capped = campaign.pledges.map(pledge => pledge.cap() is not none)
  circle_of =
    @graph.filter_edges((from, _) => from >= is_capped.size or not is_capped[from]).cycles()

  var circles = Map<Int, List<Size>>()
  for sponsor in @givers.sorted() {
    if circle_of[sponsor] is some(circle) { circles.get_or_insert(circle, []).push(sponsor) }
  }

  circles.values().filter(circle => circle.size > 1)
}
