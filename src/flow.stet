// Follows money from the gifts that start it to the pledges that match them, without amounts.
import graph { Graph }
import ./campaign { Campaign, Pledge }

// An edge leads from a gift to a pledge that matches it. The first nodes are the sponsors. Then
// come the public, and a pool of the sponsors' gifts, so that a match of `others` needs few edges.
pub type Flow {
  graph: Graph,
  // The sponsors who give anything at all. Each match comes after a gift that it matches.
  pub readonly givers: List<Size>,
}

// `in_force` says which pledges apply. The rest give nothing.
pub fn Flow.new(campaign: Campaign, in_force: [Bool]) -> Flow {
  public = campaign.pledges.size
  pool = public + 1
  var edges = List<(Int, Int)>(), starts: List<Int> = [public]

  for sponsor, pledge in campaign.pledges {
    if not in_force[sponsor] or promises_nothing(pledge) { continue }
    edges.push((sponsor, pool))
    :matching(offer) = pledge.offer else {
      starts.push(sponsor)
      continue
    }

    // Money that a match leaves out doesn't reach it.
    if offer.sources is :others | :named(true, _) and not campaign.covered(sponsor).is_zero() {
      edges.push((public, sponsor))
    }

    match offer.sources {
      :others => edges.push((pool, sponsor))
      :named(_, sponsors) => for source in sponsors { edges.push((source, sponsor)) }
    }
  }

  links = Graph.from_edges(pool + 1, edges) else panic("a pledge only names sponsors that exist")
  Flow { graph: links, givers: sponsors_among(campaign, links.reachable(starts)) }
}

fn promises_nothing(pledge: Pledge) -> Bool {
  (pledge.cap() is some(cap) and cap.is_zero())
    or (pledge.offer is :matching(offer) and offer.rate.value.is_zero())
}

// Two or more uncapped givers who match one another, directly or through the rest of the circle.
// Both lists have all of them, and start with the same one.
pub data Circle {
  // After the first, each matches someone earlier.
  downstream: List<Size> = [],
  // After the first, each is matched by someone earlier.
  upstream: List<Size> = [],
}

pub fn Circle.members(self) -> List<Size> { @downstream.sorted() }

pub fn Flow.uncapped_circles(self, campaign: Campaign) -> List<Circle> {
  is_capped = campaign.pledges.map(pledge => pledge.cap() is not none)
  circle_of =
    @graph.filter_edges((from, _) => from >= is_capped.size or not is_capped[from]).cycles()

  var circles = Map<Int, Circle>(), firsts = List<Int>()
  for sponsor in @givers.sorted() {
    if circle_of[sponsor] is some(id) and not circles.has(id) {
      circles[id] = Circle {}
      firsts.push(sponsor)
    }
  }

  within = @graph.filter_edges((from, edge) => circle_of[from] == circle_of[edge.target])
  for sponsor in sponsors_among(campaign, within.reachable(firsts)) {
    if circle_of[sponsor] is some(id) { circles[id].downstream.push(sponsor) }
  }

  // allow(slow-guard): it looks at each start once, as the search does.
  for sponsor in sponsors_among(campaign, within.reversed().reachable(firsts)) {
    if circle_of[sponsor] is some(id) { circles[id].upstream.push(sponsor) }
  }

  circles.values().filter(circle => circle.downstream.size > 1)
}

fn sponsors_among(campaign: Campaign, nodes: [u32]) -> List<Size> {
  nodes.filter(node => node < campaign.pledges.size).map(node => Size(node))
}
