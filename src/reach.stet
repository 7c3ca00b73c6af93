// Works out which steps of a campaign a reader can get to, and the shortest way to each.
import graph { Network, ShortestPaths }
import ./campaigns { Campaign, Edge }

// The search has two nodes for each step: one for a reader who is cleared to be sent a message, and
// one for a reader who isn't.
pub type Reach { paths: ShortestPaths }

fn node(step: Size, is_cleared: Bool) -> Size {
  2 * step + if is_cleared { 1 } else { 0 }
}

pub fn Reach.new(campaign: Campaign) -> Reach {
  var links = List<(Int, Int)>()
  for edge in campaign.edges {
    for is_cleared in [false, true] {
      links.push((node(edge.from, is_cleared), node(edge.to, edge.leaves_cleared(is_cleared))))
    }
  }

  network = Network.from_edges(2 * (campaign.exit + 1), links)
    else panic("a campaign has fewer than 2^29 edges")
  Reach { paths: network.shortest_paths([node(0, false)], List.filled(links.size, u32(1))) }
}

pub fn Reach.has(self, step: Size, is_cleared: Bool) -> Bool {
  @paths.cost(node(step, is_cleared)) is not none
}

pub fn Reach.path_to(self, campaign: Campaign, step: Size, is_cleared: Bool) -> List<Edge> {
  path = @paths.path(node(step, is_cleared)) else panic("the caller asked `has` first")
  path.edges.map(link => campaign.edges[link / 2])
}

pub fn Reach.has_step(self, step: Size) -> Bool { @has(step, true) or @has(step, false) }

pub fn Reach.path_to_step(self, campaign: Campaign, step: Size) -> List<Edge> {
  @path_to(campaign, step, is_cleared: @has(step, true))
}
