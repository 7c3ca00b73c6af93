// Works out which steps of a campaign a reader can get to, and the shortest way to each.
import graph { Network, ShortestPaths }
import ./campaigns { Campaign, Edge, can_reach, is_cleared_after, is_path, step_after }

// The search has two nodes for each step: one for a reader who is cleared to be sent a message by
// `channel`, and one for a reader who isn't. The channel has no bearing on which steps it has.
pub type Reach { pub readonly channel: Text?, paths: ShortestPaths, is_reached: List<Bool> }

fn node(step: Size, is_cleared: Bool) -> Size {
  2 * step + if is_cleared { 1 } else { 0 }
}

pub fn Reach.new(campaign: Campaign, channel: Text? = none) -> Reach {
  claim result.channel == channel and result.covers(campaign)

  var links = List<(Int, Int)>()
  for edge in campaign.edges {
    for is_cleared in [false, true] {
      to = node(edge.to, edge.leaves_cleared(channel, is_cleared))
      links.push((node(edge.from, is_cleared), to))
    }
  }

  network = Network.from_edges(2 * (campaign.exit + 1), links)
    else panic("a campaign has fewer than 2^29 edges")
  paths = network.shortest_paths([node(0, false)], List.filled(links.size, u32(1)))
  reach = Reach {
    channel,
    is_reached: List.filled_by(paths.node_count, to => paths.cost(to) is not none),
    paths,
  }

  if not reach.is_closed(campaign) { panic("the search missed a step that can be reached") }

  prove every path: [Edge] {
    if is_path(campaign, path) { reach.has(step_after(path), is_cleared_after(path, channel)) }
  } by {
    closed_covers(reach, campaign, path)
  }

  reach
}

pub fn Reach.has(self, step: Size, is_cleared: Bool) -> Bool {
  @is_reached.get(node(step, is_cleared)) == true
}

// Whether it has the end of every path through the campaign.
pub spec fn Reach.covers(self, campaign: Campaign) -> Bool {
  every path: [Edge] {
    if is_path(campaign, path) { @has(step_after(path), is_cleared_after(path, @channel)) }
  }
}

// Whether it has the start, and no edge leads out of what it has.
fn Reach.is_closed(self, campaign: Campaign) -> Bool {
  @has(0, false) and campaign.edges.all(edge => @follows(edge, false) and @follows(edge, true))
}

fn Reach.follows(self, edge: Edge, is_cleared: Bool) -> Bool {
  not @has(edge.from, is_cleared) or @has(edge.to, edge.leaves_cleared(@channel, is_cleared))
}

proof fn closed_covers(reach: Reach, campaign: Campaign, path: [Edge]) {
  require reach.is_closed(campaign), is_path(campaign, path)
  claim reach.has(step_after(path), is_cleared_after(path, reach.channel))

  if path.size > 0 { closed_covers(reach, campaign, path[..path.size - 1]) }
}

pub fn Reach.path_to(self, campaign: Campaign, step: Size, is_cleared: Bool) -> List<Edge> {
  claim is_path(campaign, result)
  claim step_after(result) == step and is_cleared_after(result, @channel) == is_cleared

  found = @paths.path(node(step, is_cleared)) else panic("the caller asked `has` first")
  path = found.edges.map(link => campaign.edges[link / 2])
  if end_of(campaign, path, @channel) != (step, is_cleared) {
    panic("the path doesn't lead to its step")
  }

  path
}

// Returns the step that the edges lead to from the start, and whether they leave the reader
// cleared for the channel. It's none if they don't join up.
fn end_of(campaign: Campaign, edges: [Edge], channel: Text?) -> (Size, Bool)? {
  proved require every edge in edges { campaign.edges.has(edge) }
  claim if result is some((step, is_cleared)) {
    is_path(campaign, edges)
      and step == step_after(edges)
      and is_cleared == is_cleared_after(edges, channel)
  }

  var step: Size = 0, is_cleared = false
  for edge in edges {
    if edge.from != step { return none }
    step = edge.to
    is_cleared = edge.leaves_cleared(channel, is_cleared)
  }

  (step, is_cleared)
}

pub fn Reach.has_step(self, step: Size) -> Bool { @has(step, true) or @has(step, false) }

pub fn Reach.path_to_step(self, campaign: Campaign, step: Size) -> List<Edge> {
  @path_to(campaign, step, is_cleared: @has(step, true))
}

// Whether each send can be reached or is in `found`, and never both. Nothing else is in `found`.
pub spec fn are_unreachable_sends(campaign: Campaign, found: [Edge]) -> Bool {
  (every edge in found { campaign.edges.has(edge) and edge.action is :send(_) })
    and every edge in campaign.edges {
      if edge.action is :send(_) { can_reach(campaign, edge.from) != found.has(edge) }
    }
}

pub fn find_unreachable_sends(campaign: Campaign) -> List<Edge> {
  claim are_unreachable_sends(campaign, result)

  reach = Reach(campaign)
  if not reach.has_only_reachable(campaign) { panic("the search has a step that can't be reached") }
  campaign.edges.filter(edge => edge.is_send() and not reach.has_step(edge.from))
}

// Whether a reader can really get to each step that it has. Following the nearest edges first
// confirms them all in one pass, where a path to each would take quadratic time.
fn Reach.has_only_reachable(self, campaign: Campaign) -> Bool {
  claim if result {
    every edge in campaign.edges {
      if @has_step(edge.from) { can_reach(campaign, edge.from) }
    }
  }

  var is_confirmed = List.filled_by(campaign.exit + 1, step => step == 0)
  for at, edge in campaign.edges.sorted_by(each => @distance(each.from)) {
    invariant every step in 0..=campaign.exit {
      if is_confirmed[step] { can_reach_within(campaign, step, at) }
    }

    if is_confirmed[edge.from] {
      proof edge_leads_on(campaign, edge, at)
      is_confirmed[edge.to] = true
    }
  }

  campaign.edges.all(edge => is_confirmed[edge.from] or not @has_step(edge.from))
}

// The proof counts edges, to show that the path isn't too long for a list.
spec fn can_reach_within(campaign: Campaign, step: Int, most_edges: Int) -> Bool {
  any path: [Edge] {
    is_path(campaign, path) and step_after(path) == step and path.size <= most_edges
  }
}

proof fn edge_leads_on(campaign: Campaign, edge: Edge, taken: Size) {
  require campaign.edges.has(edge), taken < campaign.edges.size
  require can_reach_within(campaign, edge.from, taken)
  claim can_reach_within(campaign, edge.to, taken + 1)

  prove every path: [Edge] {
    if is_path(campaign, path) and step_after(path) == edge.from and path.size <= taken {
      can_reach_within(campaign, edge.to, taken + 1)
    }
  } by {
    prove is_path(campaign, path + [edge]) and step_after(path + [edge]) == edge.to
  }
}

// Returns the fewest edges that lead to the step. One that can't be reached is farthest of all.
fn Reach.distance(self, step: Size) -> Int {
  farthest = Int.max_value()
  min(@paths.cost(node(step, false)) else farthest, @paths.cost(node(step, true)) else farthest)
}
