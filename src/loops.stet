// Finds and rejects a loop that could send without end on a single day.
import graph { Graph }
import ./campaigns { Campaign, Edge }
import ./plans { Rejection }

pub spec fn has_sending_loop(campaign: Campaign) -> Bool {
  any walk: [Edge] { is_sending_loop(campaign, walk) }
}

// Whether the walk begins with a send, and comes back to it without a day passing.
pub spec fn is_sending_loop(campaign: Campaign, walk: [Edge]) -> Bool {
  is_instant_walk(campaign, walk)
    and walk[0].action is :send(_)
    and walk[walk.size - 1].to == walk[0].from
}

pub spec fn is_instant_walk(campaign: Campaign, walk: [Edge]) -> Bool {
  walk.size > 0
    and (every edge in walk { is_instant(campaign, edge) })
    and every at in 1..walk.size { walk[at].from == walk[at - 1].to }
}

pub spec fn is_instant(campaign: Campaign, edge: Edge) -> Bool {
  if campaign.edges.has(edge) {
    return edge.action is not :wait(_, _) or edge.action is :wait(0, _)
  }

  campaign.again == :days(0)
    and edge == Edge { from: campaign.exit, to: 0, line: campaign.line, action: :jump }
}

// Returns the ways to move on without a day passing. A campaign that can be entered again at once
// has a jump from its exit to its start.
fn instant_edges(campaign: Campaign) -> List<Edge> {
  claim every edge: Edge { result.has(edge) == is_instant(campaign, edge) }

  var edges = campaign.edges.filter(edge => edge.days() == 0)
  if campaign.again == :days(0) {
    edges.push(Edge { from: campaign.exit, to: 0, line: campaign.line, action: :jump })
  }

  edges
}

fn find_sending_loop(campaign: Campaign) -> List<Edge>? {
  claim if result is none { not has_sending_loop(campaign) }
  claim if result is some(walk) { is_sending_loop(campaign, walk) }

  edges = instant_edges(campaign)
  instant = Graph.from_edges(campaign.exit + 1, edges.map(edge => (Int(edge.from), Int(edge.to))))
    else panic("a campaign has fewer than 2^30 edges")
  ranks = instant.strongly_connected_components().labels
  if edges.any(edge => ranks[edge.to] > ranks[edge.from]) {
    panic("the components are out of order")
  }

  send = edges.first_where(edge => edge.is_send() and ranks[edge.to] == ranks[edge.from]) else {
    // No edge leads to a higher rank, so a walk that begins with a send to a lower one can't come
    // back.
    prove every walk: [Edge] {
      if is_instant_walk(campaign, walk) { ranks[walk[walk.size - 1].to] <= ranks[walk[0].to] }
    }

    return none
  }

  steps = instant.shortest_path(send.from, step => step == send.from)
    else panic("a send that stays in its component is on a loop")
  var positions = Map<(Int, Int), Size>()
  for at, edge in edges { positions[(edge.from, edge.to)] = at }
  walk = List.filled_by(steps.size - 1, at => edges[positions[(steps[at], steps[at + 1])]])
  if not returns_to_send(walk) { panic("the walk isn't a sending loop") }
  walk
}

// Whether the edges begin with a send, join up, and end where they began.
fn returns_to_send(walk: [Edge]) -> Bool {
  send = walk.first() else return false
  for at in 1..walk.size {
    if walk[at].from != walk[at - 1].to { return false }
  }

  send.is_send() and walk[walk.size - 1].to == send.from
}

pub spec fn names_a_loop(rejection: Rejection, campaign: Campaign) -> Bool {
  any walk: [Edge] {
    is_sending_loop(campaign, walk) and rejection == loop_rejection(campaign, walk)
  }
}

pub fn reject_sending_loop(campaign: Campaign) {
  claim fails == has_sending_loop(campaign)
  claim if fails Rejection(rejection) { names_a_loop(rejection, campaign) }

  if find_sending_loop(campaign) is some(walk) { fail loop_rejection(campaign, walk) }
}

fn loop_rejection(campaign: Campaign, walk: [Edge]) -> Rejection {
  require walk.size > 0

  route = (walk + [walk[0]]).map(edge => "{edge.line}").join(" -> ")
  var reason = "`{campaign.name}` has a sending loop with no wait, through lines {route}"
  if walk.first_where(edge => edge.action is :wait(_, _)) is some(wait) {
    reason.add("; the wait on line {wait.line} can end on the day that it begins")
  }

  Rejection { line: walk[0].line, reason }
}
