// Finds a loop that could send without end on a single day.
import graph { Graph }
import ./campaigns { Campaign, Edge }

// `lines` are the loop's lines in order, beginning with a send.
pub data Loop { lines: List<Size> }

// Returns the ways to move on without a day passing. A campaign that can be entered again at once
// has a jump from its exit to its start.
fn instant_edges(campaign: Campaign) -> List<Edge> {
  var edges = campaign.edges.filter(edge => edge.days() == 0)
  if campaign.again == :days(0) {
    edges.push(Edge { from: campaign.exit, to: 0, line: campaign.line, action: :jump })
  }

  edges
}

pub fn find_sending_loop(campaign: Campaign) -> Loop? {
  edges = instant_edges(campaign)
  instant = Graph.from_edges(campaign.exit + 1, edges.map(edge => (Int(edge.from), Int(edge.to))))
    else panic("a campaign has fewer than 2^30 edges")
  ranks = instant.strongly_connected_components().labels
  send = try edges.first_where(edge => edge.messages() > 0 and ranks[edge.to] == ranks[edge.from])

  steps = instant.shortest_path(send.from, step => step == send.from)
    else panic("a send that stays in its component is on a loop")
  line_of = Map.of(edges, edge => (Int(edge.from), edge.line))
  Loop { lines: steps[..steps.size - 1].map(step => line_of[step]) }
}
