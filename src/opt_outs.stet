// Finds the sends that a reader who has opted out could still get.
import ./campaigns { Campaign, Edge }
import ./reach { Reach }

// `path` leads from the campaign's start to `send`, and leaves the reader without a clear check.
pub data UncheckedSend { path: List<Edge>, send: Edge }

pub fn find_unchecked_sends(campaign: Campaign, reach: Reach) -> List<UncheckedSend> {
  campaign.edges
    .filter(edge => edge.messages() > 0 and reach.has(edge.from, false))
    .map(send => UncheckedSend { path: reach.path_to(campaign, send.from, false), send })
}
