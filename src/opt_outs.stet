// Finds the marketing sends that a reader who has opted out could still get.
import ./campaigns { Campaign, Edge, is_cleared_after, is_path, step_after }
import ./reach { Reach }

// `path` leads from the campaign's start to `send`, and leaves the reader without a clear check of
// its channel.
pub data UncheckedSend { path: List<Edge>, send: Edge }

// Whether `found` has every marketing send that any path gets to without a fresh, clear check of
// its own channel.
pub spec fn has_every_unchecked_send(campaign: Campaign, found: [UncheckedSend]) -> Bool {
  every channel: Text? { has_every_unchecked_send_by(campaign, channel, found) }
}

pub spec fn has_every_unchecked_send_by(
  campaign: Campaign,
  channel: Text?,
  found: [UncheckedSend],
) -> Bool {
  every path: [Edge] {
    every send in campaign.edges {
      if send.action is :send(message)
          and not message.is_service
          and message.channel == channel
          and is_path(campaign, path)
          and send.from == step_after(path)
          and not is_cleared_after(path, channel) {
        found.any(each => each.send == send)
      }
    }
  }
}

// Whether a reader can follow the path and then get a marketing send, without a fresh, clear check.
pub spec fn is_unchecked(campaign: Campaign, found: UncheckedSend) -> Bool {
  found.send.action is :send(message)
    and not message.is_service
    and is_path(campaign, found.path + [found.send])
    and not is_cleared_after(found.path, message.channel)
}

// Whether the reader was asked about the channel and hadn't opted out, and has had no wait since in
// which to change their mind. A check of another channel is no such thing.
pub spec fn has_fresh_consent(path: [Edge], channel: Text?) -> Bool {
  any at in 0..path.size {
    (path[at].action == :check(none, false) or path[at].action == :check(channel, false))
      and every later in at..path.size { path[later].action is not :wait(_, _) }
  }
}

// Whether no reader gets any of the campaign's marketing without fresh consent for its channel.
pub spec fn respects_opt_outs(campaign: Campaign) -> Bool {
  every path: [Edge] {
    every send in campaign.edges {
      if send.action is :send(message)
          and not message.is_service
          and is_path(campaign, path)
          and send.from == step_after(path) {
        has_fresh_consent(path, message.channel)
      }
    }
  }
}

// Returns them in the order of their steps.
pub fn find_unchecked_sends(campaign: Campaign) -> List<UncheckedSend> {
  claim has_every_unchecked_send(campaign, result)
  claim if result.is_empty() { respects_opt_outs(campaign) }
  claim every found in result { is_unchecked(campaign, found) }

  var found = marketing_channels(campaign).flat_map(channel => find_by_channel(campaign, channel))
  found.sort_by(each => each.send.from)

  // The rule for cover never clears a reader who has no fresh consent.
  prove every path: [Edge], channel: Text? {
    if is_cleared_after(path, channel) { has_fresh_consent(path, channel) }
  }

  found
}

fn find_by_channel(campaign: Campaign, channel: Text?) -> List<UncheckedSend> {
  claim has_every_unchecked_send_by(campaign, channel, result)
  claim every found in result { is_unchecked(campaign, found) }

  reach = Reach(campaign, channel)
  var found = List<UncheckedSend>()
  for send in campaign.edges {
    if send.action is :send(message)
        and not message.is_service
        and message.channel == channel
        and reach.has(send.from, false) {
      found.push(UncheckedSend { path: reach.path_to(campaign, send.from, false), send })
    }
  }

  found
}

fn marketing_channels(campaign: Campaign) -> List<Text?> {
  claim every edge in campaign.edges {
    if edge.action is :send(message) and not message.is_service { result.has(message.channel) }
  }

  var channels = List<Text?>()
  for edge in campaign.edges {
    if edge.action is :send(message) and not message.is_service {
      channels.push_unique(message.channel)
    }
  }

  channels
}
