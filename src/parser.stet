// Reads a plan from its text. README.md describes the format.
part parser/lines, parser/steps

import ./campaigns { Action, Campaign, Days, Edge, Message, Pause, Until, max_days }
import ./plans { Count, Exclusions, Limit, Plan, Rejection, Window }

// A line that stands by itself, with the steps and labels below it if it begins a campaign.
type Section { heading: Line, body: List<Line> }

// A plan's lines, sorted into sections. `channels` is empty if it declares none.
type Outline { sections: List<Section> = [], channels: List<Text> = [] }

pub fn parse(text: Str) -> Plan {
  Outline { sections, channels } = read_outline(text)
  var limits = List<Limit>(), campaigns = List<Campaign>()
  for section in sections {
    line = section.heading
    if line.words[0] == "limit" {
      limits.push(parse_limit(line, channels))
    } else if line.words[0] == "campaign" {
      campaign = parse_campaign(section, channels)
      if campaigns.any(other => other.name == campaign.name) {
        fail line.rejection("there's already a campaign named `{campaign.name}`")
      }

      campaigns.push(campaign)
    }
  }

  // A rule may come before the campaigns that it names, and a cool-off before its `exclusive`.
  var exclusions: Exclusions = Map()
  for section in sections {
    if section.heading.words[0] == "exclusive" {
      add_exclusive(edit exclusions, section.heading, campaigns)
    }
  }

  for section in sections {
    if section.heading.words[0] == "cool-off" {
      add_cool_off(edit exclusions, section.heading, campaigns)
    }
  }

  if limits.is_empty() {
    fail Rejection { line: none, reason: "there's no `limit` line" }
  }

  if campaigns.is_empty() {
    fail Rejection { line: none, reason: "there are no campaigns" }
  }

  Plan { limits, campaigns, exclusions }
}

// Each line is placed before the next is read, so that the first of their faults is the one
// reported.
fn read_outline(text: Str) -> Outline {
  var outline = Outline {}
  for index, written in text.lines() {
    line = read_line(index + 1, written) else continue
    match line.words[0] {
      "channels" => outline.declare_channels(line)
      "limit" | "campaign" | "exclusive" | "cool-off" =>
        outline.sections.push(Section { heading: line, body: [] })
      else => outline.add_to_campaign(line)
    }
  }

  outline
}

// This line can stand anywhere, even among a campaign's steps, so it doesn't begin a section.
fn Outline.declare_channels(edit self, line: Line) {
  if not @channels.is_empty() { fail line.rejection("there's already a `channels` line") }
  names = line.words[1..]
  if names.is_empty() { fail line.rejection("`channels` needs at least one channel") }
  reject_repeats(line, names)
  @channels = names
}

fn Outline.add_to_campaign(edit self, take line: Line) {
  if not (@sections.last() is some(last) and last.heading.words[0] == "campaign") {
    fail line.rejection("expected `limit`, `channels`, `campaign`, `exclusive` or `cool-off`")
  }

  @sections[@sections.size - 1].body.push(line)
}

fn reject_repeats(line: Line, names: [Text]) {
  for at, name in names {
    if names[..at].has(name) { fail line.rejection("`{name}` is listed twice") }
  }
}

fn parse_channel(line: Line, name: Str, channels: [Text]) -> Text {
  if not channels.has(name) { fail line.rejection("there's no channel named `{name}`") }
  name
}

// A limit is `limit N [marketing] messages in N days [by CHANNEL or CHANNEL]`. The parts in
// brackets are only for a plan with channels.
fn parse_limit(line: Line, channels: [Text]) -> Limit {
  has_channels = not channels.is_empty()
  expected = "expected `limit N messages in N days`"
  (count, is_marketing_only, rest) = match line.words {
    ["limit", digits, "marketing", ..] if has_channels => (digits, true, line.words[3..])
    ["limit", digits, ..] => (digits, false, line.words[2..])
    else => fail line.rejection(expected)
  }

  (period, counted): ([Text], List<Text>) = match rest {
    [_, _, _, _, "by", ..] if has_channels =>
      (rest[..4], parse_channel_list(line, rest[4..], channels))
    else => (rest, [])
  }

  ["message" | "messages", "in", days, "day" | "days"] = period else fail line.rejection(expected)
  most = Count.of(count.parse_digits(10) else fail line.rejection("`{count}` isn't a count"))
    else panic("digits have no sign")
  window = Window(parse_days(line, days, least: 1))
  Limit { most, window, is_marketing_only, channels: counted }
}

// Reads words such as `by text or push`.
fn parse_channel_list(line: Line, words: [Text], channels: [Text]) -> List<Text> {
  var names = List<Text>()
  for pair in words.chunks(2) {
    if pair.size < 2 or pair[0] != if names.is_empty() { "by" } else { "or" } {
      fail line.rejection("expected `by CHANNEL` or `by CHANNEL or CHANNEL`")
    }

    names.push(parse_channel(line, pair[1], channels))
  }

  reject_repeats(line, names)
  names
}

fn parse_days(line: Line, digits: Str, least: Days) -> Days {
  if digits.parse_digits(10) is some(days) and least <= days <= max_days { return Days(days) }
  fail line.rejection("expected a number of days from {least} to {max_days}, and found `{digits}`")
}

fn add_exclusive(edit exclusions: Exclusions, line: Line, campaigns: [Campaign]) {
  is_forever = line.words.last() == "forever"
  names = line.words[1..line.words.size - if is_forever { 1 } else { 0 }]
  if names.size < 2 {
    fail line.rejection("`exclusive` needs at least two campaigns")
  }

  members = names.map(name => find_campaign(line, name, campaigns))
  reject_repeats(line, names)
  for first in members {
    for second in members {
      if second == first { continue }
      edit pause = exclusions.get_or_insert((first, second), :days(0))
      if is_forever { pause = :forever }
    }
  }
}

fn add_cool_off(edit exclusions: Exclusions, line: Line, campaigns: [Campaign]) {
  (length, first, second): (Pause, Text, Text) = match line.words {
    [_, "forever", "from", from, "to", to] => (:forever, from, to)
    [_, days, "day" | "days", "from", from, "to", to] =>
      (:days(parse_days(line, days, least: 0)), from, to)
    else => fail line.rejection("expected `cool-off N days from CAMPAIGN to CAMPAIGN`")
  }

  pair = (find_campaign(line, first, campaigns), find_campaign(line, second, campaigns))
  if first == second {
    fail line.rejection("write `again after N days` in the campaign's heading")
  }

  // Assuming that the two are exclusive could hide the messages of a reader who is in both.
  edit pause = exclusions.get(pair)
    else fail line.rejection("this cool-off needs the line `exclusive {first} {second}`")
  pause = pause.longer(length)
}

fn find_campaign(line: Line, name: Str, campaigns: [Campaign]) -> Size {
  campaigns.find_where(campaign => campaign.name == name)
    else fail line.rejection("there's no campaign named `{name}`")
}

fn parse_campaign(section: Section, channels: [Text]) -> Campaign {
  heading = section.heading
  if heading.words.get(1) == "forever" {
    fail heading.rejection("a campaign can't be named `forever`")
  }

  again: Pause = match heading.words {
    [_, _, "once"] => :forever
    [_, _, "again", "after", days, "day" | "days"] => :days(parse_days(heading, days, least: 0))
    else =>
      fail heading.rejection("expected `campaign NAME once` or `campaign NAME again after N days`")
  }

  steps = section.body.filter(line => label_of(line) is none)
  labels = find_labels(section.body)
  var edges = List<Edge>()
  for from, line in steps {
    for Way { action, label } in parse_step(line, channels) {
      to = if label is some(name) {
        labels.get(name) else fail line.rejection("this campaign has no label `{name}`")
      } else {
        from + 1
      }

      edges.push(Edge { from, to, line: line.number, action })
    }
  }

  Campaign { name: heading.words[1], line: heading.number, again, exit: steps.size, edges }
}

fn label_of(line: Line) -> Str? {
  if line.words.size == 1 { line.words[0].strip_suffix(":") } else { none }
}

// Returns the step that each label stands before. Every campaign has the label `end`.
fn find_labels(body: [Line]) -> Map<Text, Size> {
  var labels = Map<Text, Size>(), step: Size = 0
  for line in body {
    if label_of(line) is some(name) {
      if name == "end" or labels.has(name) { fail line.rejection("the label `{name}` is taken") }
      labels[name] = step
    } else {
      step += 1
    }
  }

  labels["end"] = step
  labels
}
