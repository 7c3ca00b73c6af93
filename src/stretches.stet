// Finds the busiest stretches through one campaign's graph.
// Only one limit's messages are counted, and its window's days are numbered from 0.
part proofs/stretches

import ./campaigns { Campaign, Edge, days_taken, is_path, step_after }
import ./histories { Run, messages_received, sent_in_window }
import ./plans { Limit, Window }
import ./reach { Reach }

// The first day on which a reader may enter a campaign, or `under_way` if they may have entered it
// before the window opened.
pub type ReadyDay = Int where it >= under_way

pub const under_way = -1

// The busiest way to get to a step. It ends on `day`, by the link at the position `last_link`.
type Arrival { messages: Size, day: Size, last_link: Size? }

// A way from one step to another, with all that the tables need of it. It's worked out once, since
// they try each link many times. Its last two fields are narrow, since a campaign may have many
// links.
type Link { kind: LinkKind, from: Size, to: Size, days: u16, messages: u8 }

// A reader takes the edge at some position in the campaign, or leaves it and enters it again.
type LinkKind = edge(Size) | rejoining

fn edge_links(campaign: Campaign, limit: Limit) -> List<Link> {
  List.filled_by(campaign.edges.size, at => edge_link(campaign.edges[at], at, limit))
}

fn edge_link(edge: Edge, at: Size, limit: Limit) -> Link {
  messages = u8(limit.messages(edge))
  Link { kind: :edge(at), from: edge.from, to: edge.to, days: u16(edge.days()), messages }
}

fn rejoining_link(campaign: Campaign) -> Link? {
  :days(days) = campaign.again else return none
  Link { kind: :rejoining, from: campaign.exit, to: 0, days: u16(days), messages: 0 }
}

// Has an arrival for each step that a reader can get to within some number of days.
type Row = List<Arrival?>

// `rows[d]` is for d days, and `busiest_steps[d]` is a step with the most messages in it. If
// `rejoins`, the reader may leave the campaign and enter it again, as often as its pause allows.
type Table { rows: List<Row>, busiest_steps: List<Size>, rejoins: Bool }

// One table is for a reader who begins at the first step, and one for a reader who begins anywhere.
// Both follow `links`.
pub type Profile {
  pub readonly campaign: Campaign,
  pub readonly limit: Limit,
  reach: Reach,
  links: List<Link>,
  from_start: Table,
  from_anywhere: Table,
}
  claim is_filled(@from_start, @campaign, @limit) and most_at(@from_start.rows[0], 0) >= 0
  claim is_filled(@from_anywhere, @campaign, @limit) and begins_anywhere(@from_anywhere, @campaign)

// A part of one run that's worth trying. If `rejoins`, it has all of the campaign's runs until the
// reader enters an exclusive one. They leave the campaign on `last_day`, or stay to the end if
// that's past the window. `step` is where they've got to.
pub data Stretch { messages: Size, last_day: Size, step: Size, rejoins: Bool }

// The campaign mustn't have a sending loop with no wait, or this won't end.
pub fn Profile.new(campaign: Campaign, limit: Limit) -> Profile {
  claim result.campaign == campaign and result.limit == limit

  reach = Reach(campaign)
  at_start = List.filled_by(campaign.exit + 1, step => step == 0)
  var links = edge_links(campaign, limit)
  var from_start = fill_table(campaign, limit, links, at_start)
  if rejoining_link(campaign) is some(link) and link.days < limit.window {
    rejoined = fill_table(campaign, limit, links + [link], at_start)
    if is_worth_rejoining(from_start, rejoined, campaign.exit, limit.window) {
      links.push(link)
      from_start = rejoined
    }
  }

  anywhere = List.filled_by(campaign.exit + 1, step => reach.has_step(step))
  from_anywhere = fill_table(campaign, limit, links, anywhere)
  Profile { campaign, limit, reach, links, from_start, from_anywhere }
}

// This is a rule of thumb. A newsletter has about one stretch for each issue whether or not the
// reader rejoins, while a short campaign goes from a few to one for each run that fits the window.
const max_stretch_growth = 3

// Rejoining within a stretch saves the search from trying every way to cut a newsletter into runs,
// but only pays if it doesn't multiply the stretches. The bound is the same either way.
fn is_worth_rejoining(single: Table, rejoined: Table, exit: Size, window: Window) -> Bool {
  proved require never_falls(single.rows), never_falls(rejoined.rows)

  most = max_stretch_growth * single.stretches(exit, window, first_day: 0).size
  rejoined.stretches(exit, window, first_day: 0).size <= most
}

fn fill_table(campaign: Campaign, limit: Limit, links: [Link], can_begin: [Bool]) -> Table {
  require can_begin.size == campaign.exit + 1
  proved require are_links_of(links, campaign, limit)
  claim is_filled(result, campaign, limit)
  claim every step in 0..=campaign.exit {
    if can_begin[step] { most_at(result.rows[0], step) >= 0 }
  }

  beginning = Arrival { messages: 0, day: 0, last_link: none }
  var row: Row = can_begin.map(can => if can { beginning } else { none })
  var rows = List<Row>()
  for day in 0..limit.window {
    invariant rows.size == day and row.size == campaign.exit + 1
    invariant every d in 0..day { rows[d].size == row.size and is_below(rows[d], row) }

    // No link can improve a finished row, which is why the table is never too low.
    invariant every d in 0..day { is_settled(rows[d], rows[..d], links) }
    invariant every step in 0..=campaign.exit {
      if can_begin[step] {
        most_at(if day == 0 { row } else { rows[0] }, step) >= 0
      }
    }

    settle(edit row, rows, links)
    rows.push(row)
  }

  rejoins = links.any(link => link.kind is :rejoining)
  Table { busiest_steps: rows.map(each => busiest_step(each)), rows, rejoins }
}

// Turns the last row in `earlier` into the next day's. Steps are mostly written in the order that
// they're taken, so this seldom needs more than a few passes.
fn settle(edit row: Row, earlier: [Row], links: [Link]) {
  claim is_below(old row, row) and is_settled(row, earlier, links)

  loop {
    if not improve(edit row, earlier, links) { return }
  }
}

// Tries every link on the day after the rows in `earlier`, and returns whether any did better.
fn improve(edit row: Row, earlier: [Row], links: [Link]) -> Bool {
  claim is_below(old row, row)
  claim result or is_settled(row, earlier, links)

  day = earlier.size
  var has_improved = false
  for index, link in links {
    if link.days > day { continue }
    before = if link.days == 0 { row[link.from] } else { earlier[day - link.days][link.from] }
    source = before else continue
    messages = source.messages + link.messages
    if messages > messages_of(row[link.to]) {
      row[link.to] = Arrival { messages, day, last_link: index }
      has_improved = true
    }
  }

  has_improved
}

// A step that can't be reached ranks below all that can.
fn messages_of(arrival: Arrival?) -> Int { arrival?.messages else -1 }

fn busiest_step(row: Row) -> Size {
  claim every step in 0..row.size { most_at(row, step) <= most_at(row, result) }

  row.find_max_by(arrival => messages_of(arrival)) else panic("every campaign has an exit")
}

fn Profile.table_for(self, ready_day: ReadyDay) -> read Table {
  if ready_day == under_way { @from_anywhere } else { @from_start }
}

// A spell is what one stretch stands for. It's a run that sends in the window, or if the reader
// rejoins, any number of those in a row.
pub spec fn is_spell(campaign: Campaign, limit: Limit, rejoins: Bool, runs: [Run]) -> Bool {
  last = runs.last() else return false
  if not is_path(campaign, last.path) or sent_in_window(limit, last.start, last.path) == 0 {
    return false
  }

  before = runs[..runs.size - 1]
  previous = before.last() else return true
  rejoins
    and is_spell(campaign, limit, rejoins, before)
    and step_after(previous.path) == campaign.exit
    and campaign.again is :days(days)
    and previous.start + days_taken(previous.path) + days <= last.start
}

// Whether the stretches stand for spells in which the reader rejoins.
pub spec fn are_rejoining(stretches: [Stretch]) -> Bool { stretches.first()?.rejoins else false }

pub spec fn agree_on_rejoining(stretches: [Stretch]) -> Bool {
  every stretch in stretches { stretch.rejoins == are_rejoining(stretches) }
}

// Whether every spell that begins no sooner than the ready day is beaten by one of the stretches.
pub spec fn beats_every_spell(
  stretches: [Stretch],
  campaign: Campaign,
  limit: Limit,
  ready_day: Int,
) -> Bool {
  every runs: [Run] {
    if is_spell(campaign, limit, are_rejoining(stretches), runs)
        and (ready_day == under_way or runs[0].start >= ready_day) {
      any stretch in stretches { beats(stretch, campaign, limit, runs) }
    }
  }
}

// A stretch beats a spell if it sends at least as much in the window, and is over at least as soon.
pub spec fn beats(stretch: Stretch, campaign: Campaign, limit: Limit, runs: [Run]) -> Bool {
  last = runs.last() else return false
  stretch.messages >= messages_received(limit, runs)
    and (step_after(last.path) != campaign.exit
      or stretch.last_day <= last.start + days_taken(last.path))
}

// Lists the stretches that begin on the ready day, each longer and busier than the one before.
pub fn Profile.stretches(self, ready_day: ReadyDay) -> List<Stretch> {
  require ready_day < @limit.window
  claim beats_every_spell(result, @campaign, @limit, ready_day) and agree_on_rejoining(result)

  table = @table_for(ready_day)
  first_day = max(ready_day, 0)
  stretches = table.stretches(@campaign.exit, @limit.window, first_day)
  prove every runs: [Run] {
    if is_spell(@campaign, @limit, are_rejoining(stretches), runs)
        and (ready_day == under_way or runs[0].start >= ready_day) {
      any stretch in stretches { beats(stretch, @campaign, @limit, runs) }
    }
  } by {
    spell_is_beaten(stretches, table, @campaign, @limit, first_day, runs)
  }

  stretches
}

fn Table.stretches(self, exit: Size, window: Window, first_day: Size) -> List<Stretch> {
  require first_day < window, @rows.size == window, @busiest_steps.size == window
  proved require never_falls(@rows)
  claim has_best_of(result, self, exit, window, first_day)

  days = window - 1 - first_day
  var stretches = List<Stretch>(), most = 0
  for day in first_day..window {
    invariant most == 0
      or (stretches.last() is some(last) and last.messages == most and last.last_day < day)

    // The rest of a long window has nothing to add to a short campaign.
    if most >= messages_of(@rows[days][exit]) { break }
    messages = messages_of(@rows[day - first_day][exit])
    if messages > most {
      most = messages
      stretches.push(Stretch { messages, last_day: day, step: exit, rejoins: @rejoins })
    }
  }

  step = @busiest_steps[days]
  messages = messages_of(@rows[days][step])
  if messages > most {
    stretches.push(Stretch { messages, last_day: window, step, rejoins: @rejoins })
  }

  stretches
}

// Returns each day on which a reader enters the campaign to take the stretch, with that run's whole
// path.
pub fn Profile.trace(self, ready_day: ReadyDay, stretch: Stretch) -> List<(Int, List<Edge>)> {
  rows = @table_for(ready_day).rows
  first_day = max(ready_day, 0)
  var runs = List<(Int, List<Edge>)>(), path = List<Edge>(), step = stretch.step
  var days = min(stretch.last_day, @limit.window - 1) - first_day
  while rows[days][step] is some(Arrival { day, last_link: some(index), .. }) {
    link = @links[index]
    match link.kind {
      :edge(at) => path.push(@campaign.edges[at])
      :rejoining => runs.push((first_day + day, replace(edit path, []).reversed()))
    }

    step = link.from
    days = day - link.days
  }

  lead_in = if ready_day == under_way { @reach.path_to_step(@campaign, step) } else { [] }
  runs.push((first_day - lead_in.sum(edge => edge.days()), lead_in + path.reversed()))
  runs.reversed()
}
