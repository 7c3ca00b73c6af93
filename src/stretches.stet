// Finds the busiest stretches through one campaign's graph.
//
// The window's days are numbered from 0. A *ready day* is the first on which a reader may enter the
// campaign, or `under_way` if they may have entered it before the window opened.
import ./campaigns { Campaign, Edge }
import ./plans { Window }
import ./reach { Reach }

pub const under_way = -1

// The busiest way to get to a step. It ends with the edge `last_edge`, on `day`.
type Arrival { messages: Size, day: Size, last_edge: Size? }

// Has an arrival for each step that a reader can get to within some number of days.
type Row = List<Arrival?>

// `rows[d]` is for d days, and `busiest_steps[d]` is a step with the most messages in it.
type Table { rows: List<Row>, busiest_steps: List<Size> }

// One table is for a reader who begins at the first step, and one for a reader who begins anywhere.
pub type Profile { reach: Reach, from_start: Table, from_anywhere: Table }

// A part of one run that's worth trying. The reader leaves the campaign on `last_day`, or stays to
// the end if that's past the window. `step` is where they've got to.
pub data Stretch { messages: Size, last_day: Size, step: Size }

// The campaign mustn't have a sending loop with no wait, or this won't end.
pub fn Profile.new(campaign: Campaign, take reach: Reach, window: Window) -> Profile {
  Profile {
    from_start: fill_table(campaign, window, step => step == 0),
    from_anywhere: fill_table(campaign, window, step => reach.has_step(step)),
    reach,
  }
}

fn fill_table(campaign: Campaign, window: Window, can_begin_at: fn(Size) -> Bool) -> Table {
  beginning = Arrival { messages: 0, day: 0, last_edge: none }
  var row: Row =
    List.filled_by(campaign.exit + 1, step => if can_begin_at(step) { beginning } else { none })
  var rows = List<Row>()
  for _ in 0..window {
    while improve(edit row, rows, campaign.edges) {}
    rows.push(row)
  }

  Table { busiest_steps: rows.map(each => busiest_step(each)), rows }
}

// Tries every edge on the day after the rows in `earlier`, and returns whether any did better.
fn improve(edit row: Row, earlier: [Row], edges: [Edge]) -> Bool {
  day = earlier.size
  var has_improved = false
  for index, edge in edges {
    if edge.days() > day { continue }
    before = if edge.days() == 0 { row[edge.from] } else { earlier[day - edge.days()][edge.from] }
    if before is some(source) and source.messages + edge.messages() > messages_of(row[edge.to]) {
      row[edge.to] = Arrival { messages: source.messages + edge.messages(), day, last_edge: index }
      has_improved = true
    }
  }

  has_improved
}

// A step that can't be reached ranks below all that can.
fn messages_of(arrival: Arrival?) -> Int { arrival?.messages else -1 }

fn busiest_step(row: Row) -> Size {
  row.find_max_by(arrival => messages_of(arrival)) else panic("every campaign has an exit")
}

fn Profile.table_for(self, ready_day: Int) -> read Table {
  if ready_day == under_way { @from_anywhere } else { @from_start }
}

// Lists the stretches that begin on the ready day. Any other run is beaten by one of them, which
// sends at least as much in the window and is over at least as soon.
pub fn Profile.stretches(self, ready_day: Int) -> List<Stretch> {
  table = @table_for(ready_day)
  window = table.rows.size
  first_day = max(ready_day, 0)
  var stretches = List<Stretch>(), most = 0
  for day in first_day..window {
    row = table.rows[day - first_day]
    exit = row.size - 1
    if messages_of(row[exit]) > most {
      most = messages_of(row[exit])
      stretches.push(Stretch { messages: most, last_day: day, step: exit })
    }
  }

  days = window - 1 - first_day
  step = table.busiest_steps[days]
  messages = messages_of(table.rows[days][step])
  if messages > most { stretches.push(Stretch { messages, last_day: window, step }) }
  stretches
}

// Returns the day on which a reader enters the campaign to take the stretch, and their whole path.
pub fn Profile.trace(
  self,
  campaign: Campaign,
  ready_day: Int,
  stretch: Stretch,
) -> (Int, List<Edge>) {
  rows = @table_for(ready_day).rows
  first_day = max(ready_day, 0)
  var path = List<Edge>(), step = stretch.step
  var days = min(stretch.last_day, rows.size - 1) - first_day
  while rows[days][step] is some(Arrival { day, last_edge: some(index), .. }) {
    edge = campaign.edges[index]
    path.push(edge)
    step = edge.from
    days = day - edge.days()
  }

  lead_in = if ready_day == under_way { @reach.path_to_step(campaign, step) } else { [] }
  (first_day - lead_in.sum(edge => edge.days()), lead_in + path.reversed())
}
