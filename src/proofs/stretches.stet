// Why no spell in a campaign sends more than its table says.
part of stretches

spec fn most_at(row: [Arrival?], step: Int) -> Int {
  if 0 <= step < row.size and row[step] is some(arrival) { arrival.messages } else { -1 }
}

spec fn is_below(low: [Arrival?], high: [Arrival?]) -> Bool {
  low.size == high.size and every step in 0..low.size { most_at(low, step) <= most_at(high, step) }
}

spec fn never_falls(rows: [Row]) -> Bool {
  every later in 0..rows.size {
    every sooner in 0..later { is_below(rows[sooner], rows[later]) }
  }
}

// Whether there's a link for each edge, and any link for rejoining is the campaign's own.
spec fn are_links_of(links: [Link], campaign: Campaign, limit: Limit) -> Bool {
  (every link in edge_links(campaign, limit) { links.has(link) }) and every link in links {
    link.kind is not :rejoining or rejoining_link(campaign) == link
  }
}

// `row` is for the day after the rows in `earlier`.
spec fn gains_nothing(row: [Arrival?], earlier: [Row], link: Link) -> Bool {
  if link.days > earlier.size { return true }
  before = if link.days == 0 {
    most_at(row, link.from)
  } else {
    most_at(earlier[earlier.size - link.days], link.from)
  }

  before < 0 or before + link.messages <= most_at(row, link.to)
}

spec fn is_settled(row: [Arrival?], earlier: [Row], links: [Link]) -> Bool {
  every link in links { gains_nothing(row, earlier, link) }
}

spec fn peak(table: Table, days: Int) -> Int {
  if not (0 <= days < table.rows.size and days < table.busiest_steps.size) { return -1 }
  most_at(table.rows[days], table.busiest_steps[days])
}

spec fn is_filled(table: Table, campaign: Campaign, limit: Limit) -> Bool {
  rows = table.rows
  window = limit.window
  rows.size == window
    and table.busiest_steps.size == window
    and (every d in 0..window { is_settled(rows[d], rows[..d], edge_links(campaign, limit)) })
    and (if table.rejoins and rejoining_link(campaign) is some(link) {
      every d in 0..window { gains_nothing(rows[d], rows[..d], link) }
    } else {
      true
    })
    and never_falls(rows)
    and every d in 0..window {
      every step in 0..rows[d].size { most_at(rows[d], step) <= peak(table, d) }
    }
}

spec fn begins_anywhere(table: Table, campaign: Campaign) -> Bool {
  table.rows.size > 0 and every path: [Edge] {
    if is_path(campaign, path) { most_at(table.rows[0], step_after(path)) >= 0 }
  }
}

// Whether the table allows for a run that begins on `start`, after earlier runs have sent `earlier`
// messages, if its first row is for `first_day`.
spec fn allows(table: Table, campaign: Campaign, first_day: Int, start: Int, earlier: Int) -> Bool {
  (earlier == 0 and first_day == 0 and begins_anywhere(table, campaign))
    or (0 <= start - first_day < table.rows.size
      and 0 <= earlier <= most_at(table.rows[start - first_day], 0))
}

spec fn has_stretch(stretches: [Stretch], messages: Int, last_day: Int) -> Bool {
  messages <= 0 or any stretch in stretches {
    stretch.messages >= messages and stretch.last_day <= last_day
  }
}

spec fn has_best_of(
  stretches: [Stretch],
  table: Table,
  exit: Int,
  window: Int,
  first_day: Int,
) -> Bool {
  table.rows.size == window
    and first_day >= 0
    and has_stretch(stretches, peak(table, window - 1 - first_day), window)
    and every d in 0..window - first_day {
      has_stretch(stretches, most_at(table.rows[d], exit), first_day + d)
    }
}

// A path that ends in the window has sent no more than the table has for its last step and day.
proof fn within_table(
  table: Table,
  campaign: Campaign,
  limit: Limit,
  first_day: Int,
  earlier: Int,
  start: Int,
  path: [Edge],
) {
  require is_filled(table, campaign, limit), 0 <= first_day < limit.window
  require is_path(campaign, path), allows(table, campaign, first_day, start, earlier)
  require start + days_taken(path) < limit.window
  claim earlier + sent_in_window(limit, start, path)
    <= most_at(table.rows[max(start + days_taken(path) - first_day, 0)], step_after(path))

  if path.last() is some(last) {
    before = path[..path.size - 1]
    within_table(table, campaign, limit, first_day, earlier, start, before)
  }
}

proof fn within_peak(
  table: Table,
  campaign: Campaign,
  limit: Limit,
  first_day: Int,
  earlier: Int,
  start: Int,
  path: [Edge],
) {
  require is_filled(table, campaign, limit), 0 <= first_day < limit.window
  require is_path(campaign, path), allows(table, campaign, first_day, start, earlier)
  require start < limit.window
  claim earlier + sent_in_window(limit, start, path) <= peak(table, limit.window - 1 - first_day)

  if start + days_taken(path) < limit.window {
    within_table(table, campaign, limit, first_day, earlier, start, path)
  } else if path.size > 0 {
    before = path[..path.size - 1]
    within_peak(table, campaign, limit, first_day, earlier, start, before)

    // The last edge is a wait or is past the window, so it adds nothing.
    prove sent_in_window(limit, start, path) == sent_in_window(limit, start, before)
  }
}

// Whether the table allows for a spell whose first run begins on `start`.
spec fn allows_spell(table: Table, campaign: Campaign, first_day: Int, start: Int) -> Bool {
  (first_day == 0 and begins_anywhere(table, campaign))
    or (start >= first_day and table.rows.size > 0 and most_at(table.rows[0], 0) >= 0)
}

// The link from the exit to the first step carries each run's messages into the next.
proof fn allows_last_run(
  table: Table,
  campaign: Campaign,
  limit: Limit,
  first_day: Int,
  runs: [Run],
) {
  require is_filled(table, campaign, limit), 0 <= first_day < limit.window
  require is_spell(campaign, limit, table.rejoins, runs)
  require allows_spell(table, campaign, first_day, runs[0].start)
  claim runs[runs.size - 1].start >= runs[0].start
  claim allows(
    table,
    campaign,
    first_day,
    runs[runs.size - 1].start,
    messages_received(limit, runs[..runs.size - 1]),
  )

  before = runs[..runs.size - 1]
  if before.last() is some(previous) and campaign.again is :days(days) {
    allows_last_run(table, campaign, limit, first_day, before)
    earlier = messages_received(limit, before[..before.size - 1])
    within_table(table, campaign, limit, first_day, earlier, previous.start, previous.path)
  }
}

proof fn spell_is_beaten(
  stretches: [Stretch],
  table: Table,
  campaign: Campaign,
  limit: Limit,
  first_day: Int,
  runs: [Run],
) {
  require is_filled(table, campaign, limit), 0 <= first_day < limit.window
  require has_best_of(stretches, table, campaign.exit, limit.window, first_day)
  require is_spell(campaign, limit, table.rejoins, runs)
  require allows_spell(table, campaign, first_day, runs[0].start)
  claim any stretch in stretches { beats(stretch, campaign, limit, runs) }

  allows_last_run(table, campaign, limit, first_day, runs)
  last = runs[runs.size - 1]
  earlier = messages_received(limit, runs[..runs.size - 1])
  within_peak(table, campaign, limit, first_day, earlier, last.start, last.path)
  if last.start + days_taken(last.path) < limit.window {
    within_table(table, campaign, limit, first_day, earlier, last.start, last.path)
  }
}
