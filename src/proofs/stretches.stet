// Why no path through a campaign sends more than its table says.
part of stretches

spec fn most_at(row: [Arrival?], step: Int) -> Int {
  if 0 <= step < row.size and row[step] is some(arrival) { arrival.messages } else { -1 }
}

spec fn is_below(low: [Arrival?], high: [Arrival?]) -> Bool {
  low.size == high.size and every step in 0..low.size { most_at(low, step) <= most_at(high, step) }
}

// `row` is for the day after the rows in `earlier`.
spec fn gains_nothing(row: [Arrival?], earlier: [Row], link: Link) -> Bool {
  if link.days > earlier.size { return true }
  before = if link.days == 0 {
    most_at(row, link.from)
  } else {
    most_at(earlier[earlier.size - link.days], link.from)
  }

  before < 0 or before + link.messages <= most_at(row, link.to)
}

spec fn is_settled(row: [Arrival?], earlier: [Row], links: [Link]) -> Bool {
  every link in links { gains_nothing(row, earlier, link) }
}

spec fn peak(table: Table, days: Int) -> Int {
  if not (0 <= days < table.rows.size and days < table.busiest_steps.size) { return -1 }
  most_at(table.rows[days], table.busiest_steps[days])
}

spec fn is_filled(table: Table, campaign: Campaign, limit: Limit, rejoins: Bool) -> Bool {
  rows = table.rows
  window = limit.window
  rows.size == window
    and table.busiest_steps.size == window
    and (every d in 0..window {
      is_settled(rows[d], rows[..d], links_of(campaign, limit, rejoins))
    })
    and (every b in 0..window {
      every a in 0..b { is_below(rows[a], rows[b]) }
    })
    and every d in 0..window {
      every step in 0..rows[d].size { most_at(rows[d], step) <= peak(table, d) }
    }
}

spec fn begins_anywhere(table: Table, campaign: Campaign) -> Bool {
  table.rows.size > 0 and every path: [Edge] {
    if is_path(campaign, path) { most_at(table.rows[0], step_after(path)) >= 0 }
  }
}

// Whether the table allows for a run that begins on `start`, if its first row is for `first_day`.
spec fn allows(table: Table, campaign: Campaign, first_day: Int, start: Int) -> Bool {
  (first_day == 0 and begins_anywhere(table, campaign))
    or (start >= first_day and table.rows.size > 0 and most_at(table.rows[0], 0) >= 0)
}

spec fn has_stretch(stretches: [Stretch], messages: Int, last_day: Int) -> Bool {
  messages <= 0 or any stretch in stretches {
    stretch.messages >= messages and stretch.last_day <= last_day
  }
}

spec fn has_best_of(
  stretches: [Stretch],
  table: Table,
  exit: Int,
  window: Int,
  first_day: Int,
) -> Bool {
  table.rows.size == window
    and first_day >= 0
    and has_stretch(stretches, peak(table, window - 1 - first_day), window)
    and every d in 0..window - first_day {
      has_stretch(stretches, most_at(table.rows[d], exit), first_day + d)
    }
}

// A path that ends in the window has sent no more than the table has for its last step and day.
proof fn within_table(
  table: Table,
  campaign: Campaign,
  limit: Limit,
  rejoins: Bool,
  first_day: Int,
  start: Int,
  path: [Edge],
) {
  require is_filled(table, campaign, limit, rejoins), 0 <= first_day < limit.window
  require is_path(campaign, path), allows(table, campaign, first_day, start)
  require start + days_taken(path) < limit.window
  claim sent_in_window(limit, start, path)
    <= most_at(table.rows[max(start + days_taken(path) - first_day, 0)], step_after(path))

  if path.last() is some(last) {
    before = path[..path.size - 1]
    within_table(table, campaign, limit, rejoins, first_day, start, before)
  }
}

proof fn within_peak(
  table: Table,
  campaign: Campaign,
  limit: Limit,
  rejoins: Bool,
  first_day: Int,
  start: Int,
  path: [Edge],
) {
  require is_filled(table, campaign, limit, rejoins), 0 <= first_day < limit.window
  require is_path(campaign, path), allows(table, campaign, first_day, start)
  claim sent_in_window(limit, start, path) <= max(peak(table, limit.window - 1 - first_day), 0)

  if start + days_taken(path) < limit.window {
    within_table(table, campaign, limit, rejoins, first_day, start, path)
  } else if path.size > 0 {
    within_peak(table, campaign, limit, rejoins, first_day, start, path[..path.size - 1])
  }
}

proof fn run_is_beaten(
  stretches: [Stretch],
  table: Table,
  campaign: Campaign,
  limit: Limit,
  rejoins: Bool,
  first_day: Int,
  start: Int,
  path: [Edge],
) {
  require is_filled(table, campaign, limit, rejoins), 0 <= first_day < limit.window
  require has_best_of(stretches, table, campaign.exit, limit.window, first_day)
  require is_path(campaign, path), allows(table, campaign, first_day, start)
  require sent_in_window(limit, start, path) > 0
  claim any stretch in stretches { beats(stretch, campaign, limit, start, path) }

  within_peak(table, campaign, limit, rejoins, first_day, start, path)
  if start + days_taken(path) < limit.window {
    within_table(table, campaign, limit, rejoins, first_day, start, path)
  }
}
