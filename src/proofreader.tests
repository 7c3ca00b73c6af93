// Checks what the program prints against the model, as a person with the plan beside them would. It
// only sees the text, and uses none of the program's code.
import ./model { Model, Step, forever }

pub data Mistake { what: Text }

fn insist(is_right: Bool, what: Str) {
  if not is_right { fail Mistake { what } }
}

fn number(digits: Str) -> Int {
  digits.to_int() else fail Mistake { what: "`{digits}` isn't a number" }
}

// One line of a printed path. `mark` is the number after its arrow.
type Row { day: Int, campaign: Int, line: Int?, what: Text, mark: Int? }

// If `words[at]` is the label, this removes it and the number after it, and returns the number.
fn remove_labeled(edit words: List<Text>, at: Int, label: Str) -> Int? {
  if words.get(at) != label { return none }
  found = number(words[at + 1])
  words.remove_range(at, at + 2)
  found
}

fn read_rows(lines: [Str]) -> List<Row> {
  var rows = List<Row>(), day = 0
  for printed in lines {
    var words = printed.words().map(word => "{word}")
    if remove_labeled(edit words, 0, "day") is some(new_day) {
      insist(new_day > day, "the days are out of order")
      day = new_day
    }

    line = remove_labeled(edit words, 1, "line")
    mark = remove_labeled(edit words, words.size - 2, "<-")
    campaign = number(words[0].trim_prefix("c"))
    rows.push(Row { day, campaign, line, what: words[1..].join(" "), mark })
  }

  insist(rows.first()?.day == 1, "the path doesn't begin on day 1")
  rows
}

fn wording(step: Step, at: Int, is_yes: Bool) -> Text {
  match step {
    :send => "sends \"{at}\""
    :wait(1) => "waits 1 day"
    :wait(days) => "waits {days} days"
    :check | :if_opted_out(_) | :if_not_opted_out(_) => if is_yes {
      "finds an opt-out"
    } else {
      "finds no opt-out"
    }
    :branch(_) => if is_yes { "opened? yes" } else { "opened? no" }
    :jump(_) | :end => "jumps"
  }
}

// A reader's next step in a campaign, and the day on which they take it.
type Place { step: Int, day: Int }

// Takes one reader through the rows in the order that they're printed, so a handover has to show
// one campaign ending before the next begins.
fn follow(model: Model, rows: [Row]) {
  var places = Map<Int, Place>(), open_days = List.filled(model.campaigns.size, 1)
  for row in rows {
    pauses = model.pauses[row.campaign]
    if row.what == "begins" {
      insist(row.line == model.heading_line(row.campaign), "a line is wrong")
      insist(places.all((other, _) => pauses[other] is none), "exclusive campaigns run together")
      insist(row.day >= open_days[row.campaign], "a pause is cut short")
      places[row.campaign] = Place { step: 0, day: row.day }
      continue
    }

    place = places.swap_remove(row.campaign) else fail Mistake { what: "a campaign hasn't begun" }
    insist(row.day == place.day, "a step is on the wrong day")
    if place.step < model.campaigns[row.campaign].steps.size {
      places[row.campaign] = take_step(model, row, place.step)
      continue
    }

    insist(row.what == "ends" and row.line is none, "a campaign goes past its end")
    for other, pause in pauses {
      if pause is some(days) { open_days[other] = max(open_days[other], row.day + days) }
    }
  }
}

fn take_step(model: Model, row: Row, at: Int) -> Place {
  campaign = model.campaigns[row.campaign]
  step = campaign.steps[at]
  is_yes = row.what == wording(step, at, true)
  insist(row.what == wording(step, at, is_yes), "a step isn't the next one")
  insist(row.line == model.step_line(row.campaign, at), "a line is wrong")
  Place {
    step: campaign.step_after(at, is_yes),
    day: row.day + if step is :wait(days) { days } else { 0 },
  }
}

// The path has to be possible, and to number exactly `bound` sends: those on its heading's days.
pub fn check_busiest_path(model: Model, bound: Int, paragraph: Str) {
  lines = paragraph.lines()
  first = number(lines[0].trim_suffix(":").words().list()[5])
  last = first + model.window - 1
  days = if first == last { "day {first}" } else { "days {first} to {last}" }
  insist(first >= 1 and lines[0] == "The busiest path, counting {days}:", "the heading is wrong")

  rows = read_rows(lines[1..])
  follow(model, rows)
  var count = 0
  for row in rows {
    is_counted = row.what.starts_with("sends ") and first <= row.day <= last
    if is_counted { count += 1 }
    insist(if is_counted { row.mark == count } else { row.mark is none }, "a mark is wrong")
  }

  insist(count == bound, "the path doesn't reach the bound")
}

const handover = """
  The busiest path, counting days 3 to 4:
    day 1  c0  line 3   begins
           c0  line 5   waits 2 days
    day 3  c0  line 7   sends "1"  <- 1
           c0           ends
           c1  line 9   begins
           c1  line 11  sends "0"  <- 2
  """

fn mistake_in(path: Str, cool_off: Int = 0) -> Text {
  campaigns = [
    model.Campaign { again: forever, steps: [:wait(2), :send] },
    model.Campaign { again: forever, steps: [:send] },
  ]
  plan = Model(2, campaigns, [:exclusive([0, 1], false), :cool_off(0, 1, cool_off)])
  check_busiest_path(plan, 2, path) catch e { return e.what }
  "none"
}

test "notices each kind of mistake in a path" {
  expect mistake_in(handover) == "none"
  expect mistake_in(handover, cool_off: 1) == "a pause is cut short"
  for (right, wrong, mistake) in [
    ("3 to 4", "3 to 5", "the heading is wrong"),
    ("3 to 4", "4 to 5", "a mark is wrong"),
    ("day 1", "day 2", "the path doesn't begin on day 1"),
    ("day 3", "day 4", "a step is on the wrong day"),
    ("line 7", "line 6", "a line is wrong"),
    ("waits 2 days", "jumps", "a step isn't the next one"),
    ("c0           ends", "c1 line 9 begins", "exclusive campaigns run together"),
    ("<- 2", "<- 3", "a mark is wrong"),
    ("\n         c1  line 11  sends \"0\"  <- 2", "", "the path doesn't reach the bound"),
  ] {
    expect mistake_in(handover.replace(right, wrong)) == mistake
  }
}
