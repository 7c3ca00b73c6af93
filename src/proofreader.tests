// Checks what the program prints against the model, as a person with the plan beside them would. It
// only sees the text, and uses none of the program's code.
import ./model { Limit, Model, Step, delivery, forever, of_channel }

pub data Mistake { what: Text }

fn insist(is_right: Bool, what: Str) {
  if not is_right { fail Mistake { what } }
}

fn number(digits: Str) -> Int {
  digits.to_int() else fail Mistake { what: "`{digits}` isn't a number" }
}

// One line of a printed path. `mark` is the number after its arrow.
type Row { day: Int, campaign: Int, line: Int?, what: Text, mark: Int? }

// If `words[at]` is the label, this removes it and the number after it, and returns the number.
fn remove_labeled(edit words: List<Text>, at: Int, label: Str) -> Int? {
  if words.get(at) != label { return none }
  found = number(words[at + 1])
  words.remove_range(at, at + 2)
  found
}

fn read_rows(lines: [Str]) -> List<Row> {
  var rows = List<Row>(), day = 0
  for printed in lines {
    var words = printed.words().map(word => "{word}")
    if remove_labeled(edit words, 0, "day") is some(new_day) {
      insist(new_day > day, "the days are out of order")
      day = new_day
    }

    line = remove_labeled(edit words, 1, "line")
    mark = remove_labeled(edit words, words.size - 2, "<-")
    campaign = number(words[0].trim_prefix("c"))
    rows.push(Row { day, campaign, line, what: words[1..].join(" "), mark })
  }

  insist(rows.first()?.day == 1, "the path doesn't begin on day 1")
  rows
}

// `days_passed` is for a reader who leaves a wait by its jump.
fn wording(step: Step, at: Int, is_yes: Bool, days_passed: Int = 0) -> Text {
  match step {
    :send(channel, is_service) => "sends \"{at}\"{delivery(channel, is_service)}"
    :wait(1) => "waits 1 day"
    :wait(days) => "waits {days} days"
    :wait_until(_, _) if is_yes => "{wording(:wait(days_passed), at, false)}, paid? yes"
    :wait_until(days, _) => "{wording(:wait(days), at, false)}, paid? no"
    :check(asked) | :if_opted_out(asked, _) | :if_not_opted_out(asked, _) => if is_yes {
      "finds an opt-out{of_channel(asked)}"
    } else {
      "finds no opt-out{of_channel(asked)}"
    }
    :branch(_) => if is_yes { "opened? yes" } else { "opened? no" }
    :jump(_) | :end => "jumps"
  }
}

// A reader's next step in a campaign, and the day on which they take it.
type Place { step: Int, day: Int }

// Takes one reader through the rows in the order that they're printed, so a handover has to show
// one campaign ending before the next begins.
fn follow(model: Model, rows: [Row]) {
  var places = Map<Int, Place>(), open_days = List.filled(model.campaigns.size, 1)
  for row in rows {
    pauses = model.pauses[row.campaign]
    if row.what == "begins" {
      insist(row.line == model.heading_line(row.campaign), "a line is wrong")
      insist(places.all((other, _) => pauses[other] is none), "exclusive campaigns run together")
      insist(row.day >= open_days[row.campaign], "a pause is cut short")
      places[row.campaign] = Place { step: 0, day: row.day }
      continue
    }

    place = places.swap_remove(row.campaign) else fail Mistake { what: "a campaign hasn't begun" }
    insist(row.day == place.day, "a step is on the wrong day")
    if place.step < model.campaigns[row.campaign].steps.size {
      places[row.campaign] = take_step(model, row, place.step)
      continue
    }

    insist(row.what == "ends" and row.line is none, "a campaign goes past its end")
    for other, pause in pauses {
      if pause is some(days) { open_days[other] = max(open_days[other], row.day + days) }
    }
  }
}

fn take_step(model: Model, row: Row, at: Int) -> Place {
  campaign = model.campaigns[row.campaign]
  step = campaign.steps[at]
  days = if row.what.words().list() is ["waits", digits, ..] { number(digits) } else { 0 }
  is_yes = row.what == wording(step, at, true, days)
  insist(row.what == wording(step, at, is_yes, days), "a step isn't the next one")
  insist(row.line == model.step_line(row.campaign, at), "a line is wrong")
  if step is :wait_until(most, _) { insist(0 <= days <= most, "a jump is outside its wait") }
  Place { step: campaign.step_after(at, is_yes), day: row.day + days }
}

// Returns none for a row that begins or ends a campaign.
fn step_of(model: Model, row: Row) -> Step? {
  for at, step in model.campaigns[row.campaign].steps {
    if row.line == model.step_line(row.campaign, at) { return step }
  }

  none
}

// The path has to be possible, and to number exactly `bound` sends: those that the limit counts on
// its heading's days.
fn check_busiest_path(model: Model, limit: Limit, bound: Int, paragraph: Str) {
  lines = paragraph.lines()
  first = number(lines[0].trim_suffix(":").words().list()[5])
  last = first + limit.window - 1
  days = if first == last { "day {first}" } else { "days {first} to {last}" }
  insist(first >= 1 and lines[0] == "The busiest path, counting {days}:", "the heading is wrong")

  rows = read_rows(lines[1..])
  follow(model, rows)
  var count = 0
  for row in rows {
    is_counted =
      first <= row.day <= last and step_of(model, row) is some(step) and limit.counts(step)
    if is_counted { count += 1 }
    insist(if is_counted { row.mark == count } else { row.mark is none }, "a mark is wrong")
  }

  insist(count == bound, "the path doesn't reach the bound")
}

// The path has to be possible, and to get to the send with the cause that its heading gives.
fn check_unchecked_send(model: Model, campaign: Int, send: Int, paragraph: Str) {
  lines = paragraph.lines()
  rows = read_rows(lines[1..])
  follow(model, rows)
  line = model.step_line(campaign, send)
  insist(rows.count(row => row.what == "begins") == 1, "the path has several runs")
  insist(rows.last_where(row => row.what != "ends")?.line == line, "the path misses the send")

  :send(channel, _) = model.campaigns[campaign].steps[send] else panic("the model lists sends")
  (first_check, check): (Text, Text) = match channel {
    some(name) => ("{name} check", "{name} check")
    none => ("opt-out check", "check")
  }

  var cause: Text? = "before any {first_check}"
  for row in rows {
    at = row.line else continue
    what = row.what.trim_suffix(of_channel(channel))
    if what.starts_with("waits ") { cause = "with no {check} since the wait on line {at}" }
    if what == "finds an opt-out" { cause = "after the check on line {at} finds an opt-out" }
    if what == "finds no opt-out" { cause = none }
  }

  why = cause else fail Mistake { what: "the send is checked" }
  sends = wording(model.campaigns[campaign].steps[send], send, false)
  insist(lines[0] == "Line {line}: c{campaign} {sends} {why}.", "the heading is wrong")
}

fn verdict(limit: Limit, bound: Int) -> Text {
  opening = if bound <= limit.most {
    "certified: a reader can get at most"
  } else {
    "broken: a reader can get"
  }

  noun = if limit.is_marketing { "marketing message" } else { "message" }
  counted = "{bound.with_noun(noun)} in {limit.window.with_noun("day")}{limit.ending()}"
  "Limit {opening} {counted}. The limit is {limit.most}."
}

fn check_bounds_alone(model: Model, limit: Limit, paragraph: Str) {
  var expected: List<Text> = ["The most from each campaign alone:"]
  for at, campaign in model.campaigns {
    expected.push("c{at} {Model([limit], [campaign], []).most_messages(limit)}")
  }

  printed = paragraph.lines().map(line => line.words().list().join(" "))
  insist(printed == expected, "a figure for a campaign alone is wrong")
}

fn check_opt_outs(model: Model, paragraphs: [Str]) {
  var sends = List<(Int, Int)>()
  for at, campaign in model.campaigns {
    for send in campaign.sends_after_opting_out() { sends.push((at, send)) }
  }

  has_service = model.campaigns.any(each => each.steps.any(step => step is :send(_, true)))
  summary = if sends.is_empty() and has_service {
    "every marketing send is checked"
  } else if sends.is_empty() {
    "every send is checked"
  } else {
    "{sends.size.with_noun("send")} can reach a reader who has opted out"
  }

  insist(paragraphs[0] == "Opt-outs: {summary}.", "the count of unchecked sends is wrong")
  insist(paragraphs.size == 1 + sends.size, "an unchecked send is missing or extra")
  for at, (campaign, send) in sends {
    check_unchecked_send(model, campaign, send, paragraphs[1 + at])
  }
}

fn unreachable_lines(model: Model) -> List<Text> {
  var lines = List<Text>()
  for at, campaign in model.campaigns {
    for send in campaign.unreachable_sends() {
      line = model.step_line(at, send)
      sends = wording(campaign.steps[send], send, false)
      lines.push("Line {line}: c{at} {sends}, but no reader can get there.")
    }
  }

  lines
}

// Checks every line of a report.
pub fn check_report(model: Model, bounds: [Int], wants_path: Bool, report: Str) {
  var paragraphs = report.trim_suffix("\n").split_text("\n\n").list()
  for at, limit in model.limits {
    bound = bounds[at]
    insist(paragraphs.remove(0) == verdict(limit, bound), "the verdict is wrong")
    check_bounds_alone(model, limit, paragraphs.remove(0))
    if bound > limit.most or (wants_path and bound > 0) {
      check_busiest_path(model, limit, bound, paragraphs.remove(0))
    }
  }

  unreachable = unreachable_lines(model)
  if not unreachable.is_empty() {
    insist(paragraphs.pop() == unreachable.join("\n"), "the unreachable sends are wrong")
  }

  check_opt_outs(model, paragraphs)
}

pub fn check_rejection(model: Model, message: Str) {
  if model.has_sending_loop() { return check_loop(model, message) }

  line = model.uncounted_lines()[0]
  insist(message == "line {line}: no limit counts this marketing send", "the message is wrong")
}

// The message has to name lines that lead from a send back to it, without a day passing, and to
// explain the first of them that's a wait.
fn check_loop(model: Model, message: Str) {
  campaign = number(message.split('`').list()[1].trim_prefix("c"))
  (listing, explanation) = message.cut(';')
  route = listing.split_text(" through lines ").list()[1]
  lines = route.split_text(" -> ").map(digits => number(digits))
  insist(
    listing
      == "line {lines[0]}: `c{campaign}` has a sending loop with no wait, through lines {route}",
    "the message is wrong",
  )

  // The heading's line stands for leaving the campaign and entering it again.
  steps = model.campaigns[campaign].steps
  step_lines =
    List.filled_by(steps.size, at => model.step_line(campaign, at)) + [model.heading_line(campaign)]
  walk = lines.map(line => step_lines.find(line) else fail Mistake { what: "a line is wrong" })
  insist(steps.get(walk[0]) is some(:send(_, _)), "the loop doesn't begin with a send")
  insist(walk.size > 1 and walk.last() == walk[0], "the loop isn't closed")
  for at in 1..walk.size {
    insist(
      model.campaigns[campaign].same_day_steps(walk[at - 1]).has(walk[at]),
      "the loop is broken",
    )
  }

  wait = walk.first_where(at => steps.get(at) is some(:wait(_) | :wait_until(_, _)))
  expected = wait.map(at => " the wait on line {step_lines[at]} can end on the day that it begins")
  insist(explanation.map(words => "{words}") == expected, "the first wait isn't the one explained")
}

const plain_send: Step = :send(none, false)
const two_days = Limit { most: 0, window: 2 }

const handover = """
  The busiest path, counting days 3 to 4:
    day 1  c0  line 3   begins
           c0  line 5   waits 2 days
    day 3  c0  line 7   sends "1"  <- 1
           c0           ends
           c1  line 9   begins
           c1  line 11  sends "0"  <- 2
  """

fn mistake_in(path: Str, cool_off: Int = 0) -> Text {
  campaigns = [
    model.Campaign { again: forever, steps: [:wait(2), plain_send] },
    model.Campaign { again: forever, steps: [plain_send] },
  ]
  plan = Model([two_days], campaigns, [:exclusive([0, 1], false), :cool_off(0, 1, cool_off)])
  check_busiest_path(plan, two_days, 2, path) catch e { return e.what }
  "none"
}

test "notices each kind of mistake in a path" {
  expect mistake_in(handover) == "none"
  expect mistake_in(handover, cool_off: 1) == "a pause is cut short"
  for (right, wrong, mistake) in [
    ("3 to 4", "3 to 5", "the heading is wrong"),
    ("3 to 4", "4 to 5", "a mark is wrong"),
    ("day 1", "day 2", "the path doesn't begin on day 1"),
    ("day 3", "day 4", "a step is on the wrong day"),
    ("line 7", "line 6", "a line is wrong"),
    ("waits 2 days", "jumps", "a step isn't the next one"),
    ("c0           ends", "c1 line 9 begins", "exclusive campaigns run together"),
    ("<- 2", "<- 3", "a mark is wrong"),
    ("\n         c1  line 11  sends \"0\"  <- 2", "", "the path doesn't reach the bound"),
  ] {
    expect mistake_in(handover.replace(right, wrong)) == mistake
  }
}

// The reader's wait is `wait 3 days or until paid`, and its jump skips the first of two sends.
fn mistake_after(wait: Str, day: Int, send: Int) -> Text {
  steps: List<Step> = [:wait_until(3, 2), plain_send, plain_send]
  plan = Model([two_days], [model.Campaign { again: forever, steps }], [])
  sends = "day {day} c0 line {plan.step_line(0, send)} sends \"{send}\""
  follow(plan, read_rows(["day 1 c0 line 2 begins", "c0 line 4 {wait}", sends])) catch e {
    return e.what
  }

  "none"
}

test "notices a wait that's left both ways, or on the wrong day" {
  expect mistake_after("waits 3 days, paid? no", day: 4, send: 1) == "none"
  expect mistake_after("waits 1 day, paid? yes", day: 2, send: 2) == "none"
  expect mistake_after("waits 3 days, paid? no", day: 4, send: 2) == "a step isn't the next one"
  expect mistake_after("waits 3 days, paid? yes", day: 4, send: 1) == "a step isn't the next one"
  expect mistake_after("waits 2 days, paid? no", day: 3, send: 1) == "a step isn't the next one"
  expect mistake_after("waits 1 day, paid? yes", day: 4, send: 2) == "a step is on the wrong day"
  expect mistake_after("waits 4 days, paid? yes", day: 5, send: 2) == "a jump is outside its wait"
}

test "notices a path to a send that's checked" {
  plan = Model(
    [two_days],
    [model.Campaign { again: forever, steps: [:if_opted_out(none, 1), plain_send] }],
    [],
  )
  path = """
    Line 6: c0 sends "1" after the check on line 4 finds an opt-out.
      day 1  c0  line 2  begins
             c0  line 4  finds an opt-out
             c0  line 6  sends "1"
    """
  expect check_unchecked_send(plan, 0, 1, path) succeeds
  expect check_unchecked_send(plan, 0, 1, path.replace("  finds an", "  finds no")) fails Mistake {
    what: "the send is checked",
  }
}

test "notices a loop that waits, skips a step, stays open or doesn't begin with a send" {
  plan = Model(
    [two_days],
    [model.Campaign { again: 0, steps: [plain_send, :check(none), :wait(1)] }],
    [],
  )
  has_loop = "`c0` has a sending loop with no wait, through lines"
  expect check_loop(plan, "line 4: {has_loop} 4 -> 6 -> 2 -> 4") succeeds
  route = each("4 -> 6 -> 8 -> 2 -> 4", "4 -> 2 -> 4", "4 -> 6 -> 2", "4", "6 -> 2 -> 4 -> 6")
  expect check_loop(plan, "line {route[..1]}: {has_loop} {route}") fails Mistake { .. }
}

test "notices a loop whose first wait isn't explained" {
  plan =
    Model([two_days], [model.Campaign { again: 0, steps: [plain_send, :wait(0), :wait(0)] }], [])
  listing = "line 4: `c0` has a sending loop with no wait, through lines 4 -> 6 -> 8 -> 2 -> 4"
  explained = "{listing}; the wait on line 6 can end on the day that it begins"
  expect check_loop(plan, explained) succeeds
  expect check_loop(plan, each(listing, explained.replace("line 6", "line 8"))) fails Mistake { .. }
}
