// Words the results of an analysis.
import printf
import unicode
import ./analysis { Analysis }
import ./campaigns { Action, Edge }
import ./histories { Run }
import ./opt_outs { UncheckedSend }
import ./plans { Plan }

// The busiest path is always shown if it breaks the limit, and otherwise if `wants_path`.
pub fn render(plan: Plan, analysis: Analysis, wants_path: Bool) -> Text {
  var text = "{verdict(plan, analysis)}\n\n{bounds_alone(plan, analysis)}\n"
  if analysis.bound > 0 and (wants_path or not analysis.is_certified) {
    text.add("{busiest_path(plan, analysis.busiest_history)}\n")
  }

  text.add(opt_out_summary(analysis))
  for campaign, findings in analysis.campaigns {
    for found in findings.unchecked_sends { text.add(unchecked_send(plan, campaign, found)) }
  }

  text
}

fn verdict(plan: Plan, analysis: Analysis) -> Text {
  most = "{analysis.bound.with_noun("message")} in {plan.window.with_noun("day")}"
  limit = "The limit is {plan.limit.with_commas()}."
  if analysis.is_certified {
    return "Limit certified: a reader can get at most {most}. {limit}"
  }

  "Limit broken: a reader can get {most}. {limit}"
}

fn bounds_alone(plan: Plan, analysis: Analysis) -> Text {
  var rows = List<List<Text>>()
  for at, findings in analysis.campaigns {
    rows.push(["", plan.campaigns[at].name, findings.bound_alone.with_commas()])
  }

  "The most from each campaign alone:\n{unicode.format_table(rows, [:left, :left, :right])}"
}

fn busiest_path(plan: Plan, history: [Run]) -> Text {
  first_day = 1 - history[0].start
  days = if plan.window == 1 {
    "day {first_day}"
  } else {
    "days {first_day} to {first_day + plan.window - 1}"
  }

  "The busiest path, counting {days}:\n{timeline(plan, history, counted_days: plan.window)}"
}

fn opt_out_summary(analysis: Analysis) -> Text {
  count = analysis.unchecked_send_count()
  if count == 0 { return "Opt-outs: every send is checked.\n" }
  "Opt-outs: {count.with_noun("send")} can reach a reader who has opted out.\n"
}

fn unchecked_send(plan: Plan, campaign: Size, found: UncheckedSend) -> Text {
  cause = match found.path.last_where(edge => edge.action is :wait(_) | :check(_)) {
    some(Edge { action: :wait(_), line, .. }) => "with no check since the wait on line {line}"
    some(check) => "after the check on line {check.line} finds an opt-out"
    none => "before any opt-out check"
  }

  name = plan.campaigns[campaign].name
  heading = "Line {found.send.line}: {name} {describe(found.send.action)} {cause}."
  run = Run { campaign, start: 0, path: found.path + [found.send] }
  "\n{printf.replace_control_chars(heading)}\n{timeline(plan, [run], counted_days: 0)}"
}

type Event { day: Int, campaign: Size, line: Size?, what: Text, is_send: Bool = false }

fn events_of(plan: Plan, run: Run) -> List<Event> {
  campaign = run.campaign
  var events = List<Event>(), day = run.start
  events.push(Event { day, campaign, line: plan.campaigns[campaign].line, what: "begins" })
  for edge in run.path {
    is_send = edge.messages() > 0
    events.push(Event { day, campaign, line: edge.line, what: describe(edge.action), is_send })
    day += edge.days()
  }

  if run.has_ended(plan) {
    events.push(Event { day, campaign, line: none, what: "ends" })
  }

  events
}

// Lists what happens day by day, and numbers the messages in a window of `counted_days`. The day on
// which the first run begins is shown as day 1.
fn timeline(plan: Plan, history: [Run], counted_days: Int) -> Text {
  events = history.flat_map(run => events_of(plan, run)).sorted_by(event => event.day)
  var rows = List<List<Text>>(), count = 0
  for at, event in events {
    is_new_day = at == 0 or events[at - 1].day != event.day
    day = if is_new_day { "day {event.day - events[0].day + 1}" } else { "" }
    line = if event.line is some(number) { "line {number}" } else { "" }
    var row: List<Text> = ["", day, plan.campaigns[event.campaign].name, line, event.what]
    if event.is_send and 0 <= event.day < counted_days {
      count += 1
      row.push("<- {count}")
    }

    rows.push(row)
  }

  unicode.format_table(rows, [])
}

fn describe(action: Action) -> Text {
  match action {
    :send(message) => "sends \"{message}\""
    :wait(days) => "waits {days.with_noun("day")}"
    :check(false) => "finds no opt-out"
    :check(true) => "finds an opt-out"
    :answer(question, is_yes) => "{question}? {if is_yes { "yes" } else { "no" }}"
    :jump => "jumps"
  }
}
