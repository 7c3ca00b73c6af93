// Words the results of an analysis.
import printf
import unicode
import ./analysis { Analysis }
import ./campaigns { Action, Edge }
import ./histories { Run }
import ./opt_outs { UncheckedSend }
import ./plans { Plan }

pub fn render(plan: Plan, analysis: Analysis) -> Text {
  var text = opt_out_summary(analysis)
  for campaign, findings in analysis.campaigns {
    for found in findings.unchecked_sends { text.add(unchecked_send(plan, campaign, found)) }
  }

  text
}

fn opt_out_summary(analysis: Analysis) -> Text {
  count = analysis.unchecked_send_count()
  if count == 0 { return "Opt-outs: every send is checked.\n" }
  "Opt-outs: {count.with_noun("send")} can reach a reader who has opted out.\n"
}

fn unchecked_send(plan: Plan, campaign: Size, found: UncheckedSend) -> Text {
  cause = match found.path.last_where(edge => edge.action is :wait(_) | :check(_)) {
    some(Edge { action: :wait(_), line, .. }) => "with no check since the wait on line {line}"
    some(check) => "after the check on line {check.line} finds an opt-out"
    none => "before any opt-out check"
  }

  name = plan.campaigns[campaign].name
  heading = "Line {found.send.line}: {name} {describe(found.send.action)} {cause}."
  run = Run { campaign, start: 0, path: found.path + [found.send] }
  "\n{printf.replace_control_chars(heading)}\n{timeline(plan, [run])}"
}

type Event { day: Int, campaign: Size, line: Size, what: Text }

fn events_of(plan: Plan, run: Run) -> List<Event> {
  campaign = plan.campaigns[run.campaign]
  var events = List<Event>(), day = run.start
  events.push(Event { day, campaign: run.campaign, line: campaign.line, what: "begins" })
  for edge in run.path {
    events.push(Event { day, campaign: run.campaign, line: edge.line, what: describe(edge.action) })
    day += edge.days()
  }

  events
}

// Lists what happens day by day. The day on which the first run begins is day 1.
fn timeline(plan: Plan, history: [Run]) -> Text {
  events = history.flat_map(run => events_of(plan, run)).sorted_by(event => event.day)
  var rows = List<List<Text>>()
  for at, event in events {
    is_new_day = at == 0 or events[at - 1].day != event.day
    day = if is_new_day { "day {event.day - events[0].day + 1}" } else { "" }
    rows.push(["", day, plan.campaigns[event.campaign].name, "line {event.line}", event.what])
  }

  unicode.format_table(rows, [])
}

fn describe(action: Action) -> Text {
  match action {
    :send(message) => "sends \"{message}\""
    :wait(days) => "waits {days.with_noun("day")}"
    :check(false) => "finds no opt-out"
    :check(true) => "finds an opt-out"
    :answer(question, is_yes) => "{question}? {if is_yes { "yes" } else { "no" }}"
    :jump => "jumps"
  }
}
