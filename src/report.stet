// Words the results of an analysis.
import printf
import unicode
import ./analysis { Analysis, LimitFindings }
import ./campaigns { Action, Edge, Message, Until }
import ./histories { Run }
import ./opt_outs { UncheckedSend }
import ./plans { Limit, Plan }
import ./timelines { DayRange, Timeline }

// A limit's busiest path is always shown if it breaks that limit, and otherwise if `wants_path`.
pub fn render(plan: Plan, analysis: Analysis, wants_path: Bool) -> Text {
  var text = ""
  for at, findings in analysis.limits {
    limit = plan.limits[at]
    text.add("{verdict(limit, findings)}\n\n{bounds_alone(plan, findings)}\n")
    if findings.bound > 0 and (wants_path or not findings.is_certified) {
      text.add("{busiest_path(plan, limit, findings.busiest_history)}\n")
    }
  }

  text.add(opt_out_summary(plan, analysis))
  for campaign, findings in analysis.campaigns {
    for found in findings.unchecked_sends { text.add(unchecked_send(plan, campaign, found)) }
  }

  unreachable = unreachable_sends(plan, analysis)
  if not unreachable.is_empty() { text.add("\n{unreachable}") }
  text
}

fn verdict(limit: Limit, findings: LimitFindings) -> Text {
  noun = if limit.is_marketing_only { "marketing message" } else { "message" }
  var most = "{findings.bound.with_noun(noun)} in {limit.window.with_noun("day")}"
  if not limit.channels.is_empty() {
    most.add(" by {printf.replace_control_chars(limit.channels.join(" or "))}")
  }

  promise = "The limit is {limit.most.with_commas()}."
  if findings.is_certified {
    return "Limit certified: a reader can get at most {most}. {promise}"
  }

  "Limit broken: a reader can get {most}. {promise}"
}

fn bounds_alone(plan: Plan, findings: LimitFindings) -> Text {
  var rows = List<List<Text>>()
  for at, bound in findings.bounds_alone {
    rows.push(["", plan.campaigns[at].name, bound.with_commas()])
  }

  "The most from each campaign alone:\n{unicode.format_table(rows, [:left, :left, :right])}"
}

fn busiest_path(plan: Plan, limit: Limit, history: [Run]) -> Text {
  timeline = Timeline(plan, history)
  DayRange { first, last } = timeline.window(limit)
  days = if first == last { "day {first}" } else { "days {first} to {last}" }
  var rows = rows_of(plan, history, timeline)
  for at, number in timeline.message_numbers(limit) {
    if number is some(count) { rows[at].push("<- {count}") }
  }

  "The busiest path, counting {days}:\n{unicode.format_table(rows, [])}"
}

fn opt_out_summary(plan: Plan, analysis: Analysis) -> Text {
  count = analysis.unchecked_send_count()
  if count > 0 {
    return "Opt-outs: {count.with_noun("send")} can reach a reader who has opted out.\n"
  }

  has_service = plan.campaigns.any(campaign => {
    campaign.edges.any(edge => edge.action is :send(message) and message.is_service)
  })

  "Opt-outs: every {if has_service { "marketing send" } else { "send" }} is checked.\n"
}

fn unchecked_send(plan: Plan, campaign: Size, found: UncheckedSend) -> Text {
  name = plan.campaigns[campaign].name
  heading = "Line {found.send.line}: {name} {describe(found.send.action)} {cause(found)}."
  history = [Run { campaign, start: 0, path: found.path + [found.send] }]
  rows = rows_of(plan, history, Timeline(plan, history))
  "\n{printf.replace_control_chars(heading)}\n{unicode.format_table(rows, [])}"
}

// Checks of other channels have no bearing on the send, so they're passed over.
fn cause(found: UncheckedSend) -> Text {
  :send(Message { channel, .. }) = found.send.action else panic("only a send is flagged")
  check = if channel is some(name) { "{name} check" } else { "check" }
  match found.path.last_where(edge => edge.action is :wait(_, _) or edge.asks_about(channel)) {
    some(Edge { action: :wait(_, _), line, .. }) => "with no {check} since the wait on line {line}"
    some(edge) => "after the check on line {edge.line} finds an opt-out"
    none => "before any {channel else "opt-out"} check"
  }
}

fn unreachable_sends(plan: Plan, analysis: Analysis) -> Text {
  var text = ""
  for at, findings in analysis.campaigns {
    name = plan.campaigns[at].name
    for send in findings.unreachable_sends {
      line = "Line {send.line}: {name} {describe(send.action)}, but no reader can get there."
      text.add("{printf.replace_control_chars(line)}\n")
    }
  }

  text
}

// Returns a row for each event. Only a day's first row names the day.
fn rows_of(plan: Plan, history: [Run], timeline: Timeline) -> List<List<Text>> {
  var rows = List<List<Text>>()
  for at, event in timeline.events {
    campaign = plan.campaigns[history[event.run].campaign]
    is_new_day = at == 0 or timeline.events[at - 1].day != event.day
    (line, what): (Text, Text) = match event.kind {
      :begins => ("line {campaign.line}", "begins")
      :step(edge) => ("line {edge.line}", describe(edge.action))
      :ends => ("", "ends")
    }

    rows.push(["", if is_new_day { "day {event.day}" } else { "" }, campaign.name, line, what])
  }

  rows
}

fn describe(action: Action) -> Text {
  match action {
    :send(message) => describe_send(message)
    :wait(days, until) => {
      waits = "waits {days.with_noun("day")}"
      Until { question, is_yes, .. } = until else return waits
      "{waits}, {describe(:answer(question, is_yes))}"
    }
    :check(asked, is_opted_out) => {
      finding = if is_opted_out { "finds an opt-out" } else { "finds no opt-out" }
      if asked is some(channel) { "{finding} of {channel}" } else { finding }
    }
    :answer(question, is_yes) => "{question}? {if is_yes { "yes" } else { "no" }}"
    :jump => "jumps"
  }
}

fn describe_send(message: Message) -> Text {
  var text = "sends \"{message.wording}\""
  if message.channel is some(channel) { text.add(" by {channel}") }
  if message.is_service { text.add(" as service") }
  text
}
