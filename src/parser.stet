// Reads a plan from its text. README.md describes the format.
import ./campaigns { Action, Campaign, Days, Edge, Pause, max_days }
import ./plans { Limit, Plan, Rejection, Window }

// A line that isn't blank, without its comment.
type Line { number: Size, words: List<Text> }

// A line that stands by itself, with the steps and labels below it if it begins a campaign.
type Section { heading: Line, body: List<Line> }

pub fn parse(text: Str) -> Plan {
  var promise: (Limit, Window)? = none, campaigns = List<Campaign>()
  for section in split_sections(text) {
    line = section.heading
    if line.words[0] == "limit" {
      if promise is not none { fail line.rejection("there's already a limit") }
      promise = parse_limit(line)
    } else {
      campaign = parse_campaign(section)
      if campaigns.any(other => other.name == campaign.name) {
        fail line.rejection("there's already a campaign named `{campaign.name}`")
      }

      campaigns.push(campaign)
    }
  }

  (limit, window) = promise else fail Rejection { line: none, reason: "there's no `limit` line" }
  if campaigns.is_empty() {
    fail Rejection { line: none, reason: "there are no campaigns" }
  }

  Plan { limit, window, campaigns }
}

fn Line.rejection(self, reason: Str) -> Rejection { Rejection { line: @number, reason } }

fn split_sections(text: Str) -> List<Section> {
  var sections = List<Section>()
  for index, written in text.lines() {
    var line = Line { number: index + 1, words: [] }
    for word in written.words() {
      if word.starts_with("#") { break }
      line.words.push(word)
    }

    if line.words.is_empty() { continue }
    if line.words[0] is "limit" | "campaign" {
      sections.push(Section { heading: line, body: [] })
    } else if sections.last() is some(last) and last.heading.words[0] == "campaign" {
      sections[sections.size - 1].body.push(line)
    } else {
      fail line.rejection("expected `limit` or `campaign`")
    }
  }

  sections
}

fn parse_limit(line: Line) -> (Limit, Window) {
  ["limit", count, "message" | "messages", "in", days, "day" | "days"] =
    line.words else fail line.rejection("expected `limit N messages in N days`")
  limit = Limit.of(count.parse_digits(10) else fail line.rejection("`{count}` isn't a count"))
    else panic("digits have no sign")
  (limit, Window(parse_days(line, days, least: 1)))
}

fn parse_days(line: Line, digits: Str, least: Days) -> Days {
  if digits.parse_digits(10) is some(days) and least <= days <= max_days { return Days(days) }
  fail line.rejection("expected a number of days from {least} to {max_days}, and found `{digits}`")
}

fn parse_campaign(section: Section) -> Campaign {
  heading = section.heading
  again: Pause = match heading.words {
    [_, _, "once"] => :forever
    [_, _, "again", "after", days, "day" | "days"] => :days(parse_days(heading, days, least: 0))
    else =>
      fail heading.rejection("expected `campaign NAME once` or `campaign NAME again after N days`")
  }

  steps = section.body.filter(line => label_of(line) is none)
  labels = find_labels(section.body)
  var edges = List<Edge>()
  for from, line in steps {
    for (action, label) in parse_step(line) {
      to = if label is some(name) {
        labels.get(name) else fail line.rejection("this campaign has no label `{name}`")
      } else {
        from + 1
      }

      edges.push(Edge { from, to, line: line.number, action })
    }
  }

  Campaign { name: heading.words[1], line: heading.number, again, exit: steps.size, edges }
}

fn label_of(line: Line) -> Str? {
  if line.words.size == 1 { line.words[0].strip_suffix(":") } else { none }
}

// Returns the step that each label stands before. Every campaign has the label `end`.
fn find_labels(body: [Line]) -> Map<Text, Size> {
  var labels = Map<Text, Size>(), step: Size = 0
  for line in body {
    if label_of(line) is some(name) {
      if name == "end" or labels.has(name) { fail line.rejection("the label `{name}` is taken") }
      labels[name] = step
    } else {
      step += 1
    }
  }

  labels["end"] = step
  labels
}

// Returns each way of taking a step, with the label that it leads to, or none for the next step.
fn parse_step(line: Line) -> List<(Action, Text?)> {
  words = line.words
  match words {
    ["send", _, ..] => [(:send(words[1..].join(" ")), none)]
    ["wait", days, "day" | "days"] => [(:wait(parse_days(line, days, least: 1)), none)]
    ["check", "opt-out"] => [(:check(false), none), (:check(true), "end")]
    ["if", "opted-out", "goto", label] => [(:check(false), none), (:check(true), label)]
    ["if", "not", "opted-out", "goto", label] => [(:check(false), label), (:check(true), none)]
    ["if", _, _, _, ..] if words[words.size - 2] == "goto" => {
      question = words[1..words.size - 2].join(" ")
      [(:answer(question, false), none), (:answer(question, true), words[words.size - 1])]
    }
    ["goto", label] => [(:jump, label)]
    ["end"] => [(:jump, "end")]
    else => fail line.rejection("expected {expected_form(words[0])}")
  }
}

table expected_form(first_word: Str) -> Str {
  "send"  => "`send MESSAGE`"
  "wait"  => "`wait N days`"
  "check" => "`check opt-out`"
  "if"    => "`if QUESTION goto LABEL`"
  "goto"  => "`goto LABEL`"
  else    => "`send`, `wait`, `check`, `if`, `goto`, `end` or `LABEL:` on a line of its own"
}
