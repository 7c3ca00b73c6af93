// Reads one step of a campaign from its words.
part of parser

// One way of taking a step. It leads to the label, or to the next step if there's none.
type Way { action: Action, label: Str? = none }

// The words `QUESTION goto LABEL`, which end a branch or a wait with a question.
type Condition { question: [Text], label: Str }

fn parse_step(line: Line, channels: [Text]) -> List<Way> {
  parse_ways(line, channels)
    else fail line.rejection("expected {expected_form(line.words, not channels.is_empty())}")
}

fn expected_form(words: [Text], has_channels: Bool) -> Str {
  match words {
    ["send", _, ..] if has_channels => "`send MESSAGE by CHANNEL`, which `as service` may follow"
    ["send", ..] => "`send MESSAGE`"
    ["wait", _, "day" | "days", ..] if words.has("until") =>
      "`wait N days or until QUESTION goto LABEL`"
    ["wait", ..] => "`wait N days`; round down to whole days"
    ["check", ..] if has_channels => "`check opt-out` or `check opt-out of CHANNEL`"
    ["check", ..] => "`check opt-out`"
    ["if", ..] => "`if QUESTION goto LABEL`"
    ["goto", ..] => "`goto LABEL`"
    else => "`send`, `wait`, `check`, `if`, `goto`, `end` or `LABEL:` on a line of its own"
  }
}

// Here and below, none means that the words don't have the form that's being read. A failure is for
// a fault within that form, such as an unknown channel.
fn parse_ways(line: Line, channels: [Text]) -> List<Way>? {
  words = line.words
  match words {
    ["send", _, ..] => [Way { action: :send(try parse_message(line, channels)) }]
    ["wait", days, "day" | "days"] => [Way { action: :wait(parse_wait_days(line, days), none) }]
    ["wait", days, "day" | "days", "or", "until", ..] =>
      parse_wait_until(line, days, try parse_condition(words[5..]))
    ["check", "opt-out", ..] => parse_check(line, words[2..], channels, if_opted_out: "end")
    ["if", ..] => parse_branch(line, try parse_condition(words[1..]), channels)
    ["goto", label] => [Way { action: :jump, label }]
    ["end"] => [Way { action: :jump, label: "end" }]
    else => none
  }
}

fn parse_condition(words: [Text]) -> Condition? {
  [_, .., "goto", label] = words else return none
  Condition { question: words[..words.size - 2], label }
}

fn parse_branch(line: Line, condition: Condition, channels: [Text]) -> List<Way> {
  Condition { question: words, label } = condition
  check = match words {
    ["opted-out", ..] => parse_check(line, words[1..], channels, if_opted_out: label)
    ["not", "opted-out", ..] => parse_check(line, words[2..], channels, if_clear: label)
    else => none
  }

  if take check is some(ways) { return ways }

  question = parse_wording(line, "question", words, step_words)
  [Way { action: :answer(question, false) }, Way { action: :answer(question, true), label }]
}

// `ending` has the words after `opt-out` or `opted-out`. Each of the check's two results may have a
// label to jump to.
fn parse_check(
  line: Line,
  ending: [Text],
  channels: [Text],
  if_clear: Str? = none,
  if_opted_out: Str? = none,
) -> List<Way>? {
  asked: Text? = match ending {
    [] => none
    ["of", name] if not channels.is_empty() => parse_channel(line, name, channels)
    else => return none
  }

  [
    Way { action: :check(asked, false), label: if_clear },
    Way { action: :check(asked, true), label: if_opted_out },
  ]
}

fn parse_message(line: Line, channels: [Text]) -> Message? {
  if channels.is_empty() {
    return Message { wording: parse_wording(line, "message", line.words[1..], step_words) }
  }

  is_service = line.words is [.., "as", "service"]
  words = line.words[1..line.words.size - if is_service { 2 } else { 0 }]
  [_, .., "by", name] = words else return none
  Message {
    wording: parse_wording(line, "message", words[..words.size - 2], step_words + ["by"]),
    channel: parse_channel(line, name, channels),
    is_service,
  }
}

// The jump can come at any moment. Its edge is for the soonest, which fits the most into a window
// and is the one that could close a loop within a day.
fn parse_wait_until(line: Line, digits: Str, condition: Condition) -> List<Way> {
  days = parse_wait_days(line, digits)
  question = parse_wording(line, "question", condition.question, step_words)
  runs_out = Until { question, is_yes: false, most_days: u16(days) }
  jumps = Until { ..runs_out, is_yes: true }
  [Way { action: :wait(days, runs_out) }, Way { action: :wait(0, jumps), label: condition.label }]
}

fn parse_wait_days(line: Line, digits: Str) -> Days {
  parse_days(line, digits, least: 0) catch e {
    fail line.rejection("{e.reason}; round down to whole days")
  }
}

const step_words: List<Text> = ["send", "wait", "goto"]

// A message or a question is in the author's own words. Unless they're quoted, a keyword among them
// was probably meant as a step or a channel, and leaving that out could pass a faulty plan.
fn parse_wording(line: Line, kind: Str, words: [Text], keywords: [Text]) -> Text {
  if words[0].starts_with("\"") { return parse_quoted(line, kind, words) }

  wording = words.join(" ")
  for letters in wording.bytes.split_where(byte => not byte.is_letter()) {
    keyword = keywords.first_where(each => letters.equals_no_case_ascii(each)) else continue
    advice = "give each step its own line or put the wording in straight quotes"
    fail line.rejection("this {kind} contains `{keyword}`, so {advice}")
  }

  wording
}

fn parse_quoted(line: Line, kind: Str, words: [Text]) -> Text {
  if words.size > 1 {
    fail line.rejection("unexpected `{words[1..].join(" ")}` after the closing quote")
  }

  wording = words[0].trim_chars("\"")
  if wording.is_blank() { fail line.rejection("a {kind} can't be blank") }
  wording.words().list().join(" ")
}
