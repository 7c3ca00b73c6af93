import ./generator { Shape, generate }

const limit = "limit 3 messages in 7 days\n"

// Returns the step that each edge leads from, the one that it leads to, and its action.
fn edges_of(steps: Str) -> List<(Size, Size, Action)> {
  plan = parse("{limit}campaign a once\n{steps}")
  plan.campaigns[0].edges.map(edge => (edge.from, edge.to, edge.action))
}

fn actions_of(steps: Str) -> List<Action> { edges_of(steps).map(((_, _, action)) => action) }

// Returns the two ways out of a wait with a question: when its days run out, and by its jump.
fn wait_or_until(days: Days, question: Str) -> List<Action> {
  until = Until { question, is_yes: false, most_days: u16(days) }
  [:wait(days, until), :wait(0, Until { ..until, is_yes: true })]
}

fn rejection_of(text: Str) -> Text {
  _ = parse(text) catch e { return "{e.line else 0}: {e.reason}" }
  "accepted"
}

fn rejection_of_step(step: Str) -> Text { rejection_of("{limit}campaign a once\n{step}") }

test "reads the limit and each campaign's heading" {
  plan = parse("# Ours\r\ncampaign a once\r\n\r\n{limit}campaign b again after 1 day # yearly")
  expect plan.limits == [Limit { most: 3, window: 7 }]
  expect plan.campaigns.map(campaign => (campaign.name, campaign.line, campaign.again))
    == [("a", 2, :forever), ("b", 5, :days(1))]
}

test "keeps every limit in order, even one that's repeated" {
  plan = parse("{limit}campaign a once\nlimit 1 message in 1 day\n{limit}")
  expect plan.limits.map(each => (each.most, each.window)) == [(3, 7), (1, 1), (3, 7)]
}

test "turns each step into edges" {
  expect edges_of("send issue#1  today # note\nwait 2 days\nend\nwait 1 day") == [
    (0, 1, :send(Message { wording: "issue#1 today" })),
    (1, 2, :wait(2, none)),
    (2, 4, :jump),
    (3, 4, :wait(1, none)),
  ]
  expect edges_of("top:\nif has paid goto last\ngoto top\nlast:")
    == [(0, 1, :answer("has paid", false)), (0, 2, :answer("has paid", true)), (1, 0, :jump)]
}

test "knows the three ways to check for an opt-out" {
  expect edges_of("check opt-out\nend")
    == [(0, 1, :check(none, false)), (0, 2, :check(none, true)), (1, 2, :jump)]
  expect edges_of("a:\nif opted-out goto a")
    == [(0, 1, :check(none, false)), (0, 0, :check(none, true))]
  expect edges_of("a:\nif not opted-out goto a")
    == [(0, 0, :check(none, false)), (0, 1, :check(none, true))]
}

test "rejects a plan with a missing or repeated part" {
  expect rejection_of("campaign a once") == "0: there's no `limit` line"
  expect rejection_of(limit) == "0: there are no campaigns"
  expect rejection_of("{limit}campaign a once\ncampaign a once")
    == "3: there's already a campaign named `a`"
  expect rejection_of("campaign a once\n{limit}send x").starts_with("3: expected `limit`")
  expect rejection_of("{limit}campaign a").starts_with("2: expected `campaign NAME once`")
}

test "of two lines that can't be read or placed, the first is rejected" {
  faults: List<Text> = ["channels", "wait 1 day", "send \"a", "send a #1", "\u{a0}end", "a\u{b}b"]
  (first, second) = (each(faults), each(faults))
  expect rejection_of("{first}\n{second}").starts_with("1: ")
}

test "rejects a number that's out of range" {
  expect rejection_of("limit -1 messages in 7 days") == "1: `-1` isn't a count"
  days = each("0", "36501", "1.5", "99999999999999999999")
  expected = "expected a number of days from 1 to 36500, and found `{days}`"
  expect rejection_of("limit 1 message in {days} days") == "1: {expected}"
}

test "a wait may be 0 days, and a badly formed one has to be rounded down" {
  expect edges_of("wait 0 days\nwait 0 day") == [(0, 1, :wait(0, none)), (1, 2, :wait(0, none))]
  days = each("-1", "36501", "0.5", "1.5", "99999999999999999999")
  expect rejection_of("campaign a once\nwait {days} days")
    == "2: expected a number of days from 0 to 36500, and found `{days}`; round down to whole days"
}

test "rejects a bad step or label" {
  start = "{limit}campaign a once\n"
  expect rejection_of("{start}wait 2 hours")
    == "3: expected `wait N days`; round down to whole days"
  expect rejection_of("{start}send") == "3: expected `send MESSAGE`"
  expect rejection_of("{start}check consent") == "3: expected `check opt-out`"
  expect rejection_of("{start}if goto end") == "3: expected `if QUESTION goto LABEL`"
  expect rejection_of("{start}top: send x").starts_with("3: expected `send`, `wait`")
  expect rejection_of("{start}x:\nx:") == "4: the label `x` is taken"
  expect rejection_of("{start}end:") == "3: the label `end` is taken"
  expect rejection_of("{start}goto x\ncampaign b once\nx:") == "3: this campaign has no label `x`"
}

const whole_steps: List<Text> = [
  "send hello",
  "wait 2 days",
  "wait 2 days or until paid goto x",
  "check opt-out",
  "if opted-out goto x",
  "if not opted-out goto y",
  "if has paid goto x",
  "if has lapsed goto end",
  "goto y",
  "end",
]

test "a line is rejected, or else the reader can take every jump that's written on it" {
  var line = each(whole_steps)
  is_run_together = each(false, true)
  if is_run_together {
    line.add("{each(" ", ", ", "; ", " else ", " and then ")}{each(whole_steps)}")
  }

  plan = parse("{limit}campaign a once\n{line}\nsend next\nx:\nsend x\ny:\nsend y") catch _ {
    expect is_run_together
    return
  }

  targets = plan.campaigns[0].edges.filter(edge => edge.from == 0).map(edge => edge.to)
  for (label, step) in [("x", 2), ("y", 3), ("end", 4)] {
    if line.contains("goto {label}") { expect targets.has(step) }
  }
}

test "a line is rejected, or else it has every send and wait that's written on it" {
  var line = each(whole_steps)
  is_run_together = each(false, true)
  if is_run_together {
    separator = each(" ", ",", ";", "/", "\u{a0}", "\u{2014}", " and then ")
    extra = each("send more", "Send more", "SEND:more", "wait 2 days", "Wait 2 days", "wAIT2days")
    line.insert(each(line.size, line.find_bytes(" goto") else line.size), "{separator}{extra}")
  }

  plan = parse("{limit}campaign a once\n{line}\nx:\ny:") catch e {
    expect is_run_together and e.line == 3
    return
  }

  // A wait with a question has a second edge, for its jump.
  edges = plan.campaigns[0].edges.filter(
    edge => edge.action is not :wait(_, some(Until { is_yes: true, .. }))
  )
  expect edges.count(edge => edge.action is :send(_)) == line.lower_ascii().count("send")
  expect edges.count(edge => edge.action is :wait(_, _)) == line.lower_ascii().count("wait")
}

test "`send`, `wait` and `goto` need quotes, unless an ASCII letter touches them" {
  keyword = each("send", "WAIT", "goTo")
  (before, after) = (each("", "-", "2", "é", "re", "Z"), each("", "_", "\"", "é", "ing", "A"))
  wording = "a {before}{keyword}{after}"
  (kind, step) = each(("message", "send {wording}"), ("question", "if {wording} goto end"))
  outcome = rejection_of("{limit}campaign a once\n{step}")
  if before is "re" | "Z" or after is "ing" | "A" {
    expect outcome == "accepted"
  } else {
    expect outcome.starts_with("3: this {kind} contains `{keyword.lower_ascii()}`")
  }
}

test "a message or a question may have any other word of the format" {
  wording = "go to our go-to gotos or resend, await 2 days and check opt-out if the limit may end"
  expect edges_of("send {wording}") == [(0, 1, :send(Message { wording }))]
  expect edges_of("if {wording} goto end")[1] == (0, 1, :answer(wording, true))
}

test "a label or a comment may have any word" {
  expect actions_of("send:\nif late goto send # then wait")
    == [:answer("late", false), :answer("late", true)]
}

const awkward_words: List<Text> = ["send", "Wait,", "goto end", "#2", "#", "opted-out", "é\\"]

test "quoted wording may have any words, and its blank space is tidied" {
  (first, second) = (each(awkward_words), each(awkward_words))
  blank = each("", " \t ")
  quoted = "\"{blank}{first} {blank}{second}{blank}\""
  comment = each("", ` # a "note`)
  wording = "{first} {second}"
  expect actions_of("{blank}send {blank}{quoted}{comment}") == [:send(Message { wording })]
  expect actions_of("{blank}if {blank}{quoted} goto end{comment}")
    == [:answer(wording, false), :answer(wording, true)]
  expect actions_of("{blank}wait 2 days {blank}or until {blank}{quoted} goto end{comment}")
    == wait_or_until(2, wording)
}

// Only the author's lone `#` says that the words after it aren't meant.
test "an unquoted message keeps every word up to a lone `#`, or is rejected" (picks: List<u8>) {
  vocabulary: List<Text> = ["Tip", "No#2", "C#", "#", "#1", "##", "#\u{a0}a", "#\"a\"", "b\""]
  words = ["Our"] + picks.map(pick => vocabulary[Int(pick) % vocabulary.size])
  end = words.find("#") else words.size
  (meant, comment) = (words[..end], words[end..])
  for blank in [" ", "\t"] {
    for (delivery, channels) in [("", ""), ("by text", "channels text")] {
      steps = "{blank}send {meant.join(blank)} {delivery} {comment.join(blank)}\n{channels}"
      if meant.any(word => word.starts_with("#")) {
        rejection = rejection_of_step(steps)
        expect rejection.starts_with("3: ") and rejection.contains("a space after the `#`")
      } else {
        expect actions_of(steps) is [:send(message)] and message.wording == meant.join(" ")
      }
    }
  }
}

test "a word that begins with `#` can't be a message's first, or follow its channel" {
  step = each("send #1 tip by text", "send Tip by text #1", "send Tip by text as service #1")
  expect rejection_with_channels(step).starts_with("4: `#1` may be wording or a comment")
}

test "a closing quote needs no space after it" {
  expect actions_of(`send "a"# note`) == [:send(Message { wording: "a" })]
  expect actions_of(`if "a"goto end`) == [:answer("a", false), :answer("a", true)]
  expect actions_of(`wait 2 day or until "a"goto end`) == wait_or_until(2, "a")
}

test "a quote that doesn't begin the wording is an ordinary character" {
  expect actions_of(`send Our 12" single`) == [:send(Message { wording: `Our 12" single` })]
  expect actions_of(`send The "big # 2"`) == [:send(Message { wording: `The "big` })]
  expect rejection_of_step(`send The "big #2"`).starts_with("3: `#2\"` may be wording")
  expect parse("{limit}campaign \"a once").campaigns[0].name == `"a`
  expect actions_of(`wait 2 days or until a "b goto end`) == wait_or_until(2, `a "b`)
  expect actions_of(`wait 2 days # or until "a`) == [:wait(2, none)]
}

test "a quoted question is never an opt-out check" {
  question = each("opted-out", "not opted-out")
  expect actions_of("if \"{question}\" goto end")
    == [:answer(question, false), :answer(question, true)]
}

test rejection_of_step {
  `send "`                  => "3: the closing quote is missing"
  "send \"a\nsend b\""      => "3: the closing quote is missing"
  `if "a goto end`          => "3: the closing quote is missing"
  `send ""`                 => "3: a message can't be blank"
  "send \"\u{a0}\""         => "3: a message can't be blank"
  `if "  " goto end`        => "3: a question can't be blank"
  `send "a"b`               => "3: unexpected `b` after the closing quote"
  `send "a" "b"`            => "3: unexpected `\"b\"` after the closing quote"
  `send "a" goto end`       => "3: unexpected `goto end` after the closing quote"
  `if "a" or b goto end`    => "3: unexpected `or b` after the closing quote"
  `if "a goto end"`         => "3: expected `if QUESTION goto LABEL`"
  `if "a" goto end; send b` => "3: expected `if QUESTION goto LABEL`"
}

test "a wait with a question leads on when its days run out, or to its label at once" {
  (days, unit) = (each(0, 1, 14, 36500), each("day", "days"))
  (label, step) = each(("top", 0), ("next", 1), ("end", 2))
  ways = wait_or_until(days, "has paid")
  expect edges_of("top:\nwait {days} {unit} or until has  paid goto {label} # note\nnext:\nend")
    == [(0, 1, ways[0]), (0, step, ways[1]), (1, 2, :jump)]
}

test "a wait's question is never an opt-out check, and may have `by`, `or` and `until`" {
  question = each("opted-out", "not opted-out", "opted-out of text", "paid by card or until May")
  ways = wait_or_until(2, question)
  expect edges_of("{each("", "channels text")}\nwait 2 days or until {question} goto end")
    == [(0, 1, ways[0]), (0, 1, ways[1])]
}

test "rejects a wait that lacks part of `or until QUESTION goto LABEL`" {
  ending = each(
    "or until",
    "or until paid",
    "or until goto end",
    "or until paid goto",
    "or until paid # goto end",
    "or until paid goto end now",
    `or until "paid goto end"`,
    "until he paid goto end",
    "and until paid goto end",
  )
  expect rejection_of_step("wait 2 days {ending}")
    == "3: expected `wait N days or until QUESTION goto LABEL`"
}

test "a wait with a question has the days of any wait" {
  days = each("-1", "36501", "0.5")
  expect rejection_of_step("wait {days} days or until paid goto end")
    == rejection_of_step("wait {days} days")
  expect rejection_of_step("wait 2 hours or until paid goto end")
    == rejection_of_step("wait 2 hours")
}

test "a keyword needs a space before quoted wording" {
  expect rejection_of_step(`send"a"`).starts_with("3: expected `send`, `wait`")
  expect rejection_of_step(`wait 2 days or until"a" goto end`).starts_with("3: expected `wait")
}

test "a wait's quoted question is rejected as a branch's is" {
  ending = each(`"a goto end`, `"" goto end`, `" " goto end`, `"a" or b goto end`, `"a"b goto end`)
  rejection = rejection_of_step("if {ending}")
  expect rejection.starts_with("3: ")
  expect rejection_of_step("wait 2 days or until {ending}") == rejection
}

test "a wait's question and label are rejected as a branch's are" {
  ending =
    each("a goto x", "a, Send b goto end", "a; wait 1 day goto end", "a goto x or b goto end")
  rejection = rejection_of_step("if {ending}")
  expect rejection.starts_with("3: ")
  expect rejection_of_step("wait 2 days or until {ending}") == rejection
}

fn message_of(step: Str, channels: Str = "email text") -> Message {
  [:send(message)] = actions_of("{step}\nchannels {channels}") else panic("the step is a send")
  message
}

test "a send ends with its channel, and then may be a service message" {
  (written, wording) = each(
    ("Offers nearby", "Offers nearby"),
    (`"Renew by email as service"`, "Renew by email as service"),
    ("Billed as service", "Billed as service"),
  )
  (ending, is_service) = each(("", false), (" # as service", false), (" as service", true))
  expect message_of("send {written} by text{ending}")
    == Message { wording, channel: "text", is_service }
}

test "a channel can have the name of any word of the format" {
  channel = each("by", "as", "service", "send", "goto", "channels")
  (ending, is_service) = each(("", false), (" as service", true))
  expect message_of("send a by {channel}{ending}", channel)
    == Message { wording: "a", channel, is_service }
}

test "the `channels` line can stand anywhere, and doesn't end a campaign" {
  var lines: List<Text> = [limit, "campaign a once", "send a by text", "x:", "send b by text"]
  lines.insert(each(0..=5), "channels text")
  expect parse(lines.join("\n")).campaigns[0].edges.map(edge => edge.action)
    == ["a", "b"].map(wording => Action.send(Message { wording, channel: "text" }))
}

test "only a message in a plan with channels can't hold `by`" {
  expect actions_of("send Bill by email as service")
    == [:send(Message { wording: "Bill by email as service" })]
  expect actions_of("channels text\nif paid by card goto end")[0] == :answer("paid by card", false)
}

test "each way to check can ask about one channel" {
  (clear, opted_out) = (Action.check("text", false), Action.check("text", true))
  start = "channels text\na:\n"
  expect edges_of("{start}check opt-out of text\nend")
    == [(0, 1, clear), (0, 2, opted_out), (1, 2, :jump)]
  expect edges_of("{start}if opted-out of text goto a") == [(0, 1, clear), (0, 0, opted_out)]
  expect edges_of("{start}if not opted-out of text goto a") == [(0, 0, clear), (0, 1, opted_out)]
}

test "a question about a channel is no check if it's quoted, reworded or the plan has no channels" {
  question = each("opted-out of text", "not opted-out of text")
  expect actions_of("if {question} goto end")[0] == :answer(question, false)
  expect actions_of("channels text\nif \"{question}\" goto end")[0] == :answer(question, false)
  expect actions_of("channels text push\nif {question} or push goto end")[0]
    == :answer("{question} or push", false)
  expect rejection_of_step("check opt-out of text") == "3: expected `check opt-out`"
}

// The line that's given is line 4.
fn rejection_with_channels(line: Str) -> Text { rejection_of_step("channels email text\n{line}") }

test "rejects a send that doesn't end with one channel" {
  step = each(
    "send a",
    "send a by",
    "send a BY text",
    "send by text",
    "send by text as service",
    "send as service",
    "send a as service",
    "send a by email or text",
    "send a by text as marketing",
    "send a by text goto end",
    `send "a by text"`,
  )
  expect rejection_with_channels(step)
    == "4: expected `send MESSAGE by CHANNEL`, which `as service` may follow"
}

test "rejects a second channel or step in a message" {
  (wording, keyword) = each(("a by email and", "by"), ("a,By:email", "by"), ("a; send b", "send"))
  expect rejection_with_channels("send {wording} by text")
    .starts_with("4: this message contains `{keyword}`")
}

test rejection_with_channels {
  "send a by Text"                            => "4: there's no channel named `Text`"
  "send a by push as service"                 => "4: there's no channel named `push`"
  `send "a" by email by text`                 => "4: unexpected `by email` after the closing quote"
  "limit 1 message in 3 days by push"         => "4: there's no channel named `push`"
  "limit 1 message in 3 days by text or text" => "4: `text` is listed twice"
  "limit 1 service message in 3 days"         => "4: expected `limit N messages in N days`"
  "limit 1 message in 3 days or text"         => "4: expected `limit N messages in N days`"
  "check opt-out of push"                     => "4: there's no channel named `push`"
  "if opted-out of push goto end"             => "4: there's no channel named `push`"
  "if not opted-out of push goto end"         => "4: there's no channel named `push`"
  "channels push"                             => "4: there's already a `channels` line"
}

test "rejects a check of several channels" {
  expect rejection_with_channels("check opt-out of text or email")
    == "4: expected `check opt-out` or `check opt-out of CHANNEL`"
}

test "a limit may count only marketing, or only some channels" {
  (kind, is_marketing_only) = each(("", false), ("marketing", true))
  (ending, channels): (Text, List<Text>) =
    each(("", []), ("by by", ["by"]), ("by text or or or by", ["text", "or", "by"]))
  plan = parse("limit 2 {kind} messages in 3 days {ending}\nchannels by or text\ncampaign a once")
  expect plan.limits == [Limit { most: 2, window: 3, is_marketing_only, channels }]
}

test "rejects a limit whose channels aren't joined by `or`" {
  ending = each("", "text or", "text email", "text and email", "text by email")
  expect rejection_with_channels("limit 1 message in 3 days by {ending}")
    == "4: expected `by CHANNEL` or `by CHANNEL or CHANNEL`"
}

test "a limit in a plan with no channels has to count everything" {
  line = each("limit 1 marketing message in 3 days", "limit 1 message in 3 days by text")
  expect rejection_of(line) == "1: expected `limit N messages in N days`"
}

test "rejects a `channels` line that's empty or repeats a name" {
  expect rejection_of("{limit}channels # later") == "2: `channels` needs at least one channel"
  expect rejection_of("{limit}channels a A b a") == "2: `a` is listed twice"
}

const three = "{limit}campaign a once\ncampaign b once\ncampaign c again after 9 days\n"

test "an exclusion holds between each pair, in both directions" {
  plan = parse("exclusive c a\n{three}")
  expect plan.pause(0, 2) == :days(0) and plan.pause(2, 0) == :days(0)
  expect plan.pause(0, 1) is none and plan.pause(1, 2) is none
  expect plan.pause(0, 0) == :forever and plan.pause(2, 2) == :days(9)
  expect parse("{three}exclusive a b c forever\nexclusive a b").exclusions.values()
    == List.filled(6, Pause.forever)
}

test "a cool-off holds in one direction, and the longest wins" {
  plan = parse("""
    {three}cool-off 5 days from a to b
    cool-off 1 day from a to b
    cool-off forever from c to a
    cool-off 2 days from c to a
    exclusive a b c
    """)
  expect plan.pause(0, 1) == :days(5) and plan.pause(1, 0) == :days(0)
  expect plan.pause(2, 0) == :forever and plan.pause(0, 2) == :days(0)
}

test "rejects a bad rule" {
  expect rejection_of("{three}exclusive a forever") == "5: `exclusive` needs at least two campaigns"
  expect rejection_of("{three}exclusive a b a") == "5: `a` is listed twice"
  expect rejection_of("{three}exclusive a d") == "5: there's no campaign named `d`"
  expect rejection_of("{three}campaign forever once") == "5: a campaign can't be named `forever`"
  expect rejection_of("{three}cool-off 3 days").starts_with("5: expected `cool-off N days")
  expect rejection_of("{three}cool-off 3 days from a to a").starts_with("5: write `again after")
  expect rejection_of("{three}cool-off 3 days from a to b")
    == "5: this cool-off needs the line `exclusive a b`"
}

// All that a plan says, apart from its line numbers.
fn meaning_of(text: Str) -> Plan {
  var plan = parse(text)
  for edit campaign in plan.campaigns {
    campaign = Campaign {
      ..campaign,
      line: 0,
      edges: campaign.edges.map(edge => Edge { ..edge, line: 0 }),
    }
  }

  plan
}

// These are all the ways in which Unicode says that a line has to break.
const line_endings: List<Text> = [
  "\n",
  "\r\n",
  "\r",
  "\u{b}",
  "\u{c}",
  "\u{85}",
  "\u{2028}",
  "\u{2029}",
]

test "however a line ends, the plan means the same or is rejected" (seed: u64, position: u16) {
  text = generate(seed, Shape { campaigns: 2, most_steps: 6 }).plan_text()
  lines = text.lines()
  at = 1 + Int(position) % (lines.size - 1)
  for comment in ["", " # a note"] {
    for ending in line_endings {
      changed = "{lines[..at].join("\n")}{comment}{ending}{lines[at..].join("\n")}"
      meaning = meaning_of(changed) catch _ {
        expect not ending.ends_with("\n")
        continue
      }

      expect meaning == meaning_of(text)
    }
  }
}

test "a page break or a stray CR at either end of a line is blank space" {
  expect edges_of("\u{c}\nsend a\r\r\n\rsend b")
    == [(0, 1, :send(Message { wording: "a" })), (1, 2, :send(Message { wording: "b" }))]
}

// These are all of Unicode's white-space characters that aren't ASCII or a line break.
const pasted_spaces: List<Char> = ['\u{a0}', '\u{1680}', '\u{202f}', '\u{205f}', '\u{3000}']
  + List.filled_by(
    11,
    at => Char.of(u32(0x2000 + at)) else panic("U+2000 to U+200A are characters"),
  )

// Returns each campaign's graph, and which of its edges are sends.
fn outline_of(text: Str) -> List<List<(Size, Size, Bool)>> {
  parse(text).campaigns.map(each => each.edges.map(edge => (edge.from, edge.to, edge.is_send())))
}

// Every message ends with a colon, so it would be a label if its line were one word.
test "whatever a line's spaces are, it keeps its step or is rejected" (seed: u64, position: u16) {
  text = generate(seed, Shape { campaigns: 2, most_steps: 6 }).plan_text()
  lines = text.lines().map(line => if line.starts_with("send") { "{line}:" } else { "{line}" })
  at = Int(position) % lines.size
  for space in pasted_spaces {
    code = "U+{Int(space).hex(4).upper_ascii()}"
    for line in ["{space}{lines[at]}", lines[at].replace(" ", "{space}"), "{lines[at]}{space}"] {
      is_in_first_word = line.cut(' ').0.contains("{space}")
      changed = (lines[..at] + [line] + lines[at + 1..]).join("\n")
      outline = outline_of(changed) catch e {
        expect e.line == at + 1 and e.reason.contains(code) == is_in_first_word
        continue
      }

      expect outline == outline_of(lines.join("\n"))
    }
  }
}

test "the first pasted space in a first word is named, even in a label" {
  line = each("a\u{2009}b\u{a0}:", "\u{2009}\u{a0}", "\u{2009}# note", "send\u{2009}\"a\u{a0}b\"")
  expect rejection_of_step(line).starts_with("3: U+2009 isn't an ordinary space")
}

test "a pasted space may be in a comment or in wording" {
  space = each(pasted_spaces)
  wording = "a{space}b"
  expect actions_of("#{space}c\nsend {wording} # {space}\nif \"{wording}\" goto end #{space}")
    == [:send(Message { wording }), :answer(wording, false), :answer(wording, true)]
}

test "an unusual line break in a first word is still called one" {
  line_break = each("\u{b}", "\u{85}", "\u{2028}", "\u{2029}")
  expect rejection_of_step("send\u{a0}a{line_break}b:").contains("may be a line break")
}

test "wording in any other quotes is told to use straight ones" {
  (open, close) = each(("“", "”"), ("‘", "’"), ("„", "“"), ("«", "»"), ("'", "'"))
  (before, after) = each(("send", ""), ("if", "goto end"), ("wait 1 day or until", "goto end"))
  wording = if before == "send" { each("Don't wait", "Tip #1") } else { "asked to send less" }
  expect rejection_of_step("{before} {open}{wording}{close} {after}").contains("straight quotes")
}
