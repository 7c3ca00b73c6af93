// A slow model of README.md's rules. It plays out everything that a reader can do, a step and a day
// at a time, and uses none of the program's code.

// This stands in for a number of days, and is more than any plan can give.
pub const forever = 1_000_000

// A target is a step's position, or the number of steps for the end. A check with no channel asks
// about them all.
pub type Step =
  | send(channel: Text?, is_service: Bool)
  | wait(Int)
  | wait_until(days: Int, target: Int)
  | check(channel: Text?)
  | if_opted_out(channel: Text?, target: Int)
  | if_not_opted_out(channel: Text?, target: Int)
  | branch(target: Int)
  | jump(target: Int)
  | end

pub data Campaign { again: Int, steps: List<Step> }

pub type Rule =
  | exclusive(members: List<Int>, is_forever: Bool)
  | cool_off(from: Int, to: Int, days: Int)

pub data Limit { most: Int, window: Int, is_marketing: Bool = false, channels: List<Text> = [] }

pub fn Limit.counts(self, step: Step) -> Bool {
  :send(channel, is_service) = step else return false
  is_right_kind = not is_service or not @is_marketing
  is_right_kind and (@channels.is_empty() or @channels.any(each => channel == each))
}

// Returns the words that end the limit's line, if it names channels.
pub fn Limit.ending(self) -> Text {
  if @channels.is_empty() { "" } else { " by {@channels.join(" or ")}" }
}

// `pauses[a][b]` is the days from leaving a to entering b, or none if a reader can be in both.
pub data Model {
  channels: List<Text> = [],
  limits: List<Limit>,
  campaigns: List<Campaign>,
  rules: List<Rule>,
  pauses: List<List<Int?>>,
}

pub fn Model.new(limits: [Limit], campaigns: [Campaign], rules: [Rule]) -> Model {
  pauses = List.filled_by(campaigns.size, a => List<Int?>.filled_by(campaigns.size, b => {
    if a == b { campaigns[a].again } else { rules.filter_map(rule => rule.pause(a, b)).max() }
  }))

  Model { limits, campaigns, rules, pauses }
}

fn Rule.pause(self, a: Int, b: Int) -> Int? {
  match self {
    :exclusive(members, is_forever) if members.has(a) and members.has(b) => if is_forever {
      forever
    } else {
      0
    }
    :cool_off(from, to, days) if from == a and to == b => days
    else => none
  }
}

// Multiplies every number of days.
pub fn Model.stretched(self, factor: Int) -> Model {
  var campaigns = copy @campaigns, rules = copy @rules
  for edit campaign in campaigns {
    if campaign.again != forever { campaign.again *= factor }
    for edit step in campaign.steps {
      if step is :wait(days) { step = :wait(days * factor) }
      if step is :wait_until(days, target) { step = :wait_until(days * factor, target) }
    }
  }

  for edit rule in rules {
    if rule is :cool_off(from, to, days) and days != forever {
      rule = :cool_off(from, to, days * factor)
    }
  }

  limits = @limits.map(limit => Limit { ..limit, window: limit.window * factor })
  Model { ..Model(limits, campaigns, rules), channels: @channels }
}

pub fn Model.with_first_limit(self, most: Int, window: Int) -> Model {
  Model { ..self, limits: [Limit { ..@limits[0], most, window }] + @limits[1..] }
}

// Campaigns are named c0, c1 and so on. The first limit and half of the rules come before them.
pub fn Model.plan_text(self) -> Text {
  var text = "{@limits[0].statement()}\n"
  for rule in @rules[..@rules.size / 2] { text.add("{rule.statement()}\n") }
  for a, campaign in @campaigns {
    again = if campaign.again == forever { "once" } else { "again after {campaign.again} days" }
    text.add("campaign c{a} {again}\n")
    for at in 0..campaign.steps.size { text.add("s{at}:\n{campaign.statement(at)}\n") }
    text.add("s{campaign.steps.size}:\n")
  }

  for rule in @rules[@rules.size / 2..] { text.add("{rule.statement()}\n") }
  for limit in @limits[1..] { text.add("{limit.statement()}\n") }
  if not @channels.is_empty() { text.add("channels {@channels.join(" ")}\n") }
  text
}

pub fn Model.heading_line(self, campaign: Int) -> Int {
  2 + @rules.size / 2 + @campaigns[..campaign].sum(each => 2 * each.steps.size + 2)
}

pub fn Model.step_line(self, campaign: Int, at: Int) -> Int { @heading_line(campaign) + 2 * at + 2 }

fn Limit.statement(self) -> Text {
  noun = if @is_marketing { "marketing messages" } else { "messages" }
  "limit {@most} {noun} in {@window} days{@ending()}"
}

fn Rule.statement(self) -> Text {
  match self {
    :exclusive(members, is_forever) => {
      names = members.map(member => "c{member}").join(" ")
      if is_forever { "exclusive {names} forever" } else { "exclusive {names}" }
    }
    :cool_off(from, to, days) if days == forever => "cool-off forever from c{from} to c{to}"
    :cool_off(from, to, days) => "cool-off {days} days from c{from} to c{to}"
  }
}

// Each send is named by its step's position.
fn Campaign.statement(self, at: Int) -> Text {
  match @steps[at] {
    :send(channel, is_service) => "send {at}{delivery(channel, is_service)}"
    :wait(days) => "wait {days} days"
    :wait_until(days, target) if target == @steps.size => "wait {days} days or until paid goto end"
    :wait_until(days, target) => "wait {days} days or until paid goto s{target}"
    :check(channel) => "check opt-out{of_channel(channel)}"
    :if_opted_out(channel, target) => "if opted-out{of_channel(channel)} goto s{target}"
    :if_not_opted_out(channel, target) => "if not opted-out{of_channel(channel)} goto s{target}"
    :branch(target) if target == @steps.size => "if opened goto end"
    :branch(target) => "if opened goto s{target}"
    :jump(target) => "goto s{target}"
    :end => "end"
  }
}

// Returns the words that follow a message, in a plan or a report.
pub fn delivery(channel: Text?, is_service: Bool) -> Text {
  name = channel else return ""
  if is_service { " by {name} as service" } else { " by {name}" }
}

pub fn of_channel(channel: Text?) -> Text {
  if channel is some(name) { " of {name}" } else { "" }
}

// `is_yes` answers the step's question, or for a check, whether the reader has opted out.
pub fn Campaign.step_after(self, at: Int, is_yes: Bool) -> Int {
  match @steps[at] {
    :send(_, _) | :wait(_) => at + 1
    :check(_) => if is_yes { @steps.size } else { at + 1 }
    :if_opted_out(_, target) | :branch(target) | :wait_until(_, target) => if is_yes {
      target
    } else {
      at + 1
    }
    :if_not_opted_out(_, target) => if is_yes { at + 1 } else { target }
    :jump(target) => target
    :end => @steps.size
  }
}

fn Campaign.next_steps(self, at: Int) -> List<Int> {
  (no, yes) = (@step_after(at, false), @step_after(at, true))
  if no == yes { [no] } else { [no, yes] }
}

// Returns each step that a reader can go to from this one, with the days that it may take them.
fn Campaign.ways_on(self, at: Int) -> List<(Int, Int)> {
  match @steps[at] {
    :wait(days) => [(at + 1, days)]
    :wait_until(days, target) => List.filled_by(days + 1, day => (target, day)) + [(at + 1, days)]
    else => @next_steps(at).map(next => (next, 0))
  }
}

// `steps` has none for each campaign that the reader isn't in. `waits` are the days until they can
// move in each campaign, and `cool_offs` the days until they can enter it.
type Reader { steps: List<Int?>, waits: List<Int>, cool_offs: List<Int> }

fn Reader.tomorrow(self) -> Reader {
  Reader {
    steps: @steps,
    waits: @waits.map(days => max(days - 1, 0)),
    cool_offs: @cool_offs.map(days => if days == forever { days } else { max(days - 1, 0) }),
  }
}

// Returns each thing that can happen next on the same day, with the limit's messages that it sends.
fn Model.moves(self, limit: Limit, reader: Reader) -> List<(Reader, Int)> {
  var moves = List<(Reader, Int)>()
  for a, campaign in @campaigns {
    steps = campaign.steps
    var next = copy reader
    if reader.steps[a] is some(at) {
      if reader.waits[a] > 0 { continue }
      if at == steps.size {
        next.steps[a] = none
        for b, pause in @pauses[a] { next.cool_offs[b] = max(next.cool_offs[b], pause else 0) }
        moves.push((next, 0))
        continue
      }

      for (target, days) in campaign.ways_on(at) {
        next.steps[a] = target
        next.waits[a] = days
        moves.push((next, if limit.counts(steps[at]) { 1 } else { 0 }))
      }
    } else if reader.cool_offs[a] == 0 {
      var is_excluded = false
      for b, step in reader.steps {
        if step is not none and @pauses[b][a] is not none { is_excluded = true }
      }

      next.steps[a] = 0
      if not is_excluded { moves.push((next, 0)) }
    }
  }

  moves
}

fn Model.every_reader(self, limit: Limit) -> Set<Reader> {
  zeros = List.filled(@campaigns.size, 0)
  var seen = Set<Reader>(), pending = List<Reader>()
  pending.push(Reader { steps: List.filled(@campaigns.size, none), waits: zeros, cool_offs: zeros })
  while pending.pop() is some(reader) {
    if seen.has(reader) { continue }
    seen.add(reader)
    pending.push(reader.tomorrow())
    for (next, _) in @moves(limit, reader) { pending.push(next) }
  }

  seen
}

// Opens the window on every reader that there could ever be. A day may pass at any point, so this
// also covers waits that take longer than they say.
pub fn Model.most_messages(self, limit: Limit) -> Int {
  var pending = @every_reader(limit).map(reader => (reader, 0)), most = 0
  for _ in 0..limit.window {
    var counts = Map<Reader, Int>(), queue = Deque<(Reader, Int)>()
    for entry in pending { queue.push_back(entry) }
    while queue.pop_front() is some((reader, count)) {
      if (counts.get(reader) else -1) >= count { continue }
      counts[reader] = count
      most = max(most, count)
      for (next, messages) in @moves(limit, reader) { queue.push_back((next, count + messages)) }
    }

    pending = counts.map((reader, count) => (reader.tomorrow(), count))
  }

  most
}

pub fn Model.bounds(self) -> List<Int> { @limits.map(limit => @most_messages(limit)) }

// Returns where a reader can go next on the same day, from a step or from the campaign's end.
pub fn Campaign.same_day_steps(self, at: Int) -> List<Int> {
  if at == @steps.size {
    return if @again == 0 { [0] } else { [] }
  }

  @ways_on(at).filter_map(((next, days)) => if days == 0 { next } else { none })
}

pub fn Model.is_rejected(self) -> Bool { @has_sending_loop() or not @uncounted_lines().is_empty() }

// Returns the line of each marketing send that no limit counts.
pub fn Model.uncounted_lines(self) -> List<Int> {
  var lines = List<Int>()
  for a, campaign in @campaigns {
    for at, step in campaign.steps {
      if step is :send(_, false) and not @limits.any(limit => limit.counts(step)) {
        lines.push(@step_line(a, at))
      }
    }
  }

  lines
}

pub fn Model.has_sending_loop(self) -> Bool {
  @campaigns.any(campaign => campaign.has_sending_loop())
}

pub fn Campaign.has_sending_loop(self) -> Bool {
  for send, step in @steps {
    if step is not :send(_, _) { continue }
    var reached: List<Int> = [send + 1]
    for _ in 0..=@steps.size {
      for at in copy reached {
        for next in @same_day_steps(at) { reached.push_unique(next) }
      }
    }

    if reached.has(send) { return true }
  }

  false
}

// Returns the marketing sends that a reader can get after opting out of their channel. They may do
// so before they enter, in a wait, or just in time for a check. This follows all of a reader's
// channels at once, by keeping a list of those that they may have opted out of.
pub fn Campaign.sends_after_opting_out(self) -> List<Int> {
  var all = List<Text?>()
  for step in @steps {
    if step is :send(channel, _) { all.push_unique(channel) }
  }

  var reached = Set<(Int, List<Text?>)>(), pending: List<(Int, List<Text?>)> = [(0, all)]
  while pending.pop() is some((at, opted_out)) {
    if reached.has((at, opted_out)) { continue }
    reached.add((at, opted_out))
    match @steps.get(at) else continue {
      :wait(_) | :wait_until(_, _) => for next in @next_steps(at) { pending.push((next, all)) }
      :check(asked) | :if_opted_out(asked, _) | :if_not_opted_out(asked, _) => {
        covered = if asked is none { all } else { [asked] }
        if_clear = opted_out.filter(channel => not covered.has(channel))
        if_found = all.filter(channel => opted_out.has(channel) or covered.has(channel))
        pending.push((@step_after(at, false), if_clear))
        pending.push((@step_after(at, true), if_found))
      }
      else => for next in @next_steps(at) { pending.push((next, opted_out)) }
    }
  }

  List.filled_by(@steps.size, at => at).filter(send => {
    :send(channel, false) = @steps[send] else return false
    reached.any(((at, opted_out)) => at == send and opted_out.has(channel))
  })
}

pub fn Campaign.unreachable_sends(self) -> List<Int> {
  var reached: List<Int> = [0]
  for _ in 0..@steps.size {
    for at in reached.filter(each => each < @steps.size) {
      for next in @next_steps(at) { reached.push_unique(next) }
    }
  }

  List
    .filled_by(@steps.size, at => at)
    .filter(at => @steps[at] is :send(_, _) and not reached.has(at))
}
