// A slow model of README.md's rules. It plays out everything that a reader can do, a step and a day
// at a time, and uses none of the program's code.
import random

// A target is a step's position, or the number of steps for the end.
pub type Step = send | wait(Int) | check(target: Int) | branch(target: Int) | jump(target: Int)

// `pauses[a][b]` is the days from leaving a to entering b, or none if a reader can be in both.
pub data Model { window: Int, campaigns: List<List<Step>>, pauses: List<List<Int?>> }

const forever = 1000

pub fn generate(seed: u64, campaign_count: Int, most_steps: Int) -> Model {
  var rng = random.new(seed), campaigns = List<List<Step>>()
  for _ in 0..campaign_count {
    size = 1 + rng.below(most_steps)
    campaigns.push(List.filled_by(size, _ => random_step(edit rng, size)))
  }

  var pauses = List.filled(campaign_count, List<Int?>.filled(campaign_count, none))
  for a in 0..campaign_count {
    pauses[a][a] = random_pause(edit rng)
    for b in 0..a {
      if rng.below(3) == 0 { continue }
      pauses[a][b] = random_pause(edit rng)
      pauses[b][a] = random_pause(edit rng)
    }
  }

  Model { window: 1 + rng.below(7), campaigns, pauses }
}

fn random_step(edit rng: random.Rng, size: Int) -> Step {
  match rng.below(10) {
    0..=3 => :send
    4..=6 => :wait(1 + rng.below(3))
    7 => :check(rng.below(size + 1))
    8 => :branch(rng.below(size + 1))
    else => :jump(rng.below(size + 1))
  }
}

fn random_pause(edit rng: random.Rng) -> Int { [0, 0, 1, 2, 3, forever, forever][rng.below(7)] }

fn pause_text(days: Int) -> Text {
  if days == forever { "forever" } else { "{days} days" }
}

// Each send is named by its step's position.
pub fn Model.plan_text(self, limit: Int) -> Text {
  var text = "limit {limit} messages in {@window} days\n"
  for a, steps in @campaigns {
    again = @pauses[a][a] else panic("a reader is never in one campaign twice at once")
    text.add("campaign c{a} {if again == forever { "once" } else { "again after {again} days" }}\n")
    for at, step in steps {
      text.add("s{at}:\n")
      text.add(match step {
        :send => "send {at}\n"
        :wait(days) => "wait {days} days\n"
        :check(target) => "if opted-out goto s{target}\n"
        :branch(target) => "if opened goto s{target}\n"
        :jump(target) => "goto s{target}\n"
      })
    }

    text.add("s{steps.size}:\n")
    for b, pause in @pauses[a] {
      if b != a and pause is some(days) {
        text.add("exclusive c{a} c{b}\ncool-off {pause_text(days)} from c{a} to c{b}\n")
      }
    }
  }

  text
}

// `steps` has none for each campaign that the reader isn't in. `waits` are the days until they can
// move in each campaign, and `cool_offs` the days until they can enter it.
type Reader { steps: List<Int?>, waits: List<Int>, cool_offs: List<Int> }

fn Reader.tomorrow(self) -> Reader {
  Reader {
    steps: @steps,
    waits: @waits.map(days => max(days - 1, 0)),
    cool_offs: @cool_offs.map(days => if days == forever { days } else { max(days - 1, 0) }),
  }
}

fn next_steps(step: Step, at: Int) -> List<Int> {
  match step {
    :send | :wait(_) => [at + 1]
    :check(target) | :branch(target) => [at + 1, target]
    :jump(target) => [target]
  }
}

// Returns each thing that can happen next on the same day, with the messages that it sends.
fn Model.moves(self, reader: Reader) -> List<(Reader, Int)> {
  var moves = List<(Reader, Int)>()
  for a, steps in @campaigns {
    var next = copy reader
    if reader.steps[a] is some(at) {
      if reader.waits[a] > 0 { continue }
      if at == steps.size {
        next.steps[a] = none
        for b, pause in @pauses[a] { next.cool_offs[b] = max(next.cool_offs[b], pause else 0) }
        moves.push((next, 0))
        continue
      }

      if steps[at] is :wait(days) { next.waits[a] = days }
      for target in next_steps(steps[at], at) {
        next.steps[a] = target
        moves.push((next, if steps[at] is :send { 1 } else { 0 }))
      }
    } else if reader.cool_offs[a] == 0 {
      var is_excluded = false
      for b, step in reader.steps {
        if step is not none and @pauses[b][a] is not none { is_excluded = true }
      }

      next.steps[a] = 0
      if not is_excluded { moves.push((next, 0)) }
    }
  }

  moves
}

fn Model.every_reader(self) -> Set<Reader> {
  zeros = List.filled(@campaigns.size, 0)
  var seen = Set<Reader>(), pending = List<Reader>()
  pending.push(Reader { steps: List.filled(@campaigns.size, none), waits: zeros, cool_offs: zeros })
  while pending.pop() is some(reader) {
    if seen.has(reader) { continue }
    seen.add(reader)
    pending.push(reader.tomorrow())
    for (next, _) in @moves(reader) { pending.push(next) }
  }

  seen
}

// Opens the window on every reader that there could ever be. A day may pass at any point, so this
// also covers waits that take longer than they say.
pub fn Model.most_messages(self) -> Int {
  var pending = @every_reader().map(reader => (reader, 0)), most = 0
  for _ in 0..@window {
    var counts = Map<Reader, Int>(), queue = Deque<(Reader, Int)>()
    for entry in pending { queue.push_back(entry) }
    while queue.pop_front() is some((reader, count)) {
      if (counts.get(reader) else -1) >= count { continue }
      counts[reader] = count
      most = max(most, count)
      for (next, messages) in @moves(reader) { queue.push_back((next, count + messages)) }
    }

    pending = counts.map((reader, count) => (reader.tomorrow(), count))
  }

  most
}

pub fn Model.has_sending_loop(self) -> Bool {
  for a, steps in @campaigns {
    for send, step in steps {
      if step is not :send { continue }
      var reached: List<Int> = [send + 1]
      for _ in 0..=steps.size {
        for at in copy reached {
          if at == steps.size {
            if @pauses[a][a] == 0 { reached.push_unique(0) }
          } else if steps[at] is not :wait(_) {
            for next in next_steps(steps[at], at) { reached.push_unique(next) }
          }
        }
      }

      if reached.has(send) { return true }
    }
  }

  false
}

// Returns the sends that a reader can get after opting out. They may do so before they enter, in a
// wait, or just in time for a check.
pub fn sends_after_opting_out(steps: [Step]) -> List<Int> {
  var reached: List<(Int, Bool)> = [(0, true)]
  for _ in 0..2 * steps.size {
    for (at, has_opted_out) in copy reached {
      match steps.get(at) else continue {
        :wait(_) => reached.push_unique((at + 1, true))
        :check(target) => {
          reached.push_unique((at + 1, false))
          reached.push_unique((target, true))
        }
        step => for next in next_steps(step, at) { reached.push_unique((next, has_opted_out)) }
      }
    }
  }

  List.filled_by(steps.size, at => at).filter(at => steps[at] is :send and reached.has((at, true)))
}
