// What can happen to one reader. A history is a list of runs, in the order that they begin. Its
// days are numbered so that the window begins on day 0.
import ./campaigns { Edge, days_taken, is_path, step_after }
import ./plans { Limit, Plan }

// A reader enters a campaign on the day `start`, and follows `path`. If that stops short of the
// exit, they're still in the campaign. `campaign` is a position in the plan.
pub data Run { campaign: Size, start: Int, path: List<Edge> }

// The definitions below say what a plan means, and the claims about the bound rest on them.

pub spec fn is_possible(plan: Plan, history: [Run]) -> Bool {
  (every run in history { is_run(plan, run) }) and every later in 0..history.size {
    every earlier in 0..later { may_follow(plan, history[earlier], history[later]) }
  }
}

pub spec fn is_run(plan: Plan, run: Run) -> Bool {
  run.campaign < plan.campaigns.size and is_path(plan.campaigns[run.campaign], run.path)
}

// If two campaigns are exclusive, or are the same one, the reader has to leave the first and sit
// out its pause before they enter the second.
pub spec fn may_follow(plan: Plan, earlier: Run, later: Run) -> Bool {
  earlier.start <= later.start and match plan.pause(earlier.campaign, later.campaign) {
    none => true
    some(:forever) => false
    some(:days(days)) => earlier.campaign < plan.campaigns.size
      and step_after(earlier.path) == plan.campaigns[earlier.campaign].exit
      and earlier.start + days_taken(earlier.path) + days <= later.start
  }
}

pub spec fn messages_received(limit: Limit, history: [Run]) -> Int {
  history.sum(run => sent_in_window(limit, run.start, run.path))
}

pub spec fn sent_in_window(limit: Limit, start: Int, path: [Edge]) -> Int {
  claim result >= 0
  claim if start >= limit.window or start + days_taken(path) < 0 { result == 0 }

  last = path.last() else return 0
  before = path[..path.size - 1]
  day = start + days_taken(before)
  sent_in_window(limit, start, before)
    + if 0 <= day < limit.window { limit.messages(last) } else { 0 }
}

pub fn Run.has_ended(self, plan: Plan) -> Bool {
  (@path.last()?.to else 0) == plan.campaigns[@campaign].exit
}

// Plays a history out against the plan. Returns the limit's messages in its window, or none if it
// breaks one of the plan's rules.
pub fn replay(plan: Plan, limit: Limit, history: [Run]) -> Size? {
  claim if result is some(messages) {
    is_possible(plan, history) and messages == messages_received(limit, history)
  }

  // A run that may follow a campaign's latest run may follow its earlier ones too.
  var total: Size = 0, outcomes = List<Outcome>(), latest_runs = Map<Size, Size>()
  for at, run in history {
    invariant outcomes.size == at and is_possible(plan, history[..at])
    invariant every i in 0..at {
      outcomes[i].last_day == history[i].start + days_taken(history[i].path)
    }

    invariant every i in 0..at {
      latest_runs.get(history[i].campaign) is some(latest)
        and i <= latest < at
        and history[latest].campaign == history[i].campaign
    }

    outcome = try replay_run(plan, limit, run)
    for _, earlier in latest_runs {
      if not keeps_pause(plan, history[earlier], outcomes[earlier].last_day, run) { return none }
    }

    prove every i in 0..at { may_follow(plan, history[i], run) }
    total += outcome.messages
    outcomes.push(outcome)
    latest_runs[run.campaign] = at
  }

  total
}

type Outcome { messages: Size, last_day: Int }

fn replay_run(plan: Plan, limit: Limit, run: Run) -> Outcome? {
  claim if result is some(outcome) {
    is_run(plan, run)
      and outcome.messages == sent_in_window(limit, run.start, run.path)
      and outcome.last_day == run.start + days_taken(run.path)
  }

  campaign = try plan.campaigns.get(run.campaign)
  var step: Size = 0, day = run.start, messages: Size = 0
  for at, edge in run.path {
    invariant is_path(campaign, run.path[..at]) and step == step_after(run.path[..at])
    invariant day == run.start + days_taken(run.path[..at])

    if edge.from != step or not campaign.has_edge(edge) { return none }
    if 0 <= day < limit.window { messages += limit.messages(edge) }
    step = edge.to
    day += edge.days()
  }

  Outcome { messages, last_day: day }
}

fn keeps_pause(plan: Plan, earlier: Run, last_day: Int, later: Run) -> Bool {
  match plan.pause(earlier.campaign, later.campaign) {
    none => earlier.start <= later.start
    some(:forever) => false
    some(:days(days)) => earlier.has_ended(plan) and last_day + days <= later.start
  }
}
