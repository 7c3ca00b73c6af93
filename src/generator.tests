// Makes up plans for the model. Between them, they use every statement in README.md.
import random
import ./model { Campaign, Limit, Model, Rule, Step, forever }

pub data Shape {
  campaigns: Int,
  most_steps: Int,
  longest_wait: Int = 3,  // This limits the pauses too.
  longest_window: Int = 7,
  limits: Int = 1,
  channels: List<Text> = [],
}

pub const three_channels: List<Text> = ["email", "text", "push"]

pub fn generate(seed: u64, shape: Shape) -> Model {
  var rng = random.new(seed)
  campaigns = List.filled_by(shape.campaigns, _ => random_campaign(edit rng, shape))
  rules = random_rules(edit rng, shape)
  limits = List.filled_by(shape.limits, _ => random_limit(edit rng, shape))
  Model { ..Model(limits, campaigns, rules), channels: shape.channels }
}

// The last campaign is a short series. It excludes each of the others, which loop.
pub fn generate_newsletters(seed: u64, newsletters: Int, longest_window: Int) -> Model {
  var rng = random.new(seed), campaigns = List<Campaign>(), rules = List<Rule>()
  issue: List<Step> = [:check(none), :send(none, false)]
  for at in 0..newsletters {
    welcome: List<Step> = if rng.chance(0.3) { [:send(none, false), :wait(1)] } else { [] }
    steps = welcome + issue + [:wait(1 + rng.below(4)), :jump(welcome.size)]
    campaigns.push(Campaign { again: rng.below(4), steps })
    rules.push(:exclusive([at, newsletters], false))
    if rng.chance(0.3) { rules.push(:cool_off(at, newsletters, rng.below(3))) }
    if rng.chance(0.3) { rules.push(:cool_off(newsletters, at, rng.below(3))) }
  }

  burst = List<Step>.filled(1 + rng.below(3), :send(none, false))
  steps = issue + [:wait(rng.below(3))] + burst
  campaigns.push(Campaign { again: 1 + rng.below(6), steps })
  Model([Limit { most: 0, window: 1 + rng.below(longest_window) }], campaigns, rules)
}

fn random_limit(edit rng: random.Rng, shape: Shape) -> Limit {
  window = 1 + rng.below(shape.longest_window)
  limit = Limit { most: rng.below(7), window }
  if shape.channels.is_empty() { return limit }

  size = min([0, 1, 1, 1, 2, 3][rng.below(6)], shape.channels.size)
  Limit { ..limit, is_marketing: rng.chance(0.5), channels: rng.sample(shape.channels, size) }
}

// Few campaigns keep a sending loop, since one is enough to reject the whole plan.
fn random_campaign(edit rng: random.Rng, shape: Shape) -> Campaign {
  loop {
    size = if rng.chance(0.02) { 0 } else { 1 + rng.below(shape.most_steps) }
    campaign = Campaign {
      again: random_pause(edit rng, shape),
      steps: List.filled_by(size, _ => random_step(edit rng, shape, size)),
    }

    if not campaign.has_sending_loop() or rng.below(shape.campaigns) == 0 { return campaign }
  }
}

fn random_step(edit rng: random.Rng, shape: Shape, size: Int) -> Step {
  target = rng.below(size + 1)

  // It takes more checks to cover several channels.
  match rng.below(if shape.channels.is_empty() { 27 } else { 36 }) {
    0..=7 => random_send(edit rng, shape)
    8..=13 => :wait(1 + rng.below(shape.longest_wait))
    14 | 27..=29 => :check(random_asked(edit rng, shape))
    15 | 30..=32 => :if_opted_out(random_asked(edit rng, shape), target)
    16 | 33..=35 => :if_not_opted_out(random_asked(edit rng, shape), target)
    17 | 18 => :branch(target)
    19 | 20 => :jump(target)
    21 | 22 => :wait(0)
    23..=25 => :wait_until(rng.below(shape.longest_wait + 1), target)
    else => :end
  }
}

fn random_send(edit rng: random.Rng, shape: Shape) -> Step {
  if shape.channels.is_empty() { return :send(none, false) }
  :send(rng.choice(shape.channels), rng.chance(0.3))
}

fn random_asked(edit rng: random.Rng, shape: Shape) -> Text? {
  if shape.channels.is_empty() or rng.chance(0.4) { none } else { rng.choice(shape.channels) }
}

fn random_pause(edit rng: random.Rng, shape: Shape) -> Int {
  match rng.below(7) {
    0 | 1 => 0
    2 | 3 => forever
    else => 1 + rng.below(shape.longest_wait)
  }
}

// The rules come in any order, and several may be about the same two campaigns.
fn random_rules(edit rng: random.Rng, shape: Shape) -> List<Rule> {
  var rules = List<Rule>()
  if shape.campaigns < 2 { return rules }

  everyone = List.filled_by(shape.campaigns, campaign => campaign)
  for _ in 0..rng.below(shape.campaigns + 1) {
    size = min([2, 2, 2, 3, 3, 4][rng.below(6)], shape.campaigns)
    members = rng.sample(everyone, size)
    rules.push(:exclusive(members, rng.chance(0.15)))
    for _ in 0..rng.below(2 * size) {
      pair = rng.sample(members, 2)
      rules.push(:cool_off(pair[0], pair[1], random_pause(edit rng, shape)))
    }
  }

  rng.shuffle(edit rules)
  rules
}

test "the plans use every statement" {
  shape = Shape { campaigns: 3, most_steps: 5, longest_wait: 10, longest_window: 30 }
  text = List.filled_by(200, seed => generate(u64(seed), shape).plan_text()).join("")
  statements: List<Text> = [
    "in 30 days",
    "campaign c0 once",
    "campaign c0 again after 0 days",
    "exclusive c0 c1",
    "exclusive c0 c1 c2",
    "exclusive c0 c1 forever",
    "exclusive c0 c1 c2 forever",
    "cool-off 10 days from c0 to c1",
    "cool-off forever from c0 to c1",
    "send 0",
    "wait 0 days",
    "wait 10 days",
    "wait 0 days or until paid goto end",
    "wait 10 days or until paid goto end",
    "days or until paid goto s0",
    "check opt-out",
    "if opted-out goto s0",
    "if not opted-out goto s0",
    "if opened goto end",
    "\ngoto s0",
    "\nend",
  ]
  expect statements.filter(statement => not text.contains("{statement}\n")) == []
}

test "the plans with channels use every statement about them" {
  shape = Shape { campaigns: 2, most_steps: 5, limits: 3, channels: three_channels }
  text = List.filled_by(200, seed => generate(u64(seed), shape).plan_text()).join("")
  statements: List<Text> = [
    "channels email text push",
    "marketing messages in 7 days",
    "marketing messages in 7 days by text",
    "days by push or email or text",
    "send 0 by text",
    "check opt-out",
    "check opt-out of text",
    "if opted-out of text goto s0",
    "if not opted-out of text goto s0",
    "send 0 by push as service",
  ]
  expect statements.filter(statement => not text.contains("{statement}\n")) == []
}

test "most plans with channels get a report, and some miss a marketing send" {
  shape = Shape { campaigns: 2, most_steps: 6, limits: 3, channels: three_channels }
  plans = List.filled_by(200, seed => generate(u64(seed), shape))
  expect plans.count(plan => not plan.is_rejected()) >= 120
  expect plans.count(plan => not plan.has_sending_loop() and plan.is_rejected()) >= 5
}
