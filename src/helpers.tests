// Builds the plans, campaigns and runs that the tests of single modules use.
import ./campaigns { Campaign }
import ./histories { Run }
import ./parser
import ./plans { Plan }

// The lines are separated by semicolons. The plan's limit is added after them.
pub fn plan_of(lines: Str, window: Int = 7) -> Plan {
  parser.parse("{lines}; limit 0 messages in {window} days".replace("; ", "\n"))
}

// The campaign's heading is line 1, so its steps begin on line 2.
pub fn campaign_of(steps: Str, again: Str = "once") -> Campaign {
  plan_of("campaign a {again}; {steps}").campaigns[0]
}

// Takes every step of a campaign that has no branch or jump.
pub fn whole_run(plan: Plan, campaign: Size, start: Int) -> Run {
  Run { campaign, start, path: plan.campaigns[campaign].edges }
}
