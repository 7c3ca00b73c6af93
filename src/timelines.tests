import ./parser

test "a handover stays in order while another campaign runs beside it" {
  steps = "send x\nwait 2 days\nsend y"
  plan = parser.parse("""
    limit 0 messages in 2 days
    exclusive a b
    campaign a once\n{steps}
    campaign b once\n{steps}
    campaign c once\n{steps}
    """)
  history = [
    Run { campaign: 1, start: -2, path: plan.campaigns[1].edges },
    Run { campaign: 2, start: -1, path: plan.campaigns[2].edges },
    Run { campaign: 0, start: 0, path: plan.campaigns[0].edges },
  ]
  timeline = Timeline(plan, plan.limits[0], history)
  expect timeline.window == DayRange { first: 3, last: 4 }
  expect timeline.events.map(event => event.day) == [1, 1, 1, 2, 2, 2, 3, 3, 3, 3, 3, 4, 4, 5, 5]
  expect timeline.events.map(event => event.run) == [0, 0, 0, 1, 1, 1, 0, 0, 2, 2, 2, 1, 1, 2, 2]
  expect timeline.message_numbers().map(number => number else 0)
    == [0, 0, 0, 0, 0, 0, 1, 0, 0, 2, 0, 3, 0, 0, 0]
}
