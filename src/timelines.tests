import ./helpers { plan_of, whole_run }

test "a handover stays in order while another campaign runs beside it" {
  steps = "send x; wait 2 days; send y"
  three = "campaign a once; {steps}; campaign b once; {steps}; campaign c once; {steps}"
  plan = plan_of("exclusive a b; {three}", window: 2)
  history = [whole_run(plan, 1, -2), whole_run(plan, 2, -1), whole_run(plan, 0, 0)]
  timeline = Timeline(plan, history)
  expect timeline.window(plan.limits[0]) == DayRange { first: 3, last: 4 }
  expect timeline.events.map(event => event.day) == [1, 1, 1, 2, 2, 2, 3, 3, 3, 3, 3, 4, 4, 5, 5]
  expect timeline.events.map(event => event.run) == [0, 0, 0, 1, 1, 1, 0, 0, 2, 2, 2, 1, 1, 2, 2]
  expect timeline.message_numbers(plan.limits[0]).map(number => number else 0)
    == [0, 0, 0, 0, 0, 0, 1, 0, 0, 2, 0, 3, 0, 0, 0]
}
