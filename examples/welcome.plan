limit 2 messages in 7 days

campaign welcome once
  check opt-out
  send Welcome
  wait 3 days
  send Get the app

campaign offer once
  check opt-out
  send Half price
