limit 4 messages in 7 days

campaign welcome once
  check opt-out
  send Welcome
  wait 3 days
  if has the app goto end
  check opt-out
  send Get the app

campaign renewal again after 300 days
remind:
  check opt-out
  send Time to renew
  wait 3 days
  if renewed goto thanks
  if lapsed goto end
  goto remind
thanks:
  send Thank you

campaign win-back again after 90 days
  check opt-out
  send We miss you
  wait 2 days
  check opt-out
  send Half price

exclusive welcome win-back
exclusive renewal win-back
cool-off 14 days from renewal to win-back
cool-off 14 days from win-back to renewal
