channels email text
limit 4 marketing messages in 7 days
limit 1 message in 3 days by text

campaign renewal again after 300 days
  if opted-out of email goto remind
  send Time to renew by email
remind:
  wait 3 days
  if opted-out of text goto bill
  send "Renew by Friday" by text
bill:
  wait 3 days
  send Receipt by email as service
