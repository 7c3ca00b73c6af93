import ./helpers { campaign_of }

fn loop_in(steps: Str, again: Str = "once") -> List<Size>? {
  find_sending_loop(campaign_of(steps, again)).map(walk => walk.map(edge => edge.line))
}

test "finds a sending loop with no wait" {
  expect loop_in("top:; check opt-out; send a; goto top") == [4, 5, 3]
}

test "finds one whose wait can be skipped" {
  expect loop_in("top:; send a; if keen goto top; wait 1 day; goto top") == [3, 4]
}

test "finds one that nobody can reach yet" {
  expect loop_in("end; top:; send a; goto top") == [4, 5]
}

test "finds one that leaves the campaign and enters it again" {
  expect loop_in("send a", "again after 0 days") == [2, 1]
  expect loop_in("send a; check opt-out; wait 1 day", "again after 0 days") == [2, 3, 1]
}

test "a wait of 0 days doesn't break a loop" {
  expect loop_in("top:; send a; wait 0 days; wait 0 days; goto top") == [3, 4, 5, 6]
  expect loop_in("send a; wait 0 days", "again after 0 days") == [2, 3, 1]
  expect loop_in("top:; send a; wait 0 days; wait 1 day; goto top") is none
  expect loop_in("top:; wait 0 days; if busy goto top; send a") is none
}

test "a wait with a question only breaks a loop by running out" {
  expect loop_in("top:; send a; wait 14 days or until clicked goto top") == [3, 4]
  expect loop_in("send a; wait 14 days or until renewed goto end", "again after 0 days")
    == [2, 3, 1]
  expect loop_in("top:; send a; wait 0 days or until paid goto end; goto top") == [3, 4, 5]
  expect loop_in("top:; send a; wait 1 day or until paid goto end; goto top") is none
  expect loop_in("top:; wait 1 day or until clicked goto top; send a") is none
}

test "allows a loop that waits, or that doesn't send" {
  expect loop_in("top:; send a; wait 1 day; goto top") is none
  expect loop_in("send a; top:; if busy goto top; send b") is none
  expect loop_in("top:; goto top") is none
  expect loop_in("send a", "again after 1 day") is none
  expect loop_in("send a; wait 1 day", "again after 0 days") is none
  expect loop_in("", "again after 0 days") is none
}

test "the check of a loop refuses one that's broken, open or doesn't begin with a send" {
  [first, second, jump] =
    campaign_of("top:; send a; send b; goto top").edges else panic("each step has one edge")
  expect returns_to_send([first, second, jump]) and returns_to_send([second, jump, first])
  expect not returns_to_send([first, jump])
  expect not returns_to_send([first, second])
  expect not returns_to_send([jump, first, second])
  expect not returns_to_send([])
}
