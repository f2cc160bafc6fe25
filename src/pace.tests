import ./allowance { Allowance }
import ./samples { day }

const limit = WindowLimit { n: 100, per: 1s }

with Turns = Allowance(limit)

test "a pause holds back a request, whether or not its turn is already saved" {
  began = Clock.monotonic()
  hold_back(5m)
  if each(true, false) { wait_to_leave(began) } else { _ = wait_for_turn(began) }
  expect Clock.monotonic() - began >= 5m
}

test "a request counts for a period and a second, and one from the future counts from now" {
  now = day(1).start_of_day()
  saved = Recent { requests: [now - 61s, now - 60s, now + 24h] }
  expect saved.still_counting(1m, now).requests == [now - 60s, now]
}

test "a request that was cut off counts for its time limit too" {
  now = day(1).start_of_day()
  saved = Recent { cut_off: [now - 91s, now - 90s, now + 24h] }
  expect saved.still_counting(1m, now).cut_off == [now - 90s, now]
}
