type Micros = Int where 0 < it <= 100_000_000

test "with no stall, time is up exactly at the limit" (limit: Micros) {
  began = Clock.monotonic()
  var countdown = Countdown.new(1us * limit, began)
  while not countdown.is_over() {
    countdown.advance_to(countdown.latest + countdown.next_wait())
  }

  expect countdown.latest - began == 1us * limit and countdown.next_wait() == 0s
}

test "waits that end a little late don't put the limit off" {
  var countdown = Countdown.new(10s, Clock.monotonic())
  while not countdown.is_over() {
    countdown.advance_to(countdown.latest + countdown.next_wait() + 100ms)
  }

  expect countdown.latest - countdown.began <= 10s + 100ms
}

test "a stall counts for a tenth of the limit, however long it is" {
  var countdown = Countdown.new(10s, Clock.monotonic())
  stall = each(1s, 10s, 24h)
  for _ in 0..10 {
    expect not countdown.is_over()
    countdown.advance_to(countdown.latest + stall)
  }

  expect countdown.is_over()
}
