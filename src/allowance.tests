// Checks that the allowance covers a packet that costs this much, and no larger one.
fn Allowance.expect_room(self, cost: Int, now: MonotonicTime) {
  var trial = copy self
  expect not trial.charge(cost - 39, now) and trial.charge(cost - 40, now)
}

test "an allowance starts full, refills steadily, and holds one second's worth at most" {
  (start, rate) = (Clock.monotonic(), each(1000, 1_000_000_000))
  var allowance = Allowance.full(rate, start)
  allowance.expect_room(rate, start)
  expect allowance.charge(rate - 40, start) and not allowance.charge(0, start)
  allowance.expect_room(rate / 4, start + 250ms)
  allowance.expect_room(rate, start + 1s)
  allowance.expect_room(rate, MonotonicTime.distant_future())
}

test "neither a packet that's refused nor a reload loses a fraction of a byte" {
  start = Clock.monotonic()
  var allowance = Allowance.full(41, start)
  expect allowance.charge(1, start)

  // 40 bytes take 975,609.8 microseconds.
  for micros in 9..=975_609 by 100 {
    expect not allowance.charge(0, start + micros * 1us)
    allowance = allowance.with_rate(41, start + micros * 1us)
  }

  expect allowance.charge(0, start + 975_610us)
}

test "a new rate keeps what was earned at the old one, cut down to the new size" {
  start = Clock.monotonic()
  var allowance = Allowance.full(1000, start)
  expect allowance.charge(960, start)
  reloaded = start + 500ms
  allowance.with_rate(5000, reloaded).expect_room(500, reloaded)
  allowance.with_rate(5000, reloaded).expect_room(1000, reloaded + 100ms)
  allowance.with_rate(600, reloaded).expect_room(500, reloaded)
  allowance.with_rate(300, reloaded).expect_room(300, reloaded)
}

test "no stretch of T seconds carries more than T + 1 seconds' worth" (packets: List<(u8, u8)>) {
  var now = Clock.monotonic(), allowance = Allowance.full(300, now)
  var carried = List<(MonotonicTime, Int)>()
  for (pause, size) in packets {
    now += Int(pause) * 7777us
    if allowance.charge(size, now) { carried.push((now, Int(size) + 40)) }
    var cost = 0
    for (since, charged) in reverse carried {
      cost += charged
      expect cost * 1s <= (now - since + 1s) * 300
    }
  }
}
