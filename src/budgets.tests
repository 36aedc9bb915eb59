// Every device's budget, and a clock that the test moves.
type Ledger { budgets: Budgets = Budgets(), now: MonotonicTime }

fn Ledger.new(file: Str) -> Ledger {
  var ledger = Ledger { now: Clock.monotonic() }
  ledger.load(file)
  ledger
}

fn Ledger.load(edit self, file: Str) { @budgets.set_limits(limits.parse(file), @now) }

// Offers 100 packets that cost 200 bytes each, and returns how many were covered.
fn Ledger.burst(edit self, device: Str, direction: Direction = :to_peers) -> Int {
  var covered = 0
  for _ in 0..100 {
    if @budgets.charge(device, direction, 160, @now) { covered += 1 }
  }

  covered
}

test "each device has its own allowance in each direction" {
  var ledger = Ledger("* 1000\nann 400\nstudio unlimited\nmallory blocked")
  for direction in Direction.all {
    expect ["ann", "bo", "cy", "studio", "mallory"].map(name => ledger.burst(name, direction))
      == [2, 5, 5, 100, 0]
  }
}

test "a reload refills nothing, whether a device's rate comes from its own line or from `*`" {
  var ledger = Ledger(each("ann 1000", "* 1000"))
  expect ledger.burst("ann") == 5
  ledger.load(each("ann 1000", "* 1000", "ann 5000", "* 5000"))
  expect ledger.burst("ann") == 0 and ledger.burst("ann", :from_peers) == 5
}

test "a device that had no rate starts full" {
  name = each("ann", "*")
  var ledger = Ledger("{name} 1000")
  expect ledger.burst("ann") == 5
  ledger.load("{name} {each("unlimited", "blocked")}")
  ledger.load("{name} 2000")
  expect ledger.burst("ann") == 10
}

test "devices that have come and gone are forgotten, once that makes no difference to them" {
  var ledger = Ledger("* 1000\nmallory blocked")
  for i in 0..100 { _ = ledger.burst("device-{i}", Direction.all[i % 2]) }
  ledger.now += 1s - 1us
  ledger.budgets.forget_idle(ledger.now)
  expect ledger.budgets.by_device.size == 101

  ledger.now += 1us
  ledger.budgets.forget_idle(ledger.now)
  expect ledger.budgets.by_device.size == 1 and ledger.burst("mallory") == 0
  ledger.load("* 5000")
  expect ledger.burst("device-0") == 5
}
