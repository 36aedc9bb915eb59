// What each device may carry. It's kept by name and apart from the sessions, so that a device gains
// nothing by ending one or starting another.
import ./allowance { Allowance }
import ./limits { Limit, Limits }

pub type Direction = to_peers | from_peers

pub type Budget = unlimited | blocked | metered(to_peers: Allowance, from_peers: Allowance)

// A device with no entry has the budget `others`, which is never charged itself.
pub type Budgets { by_device: Map<List<u8>, Budget> = Map(), others: Budget = :unlimited }

pub spec fn Budget.covers(
  self,
  direction: Direction,
  payload_size: Int,
  now: MonotonicTime,
) -> Bool {
  self is :unlimited
    or (@allowance(direction) is some(allowance) and allowance.covers(payload_size, now))
}

spec fn Budget.allowance(self, direction: Direction) -> Allowance? {
  :metered(to_peers, from_peers) = self else return none
  if direction is :to_peers { to_peers } else { from_peers }
}

pub spec fn Budgets.is_same_as(self, before: Budgets) -> Bool {
  every device: List<u8> { @of_device(device) == before.of_device(device) }
}

// The device's budget covered the packet and has paid for it, and nothing else has changed.
pub spec fn Budgets.has_charged(
  self,
  device: List<u8>,
  direction: Direction,
  payload_size: Int,
  before: Budgets,
  now: MonotonicTime,
) -> Bool {
  (new, was) = (@of_device(device), before.of_device(device))
  opposite: Direction = if direction is :to_peers { :from_peers } else { :to_peers }
  was.covers(direction, payload_size, now)
    and (every other: List<u8> {
      other == device or @of_device(other) == before.of_device(other)
    })
    and new.allowance(opposite) == was.allowance(opposite)
    and match (new.allowance(direction), was.allowance(direction)) {
      (some(left), some(had)) => left.has_paid(payload_size + 40, had, now)
      else => new == was
    }
}

// An allowance has kept what it had, cut down to the new size, and a new one is full.
spec fn Budget.has_adopted(self, limit: Limit, before: Budget, now: MonotonicTime) -> Bool {
  match limit {
    :unlimited => self is :unlimited
    :blocked => self is :blocked
    :rate(rate) => every direction: Direction {
      @allowance(direction) is some(new)
        and new.rate == rate
        and new.as_of == now
        and new.balance == match before.allowance(direction) {
          some(was) => min(was.left_at(now), rate * 1_000_000)
          none => rate * 1_000_000
        }
    }
  }
}

pub spec fn Budgets.has_adopted(self, limits: Limits, before: Budgets, now: MonotonicTime) -> Bool {
  every device: List<u8> {
    @of_device(device)
      .has_adopted(limits.by_device.get(device) else limits.others, before.of_device(device), now)
  }
}

// Every device has the limit that it had, and has as much of it left.
pub spec fn Budgets.is_worth_the_same_as(self, before: Budgets, now: MonotonicTime) -> Bool {
  every device: List<u8> {
    every direction: Direction {
      match (
        @of_device(device).allowance(direction),
        before.of_device(device).allowance(direction),
      ) {
        (some(new), some(was)) => new.rate == was.rate and new.left_at(now) == was.left_at(now)
        else => @of_device(device) == before.of_device(device)
      }
    }
  }
}

pub fn Budgets.new() -> Budgets { Budgets {} }

pub fn Budgets.of_device(self, device: [u8]) -> Budget { @by_device.get(device) else @others }

pub fn Budgets.blocks(self, device: [u8]) -> Bool { @of_device(device) is :blocked }

// Returns false, and charges nothing, if the device's budget doesn't cover the packet.
pub fn Budgets.charge(
  edit self,
  device: [u8],
  direction: Direction,
  payload_size: Size,
  now: MonotonicTime,
) -> Bool {
  claim result == (old self).of_device(device).covers(direction, payload_size, now)
  claim if result {
    @has_charged(device, direction, payload_size, old self, now)
  } else {
    @is_same_as(old self)
  }

  @by_device.get_or_insert(device, @others).charge(direction, payload_size, now)
}

pub fn Budgets.set_limits(edit self, limits: Limits, now: MonotonicTime) {
  claim @has_adopted(limits, old self, now)

  for device, _ in limits.by_device {
    invariant @is_same_as(old self)
    invariant every listed, _ in limits.by_device { _rest.has(listed) or @by_device.has(listed) }

    _ = @by_device.get_or_insert(device, @others)
  }

  spec before = @by_device
  for device, edit budget in @by_device {
    invariant every name: List<u8> { @by_device.has(name) == before.has(name) }
    invariant every name, was in before {
      @by_device.get(name) is some(new)
        and if _rest.has(name) {
          new == was
        } else {
          new.has_adopted(limits.of_device(name), was, now)
        }
    }

    budget = budget.with_limit(limits.of_device(device), now)
  }

  @others = @others.with_limit(limits.others, now)
}

// Frees the entries that no longer differ from having none.
pub fn Budgets.forget_idle(edit self, now: MonotonicTime) {
  claim @is_worth_the_same_as(old self, now)

  idle = @others.refilled(now)
  @by_device.retain((_, budget) => budget.refilled(now) != idle)
}

fn Budget.charge(edit self, direction: Direction, payload_size: Size, now: MonotonicTime) -> Bool {
  match edit self {
    :unlimited => true
    :blocked => false
    :metered(to_peers, from_peers) => match direction {
      :to_peers => to_peers.charge(payload_size, now)
      :from_peers => from_peers.charge(payload_size, now)
    }
  }
}

fn Budget.with_limit(self, limit: Limit, now: MonotonicTime) -> Budget {
  claim result.has_adopted(limit, self, now)

  match (limit, self) {
    (:unlimited, _) => :unlimited
    (:blocked, _) => :blocked
    (:rate(rate), :metered(to_peers, from_peers)) =>
      :metered(to_peers.with_rate(rate, now), from_peers.with_rate(rate, now))
    (:rate(rate), _) => :metered(Allowance.full(rate, now), Allowance.full(rate, now))
  }
}

fn Budget.refilled(self, now: MonotonicTime) -> Budget {
  :metered(to_peers, from_peers) = self else return self
  :metered(to_peers.with_rate(to_peers.rate, now), from_peers.with_rate(from_peers.rate, now))
}
