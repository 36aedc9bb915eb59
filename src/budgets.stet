// What each device may carry. It's kept by name and apart from the sessions, so that a device gains
// nothing by ending one or starting another.
import ./allowance { Allowance }
import ./limits { Limit, Limits }

pub type Direction = to_peers | from_peers

pub type Budget = unlimited | blocked | metered(to_peers: Allowance, from_peers: Allowance)

// A device with no entry has the budget `others`, which is never charged itself.
pub type Budgets { by_device: Map<List<u8>, Budget> = Map(), others: Budget = :unlimited }

pub fn Budgets.new() -> Budgets { Budgets {} }

pub fn Budgets.of_device(self, device: [u8]) -> Budget { @by_device.get(device) else @others }

pub fn Budgets.blocks(self, device: [u8]) -> Bool { @of_device(device) is :blocked }

// Returns false, and charges nothing, if the device's budget doesn't cover the packet.
pub fn Budgets.charge(
  edit self,
  device: [u8],
  direction: Direction,
  payload_size: Size,
  now: MonotonicTime,
) -> Bool {
  @by_device.get_or_insert(device, @others).charge(direction, payload_size, now)
}

pub fn Budgets.set_limits(edit self, limits: Limits, now: MonotonicTime) {
  for device, _ in limits.by_device { _ = @by_device.get_or_insert(device, @others) }
  for device, edit budget in @by_device {
    budget = budget.with_limit(limits.of_device(device), now)
  }

  @others = @others.with_limit(limits.others, now)
}

// Frees the entries that no longer differ from having none.
pub fn Budgets.forget_idle(edit self, now: MonotonicTime) {
  idle = @others.refilled(now)
  @by_device.retain((_, budget) => budget.refilled(now) != idle)
}

fn Budget.charge(edit self, direction: Direction, payload_size: Size, now: MonotonicTime) -> Bool {
  match edit self {
    :unlimited => true
    :blocked => false
    :metered(to_peers, from_peers) => match direction {
      :to_peers => to_peers.charge(payload_size, now)
      :from_peers => from_peers.charge(payload_size, now)
    }
  }
}

fn Budget.with_limit(self, limit: Limit, now: MonotonicTime) -> Budget {
  match (limit, self) {
    (:unlimited, _) => :unlimited
    (:blocked, _) => :blocked
    (:rate(rate), :metered(to_peers, from_peers)) =>
      :metered(to_peers.with_rate(rate, now), from_peers.with_rate(rate, now))
    (:rate(rate), _) => :metered(Allowance.full(rate, now), Allowance.full(rate, now))
  }
}

fn Budget.refilled(self, now: MonotonicTime) -> Budget {
  :metered(to_peers, from_peers) = self else return self
  :metered(to_peers.with_rate(to_peers.rate, now), from_peers.with_rate(from_peers.rate, now))
}
