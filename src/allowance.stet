// How much a device with a rate may still carry, in one direction. std's rate_limit.Bucket can't
// change its rate, and counts whole milliseconds, which would let slightly too much through.
import ./limits { Rate }
import ./monotonic { clock_went_back }

// What a packet costs beyond its payload, in bytes.
const packet_overhead = 40

// A balance is in millionths of a byte, so each microsecond adds the rate, and nothing is rounded.
const units_per_byte = 1_000_000

pub type Allowance {
  pub readonly rate: Rate,
  pub readonly balance: Int,
  pub readonly as_of: MonotonicTime,
} where 0 <= balance <= rate * units_per_byte

pub spec fn Allowance.left_at(self, now: MonotonicTime) -> Int {
  min(@balance + @rate * (now - @as_of).micros(), @rate * 1_000_000)
}

pub spec fn Allowance.covers(self, payload_size: Int, now: MonotonicTime) -> Bool {
  (payload_size + 40) * 1_000_000 <= @left_at(now)
}

// It has refilled at the same rate as before, and has then paid this many bytes.
pub spec fn Allowance.has_paid(self, cost: Int, before: Allowance, now: MonotonicTime) -> Bool {
  @rate == before.rate and @as_of == now and @balance == before.left_at(now) - cost * 1_000_000
}

// However an allowance began, what it pays in T seconds is at most T + 1 seconds' worth. A refill
// counts as paying nothing.
pub proof fn pays_at_most_its_rate(states: [Allowance], costs: [Int]) {
  require costs.size >= 1 and states.size == costs.size + 1
  require every i, cost in costs { states[i + 1].has_paid(cost, states[i], states[i + 1].as_of) }

  spec last = states[costs.size]
  claim last.rate == states[0].rate
  claim costs.sum() * 1_000_000 + last.balance
    <= last.rate * ((last.as_of - states[1].as_of).micros() + 1_000_000)

  if costs.size > 1 {
    pays_at_most_its_rate(states[..costs.size], costs[..costs.size - 1])
  }
}

pub fn Allowance.full(rate: Rate, now: MonotonicTime) -> Allowance {
  claim result.rate == rate and result.left_at(now) == rate * 1_000_000

  Allowance { rate, balance: rate * units_per_byte, as_of: now }
}

// Returns false, and charges nothing, if the allowance doesn't cover the packet.
pub fn Allowance.charge(edit self, payload_size: Size, now: MonotonicTime) -> Bool {
  claim result == (old self).covers(payload_size, now)
  claim if result { @has_paid(payload_size + 40, old self, now) } else { self == old self }

  left = @balance_at(now) - i128(payload_size + packet_overhead) * units_per_byte
  if left < 0 { return false }
  @balance = Int(left)
  @as_of = now
  true
}

// Keeps what the allowance has by now, cut down to the new size.
pub fn Allowance.with_rate(self, rate: Rate, now: MonotonicTime) -> Allowance {
  claim result.rate == rate and result.left_at(now) == min(@left_at(now), rate * 1_000_000)
  claim if rate == @rate { result.has_paid(0, self, now) }

  balance = min(@balance_at(now), i128(rate * units_per_byte))
  if balance < 0 { clock_went_back() }
  Allowance { rate, balance: Int(balance), as_of: now }
}

fn Allowance.balance_at(self, now: MonotonicTime) -> i128 {
  min(i128((now - @as_of).micros()) * @rate + @balance, i128(@rate * units_per_byte))
}
