// How much a device with a rate may still carry, in one direction. std's rate_limit.Bucket can't
// change its rate, and counts whole milliseconds, which would let slightly too much through.
import ./cookies { clock_went_back }
import ./limits { Rate }

// What a packet costs beyond its payload, in bytes.
const packet_overhead = 40

// A balance is in millionths of a byte, so each microsecond adds the rate, and nothing is rounded.
const units_per_byte = 1_000_000

pub type Allowance {
  pub readonly rate: Rate,
  pub readonly balance: Int,
  pub readonly as_of: MonotonicTime,
} where 0 <= balance <= rate * units_per_byte

pub fn Allowance.full(rate: Rate, now: MonotonicTime) -> Allowance {
  Allowance { rate, balance: rate * units_per_byte, as_of: now }
}

// Returns false, and charges nothing, if the allowance doesn't cover the packet.
pub fn Allowance.charge(edit self, payload_size: Size, now: MonotonicTime) -> Bool {
  left = @balance_at(now) - i128(payload_size + packet_overhead) * units_per_byte
  if left < 0 { return false }
  @balance = Int(left)
  @as_of = now
  true
}

// Keeps what the allowance has by now, cut down to the new size.
pub fn Allowance.with_rate(self, rate: Rate, now: MonotonicTime) -> Allowance {
  balance = min(@balance_at(now), i128(rate * units_per_byte))
  if balance < 0 { clock_went_back() }
  Allowance { rate, balance: Int(balance), as_of: now }
}

fn Allowance.balance_at(self, now: MonotonicTime) -> i128 {
  min(i128((now - @as_of).micros()) * @rate + @balance, i128(@rate * units_per_byte))
}
