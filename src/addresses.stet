// The relay addresses, which are a range of ports on one host. Each is known by its slot, which
// counts from 0.
import addr { Addr, Endpoint }

pub data Addresses { host: Addr, first_port: u16, count: Size }
  where first_port >= 1, count >= 1, first_port + count <= 65_536

pub fn Addresses.at(self, slot: Int) -> Endpoint {
  require 0 <= slot < @count
  claim result.address == @host and result.port == @first_port + slot

  Endpoint { address: @host, port: u16(@first_port + slot) }
}

pub fn Addresses.slot_of_port(self, port: u16) -> Size? {
  claim (result is not none) == (@first_port <= port < @first_port + @count)
  claim if result is some(slot) { @at(slot).port == port }

  slot = Int(port) - @first_port
  if 0 <= slot < @count { slot } else { none }
}

pub fn Addresses.slot_of(self, endpoint: Endpoint) -> Size? {
  claim every slot in 0..@count { (result == slot) == (@at(slot) == endpoint) }
  claim if result is some(slot) { slot < @count }

  if endpoint.address == @host { @slot_of_port(endpoint.port) } else { none }
}
