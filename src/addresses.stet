// The relay addresses, which are a range of ports on one host. Each is known by its slot, which
// counts from 0.
import addr { Addr, Endpoint }

pub data Addresses { host: Addr, first_port: u16, count: Size }
  where first_port >= 1, count >= 1, first_port + count <= 65_536

pub fn Addresses.at(self, slot: Int) -> Endpoint {
  require 0 <= slot < @count

  Endpoint { address: @host, port: u16(@first_port + slot) }
}

pub fn Addresses.slot_of_port(self, port: u16) -> Size? {
  slot = Int(port) - @first_port
  if 0 <= slot < @count { slot } else { none }
}

pub fn Addresses.slot_of(self, endpoint: Endpoint) -> Size? {
  if endpoint.address == @host { @slot_of_port(endpoint.port) } else { none }
}
