// The relay addresses, which are a range of ports on one host. Each is known by its slot, which
// counts from 0.
import addr { Addr, Endpoint, Net }

pub data Addresses {
  host: Addr,  // the one that callers are given
  first_port: u16,
  count: Size,
  listening_on: List<Net> = [],  // the hosts that the sockets have, which differ behind a NAT
} where first_port >= 1, count >= 1, first_port + count <= 65_536

pub fn Addresses.at(self, slot: Int) -> Endpoint {
  require 0 <= slot < @count
  claim result.address == @host and result.port == @first_port + slot

  Endpoint { address: @host, port: u16(@first_port + slot) }
}

pub fn Addresses.slot_of_port(self, port: u16) -> Size? {
  claim (result is not none) == (@first_port <= port < @first_port + @count)
  claim if result is some(slot) { @at(slot).port == port }

  slot = Int(port) - @first_port
  if 0 <= slot < @count { slot } else { none }
}

pub fn Addresses.slot_of(self, endpoint: Endpoint) -> Size? {
  claim every slot in 0..@count { (result == slot) == (@at(slot) == endpoint) }
  claim if result is some(slot) { slot < @count }

  if endpoint.address == @host { @slot_of_port(endpoint.port) } else { none }
}

// Returns whether a datagram for this endpoint would come back to one of the relay addresses.
pub fn Addresses.leads_back(self, endpoint: Endpoint) -> Bool {
  claim if @slot_of(endpoint) is not none { result }
  claim if @slot_of_port(endpoint.port) is none { not result }

  Endpoint { address, port } = endpoint
  @slot_of_port(port) is not none
    and (address == @host
      or address.scope() is :unspecified  // The system takes this to mean itself.
      or @listening_on.any(hosts => hosts.contains(address)))
}
