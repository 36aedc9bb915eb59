// The relay addresses, which are a range of ports on one host. Each is known by its slot, which
// counts from 0. Where the relay is also decides which peers are forbidden.
import addr { Addr, Endpoint, Net }

// `Addr.scope` doesn't count these as private, but carriers and clouds use them that way.
const shared_hosts = addr.parse_net("100.64.0.0/10") else panic("it's a network")

pub data Addresses {
  host: Addr,  // the one that callers are given
  first_port: u16,
  count: Size,
  listening_on: List<Net> = [],   // the hosts that the sockets have, which differ behind a NAT
  allowed_peers: List<Net> = [],  // hosts that are never forbidden
} where first_port >= 1, count >= 1, first_port + count <= 65_536

pub fn Addresses.at(self, slot: Int) -> Endpoint {
  require 0 <= slot < @count
  claim result.address == @host and result.port == @first_port + slot

  Endpoint { address: @host, port: u16(@first_port + slot) }
}

pub fn Addresses.slot_of_port(self, port: u16) -> Size? {
  claim (result is not none) == (@first_port <= port < @first_port + @count)
  claim if result is some(slot) { @at(slot).port == port }

  slot = Int(port) - @first_port
  if 0 <= slot < @count { slot } else { none }
}

pub fn Addresses.slot_of(self, endpoint: Endpoint) -> Size? {
  claim every slot in 0..@count { (result == slot) == (@at(slot) == endpoint) }
  claim if result is some(slot) { slot < @count }

  if endpoint.address == @host { @slot_of_port(endpoint.port) } else { none }
}

// Returns whether a datagram for this endpoint would come back to one of the relay addresses.
pub fn Addresses.leads_back(self, endpoint: Endpoint) -> Bool {
  claim if @slot_of(endpoint) is not none { result }
  claim if @slot_of_port(endpoint.port) is none { not result }

  @slot_of_port(endpoint.port) is not none and @is_own_host(endpoint.address)
}

// Returns whether this peer is on the relay's own machine or network, where callers have no
// business.
pub fn Addresses.forbids(self, peer: Endpoint) -> Bool {
  // On a public relay, only the operator can open an inner host, or another port of its own.
  claim if not is_inner(@host) and not @allowed_peers.any(hosts => hosts.contains(peer.address)) {
    if is_inner(peer.address) or (peer.address == @host and @slot_of_port(peer.port) is none) {
      result
    }
  }

  // Callers can always reach each other, and the hosts that the operator has allowed.
  claim if @slot_of(peer) is not none { not result }
  claim if @allowed_peers.any(hosts => hosts.contains(peer.address)) { not result }

  (is_inner(peer.address) or @is_own_host(peer.address))
    and @slot_of(peer) is none
    and not is_inner(@host)
    and not @allowed_peers.any(hosts => hosts.contains(peer.address))
}

fn Addresses.is_own_host(self, host: Addr) -> Bool {
  host == @host
    or host.scope() is :unspecified  // The system takes this to mean itself.
    or @listening_on.any(hosts => hosts.contains(host))
}

fn is_inner(host: Addr) -> Bool {
  // These are PROTOCOL.md's ranges.
  claim result == match host.destination() {
    :v4(number) => number is 0 | 0x0a00_0000..=0x0aff_ffff | 0x6440_0000..=0x647f_ffff
      | 0x7f00_0000..=0x7fff_ffff | 0xa9fe_0000..=0xa9fe_ffff | 0xac10_0000..=0xac1f_ffff
      | 0xc0a8_0000..=0xc0a8_ffff | 0xe000_0000..=0xefff_ffff
    :v6(high, low) => (high == 0 and low <= 1)
      or (high >> 48) is 0xfc00..=0xfdff | 0xfe80..=0xfebf | 0xff00..=0xffff
  }

  match host.scope() {
    :loopback | :private | :link_local | :multicast | :unspecified => true
    :special => shared_hosts.contains(host.destination())
    :public => false
  }
}
