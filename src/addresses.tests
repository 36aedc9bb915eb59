fn parse_host(text: Str) -> Addr { addr.parse(text) else panic("it's an address") }

fn relay_at(host: Str) -> Addresses {
  Addresses { host: parse_host(host), first_port: 20_000, count: 4 }
}

fn peer_at(host: Str, port: u16 = 5000) -> Endpoint { Endpoint { address: parse_host(host), port } }

// Both ends of each inner range, and then inner IPv4 hosts in IPv6's forms.
const inner_hosts = """
  0.0.0.0 10.0.0.0 10.255.255.255 100.64.0.0 100.127.255.255 127.0.0.0 127.255.255.255
  169.254.0.0 169.254.255.255 172.16.0.0 172.31.255.255 192.168.0.0 192.168.255.255
  224.0.0.0 239.255.255.255 :: ::1 fc00:: fdff:ffff:ffff:ffff:ffff:ffff:ffff:ffff
  fe80:: febf:ffff:ffff:ffff:ffff:ffff:ffff:ffff ff00:: ffff:ffff:ffff:ffff:ffff:ffff:ffff:ffff
  ::ffff:127.0.0.1 ::ffff:100.64.0.1 64:ff9b::10.0.0.1 64:ff9b::100.64.0.1 2002:c0a8:101::1
  """

// The hosts just outside those ranges, and some others that are special but not inner.
const outer_hosts = """
  9.255.255.255 11.0.0.0 100.63.255.255 100.128.0.0 126.255.255.255 128.0.0.0
  169.253.255.255 169.255.0.0 172.15.255.255 172.32.0.0 192.167.255.255 192.169.0.0
  223.255.255.255 240.0.0.0 fbff:: fe00:: fe7f:: fec0:: feff::
  198.51.100.7 198.18.0.1 2001:db8::7 2600::1 64:ff9b::198.51.100.7
  """

test "a public relay forbids every inner host, at any port, and no other" {
  relay = relay_at(each("203.0.113.5", "2001:db8::5"))
  port = each(u16(5000), 20_000)
  for host in inner_hosts.words() { expect relay.forbids(peer_at(host, port)) }
  for host in outer_hosts.words() { expect not relay.forbids(peer_at(host, port)) }
}

test "the relay's own hosts are forbidden, except for the addresses that callers are given" {
  relay = Addresses { ..relay_at("203.0.113.5"), listening_on: addr.parse_nets("192.0.2.9/32") }
  for port in [u16(22), 7400, 19_999, 20_000, 20_003, 20_004] {
    expect relay.forbids(peer_at("203.0.113.5", port)) == (port is not 20_000 | 20_003)
    expect relay.forbids(peer_at("192.0.2.9", port))
  }
}

test "an allowed network lets in the relay's own host too" {
  relay = Addresses { ..relay_at("203.0.113.5"), allowed_peers: addr.parse_nets("203.0.113.0/24") }
  expect not relay.forbids(peer_at("203.0.113.5")) and relay.forbids(peer_at("127.0.0.1"))
}

test "a relay whose own host is inner forbids nobody" {
  for own in inner_hosts.words() {
    for host in inner_hosts.words() { expect not relay_at(own).forbids(peer_at(host)) }
  }
}
