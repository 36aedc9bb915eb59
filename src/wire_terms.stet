// PROTOCOL.md's layouts, for claims. They mustn't call the code that reads or writes datagrams.
part of wire

spec fn endpoint_bytes(endpoint: Endpoint) -> [u8] {
  host = match endpoint.address {
    :v4(number) => [0, 0, 0, 0, 0, 0, 0, 0, 0, 0, 0xff, 0xff] + big_endian_bytes(number, 4)
    :v6(high, low) => big_endian_bytes(high, 8) + big_endian_bytes(low, 8)
  }

  host + big_endian_bytes(endpoint.port, 2)
}

// What comes before the payload of a peer's packet, on its way to the caller.
pub spec fn header_from(peer: PeerName, port: u16) -> [u8] {
  match peer {
    :address(endpoint) => [0xa0] + big_endian_bytes(port, 2) + endpoint_bytes(endpoint)
    :channel(channel) => big_endian_bytes(channel, 2) + big_endian_bytes(port, 2)
  }
}

// The 18 bytes at this position are the endpoint.
spec fn has_endpoint(datagram: [u8], at: Int, endpoint: Endpoint) -> Bool {
  0 <= at <= datagram.size - 18
    and datagram.be64(at) is some(high)
    and datagram.be64(at + 8) is some(low)
    and endpoint.address == Addr.v6(high, low).unmapped()
    and datagram.be16(at + 16) == endpoint.port
}

// The datagram says what the message does.
spec fn is_layout_of(datagram: [u8], message: Message) -> Bool {
  match message {
    :data(port, :address(peer), payload) => has_endpoint(datagram, 3, peer)
      and datagram[0] == 0x20
      and datagram.be16(1) == port
      and payload == datagram[21..]
    :data(port, :channel(channel), payload) =>
      datagram.be16(0) == u16(channel) and datagram.be16(2) == port and payload == datagram[4..]
    :allocate(header, request) =>
      datagram.size >= 64 and is_allocate(datagram[..datagram.size - 16], header, request)
    :request(header, command) =>
      datagram.size >= 64 and is_request(datagram[..datagram.size - 16], header, command)
  }
}

// `signed` is a request without its tag, so all that's read from it is covered by the signature.
spec fn has_header(signed: [u8], kind: u8, header: Header) -> Bool {
  signed.get(0) == kind and signed.be16(1) == header.port and signed.be64(3) == header.number
}

spec fn is_allocate(signed: [u8], header: Header, request: Allocate) -> Bool {
  has_header(signed, 0x10, header)
    and signed.size >= 36 + request.device.size
    and signed[11..35] == request.cookie[..]
    and signed[35] == request.device.size
    and signed[36..36 + request.device.size] == request.device
}

spec fn is_request(signed: [u8], header: Header, command: Command) -> Bool {
  match command {
    :renew => has_header(signed, 0x11, header)
    :release => has_header(signed, 0x12, header)
    :invite(peers) => has_header(signed, 0x13, header) and has_peers(signed, peers)
    :bind(channel, peer) => has_header(signed, 0x14, header)
      and signed.be16(11) == u16(channel)
      and has_endpoint(signed, 13, peer)
    :move(cookie) =>
      has_header(signed, 0x15, header) and signed.size >= 35 and signed[11..35] == cookie[..]
    :report => has_header(signed, 0x16, header)
    :dismiss(peers) => has_header(signed, 0x17, header) and has_peers(signed, peers)
  }
}

// The request's body is a count, and then these peers.
spec fn has_peers(signed: [u8], peers: [Endpoint]) -> Bool {
  signed.size > 11
    and signed[11] == peers.size
    and every i, peer in peers { has_endpoint(signed, 12 + 18 * i, peer) }
}
