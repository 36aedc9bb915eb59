// The protocol's datagrams as bytes. PROTOCOL.md describes them.
part wire_terms

import addr { Addr, Endpoint }
import cursor { Cursor }
import ./signing { SigningKey, tag_size }
import ./traffic { Traffic }

pub const max_datagram_size = 65_536

// The most that fits in an IPv4 datagram after the longer of the two data headers.
pub const max_payload_size = 65_507 - 21

// A request is padded to this size, so that there's room to answer it at an unconfirmed address.
const min_request_size = 64

pub const max_name_size = 64

pub type Cookie = [u8; 24]
pub type Salt = [u8; 16]

// A channel's packets begin with its number, so no other kind of datagram has a first byte like it.
pub type Channel = u16 where 0x4000 <= it <= 0x7fff

// How a packet names its peer.
pub type PeerName = address(Endpoint) | channel(Channel)

// A reply repeats its request's header, so that the device can match them up.
pub data Header { port: u16, number: u64 }

pub data Allocate { cookie: Cookie, device: List<u8> }

// What a caller can ask of its session.
pub type Command =
  | renew
  | release
  | invite(List<Endpoint>)
  | bind(Channel, Endpoint)
  | move(Cookie)
  | report
  | dismiss(List<Endpoint>)

// A datagram that arrived at the main port. A request's signature hasn't been checked.
pub type Message =
  | allocate(Header, Allocate)
  | request(Header, Command)
  | data(port: u16, peer: PeerName, payload: [u8])

pub table Refusal   | code: u8 {
  session_ended     | 1
  relay_full        | 2
  too_many_sessions | 3
  too_many_peers    | 4
  peer_not_invited  | 5
  channel_in_use    | 6
  channel_resting   | 7
  peer_has_channel  | 8
  too_many_channels | 9
  device_blocked    | 10
}

pub type Reply =
  | challenge(Cookie)
  | allocated(Endpoint, Salt)
  | done
  | refused(Refusal)
  | report(Traffic)

// Returns none for anything that isn't a well-formed message to the relay.
pub fn parse(datagram: [u8]) -> Message? {
  claim if result is some(message) {
    datagram.size >= if message is :data(_, _, _) { 4 } else { min_request_size }
  }

  claim if result is some(message) { is_layout_of(datagram, message) }

  // No packet of data is turned away.
  claim if datagram.size >= 4 and datagram[0] is 0x40..=0x7f { result is some(:data(_, _, _)) }
  claim if datagram.size >= 21 and datagram[0] == 0x20 { result is some(:data(_, _, _)) }

  read_message(datagram) catch _ { return none }
}

data Malformed {}

fn read_message(datagram: [u8]) -> Message {
  var fields = cursor.new(datagram)
  match datagram.first() else fail Malformed {} {
    0x20 => {
      _ = fields.u8()
      port = fields.be16()
      peer = read_endpoint(edit fields)
      :data(port, :address(peer), fields.rest)
    }
    0x40..=0x7f => {
      channel = read_channel(edit fields)
      port = fields.be16()
      :data(port, :channel(channel), fields.rest)
    }
    else => read_signed(datagram)
  }
}

fn read_signed(datagram: [u8]) -> Message {
  if datagram.size < min_request_size { fail Malformed {} }
  var fields = cursor.new(datagram[..datagram.size - tag_size])
  message = read_request(edit fields)
  if fields.rest.any(padding => padding != 0) { fail Malformed {} }
  message
}

fn read_request(edit fields: Cursor) -> Message {
  claim if succeeds {
    match result {
      :allocate(header, request) => is_allocate(old fields.rest, header, request)
      :request(header, command) => is_request(old fields.rest, header, command)
      :data(_, _, _) => false
    }
  }

  kind = fields.u8()
  header = Header { port: fields.be16(), number: fields.be64() }
  match kind {
    0x10 => :allocate(header, Allocate {
      cookie: read_cookie(edit fields),
      device: read_name(edit fields),
    })
    0x11 => :request(header, :renew)
    0x12 => :request(header, :release)
    0x13 => :request(header, :invite(read_peers(edit fields)))
    0x14 => :request(header, :bind(read_channel(edit fields), read_endpoint(edit fields)))
    0x15 => :request(header, :move(read_cookie(edit fields)))
    0x16 => :request(header, :report)
    0x17 => :request(header, :dismiss(read_peers(edit fields)))
    else => fail Malformed {}
  }
}

fn read_cookie(edit fields: Cursor) -> Cookie {
  claim if succeeds {
    (old fields.rest).size >= 24
      and result[..] == (old fields.rest)[..24]
      and fields.rest == (old fields.rest)[24..]
  }

  var cookie: Cookie = [0; 24]
  for i, byte in fields.bytes(24) { cookie[i] = byte }
  cookie
}

fn read_name(edit fields: Cursor) -> List<u8> {
  size = fields.u8()
  if not (1 <= size <= max_name_size) { fail Malformed {} }
  copy fields.bytes(size)
}

fn read_channel(edit fields: Cursor) -> Channel { Channel.of(fields.be16()) else fail Malformed {} }

fn read_peers(edit fields: Cursor) -> List<Endpoint> {
  spec list = old fields.rest
  claim if succeeds {
    list.size > 0
      and list[0] == result.size
      and every i, peer in result { has_endpoint(list, 1 + 18 * i, peer) }
  }

  var peers = List<Endpoint>()
  for count in 0..fields.u8() {
    invariant peers.size == count
      and 1 + 18 * count <= list.size
      and fields.rest == list[1 + 18 * count..]

    peers.push(read_endpoint(edit fields))
  }

  peers
}

fn read_endpoint(edit fields: Cursor) -> Endpoint {
  claim if succeeds {
    has_endpoint(old fields.rest, 0, result) and fields.rest == (old fields.rest)[18..]
  }

  Endpoint { address: Addr.v6(fields.be64(), fields.be64()).unmapped(), port: fields.be16() }
}

table kind_of(reply: Reply) -> u8 {
  :challenge(_)    => 0x90
  :allocated(_, _) => 0x91
  :done            => 0x92
  :refused(_)      => 0x93
  :report(_)       => 0x94
}

pub fn signed_reply(key: SigningKey, header: Header, reply: Reply) -> List<u8> {
  claim reply is :report(_) or result.size <= min_request_size

  var bytes: List<u8> = [kind_of(reply)]
  bytes.put_be16(header.port)
  bytes.put_be64(header.number)
  match reply {
    :challenge(cookie) => bytes.extend(cookie)
    :allocated(address, salt) => {
      put_endpoint(edit bytes, address)
      bytes.extend(salt)
    }
    :done => {}
    :refused(refusal) => bytes.push(refusal.code)
    :report(traffic) => for count in traffic.counts() { bytes.put_be64(u64(count)) }
  }

  bytes.extend(key.tag(bytes))
  bytes
}

// Wraps a peer's packet for the caller whose relay address has this port.
pub fn data_frame(port: u16, peer: PeerName, payload: [u8]) -> List<u8> {
  claim result == header_from(peer, port) + payload

  var bytes = List<u8>()
  match peer {
    :address(address) => {
      bytes.push(0xa0)
      bytes.put_be16(port)
      put_endpoint(edit bytes, address)
    }
    :channel(channel) => {
      bytes.put_be16(channel)
      bytes.put_be16(port)
    }
  }

  bytes.extend(payload)
  bytes
}

// Tells a sender that its data came from an address that has no session at this port. A device
// may have no other way to learn that a NAT has changed its address.
pub fn lost_notice(port: u16) -> List<u8> {
  var bytes: List<u8> = [0xa1]
  bytes.put_be16(port)
  bytes
}

// An IPv4 address is written in its IPv4-mapped form.
fn put_endpoint(edit bytes: List<u8>, endpoint: Endpoint) {
  claim bytes == old bytes + endpoint_bytes(endpoint)

  (high, low) = match endpoint.address {
    :v4(number) => (u64(0), (u64(0xffff) << 32) | u64(number))
    :v6(high, low) => (high, low)
  }

  bytes.put_be64(high)
  bytes.put_be64(low)
  bytes.put_be16(endpoint.port)
}
