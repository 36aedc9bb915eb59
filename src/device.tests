// A device's side of the protocol, for tests. It's written from PROTOCOL.md, and uses none of the
// relay's code.
import addr { Endpoint }
import sha256

pub const secret = "a secret for the tests, which is long enough to show if any of it is left out"
pub const no_cookie: [u8; 24] = [0; 24]

pub fn device_key(name: Str) -> List<u8> {
  copy sha256.hmac_bytes(sha256.sha256(secret), "device{name}")[..]
}

pub fn signed(key: [u8], kind: u8, port: u16, number: u64, body: [u8]) -> List<u8> {
  var bytes = concat([[kind], port.be_bytes(), number.be_bytes(), body])
  bytes.grow_to(48, 0)
  concat([bytes, sha256.hmac_bytes(key, bytes)[..16]])
}

pub fn allocate_request(name: Str, nonce: u64, cookie: [u8]) -> List<u8> {
  signed(device_key(name), 0x10, 0, nonce, concat([cookie, [u8(name.size)], name]))
}

pub fn endpoint_bytes(endpoint: Endpoint) -> List<u8> {
  prefix: [u8] = if endpoint.address is :v4(_) {
    [0, 0, 0, 0, 0, 0, 0, 0, 0, 0, 0xff, 0xff]
  } else {
    []
  }

  concat([prefix, endpoint.address.bytes(), endpoint.port.be_bytes()])
}

fn peer_list(peers: [Endpoint]) -> List<u8> {
  concat([[u8(peers.size)], peers.flat_map(endpoint_bytes)])
}

pub fn read_endpoint(bytes: [u8]) -> Endpoint {
  address = addr.from_bytes(bytes[..16]) else panic("16 bytes are an address")
  Endpoint { address: address.unmapped(), port: bytes.be16(16) else panic("no port") }
}

// A session's report. A test names the counts that it expects, and all the others have to be zero.
pub data Counts {
  requests: u64 = 0,
  packets_to_peers: u64 = 0,
  bytes_to_peers: u64 = 0,
  packets_from_peers: u64 = 0,
  bytes_from_peers: u64 = 0,
  malformed: u64 = 0,
  bad_signature: u64 = 0,
  stale_request: u64 = 0,
  no_session: u64 = 0,
  wrong_address: u64 = 0,
  unbound_channel: u64 = 0,
  not_invited: u64 = 0,
  peer_not_heard: u64 = 0,
  too_large: u64 = 0,
  send_failed: u64 = 0,
  peer_forbidden: u64 = 0,
  over_limit: u64 = 0,
}

fn read_counts(body: [u8]) -> Counts {
  expect body.size == 17 * 8
  counts = body.chunks(8).map(count => count.be64(0) else panic("a short count"))
  Counts {
    requests: counts[0],
    packets_to_peers: counts[1],
    bytes_to_peers: counts[2],
    packets_from_peers: counts[3],
    bytes_from_peers: counts[4],
    malformed: counts[5],
    bad_signature: counts[6],
    stale_request: counts[7],
    no_session: counts[8],
    wrong_address: counts[9],
    unbound_channel: counts[10],
    not_invited: counts[11],
    peer_not_heard: counts[12],
    too_large: counts[13],
    send_failed: counts[14],
    peer_forbidden: counts[15],
    over_limit: counts[16],
  }
}

pub type Answer =
  | silence
  | challenge(List<u8>)
  | allocated(Endpoint, salt: List<u8>)
  | done
  | refused(u8)
  | report(Counts)

pub fn Answer.cookie(self) -> List<u8> {
  :challenge(cookie) = self else panic("no challenge")
  cookie
}

// Checks that a reply is signed and belongs to the request, and says what it means.
pub fn read_reply(key: [u8], request: [u8], reply: [u8]) -> Answer {
  if reply.is_empty() { return :silence }
  end = reply.size - 16
  expect reply[end..] == sha256.hmac_bytes(key, reply[..end])[..16]
  expect reply[1..11] == request[1..11]
  body = reply[11..end]
  match reply[0] {
    0x90 => :challenge(copy body)
    0x91 => :allocated(read_endpoint(body), copy body[18..])
    0x92 => :done
    0x93 => :refused(body[0])
    0x94 => :report(read_counts(body))
    else => panic("an unknown kind of reply")
  }
}

// Asks for an address, and answers the challenge. `send` returns the relay's reply to a request.
pub fn allocate(name: Str, nonce: u64, send: fn([u8]) -> List<u8>) -> Answer {
  key = device_key(name)
  first = allocate_request(name, nonce, no_cookie)
  second = allocate_request(name, nonce, read_reply(key, first, send(first)).cookie())
  read_reply(key, second, send(second))
}

// A device that has a session.
pub data Caller { address: Endpoint, key: List<u8>, number: u64 = 0 }

pub fn Caller.new(name: Str, nonce: u64, answer: Answer) -> Caller {
  :allocated(address, salt) = answer else panic("no address was given")
  key = sha256.hmac_bytes(device_key(name), concat(["session", nonce.be_bytes(), salt]))
  Caller { address, key: copy key[..] }
}

pub type Ask =
  | renew
  | release
  | invite(List<Endpoint>)
  | bind(u16, Endpoint)
  | move(List<u8>)
  | report
  | dismiss(List<Endpoint>)

// Builds the caller's next request.
pub fn Caller.request(edit self, ask: Ask) -> List<u8> {
  @number += 1
  @numbered(@number, ask)
}

pub fn Caller.numbered(self, number: u64, ask: Ask) -> List<u8> {
  (kind, body): (u8, List<u8>) = match ask {
    :renew => (0x11, [])
    :release => (0x12, [])
    :invite(peers) => (0x13, peer_list(peers))
    :bind(channel, peer) => (0x14, concat([channel.be_bytes(), endpoint_bytes(peer)]))
    :move(cookie) => (0x15, cookie)
    :report => (0x16, [])
    :dismiss(peers) => (0x17, peer_list(peers))
  }

  signed(@key, kind, @address.port, number, body)
}

// The next two are what the caller sends to a peer, and what it gets from one.
pub fn Caller.data_to(self, peer: Endpoint, payload: [u8]) -> List<u8> {
  concat([[0x20], @address.port.be_bytes(), endpoint_bytes(peer), payload])
}

pub fn Caller.data_from(self, peer: Endpoint, payload: [u8]) -> List<u8> {
  concat([[0xa0], @address.port.be_bytes(), endpoint_bytes(peer), payload])
}

// A channel's packets look the same in both directions.
pub fn Caller.on_channel(self, channel: u16, payload: [u8]) -> List<u8> {
  concat([channel.be_bytes(), @address.port.be_bytes(), payload])
}
