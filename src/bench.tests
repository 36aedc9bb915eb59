// A bench is a relay's rules without its sockets, and a clock that the test moves. Callers are at
// home unless a test says otherwise.
import addr { Endpoint }
import net
import ./addresses { Addresses }
import ./device { Answer, Ask, Caller, allocate_request, device_key, read_reply }
import ./limits
import ./relay { Action, Relay, Step }

pub const voice = "v".repeat(160)

// Who is where

pub fn home() -> net.Peer { net.fake_sender([192, 0, 2, 1], 5000) }
pub fn cellular() -> net.Peer { net.fake_sender([198, 51, 100, 1], 6000) }

// A plain peer, as the source of its packets and as a caller names it.
pub fn peer(port: u16) -> net.Peer { sender_at(peer_address(port)) }
pub fn peer_address(port: u16) -> Endpoint { Endpoint { address: :v4(0xc633_6407), port } }

pub fn relay_address(slot: u16) -> Endpoint {
  Endpoint { address: :v4(0xcb00_7101), port: 20_000 + slot }
}

pub fn endpoint(text: Str) -> Endpoint { addr.parse_endpoint(text) else panic("it's an endpoint") }

pub fn sender_at(source: Endpoint) -> net.Peer {
  net.fake_sender(source.address.bytes(), source.port)
}

// Setting up

pub data Bench { relay: Relay, now: MonotonicTime }

pub fn Bench.new(count: Size = 4) -> Bench {
  Bench.at(Addresses { host: relay_address(0).address, first_port: 20_000, count })
}

pub fn Bench.at(addresses: Addresses) -> Bench {
  now = Clock.monotonic()
  Bench { relay: Relay(addresses, device.secret, "a seed", now), now }
}

pub fn Bench.limited_by(file: Str) -> Bench {
  var bench = Bench()
  bench.load(file)
  bench
}

pub fn Bench.load(edit self, file: Str) { @relay.set_limits(limits.parse(file), @now) }

// Sending datagrams

fn Bench.perform(edit self, step: Step) -> Action {
  @relay.record(step, was_sent: true)
  step.action
}

pub fn Bench.send(edit self, frame: [u8], sender: net.Peer = home()) -> Action {
  step = @relay.from_caller(sender, frame, @now)
  @perform(step)
}

// Returns what becomes of a caller's packet for another relay address.
pub fn Bench.send_across(edit self, frame: [u8], sender: net.Peer = home()) -> Action {
  action = @send(frame, sender)
  :to_neighbor(slot, neighbor, payload) = action else return action
  @perform(@relay.from_neighbor(neighbor, slot, payload, @now))
}

// Sends the frame that many times, and returns how many arrive. The rest have to be over the limit.
pub fn Bench.send_many(edit self, count: Int, frame: [u8]) -> Int {
  var arrived = 0
  for _ in 0..count {
    action = @send_across(frame)
    if action is :to_peer(_, _, _) | :to_caller(_, _) {
      arrived += 1
    } else {
      expect action == :drop(:over_limit)
    }
  }

  arrived
}

pub fn Bench.peer_sends(edit self, sender: net.Peer, to: Caller, payload: [u8] = "hi") -> Action {
  step = @relay.from_peer(to.address.port - 20_000, sender, payload, @now)
  @perform(step)
}

// Making requests

// It's empty if the relay doesn't answer.
fn Bench.reply_to(edit self, request: [u8], sender: net.Peer) -> List<u8> {
  if @send(request, sender) is :answer(reply) { reply } else { [] }
}

pub fn Bench.exchange(edit self, sender: net.Peer, key: [u8], request: [u8]) -> Answer {
  read_reply(key, request, @reply_to(request, sender))
}

pub fn Bench.ask(edit self, edit caller: Caller, ask: Ask, sender: net.Peer = home()) -> Answer {
  request = caller.request(ask)
  @exchange(sender, caller.key, request)
}

// Sends one `allocate`, where `Bench.allocate` also answers its challenge.
pub fn Bench.allocate_with(edit self, sender: net.Peer, name: Str, cookie: [u8]) -> Answer {
  @exchange(sender, device_key(name), allocate_request(name, 1, cookie))
}

pub fn Bench.allocate(edit self, sender: net.Peer, name: Str, nonce: u64 = 1) -> Answer {
  device.allocate(name, nonce, request => @reply_to(request, sender))
}

pub fn Bench.cookie_at(edit self, edit caller: Caller, address: net.Peer) -> List<u8> {
  @ask(edit caller, :renew, address).cookie()
}

pub fn Bench.move_to(edit self, edit caller: Caller, address: net.Peer) {
  cookie = @cookie_at(edit caller, address)
  expect @ask(edit caller, :move(cookie), address) == :done
}

// Starting calls

pub fn Bench.join(edit self, name: Str, nonce: u64 = 1) -> Caller {
  Caller(name, nonce, @allocate(home(), name, nonce))
}

// The caller has invited peer 1.
pub fn Bench.join_with_peer(edit self, name: Str, nonce: u64 = 1) -> Caller {
  var caller = @join(name, nonce)
  expect @ask(edit caller, :invite([peer_address(1)])) == :done
  caller
}

// Peer 1 has also spoken, by an empty packet.
pub fn Bench.join_call(edit self, name: Str, nonce: u64 = 1) -> Caller {
  caller = @join_with_peer(name, nonce)
  expect @peer_sends(peer(1), caller, []) is :to_caller(_, _)
  caller
}

// Each of the two has invited the other.
pub fn Bench.join_pair(edit self, first_name: Str, second_name: Str) -> (Caller, Caller) {
  var first = @join(first_name), second = @join(second_name)
  expect @ask(edit first, :invite([second.address])) == :done
  expect @ask(edit second, :invite([first.address])) == :done
  (first, second)
}

// During a call

// A packet of this size for peer 1.
pub fn for_peer(caller: Caller, size: Size = 160) -> List<u8> {
  caller.data_to(peer_address(1), "v".repeat(size))
}

// Where peer 1's packets go.
pub fn Bench.path_of(edit self, caller: Caller) -> net.Peer? {
  if @peer_sends(peer(1), caller) is :to_caller(path, _) { path } else { none }
}

// A packet passes each way between the caller and this peer, on the channel if one is given.
pub fn Bench.expect_talk(edit self, caller: Caller, port: u16, channel: u16? = none) {
  (inward, outward) = match channel {
    some(number) => (caller.on_channel(number, voice), caller.on_channel(number, voice))
    none => (caller.data_from(peer_address(port), voice), caller.data_to(peer_address(port), voice))
  }

  expect @peer_sends(peer(port), caller, voice) == :to_caller(home(), inward)
  expect @send(outward) == :to_peer(caller.address.port - 20_000, peer(port), copy voice.bytes)
}
