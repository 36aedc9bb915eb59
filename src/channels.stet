// The short numbers that a caller uses in place of its peers' addresses.
import addr { Endpoint }
import ./wire { Channel, Refusal }

const channel_lifetime = 10m

// After a binding ends, its number can't mean another peer for this long, so that a late packet
// isn't sent to the wrong peer, or taken to be from one.
const channel_rest = 5m

// This counts resting numbers too.
const max_channels = 256

pub data Binding { peer: Endpoint, expires: MonotonicTime }

fn Binding.is_live(self, now: MonotonicTime) -> Bool { now < @expires }
fn Binding.holds_number(self, now: MonotonicTime) -> Bool { now < @expires + channel_rest }

pub type Channels { pub readonly by_number: Map<Channel, Binding> = Map() }
  claim @by_number.size <= 256

pub fn Channels.new() -> Channels { Channels {} }

pub spec fn Channels.binds(self, channel: Channel, peer: Endpoint, now: MonotonicTime) -> Bool {
  @by_number.get(channel) is some(binding) and binding.peer == peer and now < binding.expires
}

// Each number that's in use or resting still belongs to its peer, and its rest isn't brought
// forward, except that a dismissed peer's may start now.
pub spec fn Channels.keeps_numbers_of(
  self,
  before: Channels,
  dismissed: [Endpoint],
  now: MonotonicTime,
) -> Bool {
  every channel, was in before.by_number {
    if now < was.expires + 5m {
      @by_number.get(channel) is some(kept)
        and kept.peer == was.peer
        and kept.expires >= min(was.expires, if dismissed.has(was.peer) { now } else { now + 10m })
    }
  }
}

// These peers' live bindings expire now, and all the others are as they were.
pub spec fn Channels.has_ended(
  self,
  peers: [Endpoint],
  before: Channels,
  now: MonotonicTime,
) -> Bool {
  every channel: Channel {
    if before.by_number.get(channel) is some(was) and peers.has(was.peer) and now < was.expires {
      @by_number.get(channel) == Binding { peer: was.peer, expires: now }
    } else {
      @by_number.get(channel) == before.by_number.get(channel)
    }
  }
}

// The table isn't full, the number has rested or is the peer's, and the peer has no other.
pub spec fn Channels.has_room_for(
  self,
  channel: Channel,
  peer: Endpoint,
  now: MonotonicTime,
) -> Bool {
  @by_number.size < 256 and every number, binding in @by_number {
    if number == channel {
      binding.peer == peer or now >= binding.expires + 5m
    } else {
      binding.peer != peer or now >= binding.expires
    }
  }
}

pub fn Channels.peer_of(self, channel: Channel, now: MonotonicTime) -> Endpoint? {
  if @by_number.get(channel) is some(binding) and binding.is_live(now) {
    binding.peer
  } else {
    none
  }
}

pub fn Channels.channel_of(self, peer: Endpoint, now: MonotonicTime) -> Channel? {
  claim if result is some(channel) { @binds(channel, peer, now) }

  for channel, binding in @by_number {
    if binding.peer == peer and binding.is_live(now) { return channel }
  }

  none
}

// Binds a number to a peer, or renews that binding.
pub fn Channels.bind(edit self, channel: Channel, peer: Endpoint, now: MonotonicTime)
    fails Refusal {
  claim @keeps_numbers_of(old self, [], now)
  claim if (old self).has_room_for(channel, peer, now) { succeeds }
  claim if succeeds {
    @by_number.get(channel) == Binding { peer, expires: now + 10m }
  }

  @by_number.retain((_, binding) => binding.holds_number(now))
  if @by_number.get(channel) is some(binding) {
    if binding.peer != peer {
      fail if binding.is_live(now) { :channel_in_use } else { :channel_resting }
    }
  } else if @by_number.size >= max_channels {
    fail :too_many_channels
  }

  if @channel_of(peer, now) is some(current) and current != channel { fail :peer_has_channel }
  @by_number[channel] = Binding { peer, expires: now + channel_lifetime }
}

// Ends these peers' bindings. One that has already ended keeps its time, or its number would have
// to rest again.
pub fn Channels.end(edit self, peers: [Endpoint], now: MonotonicTime) {
  claim @has_ended(peers, old self, now)

  listed = Set.of(peers)
  for _, edit binding in @by_number {
    if listed.has(binding.peer) { binding.expires = min(binding.expires, now) }
  }
}
