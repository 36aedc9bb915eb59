// One caller's hold on a relay address.
import addr { Endpoint }
import net
import ./channels { Channels }
import ./cookies { Cookies }
import ./invitations { Invitation, Invitations }
import ./signing { SigningKey }
import ./traffic { Fate, Traffic }
import ./wire { Command, PeerName, Reply, Salt }

const session_lifetime = 10m

// After a session ends, its address stays unused for this long, so that packets that were meant
// for one caller don't reach the next.
const address_rest = 5m

// Who asked for a session. A repeat of the request has the same nonce.
pub data Origin { device: List<u8>, nonce: u64, salt: Salt }

pub type Session {
  pub readonly origin: Origin,
  pub readonly key: SigningKey,
  pub readonly path: net.Peer,  // the caller's confirmed address
  pub readonly expires: MonotonicTime,
  pub readonly last_number: u64 = 0,  // a request with this number or a lower one is stale
  pub readonly invitations: Invitations = Invitations(),
  pub readonly channels: Channels = Channels(),
  pub readonly traffic: Traffic = Traffic {},
}

pub fn Session.new(
  take origin: Origin,
  device_key: SigningKey,
  path: net.Peer,
  now: MonotonicTime,
) -> Session {
  key = device_key.for_session(origin.nonce, origin.salt)
  Session { origin, key, path, expires: now + session_lifetime }
}

pub fn Session.is_live(self, now: MonotonicTime) -> Bool { now < @expires }

// A session holds its address while it's live, and then while the address rests.
pub fn Session.holds_address(self, now: MonotonicTime) -> Bool { now < @expires + address_rest }

pub spec fn Session.has_invited(self, peer: Endpoint, now: MonotonicTime) -> Bool {
  now < @expires and @invitations.expiry_of(peer) is some(expiry) and now < expiry
}

pub spec fn Session.has_same_terms(self, before: Session) -> Bool {
  @origin == before.origin
    and @key == before.key
    and @path == before.path
    and @last_number == before.last_number
    and @expires == before.expires
    and identical(@channels, before.channels)
    and every peer: Endpoint {
      @invitations.expiry_of(peer) == before.invitations.expiry_of(peer)
    }
}

pub spec fn Session.is_same_but_for_invitations(self, before: Session) -> Bool {
  identical(self, Session { ..before, invitations: @invitations })
}

pub spec fn Session.is_same_but_for_expiry(self, before: Session) -> Bool {
  identical(self, Session { ..before, expires: @expires })
}

pub spec fn Session.invitation_for(self, peer: Endpoint) -> Invitation? {
  @invitations.by_peer.get(peer)
}

pub spec fn Session.is_name_of(self, name: PeerName, peer: Endpoint, now: MonotonicTime) -> Bool {
  match name {
    :address(named) => named == peer
    :channel(channel) => @channels.binds(channel, peer, now)
  }
}

// These peers' invitations and bindings have ended. No other's has changed, and nor has the
// session's lifetime.
pub spec fn Session.has_dismissed(
  self,
  peers: [Endpoint],
  before: Session,
  now: MonotonicTime,
) -> Bool {
  @expires == before.expires
    and @channels.has_ended(peers, before.channels, now)
    and every peer: Endpoint {
      @invitation_for(peer) == if peers.has(peer) { none } else { before.invitation_for(peer) }
    }
}

// The peers that a signed request dismisses. It has to be fresh, and from the confirmed address.
pub spec fn Session.dismissed_by(
  self,
  sender: net.Peer,
  number: u64,
  command: Command,
  now: MonotonicTime,
) -> [Endpoint] {
  if command is :dismiss(peers) and number > @last_number and now < @expires and sender == @path {
    peers
  } else {
    []
  }
}

// The command has had its effect, or it was one that a full table or a clash may refuse.
pub spec fn Session.has_obeyed(
  self,
  command: Command,
  before: Session,
  now: MonotonicTime,
) -> Bool {
  opaque
  match command {
    :renew => @expires == now + 10m
    :release => @expires == now
    :invite(peers) => (before.invitations.by_peer.size + peers.size > 64
        and not (every peer in peers { before.has_invited(peer, now) }))
      or every peer in peers { @invitations.expiry_of(peer) == now + 5m }
    :bind(channel, peer) => not (before.has_invited(peer, now)
        and before.channels.has_room_for(channel, peer, now))
      or @channels.binds(channel, peer, now)
    :dismiss(peers) => @has_dismissed(peers, before, now)
    :move(_) | :report => true
  }
}

pub fn Session.name_of(self, peer: Endpoint, now: MonotonicTime) -> PeerName {
  // A peer that has a channel is always named by it.
  claim result is :channel(_)
    or every channel: wire.Channel { not @channels.binds(channel, peer, now) }

  if @channels.channel_of(peer, now) is some(channel) { :channel(channel) } else { :address(peer) }
}

pub fn Session.peer_named(self, name: PeerName, now: MonotonicTime) -> Endpoint? {
  match name {
    :address(peer) => peer
    :channel(channel) => @channels.peer_of(channel, now)
  }
}

pub fn Session.record(edit self, fate: Fate) { @traffic.record(fate) }

// A session that has already ended keeps its time, or its address would have to rest again.
pub fn Session.end(edit self, now: MonotonicTime) { @expires = min(@expires, now) }

pub fn Session.end_invitation(edit self, peer: Endpoint) { @invitations.end(peer) }

pub fn Session.note_packet_from(edit self, sender: net.Peer) {
  @invitations.note_packet_from(sender)
}

pub spec fn answers_challenge(
  command: Command,
  cookies: Cookies,
  sender: net.Peer,
  now: MonotonicTime,
) -> Bool {
  command is :move(cookie) and cookies.confirms(cookie, sender, now)
}

// Handles a request whose signature has been checked. Returns none if it's stale.
pub fn Session.handle(
  edit self,
  sender: net.Peer,
  number: u64,
  command: Command,
  cookies: Cookies,
  now: MonotonicTime,
) -> Reply? {
  // The one reply that's larger than a request goes only to the confirmed address.
  claim if result is some(:report(counts)) { sender == old @path and counts == @traffic }
  claim @traffic == old @traffic

  // A stale request changes nothing.
  claim if number <= old @last_number { result is none and identical(self, old self) }
  claim @last_number >= old @last_number
  claim if result is some(:done) { @last_number == number }

  // A challenged request can still be accepted, but no earlier one can.
  claim if result is some(:challenge(_)) { @last_number + 1 == number }

  // Nobody is sent another address's cookie.
  claim if result is some(:challenge(cookie)) { cookie == cookies.issue(sender, now) }

  // A move needs the answer to a challenge, and makes every earlier request stale.
  claim if @path != old @path {
    @path == sender and @last_number == number and answers_challenge(command, cookies, sender, now)
  }

  claim if number > old @last_number
      and (old self).is_live(now)
      and answers_challenge(command, cookies, sender, now) {
    @path == sender
  }

  // A fresh request from the confirmed address is carried out, as is a move with its cookie. Each
  // changes only what it's about.
  claim if number > old @last_number
      and now < old @expires
      and (sender == old @path or answers_challenge(command, cookies, sender, now)) {
    result is some(:done | :refused(_) | :report(_))
      and @last_number == number
      and @has_obeyed(command, old self, now)
  }

  claim command is :renew | :release or @expires == old @expires
  claim command is :invite(_) | :dismiss(_) or identical(@invitations, old @invitations)
  claim command is :bind(_, _) | :dismiss(_) or identical(@channels, old @channels)

  // A dismiss is refused only if the session has ended, and `done` means that it took effect.
  claim if command is :dismiss(peers) {
    match result {
      some(:done) => @has_dismissed(peers, old self, now)
      some(:refused(refusal)) => refusal is :session_ended and now >= old @expires
      some(:challenge(_)) | none =>
        identical(self, Session { ..old self, last_number: @last_number })
      else => false
    }
  }

  // Nothing brings an ended session back, and nobody else's address can command a live one.
  claim if now >= old @expires { identical(self, old self) }
  claim if sender != old @path and command is not :move(_) {
    identical(self, Session { ..old self, last_number: @last_number })
  }

  claim @origin == old @origin and @key == old @key and @expires >= min(old @expires, now)

  spec dismissed = (old self).dismissed_by(sender, number, command, now)
  claim @channels.keeps_numbers_of(old @channels, dismissed, now)
  claim @invitations.hears_nobody_new(old @invitations, dismissed, now)

  // Only `invite` invites anybody.
  claim every peer: Endpoint {
    if @invitations.expiry_of(peer) is some(expiry)
        and expiry != (old @invitations).expiry_of(peer) {
      command is :invite(peers) and peers.has(peer) and expiry == now + 5m
    }
  }

  if number <= @last_number { return none }
  if not @is_live(now) { return :refused(:session_ended) }

  if sender != @path and not (command is :move(cookie) and cookies.confirms(cookie, sender, now)) {
    // This overtakes earlier requests, but doesn't use up its own number. Otherwise an eavesdropper
    // could cancel each of the caller's requests, by racing a copy of it from another address.
    @last_number = number - 1
    return :challenge(cookies.issue(sender, now))
  }

  @last_number = number
  @path = sender
  @obey(command, now)
}

fn Session.obey(edit self, command: Command, now: MonotonicTime) -> Reply {
  match command {
    :renew => @expires = now + session_lifetime
    :release => @end(now)
    :invite(peers) => if not @invitations.invite(peers, now) { return :refused(:too_many_peers) }
    :bind(channel, peer) => {
      if not @invitations.admits(peer, now) { return :refused(:peer_not_invited) }
      @channels.bind(channel, peer, now) catch refusal { return :refused(refusal) }
    }
    :move(_) => {}  // The path is already the sender's.
    :report => return :report(@traffic)
    :dismiss(peers) => {
      @invitations.end_all(peers)
      @channels.end(peers, now)
    }
  }

  :done
}
