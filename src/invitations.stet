// The peers that a caller allows to use its relay address.
import addr { Endpoint }
import net

const invitation_lifetime = 5m
const max_invitations = 64

// `route` is set by the peer's first packet. It's the only way to send to the peer, so a caller
// can't aim the relay at somebody who never wrote to it.
pub data Invitation { expires: MonotonicTime, route: net.Peer? = none }

pub type Invitations { pub readonly by_peer: Map<Endpoint, Invitation> = Map() }
  claim @by_peer.size <= 64
  claim every peer, invitation in @by_peer {
    if invitation.route is some(route) { route.endpoint() == peer }
  }

pub spec fn Invitations.expiry_of(self, peer: Endpoint) -> MonotonicTime? {
  @by_peer.get(peer)?.expires
}

// Where the peer spoke from, if it has spoken under its invitation.
pub spec fn Invitations.heard_from(self, peer: Endpoint) -> net.Peer? { @by_peer.get(peer)?.route }

// Nobody new has been heard. A peer stays heard while it's invited, but has to speak again if it's
// invited after a gap or a dismissal.
pub spec fn Invitations.hears_nobody_new(
  self,
  before: Invitations,
  dismissed: [Endpoint],
  now: MonotonicTime,
) -> Bool {
  every peer: Endpoint {
    if dismissed.has(peer) {
      @heard_from(peer) is none
    } else if before.expiry_of(peer) is some(expiry) and now < expiry {
      @heard_from(peer) == before.heard_from(peer)
    } else {
      @heard_from(peer) is none or @by_peer.get(peer) == before.by_peer.get(peer)
    }
  }
}

pub fn Invitations.new() -> Invitations { Invitations {} }

pub fn Invitations.admits(self, peer: Endpoint, now: MonotonicTime) -> Bool {
  @by_peer.get(peer) is some(invitation) and now < invitation.expires
}

// Invites or renews all of the peers. If that would be too many, it invites none and returns false.
pub fn Invitations.invite(edit self, peers: [Endpoint], now: MonotonicTime) -> Bool {
  claim if old @by_peer.size + peers.size <= 64 { result }

  // Invitations that haven't expired can always be renewed, however full the table is.
  claim if every peer in peers { (old self).expiry_of(peer) is some(expiry) and now < expiry } {
    result
  }

  claim if result {
    every peer in peers { @expiry_of(peer) == now + 5m }
  } else {
    identical(self, old self)
  }

  // Nobody else is invited, or invited for longer.
  claim every peer: Endpoint {
    peers.has(peer) or @expiry_of(peer) is none or @expiry_of(peer) == (old self).expiry_of(peer)
  }

  // And nobody loses an invitation that hasn't expired.
  claim every peer: Endpoint {
    if (old self).expiry_of(peer) is some(expiry) and now < expiry { @expiry_of(peer) is not none }
  }

  claim @hears_nobody_new(old self, [], now)

  var updated = @by_peer.filter((_, invitation) => now < invitation.expires)
  for done, peer in peers {
    invariant updated.size <= @by_peer.size + done

    // A renewal adds no entry.
    invariant if every listed in peers { @admits(listed, now) } { updated.size <= @by_peer.size }
    invariant every other: Endpoint {
      updated.get(other)?.route == if @admits(other, now) { @heard_from(other) } else { none }
    }

    updated[peer] = Invitation {
      expires: now + invitation_lifetime,
      route: updated.get(peer)?.route,
    }
  }

  if updated.size > max_invitations { return false }
  @by_peer = updated
  true
}

pub fn Invitations.end(edit self, peer: Endpoint) {
  claim every other: Endpoint {
    @by_peer.get(other) == if other == peer { none } else { (old @by_peer).get(other) }
  }

  @by_peer.swap_remove(peer)
}

pub fn Invitations.end_all(edit self, peers: [Endpoint]) {
  claim every peer: Endpoint {
    @by_peer.get(peer) == if peers.has(peer) { none } else { (old @by_peer).get(peer) }
  }

  for peer in peers { @end(peer) }
}

pub fn Invitations.note_packet_from(edit self, sender: net.Peer) {
  claim every peer: Endpoint { @expiry_of(peer) == (old self).expiry_of(peer) }

  edit invitation = @by_peer.get(sender.endpoint() else return) else return
  invitation.route = sender
}

pub fn Invitations.route_to(self, peer: Endpoint) -> net.Peer? { @by_peer.get(peer)?.route }
