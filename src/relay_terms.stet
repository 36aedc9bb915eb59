// The terms that relay.stet's claims are written in.
part of relay

// PROTOCOL.md's numbers. The code has constants of its own for them, which claims mustn't use, or a
// slip in one would change the claim too and still be proved.
const promised_session_life = 10m
const promised_address_rest = 5m
const promised_invitation_life = 5m
const promised_payload_size = 65_486

spec fn Relay.session_at(self, slot: Int) -> Session? {
  if 0 <= slot < @sessions.size { @sessions[slot] } else { none }
}

spec fn Relay.invited_until(self, slot: Int, peer: Endpoint) -> MonotonicTime? {
  (try @session_at(slot)).invitations.expiry_of(peer)
}

spec fn Relay.heard_from(self, slot: Int, peer: Endpoint) -> net.Peer? {
  (try @session_at(slot)).invitations.heard_from(peer)
}

// The slot's session, if it's live or its address is still resting.
spec fn Relay.holder_of(self, slot: Int, now: MonotonicTime) -> Session? {
  session = try @session_at(slot)
  if now < session.expires + promised_address_rest { session } else { none }
}

spec fn Relay.has_rested(self, slot: Int, now: MonotonicTime) -> Bool {
  @holder_of(slot, now) is none
}

// The slot's session isn't the one that was there, or is live where none was.
spec fn Relay.has_new_holder(self, slot: Int, before: Relay, now: MonotonicTime) -> Bool {
  @session_at(slot) is some(new) and match before.session_at(slot) {
    some(was) => new.key != was.key or was.expires <= now < new.expires
    none => true
  }
}

// The session is as it was, but may have lost its invitation for an address that was just given
// out.
spec fn Relay.is_bystander(self, slot: Int, before: Relay, now: MonotonicTime) -> Bool {
  @session_at(slot) is some(new)
    and before.session_at(slot) is some(was)
    and new.is_same_but_for_invitations(was)
    and every peer: Endpoint {
      new.invitation_for(peer) == was.invitation_for(peer)
        or (new.invitation_for(peer) is none
          and @addresses.slot_of(peer) is some(given)
          and before.has_rested(given, now)
          and @session_at(given)?.expires == now + promised_session_life)
    }
}

// The slot's session has the same path and lifetime, and the same invitation and channels for this
// peer.
spec fn Relay.treats_as_before(self, slot: Int, peer: Endpoint, before: Relay) -> Bool {
  match (@session_at(slot), before.session_at(slot)) {
    (some(new), some(was)) => new.path == was.path
      and new.expires == was.expires
      and new.invitation_for(peer) == was.invitation_for(peer)
      and every channel: wire.Channel {
        every at: MonotonicTime {
          new.channels.binds(channel, peer, at) == was.channels.binds(channel, peer, at)
        }
      }
    (new, was) => new is none and was is none
  }
}

// A packet is passed on exactly when its sender is invited and isn't forbidden, and it fits
// both a datagram and the device's budget. It then goes whole to the session's confirmed address,
// behind a header that names that peer and the session's port. Otherwise nothing is sent to
// anybody.
spec fn Relay.is_right_for_packet(
  self,
  action: Action,
  slot: Int,
  peer: Endpoint,
  payload: [u8],
  now: MonotonicTime,
) -> Bool {
  if @session_at(slot) is some(session)
      and session.has_invited(peer, now)
      and not @addresses.forbids(peer)
      and payload.size <= promised_payload_size
      and @can_afford(slot, :from_peers, payload.size, now) {
    action is :to_caller(path, frame)
      and path == session.path
      and session.is_name_of(session.name_of(peer, now), peer, now)
      and frame == wire.header_from(session.name_of(peer, now), @addresses.at(slot).port) + payload
  } else {
    action is :drop(_)
  }
}

spec fn Relay.can_afford(
  self,
  slot: Int,
  direction: Direction,
  payload_size: Int,
  now: MonotonicTime,
) -> Bool {
  @session_at(slot) is some(session)
    and @budgets.of_device(session.origin.device).covers(direction, payload_size, now)
}

// A packet that's carried was charged to its session's device, and nothing else costs anybody.
spec fn Relay.has_charged_for(self, step: Step, before: Relay, now: MonotonicTime) -> Bool {
  direction: Direction = match step.action {
    :to_peer(_, _, _) | :to_neighbor(_, _, _) => :to_peers
    :to_caller(_, _) => :from_peers
    :drop(_) | :turn_away(_, _) | :answer(_) => return @budgets.is_same_as(before.budgets)
  }

  step.slot is some(slot)
    and before.session_at(slot) is some(session)
    and @budgets.has_charged(
      session.origin.device, direction, step.payload_size, before.budgets, now,
    )
}

spec fn Relay.is_blocked(self, slot: Int) -> Bool {
  @session_at(slot) is some(session) and @budgets.of_device(session.origin.device) is :blocked
}

// No blocked device has a live session.
spec fn Relay.keeps_out_blocked(self, now: MonotonicTime) -> Bool {
  every slot in 0..@addresses.count {
    if @is_blocked(slot) {
      @session_at(slot) is some(session) and session.expires <= now
    }
  }
}

// Every session has the same device, address, lifetime, invitations and channels as before.
spec fn Relay.has_same_terms(self, before: Relay) -> Bool {
  every slot in 0..@addresses.count {
    match (@session_at(slot), before.session_at(slot)) {
      (some(new), some(was)) => new.has_same_terms(was)
      (new, was) => new is none and was is none
    }
  }
}

// No count has changed, except that a new session's start from zero.
spec fn Relay.has_same_counts(self, before: Relay, now: MonotonicTime) -> Bool {
  @totals == before.totals and every slot in 0..@addresses.count {
    (@session_at(slot)?.traffic == before.session_at(slot)?.traffic
        and not @has_new_holder(slot, before, now))
      or (before.has_rested(slot, now) and @session_at(slot)?.traffic == Traffic {})
  }
}

spec fn Step.counts_toward(self, slot: Size, payload: [u8]) -> Bool {
  @slot == slot and (@action is :drop(_) or @payload_size == payload.size)
}
