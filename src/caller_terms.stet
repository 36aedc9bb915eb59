// What `Relay.from_caller` promises, in the order of its claims.
part of relay

// A datagram at the main port, and the relay that it found. Each promise is also given the step
// that was returned, or the relay that was left `after` it.
spec data Arrival { before: Relay, sender: net.Peer, datagram: [u8], now: MonotonicTime }

// What's sent back

// There's at most one reply. It's no larger than the datagram, except to a confirmed address.
spec fn Arrival.amplifies_nothing(self, step: Step) -> Bool {
  match step.action {
    :answer(reply) | :turn_away(_, reply) => reply.size <= @datagram.size
      or (step.slot is some(slot) and @before.session_at(slot)?.path == @sender)
    :to_caller(_, _) => false
    :drop(_) | :to_peer(_, _, _) | :to_neighbor(_, _, _) => true
  }
}

// An outsider has neither a good signature nor the named session's address. What it gets back
// depends on no session and no key, so it can't tell who's on a call.
spec fn Arrival.tells_outsiders_nothing(self, step: Step) -> Bool {
  if @is_signed() or @is_from_confirmed_address() {
    true
  } else if @message() is some(:data(port, _, _))
      and @named_slot() is not none
      and not @before.is_own(@sender) {
    step.action is :turn_away(_, notice) and notice == [0xa1] + big_endian_bytes(port, 2)
  } else {
    step.action is :drop(_)
  }
}

// Requests and moves

// A request without the right signature changes nothing, and gets no reply. Nor does any other
// datagram change anything, except that it may be charged.
spec fn Arrival.ignores_unsigned_requests(self, step: Step, after: Relay) -> Bool {
  if not @is_signed() {
    identical(Relay { ..after, budgets: @before.budgets }, @before)
      and (step.action is :drop(_) or @message() is some(:data(_, _, _)))
  }
}

// A request that was replayed or overtaken changes nothing, and gets no reply.
spec fn Arrival.ignores_stale_requests(self, step: Step, after: Relay) -> Bool {
  if @message() is some(:request(header, _))
      and @named_session(@before) is some(was)
      and header.number <= was.last_number {
    identical(after, @before) and step.action is :drop(_)
  }
}

// Once a session has seen a genuine request, from any address, every earlier one is stale.
spec fn Arrival.overtakes_earlier_requests(self, after: Relay) -> Bool {
  if @message() is some(:request(header, _)) and @is_genuine_request() {
    @named_session(after) is some(new) and every earlier: u64 {
      if earlier < header.number { earlier <= new.last_number }
    }
  }
}

// A genuine, fresh request is carried out if it's from the confirmed address, or moves it there.
spec fn Arrival.obeys_fresh_requests(self, step: Step, after: Relay) -> Bool {
  if @message() is some(:request(header, command))
      and @is_genuine_request()
      and @named_session(@before) is some(was)
      and header.number > was.last_number
      and (@sender == was.path or answers_challenge(command, @before.cookies, @sender, @now)) {
    step.action is :answer(_)
      and @named_session(after) is some(new)
      and new.path == @sender
      and new.last_number == header.number
      and new.has_obeyed(command, was, @now)
  }
}

// A request changes only the session that it names, or else starts one at a free address and ends
// the invitations for that.
spec fn Arrival.changes_no_other_session(self, after: Relay) -> Bool {
  every slot in 0..@before.addresses.count {
    identical(after.session_at(slot), @before.session_at(slot)) or match @message() {
      some(:request(_, _)) => @named_slot() == slot
      some(:allocate(_, _)) =>
        @before.has_rested(slot, @now) or after.is_bystander(slot, @before, @now)
      else => false
    }
  }
}

// A session only starts at, or moves to, an address that has just returned its cookie.
spec fn Arrival.checks_each_new_path(self, after: Relay) -> Bool {
  every slot in 0..@before.addresses.count {
    if after.session_at(slot) is some(new)
        and (new.path != @before.session_at(slot)?.path
          or (@message() is some(:allocate(_, _))
            and not after.is_bystander(slot, @before, @now))) {
      new.path == @sender
        and @cookie() is some(cookie)
        and @before.cookies.confirms(cookie, @sender, @now)
    }
  }
}

// A session whose address hasn't rested

// It keeps its slot, and only its caller can move it.
spec fn Arrival.keeps_unrested_sessions(self, after: Relay) -> Bool {
  every slot in 0..@before.addresses.count {
    if @before.holder_of(slot, @now) is some(was) {
      after.session_at(slot) is some(new)
        and new.origin == was.origin
        and new.key == was.key
        and new.last_number >= was.last_number
        and (new.path == was.path
          or (new.path == @sender
            and was.key.has_signed(@datagram)
            and @message() is some(:request(header, _))
            and was.last_number < header.number
            and new.last_number == header.number))
    }
  }
}

// Neither its address nor one of its channel numbers has its rest cut short.
spec fn Arrival.shortens_no_rest(self, after: Relay) -> Bool {
  every slot in 0..@before.addresses.count {
    if @before.holder_of(slot, @now) is some(was) {
      after.session_at(slot) is some(new)
        and new.expires >= min(was.expires, @now)
        and new.channels.keeps_numbers_of(was.channels, @dismissed_at(slot), @now)
    }
  }
}

// Invitations

// A peer is invited only by a fresh request that lists it and has the session's signature.
spec fn Arrival.invites_only_on_request(self, after: Relay) -> Bool {
  every slot in 0..@before.addresses.count {
    every peer: Endpoint {
      if after.invited_until(slot, peer) is some(expiry)
          and expiry != @before.invited_until(slot, peer) {
        expiry == @now + promised_invitation_life
          and @before.session_at(slot) is some(was)
          and was.key.has_signed(@datagram)
          and @message() is some(:request(header, :invite(peers)))
          and peers.has(peer)
          and header.number > was.last_number
      }
    }
  }
}

// When an address gets a new holder, nobody has an invitation for it.
spec fn Arrival.leaves_new_holders_uninvited(self, after: Relay) -> Bool {
  every given in 0..@before.addresses.count {
    if after.has_new_holder(given, @before, @now) {
      every slot in 0..@before.addresses.count {
        after.invited_until(slot, @before.addresses.at(given)) is none
      }
    }
  }
}

// Nothing that a caller sends makes a peer count as having spoken.
spec fn Arrival.hears_no_peer(self, after: Relay) -> Bool {
  every slot in 0..@before.addresses.count {
    if after.session_at(slot) is some(new) {
      new.invitations.by_peer.is_empty()
        or after.is_bystander(slot, @before, @now)
        or (@before.session_at(slot) is some(was)
          and new.key == was.key
          and new.invitations.hears_nobody_new(was.invitations, @dismissed_at(slot), @now))
    }
  }
}

// Whoever sends a dismiss, and whatever comes of it, no other call or peer is disturbed.
spec fn Arrival.dismisses_nobody_else(self, after: Relay) -> Bool {
  if @message() is some(:request(_, :dismiss(peers))) {
    every slot in 0..@before.addresses.count {
      every peer: Endpoint {
        (@named_slot() == slot and peers.has(peer)) or after.treats_as_before(slot, peer, @before)
      }
    }
  }
}

// Data

// Data leaves unchanged, and only for the invited peer that its confirmed sender named.
spec fn Arrival.sends_only_what_it_may(self, step: Step, after: Relay) -> Bool {
  match step.action {
    :to_peer(slot, route, payload) => route.endpoint() is some(peer)
      and after.heard_from(slot, peer) == route
      and @may_send(after, slot, peer, payload)
    :to_neighbor(slot, neighbor, payload) => neighbor < @before.addresses.count
      and @may_send(after, slot, @before.addresses.at(neighbor), payload)
    else => true
  }
}

// And all such data does leave, unless it's too large or its device can't afford it.
spec fn Arrival.sends_all_that_it_may(self, step: Step, after: Relay) -> Bool {
  every peer: Endpoint {
    if @message() is some(:data(_, _, payload))
        and @named_slot() is some(slot)
        and payload.size <= promised_payload_size
        and @before.can_afford(slot, :to_peers, payload.size, @now)
        and @may_send(after, slot, peer, payload) {
      step.action is :to_peer(_, _, _) | :to_neighbor(_, _, _)
    }
  }
}

// Limits

// Only a caller's own data is charged, and only if it's carried.
spec fn Arrival.charges_only_for_own_data(self, step: Step, after: Relay) -> Bool {
  after.has_charged_for(step, @before, @now)
    and (identical(after.budgets, @before.budgets)
      or (@message() is some(:data(_, _, _)) and @named_session(after)?.path == @sender))
}

// A blocked device can't start or revive a session, and none of its data leaves.
spec fn Arrival.lets_no_blocked_device_in(self, step: Step, after: Relay) -> Bool {
  (if @before.keeps_out_blocked(@now) { after.keeps_out_blocked(@now) })
    and if step.action is :to_peer(slot, _, _) | :to_neighbor(slot, _, _) {
      not after.is_blocked(slot)
    }
}

// Counts

// The step counts toward the session that the datagram names, with its payload's size.
spec fn Arrival.counts_toward_named_session(self, step: Step) -> Bool {
  step.slot == (if @before.is_own(@sender) { none } else { @named_slot() })
    and if step.action is :to_peer(_, _, payload) | :to_neighbor(_, _, payload) {
      step.payload_size == payload.size
    }
}

// What the promises above ask about the datagram

spec fn Arrival.message(self) -> wire.Message? { wire.parse(@datagram) }

// The slot whose port is in the datagram's header. An `allocate` names none.
spec fn Arrival.named_slot(self) -> Size? {
  match @message() {
    some(:request(Header { port, .. }, _)) | some(:data(port, _, _)) => {
      slot = Int(port) - @before.addresses.first_port
      if 0 <= slot < @before.addresses.count { slot } else { none }
    }
    else => none
  }
}

spec fn Arrival.named_session(self, relay: Relay) -> Session? {
  relay.session_at(try @named_slot())
}

spec fn Arrival.is_from_confirmed_address(self) -> Bool { @named_session(@before)?.path == @sender }

// It's a request, signed by the device or the session that it names.
spec fn Arrival.is_signed(self) -> Bool {
  match @message() {
    some(:allocate(_, request)) => @before.secret.for_device(request.device).has_signed(@datagram)
    some(:request(_, _)) =>
      @named_session(@before) is some(session) and session.key.has_signed(@datagram)
    else => false
  }
}

// It's signed, for a live session, and not from the relay itself.
spec fn Arrival.is_genuine_request(self) -> Bool {
  @is_signed()
    and @named_session(@before) is some(session)
    and @now < session.expires
    and not @before.is_own(@sender)
}

spec fn Arrival.cookie(self) -> wire.Cookie? {
  match @message() {
    some(:allocate(_, request)) => request.cookie
    some(:request(_, :move(cookie))) => cookie
    else => none
  }
}

// The peers that it dismisses from this slot's session.
spec fn Arrival.dismissed_at(self, slot: Int) -> [Endpoint] {
  if @message() is some(:request(header, command))
      and @is_genuine_request()
      and @named_slot() == slot
      and @before.session_at(slot) is some(session) {
    session.dismissed_by(@sender, header.number, command, @now)
  } else {
    []
  }
}

// It's this payload for this peer, from the confirmed address of a session that has invited it. The
// peer isn't forbidden, and has spoken unless it's another address of this relay.
spec fn Arrival.may_send(self, after: Relay, slot: Int, peer: Endpoint, payload: [u8]) -> Bool {
  @message() is some(:data(_, name, sent))
    and sent == payload
    and @named_slot() == slot
    and after.session_at(slot) is some(session)
    and session.path == @sender
    and session.is_name_of(name, peer, @now)
    and session.has_invited(peer, @now)
    and not @before.addresses.forbids(peer)
    and (after.heard_from(slot, peer) is not none or @before.addresses.slot_of(peer) is not none)
}
