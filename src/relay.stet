// The relay's state, and what it does about each datagram. Nothing here touches the network.
part relay_terms, caller_terms

import addr { Endpoint }
import net
import ./addresses { Addresses }
import ./budgets { Budgets, Direction }
import ./cookies { Cookies, salt_from }
import ./limits { Limits }
import ./monotonic { clock_went_back }
import ./session { Origin, Session, answers_challenge }
import ./signing { SigningKey }
import ./traffic { Fate, Reason, Traffic }
import ./usage { Measure, Usage, is_usage }
import ./wire { Allocate, Command, Header, PeerName, Reply }

// This counts resting addresses too, or one device could use them all up by ending its sessions.
const max_addresses_per_device = 32

pub type Relay {
  secret: SigningKey,
  cookies: Cookies,
  addresses: Addresses,
  sessions: List<Session?>,  // by slot; one that has ended stays until its slot is needed
  budgets: Budgets = Budgets(),
  totals: Traffic = Traffic {},
  usage: Usage = Usage(),
  last_reported: ProofOnly<Traffic> = proof_only(Traffic {}),  // the totals in the latest report
} where sessions.size == addresses.count
  // No caller's packets are ever sent back into a relay address.
  claim every entry in @sessions {
    if entry is some(session) and session.path.endpoint() is some(path) {
      not @addresses.leads_back(path)
    }
  }

  // All that the totals have gained since the latest report is in some device's usage.
  claim every measure: Measure {
    measure.count_in(@totals) == measure.count_in(@last_reported) + @usage.total(measure)
  }

  claim every method except [take_report] { @last_reported == old @last_reported }

pub type Action =
  | drop(Reason)
  // Drops the datagram, and tells its sender.
  | turn_away(Reason, notice: List<u8>)
  // Replies to the datagram's sender.
  | answer(List<u8>)
  // Sends from that slot's relay address.
  | to_peer(slot: Size, peer: net.Peer, payload: List<u8>)
  | to_caller(path: net.Peer, frame: List<u8>)
  // Hands the payload to `from_neighbor`.
  | to_neighbor(slot: Size, neighbor: Size, payload: List<u8>)

// What to do about one datagram, and the slot that it counts toward. Pass it to `record` afterward.
pub data Step { action: Action, slot: Size? = none, payload_size: Size = 0 }

pub fn Relay.new(addresses: Addresses, secret: [u8], seed: [u8], now: MonotonicTime) -> Relay {
  claim result.secret == SigningKey.of_secret(secret) and result.cookies == Cookies(seed, now)
  claim result.addresses == addresses and result.totals == Traffic {}
  claim every entry in result.sessions { entry is none }

  Relay {
    secret: SigningKey.of_secret(secret),
    cookies: Cookies(seed, now),
    addresses,
    sessions: List.filled<Session?>(addresses.count, none),
  }
}

// Handles a datagram that arrived at the main port.
pub fn Relay.from_caller(edit self, sender: net.Peer, datagram: [u8], now: MonotonicTime) -> Step {
  // Anybody can send any bytes from any source, so neither may stop the relay.
  claim never panics except [clock_went_back]
  claim @addresses == old @addresses and @secret == old @secret and @cookies == old @cookies

  // caller_terms.stet spells out the rest, in this order. The rules are those of NOTES.md.
  spec arrival = Arrival { before: old self, sender, datagram, now }

  // What's sent back (rule 2)
  claim arrival.amplifies_nothing(result)
  claim arrival.tells_outsiders_nothing(result)

  // Requests and moves (rule 3)
  claim arrival.ignores_unsigned_requests(result, self)
  claim arrival.ignores_stale_requests(result, self)
  claim arrival.overtakes_earlier_requests(self)
  claim arrival.obeys_fresh_requests(result, self)
  claim arrival.changes_no_other_session(self)
  claim arrival.checks_each_new_path(self)

  // A session whose address hasn't rested (rules 3, 4 and 5)
  claim arrival.keeps_unrested_sessions(self)
  claim arrival.shortens_no_rest(self)

  // Invitations (rules 1, 2 and 7)
  claim arrival.invites_only_on_request(self)
  claim arrival.leaves_new_holders_uninvited(self)
  claim arrival.hears_no_peer(self)
  claim arrival.dismisses_nobody_else(self)

  // Data (rules 1, 2 and 6)
  claim arrival.sends_only_what_it_may(result, self)
  claim arrival.sends_all_that_it_may(result, self)

  // Limits (rules 9 and 10)
  claim arrival.charges_only_for_own_data(result, self)
  claim arrival.lets_no_blocked_device_in(result, self)

  // Counts (rule 8), which only change once the step is recorded
  claim arrival.counts_toward_named_session(result)
  claim @has_same_counts(old self, now)

  if @is_own(sender) { return Step { action: :drop(:not_invited) } }
  match wire.parse(datagram) else return Step { action: :drop(:malformed) } {
    :allocate(header, request) => {
      key = @secret.for_device(request.device)
      if not key.has_signed(datagram) { return Step { action: :drop(:bad_signature) } }
      reply = @allocate(sender, key, header.number, request, now)
      Step { action: :answer(wire.signed_reply(key, header, reply)) }
    }
    :request(header, command) => {
      slot = @addresses.slot_of_port(header.port) else return Step { action: :drop(:no_session) }
      Step { action: @handle_request(slot, sender, datagram, header, command, now), slot }
    }
    :data(port, peer, payload) => {
      // Most plain text parses as a channel's packet, but for a foreign port. It gets no notice.
      slot = @addresses.slot_of_port(port) else return Step { action: :drop(:no_session) }
      Step {
        action: @route_to_peer(slot, sender, peer, payload, now),
        slot,
        payload_size: payload.size,
      }
    }
  }
}

// Handles a datagram that arrived at a relay address.
pub fn Relay.from_peer(
  edit self,
  slot: Size,
  sender: net.Peer,
  payload: [u8],
  now: MonotonicTime,
) -> Step {
  claim never panics except [unknown_slot]
  claim if sender.endpoint() is some(peer) and not @addresses.leads_back(peer) {
    (old self).is_right_for_packet(result.action, slot, peer, payload, now)
  } else {
    result.action is :drop(_)
  }

  // A peer has spoken once its own packet is passed on, and only to the session that got it.
  claim every other in 0..@addresses.count {
    every peer: Endpoint {
      if other == slot and sender.endpoint() == peer and result.action is :to_caller(_, _) {
        @heard_from(other, peer) == sender
      } else {
        @heard_from(other, peer) == (old self).heard_from(other, peer)
      }
    }
  }

  claim @has_same_terms(old self) and @has_same_counts(old self, now)
  claim result.counts_toward(slot, payload)
  claim @has_charged_for(result, old self, now)
  claim if @is_blocked(slot) { result.action is :drop(_) }

  if slot >= @addresses.count { unknown_slot() }

  // A datagram from [::]:0 has no endpoint.
  peer = sender.endpoint() else return Step { action: :drop(:not_invited), slot }
  if @is_own(sender) { return Step { action: :drop(:not_invited), slot } }
  action = @route_to_caller(slot, peer, payload, now)
  if action is :to_caller(_, _) and edit @sessions[slot] is some(session) {
    session.note_packet_from(sender)
  }

  Step { action, slot, payload_size: payload.size }
}

// Handles a packet that another of this relay's callers sent, as if it had come over the network.
pub fn Relay.from_neighbor(
  edit self,
  slot: Size,
  neighbor: Size,
  payload: [u8],
  now: MonotonicTime,
) -> Step {
  claim never panics except [unknown_slot]
  claim (old self).is_right_for_packet(result.action, slot, @addresses.at(neighbor), payload, now)
  claim identical(Relay { ..self, budgets: old @budgets }, old self)
  claim result.counts_toward(slot, payload)
  claim @has_charged_for(result, old self, now)
  claim if @is_blocked(slot) { result.action is :drop(_) }

  if max(slot, neighbor) >= @addresses.count { unknown_slot() }
  action = @route_to_caller(slot, @addresses.at(neighbor), payload, now)
  Step { action, slot, payload_size: payload.size }
}

// Counts a step once it has been taken. `was_sent` is false if the system refused to send.
pub fn Relay.record(edit self, step: Step, was_sent: Bool) {
  claim @totals.datagram_count() == (old @totals).datagram_count() + 1
  claim @has_same_terms(old self)
  claim every slot in 0..@addresses.count {
    every peer: Endpoint { @heard_from(slot, peer) == (old self).heard_from(slot, peer) }
  }

  // It's added to the totals and to its own session's report, and to nobody else's.
  claim @totals.has_added(step.fate(was_sent), old @totals)
  claim every slot in 0..@addresses.count {
    if (old self).session_at(slot) is some(before) and @session_at(slot) is some(after) {
      if step.slot == slot {
        after.traffic.has_added(step.fate(was_sent), before.traffic)
      } else {
        after.traffic == before.traffic
      }
    }
  }

  // If it's usage, it's added to its own device's.
  claim if is_usage(step.fate(was_sent)) {
    step.slot is some(slot)
      and @session_at(slot) is some(session)
      and @usage.has_added(session.origin.device, step.fate(was_sent), old @usage)
  } else {
    identical(@usage, old @usage)
  }

  // A failed send isn't refunded.
  claim identical(@budgets, old @budgets)

  fate = step.fate(was_sent)
  @totals.record(fate)
  if step.slot is some(slot) {
    if slot >= @addresses.count { unknown_slot() }
    if edit @sessions[slot] is some(session) {
      session.record(fate)
      if is_usage(fate) { @usage.record(session.origin.device, fate) }
      return
    }
  }

  if is_usage(fate) {
    panic("only a session's packets are carried or limited, and its slot is never emptied")
  }
}

pub fn Relay.set_limits(edit self, limits: Limits, now: MonotonicTime) {
  claim @budgets.has_adopted(limits, old @budgets, now)
  claim @keeps_out_blocked(now)
  claim @totals == old @totals and identical(@usage, old @usage)

  // Only a blocked device's live sessions end, and their addresses rest from now.
  claim every slot in 0..@addresses.count {
    match (@session_at(slot), (old self).session_at(slot)) {
      (some(new), some(was)) => new.is_same_but_for_expiry(was)
        and new.expires == if @is_blocked(slot) and now < was.expires { now } else { was.expires }
      (new, was) => new is none and was is none
    }
  }

  @budgets.set_limits(limits, now)
  for edit entry in @sessions {
    if edit entry is some(session) and @budgets.blocks(session.origin.device) { session.end(now) }
  }
}

// Packets between relay addresses never use the network, so such a sender is forged. Answering it
// would let a caller move its session there, and have the relay pass packets to itself in a loop.
fn Relay.is_own(self, sender: net.Peer) -> Bool {
  sender.endpoint() is some(source) and @addresses.leads_back(source)
}

fn unknown_slot() -> never { panic("every slot comes from this relay's addresses") }

fn Step.fate(self, was_sent: Bool) -> Fate {
  // Only what was really sent is reported as carried, and it's never reported as dropped.
  claim match result {
    :answered => was_sent and @action is :answer(_)
    :from_peer(size) => was_sent and size == @payload_size and @action is :to_caller(_, _)
    :to_peer(size) =>
      was_sent and size == @payload_size and @action is :to_peer(_, _, _) | :to_neighbor(_, _, _)
    :dropped(reason) => match @action {
      :drop(given) | :turn_away(given, _) => reason == given
      else => not was_sent and reason is :send_failed
    }
  }

  match @action {
    :drop(reason) | :turn_away(reason, _) => :dropped(reason)
    _ if not was_sent => :dropped(:send_failed)
    :answer(_) => :answered
    :to_peer(_, _, _) | :to_neighbor(_, _, _) => :to_peer(@payload_size)
    :to_caller(_, _) => :from_peer(@payload_size)
  }
}

pub data Report { live_sessions: Int, totals: Traffic, usage: List<(List<u8>, Traffic)> }

// Ends a period of usage, and frees what was kept for the devices that have gone.
pub fn Relay.take_report(edit self, now: MonotonicTime) -> Report {
  claim result.totals == @totals
  claim result.live_sessions == @sessions.count(entry => entry is some(held) and now < held.expires)

  // The usage lines add up to what the totals have gained since the last report.
  claim @last_reported == result.totals
  claim every measure: Measure {
    result.usage.sum(line => measure.count_in(line.1))
      == measure.count_in(result.totals) - measure.count_in(old @last_reported)
  }

  // No caller can tell that it happened.
  claim identical(@sessions, old @sessions) and @totals == old @totals
  claim @budgets.is_worth_the_same_as(old @budgets, now)

  live_sessions = @sessions.count(entry => entry is some(session) and session.is_live(now))
  @budgets.forget_idle(now)
  @last_reported = proof_only(@totals)
  Report { live_sessions, totals: @totals, usage: @usage.take_lines() }
}

fn Relay.route_to_caller(
  edit self,
  slot: Size,
  peer: Endpoint,
  payload: [u8],
  now: MonotonicTime,
) -> Action {
  require slot < @addresses.count

  session = @sessions[slot] else return :drop(:no_session)
  if not session.is_live(now) { return :drop(:no_session) }
  if @reason_to_drop(session, peer, payload, now) is some(reason) { return :drop(reason) }
  if not @budgets.charge(session.origin.device, :from_peers, payload.size, now) {
    return :drop(:over_limit)
  }

  :to_caller(
    session.path,
    wire.data_frame(@addresses.at(slot).port, session.name_of(peer, now), payload),
  )
}

fn Relay.route_to_peer(
  edit self,
  slot: Size,
  sender: net.Peer,
  name: PeerName,
  payload: [u8],
  now: MonotonicTime,
) -> Action {
  require slot < @addresses.count

  port = @addresses.at(slot).port
  session = @sessions[slot] else return turn_away(:no_session, port)
  if not session.is_live(now) { return turn_away(:no_session, port) }
  if sender != session.path { return turn_away(:wrong_address, port) }
  peer = session.peer_named(name, now) else return :drop(:unbound_channel)
  if @reason_to_drop(session, peer, payload, now) is some(reason) { return :drop(reason) }
  action: Action = if @addresses.slot_of(peer) is some(neighbor) {
    :to_neighbor(slot, neighbor, copy payload)
  } else {
    route = session.invitations.route_to(peer) else return :drop(:peer_not_heard)
    :to_peer(slot, route, copy payload)
  }

  // This comes last, so that a packet that's dropped for another reason costs nothing.
  if not @budgets.charge(session.origin.device, :to_peers, payload.size, now) {
    return :drop(:over_limit)
  }

  action
}

// The checks that a packet has to pass in either direction, in the order that their reasons win.
fn Relay.reason_to_drop(
  self,
  session: Session,
  peer: Endpoint,
  payload: [u8],
  now: MonotonicTime,
) -> Reason? {
  if not session.invitations.admits(peer, now) { return :not_invited }
  if @addresses.forbids(peer) { return :peer_forbidden }
  if payload.size > wire.max_payload_size { return :too_large }
  none
}

fn turn_away(reason: Reason, port: u16) -> Action { :turn_away(reason, wire.lost_notice(port)) }

fn Relay.handle_request(
  edit self,
  slot: Size,
  sender: net.Peer,
  datagram: [u8],
  header: Header,
  command: Command,
  now: MonotonicTime,
) -> Action {
  require slot < @addresses.count
  proved require not @is_own(sender)

  edit session = @sessions[slot] else return :drop(:no_session)
  if not session.key.has_signed(datagram) { return :drop(:bad_signature) }
  reply =
    session.handle(sender, header.number, command, @cookies, now) else return :drop(:stale_request)
  :answer(wire.signed_reply(session.key, header, reply))
}

fn Relay.allocate(
  edit self,
  sender: net.Peer,
  key: SigningKey,
  nonce: u64,
  request: Allocate,
  now: MonotonicTime,
) -> Reply {
  proved require not @is_own(sender)
  claim if result is :challenge(cookie) { cookie == @cookies.issue(sender, now) }

  // The address in a reply is that of a live session, which this device asked for with this nonce.
  claim if result is :allocated(address, salt) {
    @addresses.slot_of(address) is some(slot)
      and @session_at(slot) is some(given)
      and given.origin == Origin { device: request.device, nonce, salt }
      and (now < given.expires or given.expires == now + promised_session_life)
  }

  // A new session lasts 10 minutes, and inherits nothing from the last one at its address.
  claim every slot in 0..@addresses.count {
    identical(@session_at(slot), (old self).session_at(slot))
      or @is_bystander(slot, old self, now)
      or (@session_at(slot) is some(new)
        and result == :allocated(@addresses.at(slot), new.origin.salt)
        and new.key == key.for_session(nonce, new.origin.salt)
        and new.expires == now + promised_session_life
        and new.invitations.by_peer.is_empty()
        and new.channels.by_number.is_empty()
        and new.traffic == Traffic {})
  }

  // A device is only told that it's blocked if it is, and then it's told nothing else.
  claim result is :challenge(_)
    or (result is :refused(:device_blocked)) == (@budgets.of_device(request.device) is :blocked)

  // The relay is only full if no address has rested.
  claim if result is :refused(:relay_full) {
    every slot in 0..@addresses.count { not @has_rested(slot, now) }
  }

  if not @cookies.confirms(request.cookie, sender, now) {
    return :challenge(@cookies.issue(sender, now))
  }

  if @budgets.blocks(request.device) { return :refused(:device_blocked) }

  var held = 0
  for slot, entry in @sessions {
    session = entry else continue
    if not session.holds_address(now) or session.origin.device != request.device { continue }
    if session.origin.nonce == nonce {
      // A repeat gets the same answer. It may have been delayed, so it mustn't move the session.
      if not session.is_live(now) { return :refused(:session_ended) }
      return :allocated(@addresses.at(slot), session.origin.salt)
    }

    held += 1
  }

  if held >= max_addresses_per_device { return :refused(:too_many_sessions) }
  free = @sessions.find_where(entry => is_free(entry, now)) else return :refused(:relay_full)

  origin = Origin { device: request.device, nonce, salt: salt_from(request.cookie) }
  end_invitations(edit @sessions, @addresses.at(free))
  @sessions[free] = Session(origin, key, sender, now)
  :allocated(@addresses.at(free), origin.salt)
}

// Whoever invited this address meant its last holder, or nobody.
fn end_invitations(edit sessions: List<Session?>, address: Endpoint) {
  claim sessions.size == (old sessions).size
  claim every slot in 0..sessions.size {
    match (sessions[slot], (old sessions)[slot]) {
      (some(new), some(was)) => new.is_same_but_for_invitations(was) and every peer: Endpoint {
        new.invitation_for(peer) == if peer == address { none } else { was.invitation_for(peer) }
      }
      (new, was) => new is none and was is none
    }
  }

  for edit entry in sessions {
    if edit entry is some(session) { session.end_invitation(address) }
  }
}

fn is_free(entry: Session?, now: MonotonicTime) -> Bool {
  not (entry is some(session) and session.holds_address(now))
}
