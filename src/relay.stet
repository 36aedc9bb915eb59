// The relay's state, and what it does about each datagram. Nothing here touches the network.
import arrays
import net
import ./addresses { Addresses }
import ./cookies { Cookies }
import ./session { Origin, Session }
import ./signing { SigningKey }
import ./wire { Allocate, Header, Reply }

// This counts resting addresses too, or one device could use them all up by ending its sessions.
const max_addresses_per_device = 32

pub type Relay {
  secret: SigningKey,
  cookies: Cookies,
  addresses: Addresses,
  sessions: List<Session?>,  // by slot; one that has ended stays until its slot is needed
} where sessions.size == addresses.count

pub type Action =
  | drop
  | answer(List<u8>)  // to the datagram's sender

pub fn Relay.new(addresses: Addresses, secret: [u8], seed: [u8], now: MonotonicTime) -> Relay {
  Relay {
    secret: SigningKey.of_secret(secret),
    cookies: Cookies(seed, now),
    addresses,
    sessions: List.filled<Session?>(addresses.count, none),
  }
}

// Handles a datagram that arrived at the main port.
pub fn Relay.from_caller(
  edit self,
  sender: net.Peer,
  datagram: [u8],
  now: MonotonicTime,
) -> Action {
  match wire.parse(datagram) else return :drop {
    :allocate(header, request) => {
      key = @secret.for_device(request.device)
      if not key.has_signed(datagram) { return :drop }
      :answer(wire.signed_reply(key, header, @allocate(sender, key, header.number, request, now)))
    }
    :request(header, command) => {
      slot = @addresses.slot_of_port(header.port) else return :drop
      edit session = @sessions[slot] else return :drop
      if not session.key.has_signed(datagram) { return :drop }
      match session.handle(sender, header.number, command, now) {
        :stale | :wrong_address => :drop
        :reply(reply) => :answer(wire.signed_reply(session.key, header, reply))
      }
    }
  }
}

fn Relay.allocate(
  edit self,
  sender: net.Peer,
  key: SigningKey,
  nonce: u64,
  request: Allocate,
  now: MonotonicTime,
) -> Reply {
  if not @cookies.confirms(request.cookie, sender, now) {
    return :challenge(@cookies.issue(sender, now))
  }

  var held = 0
  for slot, entry in @sessions {
    session = entry else continue
    if not session.holds_address(now) or session.origin.device != request.device { continue }
    if session.origin.nonce == nonce {
      // A repeat gets the same answer. It may have been delayed, so it mustn't move the session.
      if not session.is_live(now) { return :refused(:session_ended) }
      return :allocated(@addresses.at(slot), session.origin.salt)
    }

    held += 1
  }

  if held >= max_addresses_per_device { return :refused(:too_many_sessions) }
  free = @sessions.find_where(entry => is_free(entry, now)) else return :refused(:relay_full)

  // The cookie's tag is fresh, so a device that uses a nonce again still gets a new session key.
  origin = Origin {
    device: request.device,
    nonce,
    salt: arrays.filled_by(i => request.cookie[8 + i]),
  }

  @sessions[free] = Session(origin, key, sender, now)
  :allocated(@addresses.at(free), origin.salt)
}

fn is_free(entry: Session?, now: MonotonicTime) -> Bool {
  not (entry is some(session) and session.holds_address(now))
}
