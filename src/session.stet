// One caller's hold on a relay address.
import net
import ./signing { SigningKey }
import ./wire { Salt }

pub const session_lifetime = 10m

// After a session ends, its address stays unused for this long, so that packets that were meant
// for one caller don't reach the next.
pub const address_rest = 5m

// Who asked for a session. A repeat of the request has the same nonce.
pub data Origin { device: List<u8>, nonce: u64, salt: Salt }

pub type Session {
  pub readonly origin: Origin,
  pub readonly key: SigningKey,
  pub readonly path: net.Peer,  // the caller's confirmed address
  pub readonly expires: MonotonicTime,
}

pub fn Session.new(
  take origin: Origin,
  device_key: SigningKey,
  path: net.Peer,
  now: MonotonicTime,
) -> Session {
  key = device_key.for_session(origin.nonce, origin.salt)
  Session { origin, key, path, expires: now + session_lifetime }
}

pub fn Session.is_live(self, now: MonotonicTime) -> Bool { now < @expires }

// A session holds its address while it's live, and then while the address rests.
pub fn Session.holds_address(self, now: MonotonicTime) -> Bool { now < @expires + address_rest }
