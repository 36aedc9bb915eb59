// The challenge for an address is a cookie that's sent there and nowhere else, so a device that
// returns it can receive at that address. Nothing is stored for a challenge, so forged requests
// can't fill a table or push out a real device's challenge.
import addr
import net
import sha256
import ./monotonic { clock_went_back }
import ./signing { SigningKey }
import ./wire { Cookie, Salt }

const cookie_lifetime = 10s

pub type Cookies { key: SigningKey, started: MonotonicTime }

// `seed` has to be random, so that cookies don't outlive the process whose clock they're dated by.
pub fn Cookies.new(seed: [u8], now: MonotonicTime) -> Cookies {
  claim result.key == SigningKey.of_secret(seed)

  Cookies { key: SigningKey.of_secret(seed), started: now }
}

pub fn Cookies.issue(self, address: net.Peer, now: MonotonicTime) -> Cookie {
  // A challenge can be answered at once, and never 10 seconds or more after it was sent.
  claim @confirms(result, address, now)
  claim every later: MonotonicTime {
    if @confirms(result, address, later) { later - now < 10s }
  }

  @dated(address, u64.of((now - @started).ms()) else clock_went_back())
}

pub fn Cookies.confirms(self, cookie: Cookie, address: net.Peer, now: MonotonicTime) -> Bool {
  // It's this relay's cookie for this address, and is less than 10 seconds old.
  claim if result {
    cookie.be64(0) is some(date)
      and (now - @started).ms() < date + 10_000
      and @key.is_tag_of(cookie[8..], cookie[..8] + bytes_of_sender(address))
  }

  issued_ms = cookie.be64(0) else return false
  age = now - @started - Duration.from_ms(Int.of(issued_ms) else return false)
  age < cookie_lifetime and sha256.constant_time_eq(cookie, @dated(address, issued_ms))
}

spec fn bytes_of_sender(sender: net.Peer) -> [u8] {
  zone = big_endian_bytes(sender.zone, 4)
  endpoint = sender.endpoint() else return zone
  addr.bytes_of(endpoint.address) + big_endian_bytes(endpoint.port, 2) + zone
}

// A cookie is its date, and then a tag for that date and the address.
fn Cookies.dated(self, address: net.Peer, issued_ms: u64) -> Cookie {
  claim result.be64(0) == issued_ms

  date = issued_ms.be_bytes()
  var subject = copy date[..]
  if address.endpoint() is some(endpoint) {
    subject.extend(endpoint.address.bytes())
    subject.put_be16(endpoint.port)
  }

  subject.put_be32(address.zone)
  tag = @key.tag(subject)
  var cookie: Cookie = [0; 24]
  for i, byte in date { cookie[i] = byte }
  for i, byte in tag { cookie[date.size + i] = byte }
  cookie
}

// A cookie's tag is fresh, so a device that uses a nonce again still gets a new session key.
pub fn salt_from(cookie: Cookie) -> Salt {
  claim result[..] == cookie[8..]

  var salt: Salt = [0; 16]
  for i, byte in cookie[8..] { salt[i] = byte }
  salt
}
