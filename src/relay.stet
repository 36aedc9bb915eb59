// The relay's state, and what it does about each datagram. Nothing here touches the network.
import net
import ./cookies { Cookies }
import ./signing { SigningKey }
import ./wire { Allocate, Header }

pub type Relay { secret: SigningKey, cookies: Cookies }

pub type Action =
  | drop
  | answer(List<u8>)  // to the datagram's sender

pub fn Relay.new(secret: [u8], seed: [u8], now: MonotonicTime) -> Relay {
  Relay { secret: SigningKey.of_secret(secret), cookies: Cookies(seed, now) }
}

// Handles a datagram that arrived at the main port.
pub fn Relay.from_caller(self, sender: net.Peer, datagram: [u8], now: MonotonicTime) -> Action {
  match wire.parse(datagram) else return :drop {
    :allocate(header, request) => {
      key = @secret.for_device(request.device)
      if not key.has_signed(datagram) { return :drop }
      :answer(wire.signed_reply(key, header, :challenge(@cookies.issue(sender, now))))
    }
  }
}
