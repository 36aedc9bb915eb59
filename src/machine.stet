// Which of this machine's addresses the relay's sockets may have.
import addr
import cli
import net
import sockets

// A machine lists only the first of these, but answers at them all.
const ipv4_loopback = addr.parse_net("127.0.0.0/8") else panic("it's a network")

// The addresses that a socket on this host may have. For 0.0.0.0, :: or a name, that's any of this
// machine's.
pub fn hosts_of(host: net.Host) -> List<addr.Net> {
  if addr.parse_with_zone(host) is some((given, _)) and given.scope() is not :unspecified {
    return [single_host_net(given)]
  }

  :ok(interfaces) = sockets.Sockets.interfaces()
    else fail cli.invalid("relay", "can't list this machine's addresses, so give one as --host")
  interfaces.map(interface => single_host_net(interface.address)) + [ipv4_loopback]
}

fn single_host_net(address: addr.Addr) -> addr.Net {
  bits = if address is :v4(_) { 32 } else { 128 }
  addr.Net(address, bits) else panic("an address has that many bits")
}
