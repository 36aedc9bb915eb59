// What the operator gives the relay at its start: the options and the secret.
import addr
import cli
import net
import settings
import ./addresses { Addresses }
import ./machine

const min_secret_size = 16

type RelayPort = u16 where it >= 1

pub data Options is cli.Cli {
  host: net.Host,  // the address to listen on
  port: net.Port = 7400,  // where devices send their requests and data (7400 by default)
  first_port: RelayPort = 20_000,  // the first port to give out as a relay address
  last_port: RelayPort = 20_499,  // the last one
  public: addr.Addr?,  // the IP address at which peers reach this machine, if it isn't --host
  allow_peers: List<Text> = [],  // where peers aren't forbidden, such as 10.1.0.0/16,fd00::7
  limits: cli.File? = none,  // a file that limits or blocks devices
}

pub fn read_addresses(options: Options) -> Addresses {
  // Callers are given the address that peers can reach, and exactly the ports that were asked for.
  claim if succeeds {
    (if options.public is some(public) { result.host == public.unmapped() })
      and result.first_port == options.first_port
      and result.first_port + result.count - 1 == options.last_port
      and not (options.first_port <= options.port.number() <= options.last_port)
  }

  Options { first_port, last_port, .. } = options
  if last_port < first_port {
    fail cli.invalid("relay", "--last-port is below --first-port")
  }

  if options.port.number() == 0 { fail cli.invalid("relay", "--port can't be 0") }
  if first_port <= options.port.number() <= last_port {
    fail cli.invalid("relay", "--port is one of the relay addresses")
  }

  host = (options.public else addr.parse(options.host)).map(given => given.unmapped())
  if host is some(public) and public.scope() is not :unspecified {
    count = Int(last_port) - first_port + 1
    return Addresses {
      host: public,
      first_port,
      count,
      listening_on: machine.hosts_of(options.host),
      allowed_peers: options.allow_peers.flat_map(parse_allowed_peers),
    }
  }

  fail cli.invalid("relay", "pass --public, with the IP address at which peers reach this machine")
}

fn parse_allowed_peers(list: Str) -> List<addr.Net> {
  list.split(',').map(entry => {
    addr.parse_net(entry)
      else fail cli.invalid("relay", "--allow-peers takes a list such as 10.1.0.0/16,fd00::7")
  })
}

pub fn read_secret() -> List<u8> {
  if settings.secret("RELAY_SECRET") is some(secret) {
    bytes = secret.expose().exact_bytes()  // Its text has escapes for bytes that aren't UTF-8.
    if bytes.size >= min_secret_size { return bytes }
  }

  fail settings.invalid("RELAY_SECRET", "has to be at least {min_secret_size} random bytes")
}
