// A UDP relay that gives callers temporary addresses, admits only the peers that they invite, and
// follows them from one network to another.
must only panic explicitly

import addr
import cli
import io
import logging
import net
import serving
import settings
import sockets
import tasks
import ./addresses { Addresses }
import ./cookies
import ./limits { Limits }
import ./relay { Relay }
import ./server { Hub, Sockets }

// There's one way out, and all that takes it is recorded.
claim never uses Udp.reply except [server.Sockets.send]
claim never uses Udp.reply_all
claim never uses server.Sockets.send except [server.Sockets.perform]

// The cookies' key is drawn at each start, or anyone could answer a challenge that they never got.
claim before cookies.Cookies.new(seed, _) {
  any Random.bytes(count) returned drawn { count >= 32 and drawn == seed }
}

const min_secret_size = 16
const report_interval = 1m

// A machine lists only the first of these, but answers at them all.
const ipv4_loopback = addr.parse_net("127.0.0.0/8") else panic("it's a network")

type RelayPort = u16 where it >= 1

data Options is cli.Cli {
  host: net.Host,  // the address to listen on
  port: net.Port = 7400,  // where devices send their requests and data (7400 by default)
  first_port: RelayPort = 20_000,  // the first port to give out as a relay address
  last_port: RelayPort = 20_499,  // the last one
  public: addr.Addr?,  // the IP address at which peers reach this machine, if it isn't --host
  allow_peers: List<Text> = [],  // where peers aren't forbidden, such as 10.1.0.0/16,fd00::7
  limits: cli.File? = none,  // a file that limits or blocks devices
}

fn read_addresses(options: Options) -> Addresses {
  // Callers are given the address that peers can reach, and exactly the ports that were asked for.
  claim if succeeds {
    (if options.public is some(public) { result.host == public.unmapped() })
      and result.first_port == options.first_port
      and result.first_port + result.count - 1 == options.last_port
      and not (options.first_port <= options.port.number() <= options.last_port)
  }

  Options { first_port, last_port, .. } = options
  if last_port < first_port {
    fail cli.invalid("relay", "--last-port is below --first-port")
  }

  if options.port.number() == 0 { fail cli.invalid("relay", "--port can't be 0") }
  if first_port <= options.port.number() <= last_port {
    fail cli.invalid("relay", "--port is one of the relay addresses")
  }

  host = (options.public else addr.parse(options.host)).map(given => given.unmapped())
  if host is some(public) and public.scope() is not :unspecified {
    count = Int(last_port) - first_port + 1
    return Addresses {
      host: public,
      first_port,
      count,
      listening_on: hosts_of(options.host),
      allowed_peers: options.allow_peers.flat_map(parse_allowed_peers),
    }
  }

  fail cli.invalid("relay", "pass --public, with the IP address at which peers reach this machine")
}

fn parse_allowed_peers(list: Str) -> List<addr.Net> {
  list.split(',').map(entry => {
    addr.parse_net(entry)
      else fail cli.invalid("relay", "--allow-peers takes a list such as 10.1.0.0/16,fd00::7")
  })
}

// The addresses that a socket on this host may have. For 0.0.0.0, :: or a name, that's any of this
// machine's.
fn hosts_of(host: net.Host) -> List<addr.Net> {
  if addr.parse_with_zone(host) is some((given, _)) and given.scope() is not :unspecified {
    return [only(given)]
  }

  :ok(interfaces) = sockets.Sockets.interfaces()
    else fail cli.invalid("relay", "can't list this machine's addresses, so give one as --host")
  interfaces.map(interface => only(interface.address)) + [ipv4_loopback]
}

fn only(address: addr.Addr) -> addr.Net {
  bits = if address is :v4(_) { 32 } else { 128 }
  addr.Net(address, bits) else panic("an address has that many bits")
}

fn read_secret() -> List<u8> {
  if settings.secret("RELAY_SECRET") is some(secret) {
    bytes = secret.expose().exact_bytes()  // Its text has escapes for bytes that aren't UTF-8.
    if bytes.size >= min_secret_size { return bytes }
  }

  fail settings.invalid("RELAY_SECRET", "has to be at least {min_secret_size} random bytes")
}

// The start may read a pipe.
fn read_limits(file: cli.File) -> Limits {
  limits.parse(io.read(file.path())) catch problem {
    fail settings.invalid("--limits", "{problem}")
  }
}

type NotRegular {}

NotRegular is Shown {
  fn text(self) -> LogLine { "it isn't a regular file" }
}

// This asks the open file for its kind, since the name may come to mean another. Opening a pipe
// doesn't wait.
fn read_regular_file(file: cli.File) -> List<u8> {
  opened = io.open(file.path())
  if opened.stat().kind is not :file { fail NotRegular {} }
  opened.read_all()
}

// This doesn't use settings.on_reload, which refuses a file that has become empty.
fn reload_on_sighup(file: cli.File?) {
  var seen = 0
  while Reload.wait(seen) is :again(total) {
    seen = total
    if file is some(given) { reload_limits(given) }
  }
}

fn reload_limits(file: cli.File) {
  // The limits change only to what was read.
  claim before Hub.set_limits(latest, _) {
    last io.File.read_all returned contents
      and last limits.parse(text) returned parsed
      and text == contents
      and identical(parsed, latest)
  }

  // Only a regular file is read. Any other could seem empty, or keep the next reload waiting.
  claim never uses files except [io.open, io.File.stat, io.File.read_all]
  claim before io.open(path) { path == file.path() }
  claim before io.File.read_all(source, _) {
    any io.File.stat(checked) returned stat { identical(checked, source) and stat.kind is :file }
  }

  latest = limits.parse(read_regular_file(file)) catch problem {
    logging.warn("reload failed, so the old limits stay: --limits: {problem}")
    return
  }

  Hub.set_limits(latest, Clock.monotonic())
  logging.info("limits reloaded")
}

fn log_traffic_regularly() {
  while tasks.sleep(report_interval) is :woke { server.log_traffic() }
}

// The exit code is 0 after a shutdown, and 2 for a bad option.
fn main() -> u8 {
  _ = Reload.wait(-1)  // From here on, SIGHUP is counted and doesn't end the relay.
  options = cli.read<Options>("relay")
  addresses = read_addresses(options)
  secret = read_secret()
  first_limits = if options.limits is some(file) { read_limits(file) } else { Limits {} }
  _serving = serving.begin()
  opened = Sockets.open(options.host, options.port, addresses)
  Console.line("listening on {options.host} port {options.port}")
  with Hub = Relay(addresses, secret, Random.bytes(32), Clock.monotonic()) {
    Hub.set_limits(first_limits, Clock.monotonic())
    was_told_to_stop = tasks.cancel_when(
      () => {
        tasks.cancel_when(
          () => opened.serve(),
          () => {
            _ = tasks.all(log_traffic_regularly, () => reload_on_sighup(options.limits))
          },
        )
        tasks.is_canceled()
      },
      () => { _ = Signal.wait_for_term() },
    )
    server.log_traffic()
    if was_told_to_stop { 0 } else { io.report(1, "relay: a socket failed") }
  }
}
