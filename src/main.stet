// A UDP relay that gives callers temporary addresses, admits only the peers that they invite, and
// follows them from one network to another.
import cli
import io
import net
import serving
import settings
import tasks
import ./relay { Relay }
import ./server { Hub }

const min_secret_size = 16

data Options is cli.Cli {
  host: net.Host,         // the address to listen on
  port: net.Port = 7400,  // where devices send their requests and their data
}

fn read_secret() -> settings.Secret {
  if settings.secret("RELAY_SECRET") is some(secret) and secret.expose().size >= min_secret_size {
    return secret
  }

  fail settings.invalid("RELAY_SECRET", "has to be at least {min_secret_size} random bytes")
}

// The exit code is 2 for a bad option, and 1 for any other failure.
fn main() -> u8 {
  options = cli.read<Options>("relay")
  secret = read_secret()
  _serving = serving.begin()
  socket = net.listen_udp(options.host, options.port)
  Console.line("listening on {options.host}:{options.port}")
  with Hub = Relay(secret.expose(), Random.bytes(32), Clock.monotonic()) {
    was_told_to_stop = tasks.cancel_when(
      () => {
        server.serve(socket)
        tasks.is_canceled()
      },
      () => { _ = Signal.wait_for_term() },
    )
    if was_told_to_stop { 0 } else { io.report(1, "relay: a socket failed") }
  }
}
