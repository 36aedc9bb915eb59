// A UDP relay that gives callers temporary addresses, admits only the peers that they invite, and
// follows them from one network to another.
must only panic explicitly

import cli
import io
import serving
import tasks
import ./cookies
import ./limits_file
import ./relay { Relay }
import ./server { Hub, Sockets }
import ./startup

// There's one way out, and all that takes it is recorded.
claim never uses Udp.reply except [server.Sockets.send]
claim never uses Udp.reply_all
claim never uses server.Sockets.send except [server.Sockets.perform]

// The cookies' key is drawn at each start, or anyone could answer a challenge that they never got.
claim before cookies.Cookies.new(seed, _) {
  any Random.bytes(count) returned drawn { count >= 32 and drawn == seed }
}

const report_interval = 1m

// The exit code is 0 after a shutdown, 1 if a socket fails, and 2 for a bad option.
fn main() -> u8 {
  _ = Reload.wait(-1)  // From here on, SIGHUP is counted and doesn't end the relay.
  options = cli.read<startup.Options>("relay")
  addresses = startup.read_addresses(options)
  secret = startup.read_secret()
  first_limits = limits_file.read_at_start(options.limits)
  _serving = serving.begin()
  opened = Sockets.open(options.host, options.port, addresses)
  Console.line("listening on {options.host} port {options.port}")
  with Hub = Relay(addresses, secret, Random.bytes(32), Clock.monotonic()) {
    Hub.set_limits(first_limits, Clock.monotonic())
    ending = run(opened, options.limits)
    server.log_traffic()
    match ending {
      :told_to_stop => 0
      :socket_failed => io.report(1, "relay: a socket failed")
    }
  }
}

type Ending = told_to_stop | socket_failed

fn run(opened: Sockets, limits: cli.File?) -> Ending {
  (_, _, signal) = tasks.race(
    () => opened.serve(),
    () => tasks.all(log_traffic_regularly, () => limits_file.reload_on_sighup(limits)),
    () => Signal.wait_for_term(),
  )

  // The first side to end cancels the others. Logging never ends by itself, and serving only
  // does when a socket fails.
  if signal is :canceled { :socket_failed } else { :told_to_stop }
}

fn log_traffic_regularly() {
  while tasks.sleep(report_interval) is :woke { server.log_traffic() }
}
