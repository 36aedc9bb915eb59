// A UDP relay that gives callers temporary addresses, admits only the peers that they invite, and
// follows them from one network to another.
must only panic explicitly

import cli
import io
import logging
import serving
import settings
import tasks
import ./cookies
import ./limits { Limits }
import ./relay { Relay }
import ./server { Hub, Sockets }
import ./startup

// There's one way out, and all that takes it is recorded.
claim never uses Udp.reply except [server.Sockets.send]
claim never uses Udp.reply_all
claim never uses server.Sockets.send except [server.Sockets.perform]

// The cookies' key is drawn at each start, or anyone could answer a challenge that they never got.
claim before cookies.Cookies.new(seed, _) {
  any Random.bytes(count) returned drawn { count >= 32 and drawn == seed }
}

const report_interval = 1m

// The start may read a pipe.
fn read_limits(file: cli.File) -> Limits {
  limits.parse(io.read(file.path())) catch problem {
    fail settings.invalid("--limits", "{problem}")
  }
}

type NotRegular {}

NotRegular is Shown {
  fn text(self) -> LogLine { "it isn't a regular file" }
}

// This asks the open file for its kind, since the name may come to mean another. Opening a pipe
// doesn't wait.
fn read_regular_file(file: cli.File) -> List<u8> {
  opened = io.open(file.path())
  if opened.stat().kind is not :file { fail NotRegular {} }
  opened.read_all()
}

// This doesn't use settings.on_reload, which refuses a file that has become empty.
fn reload_on_sighup(file: cli.File?) {
  var seen = 0
  while Reload.wait(seen) is :again(total) {
    seen = total
    if file is some(given) { reload_limits(given) }
  }
}

fn reload_limits(file: cli.File) {
  // The limits change only to what was read.
  claim before Hub.set_limits(latest, _) {
    last io.File.read_all returned contents
      and last limits.parse(text) returned parsed
      and text == contents
      and identical(parsed, latest)
  }

  // Only a regular file is read. Any other could seem empty, or keep the next reload waiting.
  claim never uses files except [io.open, io.File.stat, io.File.read_all]
  claim before io.open(path) { path == file.path() }
  claim before io.File.read_all(source, _) {
    any io.File.stat(checked) returned stat { identical(checked, source) and stat.kind is :file }
  }

  latest = limits.parse(read_regular_file(file)) catch problem {
    logging.warn("reload failed, so the old limits stay: --limits: {problem}")
    return
  }

  Hub.set_limits(latest, Clock.monotonic())
  logging.info("limits reloaded")
}

fn log_traffic_regularly() {
  while tasks.sleep(report_interval) is :woke { server.log_traffic() }
}

// The exit code is 0 after a shutdown, and 2 for a bad option.
fn main() -> u8 {
  _ = Reload.wait(-1)  // From here on, SIGHUP is counted and doesn't end the relay.
  options = cli.read<startup.Options>("relay")
  addresses = startup.read_addresses(options)
  secret = startup.read_secret()
  first_limits = if options.limits is some(file) { read_limits(file) } else { Limits {} }
  _serving = serving.begin()
  opened = Sockets.open(options.host, options.port, addresses)
  Console.line("listening on {options.host} port {options.port}")
  with Hub = Relay(addresses, secret, Random.bytes(32), Clock.monotonic()) {
    Hub.set_limits(first_limits, Clock.monotonic())
    was_told_to_stop = tasks.cancel_when(
      () => {
        tasks.cancel_when(
          () => opened.serve(),
          () => {
            _ = tasks.all(log_traffic_regularly, () => reload_on_sighup(options.limits))
          },
        )
        tasks.is_canceled()
      },
      () => { _ = Signal.wait_for_term() },
    )
    server.log_traffic()
    if was_told_to_stop { 0 } else { io.report(1, "relay: a socket failed") }
  }
}
