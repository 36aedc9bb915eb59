// Reads the limits file, at the start and again at each SIGHUP. limits.stet parses it.
import cli
import io
import logging
import settings
import ./limits { Limits }
import ./server { Hub }

// Unlike a reload, this may read a pipe, and its failure stops the relay.
pub fn read_at_start(file: cli.File?) -> Limits {
  given = file else return Limits {}
  limits.parse(io.read(given.path())) catch problem {
    fail settings.invalid("--limits", "{problem}")
  }
}

// This doesn't use settings.on_reload, which refuses a file that has become empty.
pub fn reload_on_sighup(file: cli.File?) {
  var seen = 0
  while Reload.wait(seen) is :again(total) {
    seen = total
    if file is some(given) { reload(given) }
  }
}

fn reload(file: cli.File) {
  // The limits change only to what was read.
  claim before Hub.set_limits(latest, _) {
    last io.File.read_all returned contents
      and last limits.parse(text) returned parsed
      and text == contents
      and identical(parsed, latest)
  }

  // Only a regular file is read. Any other could seem empty, or keep the next reload waiting.
  claim never uses files except [io.open, io.File.stat, io.File.read_all]
  claim before io.open(path) { path == file.path() }
  claim before io.File.read_all(source, _) {
    any io.File.stat(checked) returned stat { identical(checked, source) and stat.kind is :file }
  }

  latest = limits.parse(read_regular_file(file)) catch problem {
    logging.warn("reload failed, so the old limits stay: --limits: {problem}")
    return
  }

  Hub.set_limits(latest, Clock.monotonic())
  logging.info("limits reloaded")
}

// This asks the open file for its kind, since the name may come to mean another. Opening a pipe
// doesn't wait.
fn read_regular_file(file: cli.File) -> List<u8> {
  opened = io.open(file.path())
  if opened.stat().kind is not :file { fail NotRegular {} }
  opened.read_all()
}

type NotRegular {}

NotRegular is Shown {
  fn text(self) -> LogLine { "it isn't a regular file" }
}
