// The limits file, as the running relay reads it. test/limits.py tries other kinds of file.
import server/scenarios { checkpoint, reload_config, remove_file, wait, write_file }
import ./scene { ask, ask_for_address, join, with_limits, with_machine, with_server }

with scenarios

// At the start

test "a missing or bad limits file stops the start" {
  with_machine(() => {
    command = "--host 127.0.0.1 --limits limits"
    missing = scenarios.run_command(command)
    expect missing.exit_code == 2 and missing.stderr.contains("--limits")

    long_name = "{"n".repeat(65)} 5"
    files: List<Text> = [
      "ann",
      "ann 0",
      "ann 1000000001",
      "ann 5 6",
      "a%2 5",
      "a/b 5",
      long_name,
      "ann 5\n%61nn 6",
    ]
    for file in files {
      write_file("limits", file)
      ended = scenarios.run_command(command)
      expect ended.exit_code == 2 and ended.stderr.contains("--limits: line {file.lines().size} ")
    }
  })
}

test "`*` blocks every device that isn't listed, and %2A only the one with that name" {
  with_limits("* blocked\nZo%c3%ab%20B unlimited", () => {
    for name in ["ann", "*", "Zo%c3%ab%20B"] { expect ask_for_address(name) == :refused(10) }
    expect ask_for_address("Zoë B") is :allocated(_, _)
  })

  with_limits("%2A blocked", () => {
    expect ask_for_address("*") == :refused(10)
    expect ask_for_address("ann") is :allocated(_, _)
  })
}

// At a reload

// Writes the files and sends SIGHUP, and returns what's logged.
fn log_of_reload(files: [(Str, [u8])]) -> List<Text> {
  since = checkpoint()
  reload_config(files)
  wait(100ms)
  since.log_lines()
}

test "SIGHUP blocks a device, and an empty file unblocks it" {
  with_limits("", () => {
    var ann = join("ann"), bo = join("bo")
    expect log_of_reload([("limits", "bo blocked")]) == ["info: limits reloaded"]
    expect ask("bo", edit bo, :renew) == :refused(1) and ask_for_address("bo") == :refused(10)
    expect ask("ann", edit ann, :renew) == :done

    expect log_of_reload([("limits", "")]) == ["info: limits reloaded"]
    expect ask("bo", edit bo, :renew) == :refused(1) and ask_for_address("bo") == :refused(1)
  })
}

test "a bad or missing file changes nothing, and the log says why" {
  with_limits("cy blocked", () => {
    var bo = join("bo")
    expect log_of_reload([("limits", "bo blocked\nann fast")]) is [bad]
      and bad.contains("--limits: line 2 ")
    remove_file("limits")
    expect log_of_reload([]) is [missing] and missing.contains("no such file")
    expect ask("bo", edit bo, :renew) == :done and ask_for_address("cy") == :refused(10)

    expect log_of_reload([("limits", "cy 1000")]) == ["info: limits reloaded"]
    expect ask_for_address("cy") is :allocated(_, _)
  })
}

test "without --limits, SIGHUP does nothing" {
  with_server(() => {
    var ann = join("ann")
    expect log_of_reload([("limits", "ann blocked")]).is_empty()
    expect ask("ann", edit ann, :renew) == :done
  })
}
