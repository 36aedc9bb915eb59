// How the running relay sends datagrams, and what it logs.
import server/scenarios { checkpoint, reload_config, send_sigterm, wait, write_bytes }
import ./bench { voice }
import ./device { Counts }
import ./scene {
  ask, exchange, join, open_peer, peer_sends, receive, send, send_burst, with_limits, with_server,
}

with scenarios

// A socket that has no room

// After `fill_next`, the next socket to send finds its buffer full, for that long.
shared port Buffers = BufferState { fill_next, time_until_room, note_sent, delays }

type BufferState {
  full_for: Duration? = none,
  full: (net.SocketId, MonotonicTime)? = none,
  sent_after: List<Duration> = [],
}

fn BufferState.fill_next(edit self, time: Duration) { @full_for = time }

fn BufferState.time_until_room(edit self, socket: net.SocketId, now: MonotonicTime) -> Duration {
  time = @full_for else return 0s
  (full, since) = @full else (socket, now)
  @full = (full, since)
  if socket == full { since + time - now } else { 0s }
}

fn BufferState.note_sent(edit self, now: MonotonicTime) {
  if @full is some((_, since)) { @sent_after.push(now - since) }
}

// When each datagram was sent, counting from when the buffer was found to be full.
fn BufferState.delays(self) -> List<Duration> { @sent_after }

type SlowUdp {}

SlowUdp is Udp {
  forward listen, connect, connect_public, write, write_all, send, send_public
  forward receive, receive_now, reply_all, close

  fn reply(self, socket: net.Socket, to: net.Peer, bytes: [u8]) -> Udp.reply {
    time = Buffers.time_until_room(socket.id(), Clock.monotonic())
    if time > 0s and tasks.sleep(time) is not :woke { return :canceled }
    Buffers.note_sent(Clock.monotonic())
    Udp.reply(socket, to, bytes)
  }
}

test "a relay address that can't send holds another caller up for 5 ms at most"
    with Buffers = BufferState {}, Udp = SlowUdp {} {
  with_server(() => {
    var ann = join("ann"), bo = join("bo")
    friend = open_peer("friend", 7001)
    expect ask("ann", edit ann, :invite([friend])) == :done
    peer_sends("friend", ann, "hi")
    expect receive("ann") == ann.data_from(friend, "hi")

    Buffers.fill_next(1s)
    renewal = bo.request(:renew)
    _ = tasks.all(
      () => send("ann", ann.data_to(friend, "late")),
      () => {
        _ = tasks.sleep(1ms)
        expect exchange("bo", bo.key, renewal) == :done
      },
    )
    expect Buffers.delays() == [5ms]
    expect ask("ann", edit ann, :report)
      == :report(Counts { requests: 1, packets_from_peers: 1, bytes_from_peers: 2, send_failed: 1 })

    wait(1s)
    expect send("ann", ann.data_to(friend, "next")).is_empty()
    expect receive("friend") == "next"
  })
}

type Outgoing = reply | lost_notice | to_peer | from_peer | from_neighbor

test "a datagram of any kind is sent once if there's room within 5 ms, and otherwise never"
    with Buffers = BufferState {}, Udp = SlowUdp {} {
  (kind, full_for) = (each(Outgoing.all), each(0ms, 4ms, 6ms))
  with_server(() => {
    var ann = join("ann"), bo = join("bo")
    friend = open_peer("friend", 7001)
    expect ask("ann", edit ann, :invite([friend, bo.address])) == :done
    expect ask("bo", edit bo, :invite([ann.address])) == :done
    peer_sends("friend", ann, "hi")

    since = checkpoint()
    Buffers.fill_next(full_for)
    match kind {
      :reply => _ = send("bo", bo.request(:renew))
      :lost_notice => _ = send("cellular", ann.data_to(friend, "x"))
      :to_peer => _ = send("ann", ann.data_to(friend, "x"))
      :from_peer => peer_sends("friend", ann, "x")
      :from_neighbor => _ = send("bo", bo.data_to(ann.address, "x"))
    }

    wait(1m)
    is_late = full_for > 5ms
    expect Buffers.delays() == if is_late { [] } else { [full_for] }

    // A notice's datagram already has a reason of its own.
    expect since.was_logged("dropped_send_failed=1") == (is_late and kind is not :lost_notice)
  })
}

// The log's totals

test "the totals are logged each minute, and at a shutdown" {
  with_server(() => {
    since = checkpoint()
    var ann = join("ann")
    expect ask("ann", edit ann, :invite([open_peer("friend", 7001)])) == :done
    peer_sends("friend", ann, "hello")
    peer_sends("stranger", ann, "psst")
    wait(1m)
    carried =
      "requests=3 packets_to_peers=0 bytes_to_peers=0 packets_from_peers=1 bytes_from_peers=5"
    expect since.was_logged("traffic sessions=1 {carried} dropped_not_invited=1")

    expect send("stranger", [0]).is_empty()
    send_sigterm()
    expect since.was_logged("{carried} dropped_malformed=1 dropped_not_invited=1")
  })
}

test "the log doesn't count a session that was released or has expired, while its address rests" {
  with_server(() => {
    var ann = join("ann")
    _ = join("bo")
    expect ask("ann", edit ann, :release) == :done
    released = checkpoint()
    wait(1m)
    expect released.was_logged("traffic sessions=1 ")

    wait(9m)
    expired = checkpoint()
    wait(1m)
    expect expired.was_logged("traffic sessions=0 ")
  })
}

// The log's usage lines

test "the totals come just after each device's usage, which covers sessions that have ended" {
  with_limits("ann 1000\nbo 400", () => {
    var bo = join("bo"), ann = join("ann")
    expect ask("ann", edit ann, :invite([bo.address])) == :done
    expect ask("bo", edit bo, :invite([ann.address])) == :done
    send_burst("ann", 6, ann.data_to(bo.address, voice))
    for _ in 0..2 { expect receive("bo") == bo.data_from(ann.address, voice) }
    expect receive("bo").is_empty()
    expect ask("ann", edit ann, :release) == :done and ask("bo", edit bo, :release) == :done

    since = checkpoint()
    wait(2m)
    [first, second, totals, later] = since.log_lines() else panic("four lines are logged")
    expect first
      == `info: usage device="ann" packets_to_peers=5 bytes_to_peers=800 `
        + "packets_from_peers=0 bytes_from_peers=0 dropped_over_limit=1"
    expect second
      == `info: usage device="bo" packets_to_peers=0 bytes_to_peers=0 `
        + "packets_from_peers=2 bytes_from_peers=320 dropped_over_limit=3"
    expect totals.starts_with("info: traffic ") and totals.ends_with(" dropped_over_limit=4")
    expect later == totals
  })
}

test "usage is logged at a shutdown, under the name's escaped form" {
  with_limits("* blocked\nZo%c3%ab%20B unlimited", () => {
    var zoe = join("Zoë B")
    expect ask("Zoë B", edit zoe, :invite([open_peer("friend", 7001)])) == :done
    peer_sends("friend", zoe, voice)
    since = checkpoint()
    send_sigterm()
    expect since.was_logged(`usage device="Zo%C3%AB%20B" packets_to_peers=0 `)
  })
}

test "a packet that's over the limit is its sender's usage, even if he has been dismissed" {
  with_limits("bo 400", () => {
    var ann = join("ann"), bo = join("bo")
    expect ask("ann", edit ann, :invite([bo.address])) == :done
    expect ask("bo", edit bo, :invite([ann.address])) == :done
    expect ask("ann", edit ann, :dismiss([bo.address])) == :done
    expect send("bo", bo.data_to(ann.address, "v".repeat(400))).is_empty()

    since = checkpoint()
    wait(1m)
    [usage, totals] = since.log_lines() else panic("two lines are logged")
    expect usage
      == `info: usage device="bo" packets_to_peers=0 bytes_to_peers=0 `
        + "packets_from_peers=0 bytes_from_peers=0 dropped_over_limit=1"
    expect totals.starts_with("info: traffic ") and receive("ann").is_empty()
  })
}

test "a caller that sends to its own address pays for each direction" {
  with_limits("ann 400", () => {
    var ann = join("ann")
    expect ask("ann", edit ann, :invite([ann.address])) == :done

    // A write returns whatever has come back by then.
    (packet, echo) = (ann.data_to(ann.address, voice), ann.data_from(ann.address, voice))
    expect List.filled_by(3, _ => write_bytes("ann", packet, 0s).bytes()) == [echo, echo, []]
    expect receive("ann").is_empty()
    expect ask("ann", edit ann, :report) == :report(Counts {
      requests: 1,
      packets_to_peers: 2,
      bytes_to_peers: 320,
      packets_from_peers: 2,
      bytes_from_peers: 320,
      over_limit: 1,
    })

    since = checkpoint()
    send_sigterm()
    expect since.log_lines().filter(line => line.starts_with("info: usage ")) == [
      `info: usage device="ann" packets_to_peers=2 bytes_to_peers=320 `
        + "packets_from_peers=2 bytes_from_peers=320 dropped_over_limit=1",
    ]
  })
}

const usage_counts =
  "packets_to_peers bytes_to_peers packets_from_peers bytes_from_peers dropped_over_limit"

// Adds up one count over all the lines that have it.
fn sum_of(name: Str, lines: [Text]) -> Int {
  lines.sum(line => line.words().filter_map(word => word.strip_prefix("{name}=")?.to_int()).sum())
}

test "usage adds up to the totals, while callers talk through a reload and a period's end" {
  with_limits("* 1000", () => {
    since = checkpoint()
    names = ["ann", "bo", "cy"]
    var callers = names.map(name => join(name))
    addresses = callers.map(caller => caller.address)
    for i, edit caller in callers {
      expect ask(names[i], edit caller, :invite(addresses)) == :done
    }

    wait(1m - 100ms - (checkpoint().at - since.at) * 1ms)
    simulate(only: [], () => tasks.each_index(3, i => {
      for round in 0..4 {
        send_burst(names[i], 3, callers[i].data_to(addresses[(i + 1) % 3], voice))
        if i == 0 and round == 1 { reload_config([("limits", "* 2000\ncy blocked")]) }
        _ = tasks.sleep(100ms)
      }
    }))

    send_sigterm()
    var usage_lines = List<Text>(), periods = 0
    for line in since.log_lines() {
      if line.starts_with("info: usage ") { usage_lines.push(line) }
      if not line.starts_with("info: traffic ") { continue }
      periods += 1
      for name in usage_counts.words() { expect sum_of(name, usage_lines) == sum_of(name, [line]) }
    }

    expect periods == 2 and sum_of("dropped_over_limit", usage_lines) > 0
  })
}
