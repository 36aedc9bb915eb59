// These tests run the real main on a simulated network and clock.
import addr { Endpoint }
import codec
import fake_net { Network }
import sha256
import sim
import server/scenarios {
  checkpoint, kill, reload_config, remove_file, send_sigterm, wait, write_bytes, write_file,
}
import ./bench { Bench, endpoint, sender_at }
import ./device {
  Caller, Counts, allocate_request, device_key, no_cookie, read_reply, secret, signed,
}
import ./scene {
  ask, ask_for_address, exchange, join, max_simulated_delay, open_peer, peer_sends, receive, send,
  start_relay, with_limits, with_machine, with_server,
}

with scenarios

test "a caller and its peer talk through the relay address, and a stranger can't" {
  with_server(() => {
    var ann = join("ann")
    friend = open_peer("friend", 7001)
    expect ask("ann", edit ann, :invite([friend])) == :done

    peer_sends("stranger", ann, "psst")
    peer_sends("friend", ann, "hello")
    expect receive("ann") == ann.data_from(friend, "hello")

    expect send("ann", ann.data_to(friend, "hi")).is_empty()
    arrived = write_bytes("friend", [], 100ms)
    expect arrived.bytes() == "hi" and arrived.header("from") == "{ann.address}"
  })
}

test "callers that share a peer each talk to it through their own address, all at once" {
  with_server(() => {
    friend = open_peer("friend", 7001)
    names = ["ann", "bo", "cy"]
    callers = names.map(name => {
      var caller = join(name)
      expect ask(name, edit caller, :invite([friend])) == :done
      caller
    })

    for i, caller in callers { peer_sends("friend", caller, "for {names[i]}") }
    sim.set_max_delay(max_simulated_delay)
    simulate(only: [], () => tasks.each_index(3, i => {
      (name, caller) = (names[i], callers[i])
      expect receive(name) == caller.data_from(friend, "for {name}")
      expect send(name, caller.data_to(friend, "from {caller.address}")).is_empty()
    }))

    var sources = Set<Text>()
    for _ in callers {
      arrived = write_bytes("friend", [], 100ms)
      expect arrived.bytes() == "from {arrived.header("from")}"
      expect sources.add(arrived.header("from"))
    }
  })
}

test "a call follows a device from wireless to cellular" {
  with_server(() => {
    var ann = join("ann")
    friend = open_peer("friend", 7001)
    expect ask("ann", edit ann, :invite([friend])) == :done
    expect ask("ann", edit ann, :bind(0x4000, friend)) == :done

    expect send("cellular", ann.on_channel(0x4000, "lost")) == [0xa1, 0x4e, 0x20]
    cookie = ask("cellular", edit ann, :renew).cookie()
    peer_sends("friend", ann, "one")
    expect receive("ann") == ann.on_channel(0x4000, "one") and receive("cellular").is_empty()

    expect ask("cellular", edit ann, :move(cookie)) == :done
    peer_sends("friend", ann, "two")
    expect receive("cellular") == ann.on_channel(0x4000, "two") and receive("ann").is_empty()
    expect send("cellular", ann.on_channel(0x4000, "three")).is_empty()
    expect receive("friend") == "three"
  })
}

test "two callers of one relay can talk once each has invited the other" {
  with_server(() => {
    var ann = join("ann"), bo = join("bo")
    expect ask("ann", edit ann, :invite([bo.address])) == :done
    expect send("ann", ann.data_to(bo.address, "early")).is_empty() and receive("bo").is_empty()

    expect ask("bo", edit bo, :invite([ann.address])) == :done
    expect ask("bo", edit bo, :bind(0x4000, ann.address)) == :done
    expect send("ann", ann.data_to(bo.address, "hello")).is_empty()
    expect receive("bo") == bo.on_channel(0x4000, "hello")
    expect send("bo", bo.on_channel(0x4000, "hi")).is_empty()
    expect receive("ann") == ann.data_from(bo.address, "hi")
  })
}

test "a packet between two callers is in each one's report, as sent and as received" {
  with_server(() => {
    var ann = join("ann"), bo = join("bo")
    expect ask("ann", edit ann, :invite([bo.address])) == :done
    expect send("ann", ann.data_to(bo.address, "early")).is_empty()
    expect ask("bo", edit bo, :invite([ann.address])) == :done
    expect send("ann", ann.data_to(bo.address, "hi")).is_empty()
    expect receive("bo") == bo.data_from(ann.address, "hi")

    expect ask("ann", edit ann, :report)
      == :report(Counts { requests: 1, packets_to_peers: 2, bytes_to_peers: 7 })
    expect ask("bo", edit bo, :report)
      == :report(Counts { requests: 1, packets_from_peers: 1, bytes_from_peers: 2, not_invited: 1 })
  })
}

test "the running relay ends an invitation on time, for a plain peer and for a neighbor" {
  with_server(() => {
    var ann = join("ann"), bo = join("bo")
    friend = open_peer("friend", 7001)
    expect ask("ann", edit ann, :invite([friend, bo.address])) == :done

    wait(5m - 5s)
    expect ask("bo", edit bo, :invite([ann.address])) == :done
    peer_sends("friend", ann, "one")
    expect receive("ann") == ann.data_from(friend, "one")
    expect send("bo", bo.data_to(ann.address, "two")).is_empty()
    expect receive("ann") == ann.data_from(bo.address, "two")

    wait(5s)
    peer_sends("friend", ann, "late")
    expect send("bo", bo.data_to(ann.address, "late")).is_empty() and receive("ann").is_empty()
    expect send("ann", ann.data_to(friend, "late")).is_empty() and receive("friend").is_empty()
  })
}

test "callers that ask at the same time get different addresses" {
  with_server(() => {
    sim.set_max_delay(max_simulated_delay)
    ports = simulate(only: [], () => tasks.map_index(4, i => join("device-{i}").address.port))
    expect ports.sorted() == [20_000, 20_001, 20_002, 20_003]
  })
}

test "a request for an address is challenged, in fewer bytes than it had" {
  with_server(() => {
    request = allocate_request("ann", 1, no_cookie)
    reply = send("home", request)
    expect read_reply(device_key("ann"), request, reply) is :challenge(_)
    expect reply.size <= request.size
  })
}

test "behind a NAT, callers are given the public address, and reach each other by it" {
  with_machine(() => {
    start_relay("--host {each("127.0.0.1", "0.0.0.0")} --public 203.0.113.1")
    var ann = join("ann"), bo = join("bo")
    expect "{ann.address}" == "203.0.113.1:20000" and "{bo.address}" == "203.0.113.1:20001"

    expect ask("ann", edit ann, :invite([bo.address])) == :done
    expect ask("bo", edit bo, :invite([ann.address])) == :done
    expect send("ann", ann.data_to(bo.address, "hello")).is_empty()
    expect receive("bo") == bo.data_from(ann.address, "hello")
  })
}

test "a caller of a public relay can't reach a service on the relay's machine" {
  with_machine(() => {
    start_relay("--host 127.0.0.1 --public 203.0.113.5")
    var eve = join("eve"), bo = join("bo")
    service = open_peer("service", 5000)
    expect ask("eve", edit eve, :invite([service, bo.address])) == :done
    expect ask("bo", edit bo, :invite([eve.address])) == :done

    expect send("eve", eve.data_to(service, "query")).is_empty()
    peer_sends("service", eve, "answer")
    expect receive("eve").is_empty()
    expect send("eve", eve.data_to(service, "query")).is_empty() and receive("service").is_empty()
    peer_sends("stranger", eve, "psst")
    expect ask("eve", edit eve, :report)
      == :report(Counts { requests: 1, not_invited: 1, peer_forbidden: 3 })
    since = checkpoint()
    wait(1m)
    expect since.was_logged("dropped_not_invited=1 dropped_peer_forbidden=3")

    expect send("eve", eve.data_to(bo.address, "hello")).is_empty()
    expect receive("bo") == bo.data_from(eve.address, "hello")
    expect send("bo", bo.data_to(eve.address, "hi")).is_empty()
    expect receive("eve") == eve.data_from(bo.address, "hi")
  })
}

// A scene can't forge a source, so this calls the rules with the addresses that main would use.
fn is_challenged(host: net.Host, source: Str) -> Bool {
  var bench = Bench.at(read_addresses(Options { host, public: addr.parse("203.0.113.1") }))
  bench.send(allocate_request("ann", 1, no_cookie), sender_at(endpoint(source))) is :answer(_)
}

test "behind a NAT, a request that claims to come from a relay socket isn't challenged" {
  expect not is_challenged("10.0.0.5", "10.0.0.5:20000")
}

// What's sent to :: arrives at ::1.
test "a request that claims to come from a relay port at :: isn't challenged" {
  expect not is_challenged("::1", "[::]:20000")
}

test "a source is refused exactly when it's a relay port at an address that leads back here" {
  Network.set_interfaces([["127.0.0.1", "10.0.0.5", "172.17.0.1", "::1", "fd00::5"].map(interface)])
  machine = ["127.0.0.1", "127.9.9.9", "10.0.0.5", "172.17.0.1", "::1", "fd00::5"]
  listening: List<(net.Host, List<Str>)> = [
    ("10.0.0.5", ["10.0.0.5"]),
    ("::ffff:10.0.0.5", ["10.0.0.5"]),
    ("127.0.0.1", ["127.0.0.1"]),
    ("fd00::5", ["fd00::5"]),
    ("0.0.0.0", copy machine[..]),
    ("::", copy machine[..]),
    ("relay.example.com", copy machine[..]),
  ]

  (host, own) = listening[each(0..7)]
  always_own = ["203.0.113.1", "0.0.0.0", "::"]
  for source in machine[..] + always_own + ["10.0.0.6", "fd00::6", "203.0.113.2"] {
    for port in [u16(19_999), 20_000, 20_499, 20_500] {
      leads_back = (own.has(source) or always_own.has(source)) and port is 20_000 | 20_499
      expect is_challenged(host, addr.join_host_port(source, port)) == not leads_back
    }
  }
}

test "--allow-peers lets in the hosts that it lists, and no other forbidden one" {
  lists = each("10.1.0.0/16,127.0.0.2", "10.1.0.0/16 ::ffff:127.0.0.2")
  addresses = read_addresses(Options {
    host: "127.0.0.1",
    public: addr.parse("203.0.113.5"),
    allow_peers: lists.words().map(list => copy list),
  })

  home = sender_at(endpoint("10.9.9.9:6000"))
  var bench = Bench.at(addresses), eve = Caller("eve", 1, bench.allocate(home, "eve"))

  carried = "127.0.0.2 10.1.255.255 172.32.0.1 100.128.0.1 198.51.100.7".words().list()
  forbidden = """
    127.0.0.3 10.2.0.0 172.31.255.255 192.168.1.1 100.64.0.1 169.254.169.254 203.0.113.5
    ::1 fd00::7 fe80::1
    """
  for host in carried + forbidden.words().list() {
    peer = endpoint(addr.join_host_port(host, 5000))
    sender = sender_at(peer)
    expect bench.ask(edit eve, :invite([peer]), home) == :done
    inward = bench.peer_sends(sender, eve, "hi")
    outward = bench.send(eve.data_to(peer, "yo"), home)
    if carried.has(host) {
      expect inward == :to_caller(home, eve.data_from(peer, "hi"))
      expect outward == :to_peer(0, sender, ['y', 'o'])
    } else {
      expect inward == :drop(:peer_forbidden) and outward == :drop(:peer_forbidden)
    }
  }
}

test "a malformed or empty entry in --allow-peers stops the start" {
  with_machine(() => {
    list = each("10.0.0.0/33", "media", "10.0.0.1,", "", "10.0.0.1,,10.0.0.2", "10.1.2.3/16")
    public = each("--public 203.0.113.5", "")
    ended = scenarios.run_command("--host 127.0.0.1 --allow-peers={list} {public}")
    expect ended.exit_code == 2 and ended.stderr.contains("--allow-peers")
  })
}

fn interface(address: Str) -> sockets.InterfaceAddress {
  parsed = addr.parse(address) else panic("it's an address")
  sockets.InterfaceAddress { device: 1, name: "eth0", address: parsed, prefix_bits: 24 }
}

test "without --public, callers are given the address that the relay listens on" {
  with_server(() => { expect "{join("ann").address}" == "127.0.0.1:20000" })
}

test "a cookie from one run of the relay is no use in the next" {
  with_server(() => {
    key = device_key("ann")
    cookie = exchange("ann", key, allocate_request("ann", 1, no_cookie)).cookie()
    kill()
    start_relay()

    // The new challenge has the same date and address, so only its key can tell them apart.
    expect exchange("ann", key, allocate_request("ann", 1, cookie)) is :challenge(fresh)
      and fresh[..8] == cookie[..8]
  })
}

test "junk, and a request with another device's key, get no reply" {
  with_server(() => {
    forged = signed(device_key("eve"), 0x10, 0, 1, concat([no_cookie, [3], "ann"]))
    expect send("home", forged).is_empty()
    expect send("home", "hello").is_empty()
  })
}

test "a stranger can't tell a live session from an ended one, or from an unused address" {
  with_server(() => {
    var ann = join("ann"), bo = join("bo")
    friend = open_peer("friend", 7001)
    expect ask("ann", edit ann, :invite([friend])) == :done
    expect ask("ann", edit ann, :bind(0x4000, friend)) == :done
    expect ask("bo", edit bo, :release) == :done

    for port in u16(20_000)..=20_002 {
      var guess = Caller { address: Endpoint { ..ann.address, port }, key: device_key("eve") }
      lost = concat([[0xa1], port.be_bytes()])
      expect send("eve", guess.data_to(friend, "x")) == lost
      expect send("eve", guess.on_channel(0x4000, "x")) == lost
      expect send("eve", guess.request(:report)).is_empty()
      peer_sends("eve-as-peer-{port}", guess, "x")
    }
  })
}

test "the secret is never printed or logged, even when it's refused" {
  with_machine(() => {
    since = checkpoint()
    start_relay()
    _ = join("ann")
    send_sigterm()
    expect since.was_logged("traffic sessions=1")
    expect since.places_reached(secret).is_empty() and not since.output().contains(secret)
  })

  short = "fifteen letters"
  with_machine(short, () => {
    ended = scenarios.run_command("--host 127.0.0.1")
    expect ended.exit_code == 2 and ended.stderr.contains("RELAY_SECRET")
    expect not "{ended.stdout}{ended.stderr}".contains(short)
  })
}

// Asks for an address, with the key that PROTOCOL.md derives for ann from that secret.
fn is_answered_under(given: [u8]) -> Bool {
  key = sha256.hmac_bytes(sha256.sha256(given), "deviceann")
  exchange("ann", key, signed(key, 0x10, 0, 1, concat([no_cookie, [3], "ann"]))) is :challenge(_)
}

fn from_hex(digits: Str) -> List<u8> { codec.from_hex(digits) else panic("it's hex") }

test "only the key from the secret's own bytes is answered, whether or not they're UTF-8" {
  // The third is how Stet spells the second as text.
  raw = "9f3ac1e7528bd4f60d71b8a5ee2c9304"
  secrets = [
    from_hex(raw),
    from_hex("ff".repeat(16)),
    from_hex("f48fbbbf".repeat(16)),
    from_hex("f48fbbbf".repeat(4)),
    copy raw.bytes,
  ]

  given = secrets[each(0..5)]
  with_machine(given, () => {
    start_relay()
    for other in secrets { expect is_answered_under(other) == (other == given) }
  })
}

test "a secret of under 16 bytes stops the start, however long it is as text" {
  short = each("ff".repeat(4), "ff".repeat(15), "f48fbbbf".repeat(3))
  with_machine(from_hex(short), () => {
    expect scenarios.run_command("--host 127.0.0.1").exit_code == 2
  })
}

// Once a datagram says "break", the socket that got it has failed.
type BrittleUdp {}

BrittleUdp is Udp {
  forward listen, connect, connect_public, write, write_all, send, send_public
  forward reply, receive_now, reply_all, close

  fn receive(self, socket: net.Socket, edit into: List<u8>, max_bytes: Int) -> Udp.receive {
    outcome = Udp.receive(socket, edit into, max_bytes)
    if into == "break" { :closed } else { outcome }
  }
}

test "if any socket fails, the relay logs its totals and exits with 1" with Udp = BrittleUdp {} {
  with_server(() => {
    _ = join("ann")
    since = checkpoint()
    expect send("stranger", "break", net.Port(each(u16(8090), 20_000, 20_003))).is_empty()
    expect since.exit_codes() == [1]
    expect since.was_logged("traffic sessions=1 ") and since.was_logged("relay: a socket failed")
  })
}

test "a shutdown is prompt" {
  with_server(() => {
    since = checkpoint()
    send_sigterm()
    expect since.exit_codes() == [0] and checkpoint().at - since.at < 1000
  })
}

test "a missing or bad limits file stops the start" {
  with_machine(() => {
    command = "--host 127.0.0.1 --limits limits"
    missing = scenarios.run_command(command)
    expect missing.exit_code == 2 and missing.stderr.contains("--limits")

    long_name = "{"n".repeat(65)} 5"
    files: List<Text> = [
      "ann",
      "ann 0",
      "ann 1000000001",
      "ann 5 6",
      "a%2 5",
      "a/b 5",
      long_name,
      "ann 5\n%61nn 6",
    ]
    for file in files {
      write_file("limits", file)
      ended = scenarios.run_command(command)
      expect ended.exit_code == 2 and ended.stderr.contains("--limits: line {file.lines().size} ")
    }
  })
}

test "`*` blocks every device that isn't listed, and %2A only the one with that name" {
  with_limits("* blocked\nZo%c3%ab%20B unlimited", () => {
    for name in ["ann", "*", "Zo%c3%ab%20B"] { expect ask_for_address(name) == :refused(10) }
    expect ask_for_address("Zoë B") is :allocated(_, _)
  })

  with_limits("%2A blocked", () => {
    expect ask_for_address("*") == :refused(10)
    expect ask_for_address("ann") is :allocated(_, _)
  })
}

// Writes the files and sends SIGHUP, and returns what's logged.
fn reload(files: [(Str, [u8])]) -> List<Text> {
  since = checkpoint()
  reload_config(files)
  wait(100ms)
  since.log_lines()
}

test "SIGHUP blocks a device, and an empty file unblocks it" {
  with_limits("", () => {
    var ann = join("ann"), bo = join("bo")
    expect reload([("limits", "bo blocked")]) == ["info: limits reloaded"]
    expect ask("bo", edit bo, :renew) == :refused(1) and ask_for_address("bo") == :refused(10)
    expect ask("ann", edit ann, :renew) == :done

    expect reload([("limits", "")]) == ["info: limits reloaded"]
    expect ask("bo", edit bo, :renew) == :refused(1) and ask_for_address("bo") == :refused(1)
  })
}

test "a bad or missing file changes nothing, and the log says why" {
  with_limits("cy blocked", () => {
    var bo = join("bo")
    expect reload([("limits", "bo blocked\nann fast")]) is [bad]
      and bad.contains("--limits: line 2 ")
    remove_file("limits")
    expect reload([]) is [missing] and missing.contains("no such file")
    expect ask("bo", edit bo, :renew) == :done and ask_for_address("cy") == :refused(10)

    expect reload([("limits", "cy 1000")]) == ["info: limits reloaded"]
    expect ask_for_address("cy") is :allocated(_, _)
  })
}

test "without --limits, SIGHUP does nothing" {
  with_server(() => {
    var ann = join("ann")
    expect reload([("limits", "ann blocked")]).is_empty()
    expect ask("ann", edit ann, :renew) == :done
  })
}

test "callers that share two peers each dismiss a different one at the same time" {
  with_server(() => {
    (names, peer_names) = (["ann", "bo"], ["p", "q"])
    peers = [open_peer("p", 7001), open_peer("q", 7002)]
    var callers = names.map(name => join(name))
    for i, edit caller in callers { expect ask(names[i], edit caller, :invite(peers)) == :done }

    sim.set_max_delay(max_simulated_delay)
    simulate(only: [], () => tasks.each(edit callers, (i, caller) => {
      expect ask(names[i], edit caller, :dismiss([peers[i]])) == :done
    }))

    for i, caller in callers {
      for name in peer_names { peer_sends(name, caller, "hi") }
      expect receive(names[i]) == caller.data_from(peers[1 - i], "hi")
      expect receive(names[i]).is_empty()
    }
  })
}
