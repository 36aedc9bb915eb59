// What the options and the secret do to the running relay.
import codec
import fake_net { Network }
import sha256
import sockets
import server/scenarios { checkpoint, send_sigterm, wait }
import ./bench { Bench, endpoint, sender_at }
import ./device { Caller, Counts, allocate_request, no_cookie, secret, signed }
import ./scene {
  ask, exchange, join, open_peer, peer_sends, receive, send, start_relay, with_machine, with_server,
}

with scenarios

// The address that callers are given

test "without --public, callers are given the address that the relay listens on" {
  with_server(() => { expect "{join("ann").address}" == "127.0.0.1:20000" })
}

test "behind a NAT, callers are given the public address, and reach each other by it" {
  with_machine(() => {
    start_relay("--host {each("127.0.0.1", "0.0.0.0")} --public 203.0.113.1")
    var ann = join("ann"), bo = join("bo")
    expect "{ann.address}" == "203.0.113.1:20000" and "{bo.address}" == "203.0.113.1:20001"

    expect ask("ann", edit ann, :invite([bo.address])) == :done
    expect ask("bo", edit bo, :invite([ann.address])) == :done
    expect send("ann", ann.data_to(bo.address, "hello")).is_empty()
    expect receive("bo") == bo.data_from(ann.address, "hello")
  })
}

// Forbidden peers

test "a caller of a public relay can't reach a service on the relay's machine" {
  with_machine(() => {
    start_relay("--host 127.0.0.1 --public 203.0.113.5")
    var eve = join("eve"), bo = join("bo")
    service = open_peer("service", 5000)
    expect ask("eve", edit eve, :invite([service, bo.address])) == :done
    expect ask("bo", edit bo, :invite([eve.address])) == :done

    expect send("eve", eve.data_to(service, "query")).is_empty()
    peer_sends("service", eve, "answer")
    expect receive("eve").is_empty()
    expect send("eve", eve.data_to(service, "query")).is_empty() and receive("service").is_empty()
    peer_sends("stranger", eve, "psst")
    expect ask("eve", edit eve, :report)
      == :report(Counts { requests: 1, not_invited: 1, peer_forbidden: 3 })
    since = checkpoint()
    wait(1m)
    expect since.was_logged("dropped_not_invited=1 dropped_peer_forbidden=3")

    expect send("eve", eve.data_to(bo.address, "hello")).is_empty()
    expect receive("bo") == bo.data_from(eve.address, "hello")
    expect send("bo", bo.data_to(eve.address, "hi")).is_empty()
    expect receive("eve") == eve.data_from(bo.address, "hi")
  })
}

test "--allow-peers lets in the hosts that it lists, and no other forbidden one" {
  lists = each("10.1.0.0/16,127.0.0.2", "10.1.0.0/16 ::ffff:127.0.0.2")
  addresses = read_addresses(Options {
    host: "127.0.0.1",
    public: addr.parse("203.0.113.5"),
    allow_peers: lists.words().map(list => copy list),
  })

  home = sender_at(endpoint("10.9.9.9:6000"))
  var bench = Bench.at(addresses), eve = Caller("eve", 1, bench.allocate(home, "eve"))

  carried = "127.0.0.2 10.1.255.255 172.32.0.1 100.128.0.1 198.51.100.7".words().list()
  forbidden = """
    127.0.0.3 10.2.0.0 172.31.255.255 192.168.1.1 100.64.0.1 169.254.169.254 203.0.113.5
    ::1 fd00::7 fe80::1
    """
  for host in carried + forbidden.words().list() {
    peer = endpoint(addr.join_host_port(host, 5000))
    sender = sender_at(peer)
    expect bench.ask(edit eve, :invite([peer]), home) == :done
    inward = bench.peer_sends(sender, eve, "hi")
    outward = bench.send(eve.data_to(peer, "yo"), home)
    if carried.has(host) {
      expect inward == :to_caller(home, eve.data_from(peer, "hi"))
      expect outward == :to_peer(0, sender, ['y', 'o'])
    } else {
      expect inward == :drop(:peer_forbidden) and outward == :drop(:peer_forbidden)
    }
  }
}

test "a malformed or empty entry in --allow-peers stops the start" {
  with_machine(() => {
    list = each("10.0.0.0/33", "media", "10.0.0.1,", "", "10.0.0.1,,10.0.0.2", "10.1.2.3/16")
    public = each("--public 203.0.113.5", "")
    ended = scenarios.run_command("--host 127.0.0.1 --allow-peers={list} {public}")
    expect ended.exit_code == 2 and ended.stderr.contains("--allow-peers")
  })
}

// The relay's own addresses

// A scene can't forge a source, so this calls the rules with the addresses that main would use.
fn is_challenged(host: net.Host, source: Str) -> Bool {
  var bench = Bench.at(read_addresses(Options { host, public: addr.parse("203.0.113.1") }))
  bench.send(allocate_request("ann", 1, no_cookie), sender_at(endpoint(source))) is :answer(_)
}

fn interface(address: Str) -> sockets.InterfaceAddress {
  parsed = addr.parse(address) else panic("it's an address")
  sockets.InterfaceAddress { device: 1, name: "eth0", address: parsed, prefix_bits: 24 }
}

test "behind a NAT, a request that claims to come from a relay socket isn't challenged" {
  expect not is_challenged("10.0.0.5", "10.0.0.5:20000")
}

// What's sent to :: arrives at ::1.
test "a request that claims to come from a relay port at :: isn't challenged" {
  expect not is_challenged("::1", "[::]:20000")
}

test "a source is refused exactly when it's a relay port at an address that leads back here" {
  Network.set_interfaces([["127.0.0.1", "10.0.0.5", "172.17.0.1", "::1", "fd00::5"].map(interface)])
  machine = ["127.0.0.1", "127.9.9.9", "10.0.0.5", "172.17.0.1", "::1", "fd00::5"]
  listening: List<(net.Host, List<Str>)> = [
    ("10.0.0.5", ["10.0.0.5"]),
    ("::ffff:10.0.0.5", ["10.0.0.5"]),
    ("127.0.0.1", ["127.0.0.1"]),
    ("fd00::5", ["fd00::5"]),
    ("0.0.0.0", copy machine[..]),
    ("::", copy machine[..]),
    ("relay.example.com", copy machine[..]),
  ]

  (host, own) = listening[each(0..7)]
  always_own = ["203.0.113.1", "0.0.0.0", "::"]
  for source in machine[..] + always_own + ["10.0.0.6", "fd00::6", "203.0.113.2"] {
    for port in [u16(19_999), 20_000, 20_499, 20_500] {
      leads_back = (own.has(source) or always_own.has(source)) and port is 20_000 | 20_499
      expect is_challenged(host, addr.join_host_port(source, port)) == not leads_back
    }
  }
}

// The secret

fn from_hex(digits: Str) -> List<u8> { codec.from_hex(digits) else panic("it's hex") }

// Asks for an address, with the key that PROTOCOL.md derives for ann from that secret.
fn is_answered_under(given: [u8]) -> Bool {
  key = sha256.hmac_bytes(sha256.sha256(given), "deviceann")
  exchange("ann", key, signed(key, 0x10, 0, 1, concat([no_cookie, [3], "ann"]))) is :challenge(_)
}

test "only the key from the secret's own bytes is answered, whether or not they're UTF-8" {
  // The third is how Stet spells the second as text.
  raw = "9f3ac1e7528bd4f60d71b8a5ee2c9304"
  secrets = [
    from_hex(raw),
    from_hex("ff".repeat(16)),
    from_hex("f48fbbbf".repeat(16)),
    from_hex("f48fbbbf".repeat(4)),
    copy raw.bytes,
  ]

  given = secrets[each(0..5)]
  with_machine(given, () => {
    start_relay()
    for other in secrets { expect is_answered_under(other) == (other == given) }
  })
}

test "a secret of under 16 bytes stops the start, however long it is as text" {
  short = each("ff".repeat(4), "ff".repeat(15), "f48fbbbf".repeat(3))
  with_machine(from_hex(short), () => {
    expect scenarios.run_command("--host 127.0.0.1").exit_code == 2
  })
}

test "the secret is never printed or logged, even when it's refused" {
  with_machine(() => {
    since = checkpoint()
    start_relay()
    _ = join("ann")
    send_sigterm()
    expect since.was_logged("traffic sessions=1")
    expect since.places_reached(secret).is_empty() and not since.output().contains(secret)
  })

  short = "fifteen letters"
  with_machine(short, () => {
    ended = scenarios.run_command("--host 127.0.0.1")
    expect ended.exit_code == 2 and ended.stderr.contains("RELAY_SECRET")
    expect not "{ended.stdout}{ended.stderr}".contains(short)
  })
}
