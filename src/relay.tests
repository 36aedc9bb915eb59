// Sessions, what the relay turns away, and what it counts. The relay_*.tests files have its other
// rules.
import ./bench {
  Bench, cellular, for_peer, home, peer, peer_address, relay_address, sender_at, voice,
}
import ./device { Ask, Caller, Counts, allocate_request, device_key, no_cookie }

// Getting an address

test "each caller gets an address of its own, until there are none left" {
  var bench = Bench(count: 2)
  expect bench.allocate(home(), "ann") is :allocated(first, _) and first == relay_address(0)
  expect bench.allocate(home(), "bo") is :allocated(second, _) and second == relay_address(1)
  expect bench.allocate(home(), "cy") == :refused(2)
}

test "a cookie is no use from another address" {
  var bench = Bench()
  cookie = bench.allocate_with(home(), "ann", no_cookie).cookie()
  expect bench.allocate_with(cellular(), "ann", cookie) is :challenge(_)
  expect bench.relay.sessions.all(entry => entry is none)
}

test "a device's key is no use for another name, however much of it they share" {
  var bench = Bench()
  stem = "n".repeat(63)
  expect bench.allocate(home(), "{stem}a") is :allocated(_, _)
  body = concat([no_cookie, [64], "{stem}b"])
  expect bench.send(device.signed(device_key("{stem}a"), 0x10, 0, 1, body)) == :drop(:bad_signature)
}

test "a repeated request gets the same session" {
  var bench = Bench()
  first = bench.allocate(home(), "ann")
  bench.now += 1m
  expect bench.allocate(home(), "ann") == first
  expect bench.allocate(home(), "ann", nonce: 2) != first
  bench.now += 9m
  expect bench.allocate(home(), "ann") == :refused(1)
}

test "one device can't take every address" {
  var bench = Bench(count: 40)
  for nonce in 0..32 {
    expect bench.allocate(home(), "ann", u64(nonce)) is :allocated(_, _)
  }

  bench.now += 11m
  expect bench.allocate(home(), "ann", 32) == :refused(3)
  expect bench.allocate(home(), "bo") is :allocated(_, _)
}

test "a device may share the relay's host, on any other port" {
  var bench = Bench()
  local = net.fake_sender(relay_address(0).address.bytes(), each(u16(19_999), 20_004))
  expect bench.allocate(local, "ann") is :allocated(_, _)
}

// Lifetimes and rests

test "a session lasts ten minutes from its latest renewal" {
  var bench = Bench(), ann = bench.join("ann")
  for _ in 0..3 {
    bench.now += 10m - 1ms
    expect bench.ask(edit ann, :renew) == :done
  }

  bench.now += 10m
  expect bench.ask(edit ann, :renew) == :refused(1)
}

test "an address rests for five minutes after its session expires" {
  var bench = Bench(count: 1)
  first = bench.allocate(home(), "ann")
  bench.now += 15m - 1ms
  expect bench.allocate(home(), "bo") == :refused(2)
  bench.now += 1ms
  again = bench.allocate(home(), "ann")
  expect again is :allocated(_, _) and again != first  // It has a new salt.
}

test "a released session stays ended, and its address rests" {
  var bench = Bench(count: 1), ann = bench.join("ann")
  expect bench.ask(edit ann, :release) == :done
  expect bench.ask(edit ann, :renew) == :refused(1)
  bench.now += 5m - 1ms
  expect bench.allocate(home(), "bo") == :refused(2)
  bench.now += 1ms
  expect bench.join("bo").address == ann.address
  expect bench.ask(edit ann, :release) == :silence
}

test "an ended session refuses a fresh request from any address, and ignores a stale one" {
  var bench = Bench(), ann = bench.join("ann")
  expect bench.ask(edit ann, :release) == :done
  expect bench.ask(edit ann, :report) == :refused(1)
  expect bench.ask(edit ann, :report, cellular()) == :refused(1)
  expect bench.send(ann.numbered(1, :report)) == :drop(:stale_request)
}

test "a replayed request for an address starts nothing, even where its last session was" {
  var bench = Bench(count: 1)
  cookie = bench.allocate_with(home(), "ann", no_cookie).cookie()
  expect bench.allocate_with(home(), "ann", cookie) is :allocated(_, _)
  bench.now += 15m
  expect bench.allocate_with(home(), "ann", cookie) is :challenge(_)
  expect bench.relay.take_report(bench.now).live_sessions == 0
}

test "a datagram for an unused, ended or foreign port is dropped as having no session" {
  var bench = Bench(), ann = bench.join_with_peer("ann")
  expect bench.ask(edit ann, :release) == :done
  var unused = Caller { ..ann, address: relay_address(1) }
  var foreign = Caller { ..ann, address: relay_address(4) }
  for caller in [ann, unused] {
    expect bench.peer_sends(peer(1), caller) == :drop(:no_session)
    expect bench.send(caller.data_to(peer_address(1), "yo")) is :turn_away(:no_session, _)
  }

  expect bench.send(unused.request(:renew)) == :drop(:no_session)
  expect bench.send(foreign.request(:renew)) == :drop(:no_session)
  expect bench.send(foreign.data_to(peer_address(1), "yo")) == :drop(:no_session)
}

// Datagrams that are malformed, forged or replayed

test "a datagram that breaks its layout is malformed, even with a good signature" {
  var bench = Bench(), ann = bench.join("ann")
  port = ann.address.port
  long_name = "n".repeat(65)
  broken: List<List<u8>> = [
    [],
    copy ann.data_to(peer_address(1), [])[..20],
    copy ann.on_channel(0x4000, [])[..3],
    copy ann.request(:renew)[..63],
    device.signed(ann.key, 0x18, port, 9, []),      // an unknown kind
    device.signed(ann.key, 0x11, port, 9, [0, 1]),  // padding that isn't zeros
    device.signed(ann.key, 0x13, port, 9, [3]),     // a list that runs into the tag
    allocate_request("", 1, no_cookie),
    allocate_request(long_name, 1, no_cookie),
  ]

  for datagram in broken { expect bench.send(datagram) == :drop(:malformed) }
}

test "a number outside the channels' range is malformed" {
  var bench = Bench(), ann = bench.join("ann")
  request = ann.request(:bind(each(u16(0x3fff), 0x8000), peer_address(1)))
  expect bench.send(request) == :drop(:malformed)
}

test "a request of any kind that's signed with another key gets no reply, and changes nothing" {
  var bench = Bench(), ann = bench.join_with_peer("ann"), bo = bench.join("bo")
  bench.now += 1m
  cookie = bench.cookie_at(edit ann, cellular())
  asks: List<Ask> = [
    :renew,
    :release,
    :invite([peer_address(2)]),
    :bind(0x4000, peer_address(1)),
    :move(cookie),
    :report,
    :dismiss([peer_address(1)]),
  ]
  keys = [bo.key, device_key("ann")]
  var forger = Caller { address: ann.address, key: keys[each(0..2)], number: 1000 }
  forged = forger.request(asks[each(0..7)])
  expect bench.send(forged, each(home(), cellular())) == :drop(:bad_signature)

  expect bench.peer_sends(peer(1), ann) == :to_caller(home(), ann.data_from(peer_address(1), "hi"))
  expect bench.peer_sends(peer(2), ann) == :drop(:not_invited)

  // The session ends when it would have, and a number below the forger's still gets a reply.
  bench.now += 9m
  expect bench.ask(edit ann, :renew) == :refused(1)
}

test "a request that's replayed, overtaken or altered is ignored" {
  var bench = Bench(), ann = bench.join("ann")
  overtaken = ann.request(:release)
  renewal = ann.request(:renew)
  expect bench.exchange(home(), ann.key, renewal) == :done
  expect bench.exchange(home(), ann.key, renewal) == :silence
  expect bench.exchange(home(), ann.key, overtaken) == :silence

  var altered = ann.request(:release)
  altered[each(0..64)] ^= 1
  expect bench.exchange(home(), ann.key, altered) == :silence
  expect bench.ask(edit ann, :renew) == :done
}

// Sources that can't be real

test "a packet from the network can't pass for one from another relay address" {
  var bench = Bench(), ann = bench.join("ann"), bo = bench.join("bo")
  _ = bench.ask(edit ann, :invite([bo.address]))
  forged = sender_at(bo.address)
  expect bench.peer_sends(forged, ann) == :drop(:not_invited)
}

// The challenge would reach a caller that had invited the main port. It could then move its session
// to its own relay address, and one packet would go round 16,000 times.
test "a request that claims to come from a relay address isn't challenged" {
  var bench = Bench(), ann = bench.join("ann")
  forged = sender_at(relay_address(each(u16(0), 3)))
  expect bench.send(ann.request(:renew), forged) == :drop(:not_invited)
  expect bench.send(allocate_request("bo", 1, no_cookie), forged) == :drop(:not_invited)
  expect bench.send(ann.on_channel(0x4000, "x"), forged) == :drop(:not_invited)
}

// Linux delivers an IPv6 datagram whose source is all zeros, and its Peer then has no endpoint.
test "a packet from [::]:0 is dropped and counted, and the call goes on" {
  var bench = Bench(), ann = bench.join_with_peer("ann")
  expect bench.peer_sends(net.fake_sender([0; 16], 0), ann) == :drop(:not_invited)
  expect bench.path_of(ann) == home()
  expect bench.ask(edit ann, :report)
    == :report(Counts { requests: 1, packets_from_peers: 1, bytes_from_peers: 2, not_invited: 1 })
}

// Reports and usage

test "a session's report has its own traffic, and a count for each reason" {
  var bench = Bench(), ann = bench.join_with_peer("ann"), bo = bench.join_with_peer("bo")
  _ = bench.peer_sends(peer(1), bo, "not ann's")
  _ = bench.send(ann.data_to(peer_address(1), "early"))
  for _ in 0..2 { _ = bench.peer_sends(peer(1), ann, "hello") }
  _ = bench.send(ann.data_to(peer_address(1), "hi!"))
  for _ in 0..3 { _ = bench.peer_sends(peer(2), ann) }
  for _ in 0..4 { _ = bench.send(ann.on_channel(0x4000, "x")) }
  for _ in 0..5 { _ = bench.send(ann.on_channel(0x4000, "x"), cellular()) }
  for _ in 0..6 {
    _ = bench.send(device.signed(bo.key, 0x11, ann.address.port, 9, []))
  }

  for _ in 0..7 {
    _ = bench.send(device.signed(ann.key, 0x11, ann.address.port, 1, []))
  }

  for _ in 0..8 { _ = bench.peer_sends(peer(1), ann, "x".repeat(65_487)) }

  expect bench.ask(edit ann, :report) == :report(Counts {
    requests: 1,
    packets_to_peers: 1,
    bytes_to_peers: 3,
    packets_from_peers: 2,
    bytes_from_peers: 10,
    bad_signature: 6,
    stale_request: 7,
    wrong_address: 5,
    unbound_channel: 4,
    not_invited: 3,
    peer_not_heard: 1,
    too_large: 8,
  })

  expect bench.ask(edit ann, :report, cellular()) is :challenge(_)
}

test "a new session gets the lowest port that has rested, and none of its last holder's counts" {
  var bench = Bench(), ann = bench.join_with_peer("ann")
  var bo = bench.join("bo"), cy = bench.join("cy")
  expect [ann, bo, cy].map(caller => caller.address.port) == [20_000, 20_001, 20_002]
  bench.expect_talk(ann, 1)
  expect bench.ask(edit cy, :release) == :done
  bench.now += 1s
  expect bench.ask(edit ann, :release) == :done
  expect bench.peer_sends(peer(9), ann, voice) == :drop(:no_session)

  bench.now += 5m
  var di = bench.join("di"), eve = bench.join("eve"), fay = bench.join("fay")
  expect [di, eve, fay].map(caller => caller.address.port) == [20_000, 20_002, 20_003]
  expect bench.ask(edit di, :report) == :report(Counts {})
  expect bench.ask(edit di, :report) == :report(Counts { requests: 1 })
}

test "a packet that the system wouldn't send counts as dropped, and not as carried" {
  var bench = Bench(), ann = bench.join_with_peer("ann")
  step = bench.relay.from_peer(0, peer(1), "hello", bench.now)
  bench.relay.record(step, was_sent: false)
  expect bench.ask(edit ann, :report) == :report(Counts { requests: 1, send_failed: 1 })
}

// Each line has a name, the packets and bytes to peers, those from peers, and the drops over the
// limit.
fn Bench.take_usage(edit self) -> List<Text> {
  @relay.take_report(@now).usage.map(((name, traffic)) => {
    "{name.utf8_lossy()} {usage.log_fields(traffic).map(field => field.1)}"
  })
}

test "usage covers one period and all of a device's sessions, in order of the names' bytes" {
  var bench = Bench(count: 6)
  for name in ["é", "anna", "ann", "Zed"] { _ = bench.join_call(name) }
  ann = bench.join_call("ann", nonce: 2)
  expect bench.take_usage()
    == ["Zed [0, 0, 1, 0, 0]", "ann [0, 0, 2, 0, 0]", "anna [0, 0, 1, 0, 0]", "é [0, 0, 1, 0, 0]"]
  expect bench.send_many(2, for_peer(ann)) == 2
  expect bench.take_usage() == ["ann [2, 320, 0, 0, 0]"]
  expect bench.take_usage().is_empty() and bench.relay.budgets == Budgets()
}

test "the only drop that gives a device a usage line is over_limit" {
  var bench = Bench.limited_by("ann 1")
  (ann, bo) = (bench.join_with_peer("ann"), bench.join_with_peer("bo"))
  expect bench.peer_sends(peer(1), ann) == :drop(:over_limit)
  expect bench.peer_sends(peer(2), bo) == :drop(:not_invited)
  step = bench.relay.from_peer(1, peer(1), voice, bench.now)
  bench.relay.record(step, was_sent: false)
  expect bench.take_usage() == ["ann [0, 0, 0, 0, 1]"]
}
