// Devices that the operator has given a rate, or has blocked.
import ./bench { Bench, cellular, endpoint, for_peer, home, peer, peer_address, sender_at, voice }
import ./device { Counts }
import ./limits

// Rates

test "a device is held to its rate, and one that isn't listed is unlimited" {
  var bench = Bench.limited_by("ann 1000"), ann = bench.join_call("ann")
  expect bench.send_many(6, for_peer(ann)) == 5
  bench.now += 199ms
  expect bench.send_many(1, for_peer(ann)) == 0
  bench.now += 1ms
  expect bench.send_many(1, for_peer(ann)) == 1
  bench.now += 1m
  expect [961, 960, 0].map(size => bench.send_many(1, for_peer(ann, size))) == [0, 1, 0]
  expect bench.ask(edit ann, :report) == :report(Counts {
    requests: 1,
    packets_to_peers: 7,
    bytes_to_peers: 1920,
    packets_from_peers: 1,
    over_limit: 4,
  })

  bo = bench.join_call("bo")
  expect bench.send_many(100, for_peer(bo)) == 100
}

test "a device's sessions share its allowance, and neither a new session nor a move refills it" {
  var bench = Bench.limited_by("* 1000")
  var first = bench.join_call("ann"), second = bench.join_call("ann", nonce: 2)
  expect bench.send_many(3, for_peer(first)) == 3 and bench.send_many(3, for_peer(second)) == 2
  expect bench.ask(edit first, :release) == :done and bench.ask(edit second, :release) == :done

  var third = bench.join_call("ann", nonce: 3)
  bench.move_to(edit third, cellular())
  expect bench.send(for_peer(third), cellular()) == :drop(:over_limit)
  bo = bench.join_call("bo")
  expect bench.send_many(5, for_peer(bo)) == 5
}

test "when a rate changes, the allowance keeps what it has, cut down to the new size" {
  var bench = Bench.limited_by("ann 1000"), ann = bench.join_call("ann"), bo = bench.join("bo")
  expect bench.send_many(3, for_peer(ann)) == 3
  bench.load("ann 5000")
  expect bench.send_many(3, for_peer(ann)) == 2
  bench.now += 1s
  bench.load("ann 600")
  expect bench.send_many(4, for_peer(ann)) == 3

  expect bench.load("bo blocked\nann fast") fails limits.BadLine { number: 2, .. }
  expect bench.ask(edit bo, :renew) == :done
  bench.now += 1s
  expect bench.send_many(4, for_peer(ann)) == 3
}

test "bulk traffic is held to its rate, while a call beside it loses nothing" {
  var bench = Bench.limited_by("* 20000")
  (mallory, sink) = bench.join_pair("mallory", "sink")
  (ann, bo) = bench.join_pair("ann", "bo")
  var carried = 0
  for ms in 0..=3000 {
    carried += bench.send_many(3, mallory.data_to(sink.address, "x".repeat(1200)))
    if ms % 20 == 0 {
      expect bench.send_many(1, ann.data_to(bo.address, voice)) == 1
      expect bench.send_many(1, bo.data_to(ann.address, voice)) == 1
    }

    bench.now += 1ms
  }

  expect carried == 64
}

// What a packet costs

test "strangers can't use up an allowance, and a peer that's over it hasn't spoken" {
  var bench = Bench.limited_by("* 1000"), ann = bench.join("ann")
  for _ in 0..100 {
    _ = bench.peer_sends(peer(9), ann, voice)
    _ = bench.send(for_peer(ann), peer(9))
    _ = bench.send(for_peer(ann))
  }

  expect bench.ask(edit ann, :report) == :report(Counts { wrong_address: 100, not_invited: 200 })
  expect bench.ask(edit ann, :invite([peer_address(1), peer_address(2)])) == :done
  for _ in 0..5 {
    expect bench.peer_sends(peer(1), ann, voice) is :to_caller(_, _)
  }

  expect bench.send_many(5, for_peer(ann)) == 5

  expect bench.peer_sends(peer(2), ann, voice) == :drop(:over_limit)
  for _ in 0..2 {
    expect bench.send(ann.data_to(peer_address(2), voice)) == :drop(:peer_not_heard)
    bench.now += 1s
  }
}

test "a packet with another reason to be dropped keeps it and costs nothing" {
  var bench = Bench.limited_by("* 1040"), ann = bench.join_call("ann")
  var ended = bench.join_call("ann", nonce: 2)
  service = endpoint("10.0.0.7:5000")
  expect bench.ask(edit ann, :invite([service, peer_address(2)])) == :done
  expect bench.ask(edit ended, :release) == :done
  bench.now += 1s
  for packets_left in reverse 0..=5 {
    expect bench.send(ann.data_to(service, voice)) == :drop(:peer_forbidden)
    expect bench.send(ann.data_to(peer_address(2), voice)) == :drop(:peer_not_heard)
    expect bench.send(ann.on_channel(0x4000, voice)) == :drop(:unbound_channel)
    expect bench.send(for_peer(ann, 65_487)) == :drop(:too_large)
    expect bench.send(for_peer(ended)) is :turn_away(:no_session, _)
    expect bench.peer_sends(sender_at(service), ann, voice) == :drop(:peer_forbidden)
    expect bench.peer_sends(peer(1), ann, "x".repeat(65_487)) == :drop(:too_large)
    expect bench.peer_sends(peer(1), ended, voice) == :drop(:no_session)

    expect bench.send_many(1, for_peer(ann)) == min(packets_left, 1)
    expect (bench.peer_sends(peer(1), ann, voice) is :to_caller(_, _)) == (packets_left > 0)
  }
}

test "a failed send isn't refunded" {
  var bench = Bench.limited_by("ann 1000"), ann = bench.join_call("ann")
  step = bench.relay.from_caller(home(), for_peer(ann), bench.now)
  bench.relay.record(step, was_sent: false)
  expect bench.send_many(5, for_peer(ann)) == 4
}

// Blocks

test "blocking a device ends its session and nobody else's, and unblocking doesn't bring it back" {
  var bench = Bench.limited_by("")
  var (ann, bo) = bench.join_pair("ann", "bo")
  expect bench.ask(edit ann, :invite([peer_address(1)])) == :done
  expect bench.send_many(1, ann.data_to(bo.address, voice)) == 1

  bench.load("bo blocked")
  expect bench.ask(edit bo, :renew) == :refused(1)
  expect bench.send(bo.data_to(ann.address, voice)) == :turn_away(:no_session, [0xa1, 0x4e, 0x21])
  expect bench.send_across(ann.data_to(bo.address, voice)) == :drop(:no_session)
  for nonce in [u64(1), 2] { expect bench.allocate(home(), "bo", nonce) == :refused(10) }
  expect bench.path_of(ann) == home() and bench.send_many(1, for_peer(ann)) == 1
  expect bench.join("cy").address.port == 20_002

  bench.now += 1m
  bench.load("")
  expect bench.ask(edit bo, :renew) == :refused(1)
  expect bench.join_call("bo", nonce: 2).address.port == 20_003
  bench.now += 4m - 1ms
  expect bench.allocate(home(), "di") == :refused(2)
  bench.now += 1ms
  expect bench.join("di").address.port == 20_001
}

test "a block ends all of a device's sessions, and its code wins over the others" {
  var bench = Bench(count: 32)
  for nonce in u64(0)..32 {
    expect bench.allocate(home(), "ann", nonce) is :allocated(_, _)
  }

  bench.load("* blocked")
  expect bench.relay.take_report(bench.now).live_sessions == 0
  expect bench.allocate(home(), each("ann", "bo"), each(u64(0), 32)) == :refused(10)
}

test "a block doesn't lengthen the rest of an address whose session had already ended" {
  var bench = Bench(count: 1)
  _ = bench.join("ann")
  for _ in 0..5 {
    bench.load("ann blocked")
    bench.now += 1m
  }

  expect bench.allocate(home(), "bo") is :allocated(_, _)
}
