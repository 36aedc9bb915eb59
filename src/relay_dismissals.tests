// A caller that dismisses a peer.
import ./bench { Bench, cellular, home, peer, peer_address, voice }
import ./device { Counts }
import ./traffic { Reason }

// What a dismissal ends

test "dismissing a peer cuts it off from that session, and from no other" {
  var bench = Bench(), first = bench.join("ann")
  var second = bench.join("ann", nonce: 2)
  (p, q) = (peer_address(1), peer_address(2))
  expect bench.ask(edit first, :invite([p, q])) == :done
  expect bench.ask(edit second, :invite([p, q])) == :done
  for session in [first, second] {
    for sender in [peer(1), peer(2)] {
      expect bench.peer_sends(sender, session, voice) is :to_caller(_, _)
    }
  }

  expect bench.ask(edit first, :dismiss([p])) == :done
  expect bench.peer_sends(peer(1), first, voice) == :drop(:not_invited)
  expect bench.send(first.data_to(p, voice)) == :drop(:not_invited)
  expect bench.send(first.data_to(q, voice)) == :to_peer(0, peer(2), copy voice.bytes)
  expect bench.peer_sends(peer(2), first, voice) == :to_caller(home(), first.data_from(q, voice))
  expect bench.ask(edit first, :report) == :report(Counts {
    requests: 2,
    packets_to_peers: 1,
    bytes_to_peers: 160,
    packets_from_peers: 3,
    bytes_from_peers: 480,
    not_invited: 2,
  })

  bench.expect_talk(second, 1)
}

test "a dismissed peer loses its channel, and starts afresh if it's invited again" {
  var bench = Bench(), ann = bench.join("ann")
  (p, q) = (peer_address(1), peer_address(2))
  expect bench.ask(edit ann, :invite([p, q])) == :done
  for port in [u16(1), 2] { bench.expect_talk(ann, port) }
  expect bench.ask(edit ann, :bind(0x4000, p)) == :done
  expect bench.ask(edit ann, :bind(0x4001, q)) == :done

  expect bench.ask(edit ann, :dismiss([p])) == :done
  expect bench.send(ann.on_channel(0x4000, voice)) == :drop(:unbound_channel)
  bench.expect_talk(ann, 2, channel: 0x4001)
  expect bench.ask(edit ann, :bind(0x4002, p)) == :refused(5)

  expect bench.ask(edit ann, :invite([p])) == :done
  expect bench.send(ann.data_to(p, voice)) == :drop(:peer_not_heard)
  bench.expect_talk(ann, 1)
  expect bench.ask(edit ann, :bind(0x4002, p)) == :done
  bench.expect_talk(ann, 1, channel: 0x4002)
  expect bench.send(ann.on_channel(0x4000, voice)) == :drop(:unbound_channel)
}

test "a dismissed peer's number rests, even if its invitation had already expired" {
  var bench = Bench(), ann = bench.join_with_peer("ann")
  (p, q) = (peer_address(1), peer_address(2))
  expect bench.ask(edit ann, :bind(0x4000, p)) == :done
  bench.now += each(0m, 6m)
  expect bench.ask(edit ann, :renew) == :done and bench.ask(edit ann, :dismiss([p])) == :done
  expect bench.send(ann.on_channel(0x4000, voice)) == :drop(:unbound_channel)

  bench.now += 5m - 1ms
  expect bench.ask(edit ann, :dismiss([p])) == :done and bench.ask(edit ann, :invite([q])) == :done
  expect bench.ask(edit ann, :bind(0x4000, q)) == :refused(7)
  bench.now += 1ms
  expect bench.ask(edit ann, :bind(0x4000, q)) == :done
}

test "dismissed peers no longer count toward the 64" {
  var bench = Bench(), ann = bench.join("ann")
  peers = List.filled_by(67, i => peer_address(u16(i)))
  expect bench.ask(edit ann, :invite(peers[..64])) == :done
  expect bench.ask(edit ann, :invite([peers[64]])) == :refused(4)
  expect bench.ask(edit ann, :dismiss([peers[0], peers[40]])) == :done
  expect bench.ask(edit ann, :invite(peers[64..])) == :refused(4)
  expect bench.ask(edit ann, :invite(peers[65..])) == :done
}

// Dismissals and allowances

test "a dismissed peer uses up no more of the allowance, and dismissing renews nothing" {
  var bench = Bench.limited_by("ann 1000"), ann = bench.join("ann")
  bench.now += 9m
  expect bench.ask(edit ann, :invite([peer_address(1), peer_address(2)])) == :done
  for _ in 0..2 { bench.expect_talk(ann, 1) }
  expect bench.ask(edit ann, :dismiss([peer_address(1)])) == :done
  for _ in 0..100 {
    expect bench.peer_sends(peer(1), ann, voice) == :drop(:not_invited)
  }

  for _ in 0..3 { bench.expect_talk(ann, 2) }
  expect bench.peer_sends(peer(2), ann, voice) == :drop(:over_limit)
  expect bench.send(ann.data_to(peer_address(2), voice)) == :drop(:over_limit)

  bench.now += 1m
  expect bench.ask(edit ann, :dismiss([])) == :refused(1)
}

test "a caller that was dismissed still pays for its packets, and keeps its own invitation" {
  var bench = Bench.limited_by("bo 400")
  var (ann, bo) = bench.join_pair("ann", "bo")
  expect bench.ask(edit ann, :dismiss([bo.address])) == :done
  for reason in [Reason.not_invited, :not_invited, :over_limit] {
    expect bench.send_across(bo.data_to(ann.address, voice)) == :drop(reason)
  }

  expect bench.ask(edit bo, :report)
    == :report(Counts { requests: 1, packets_to_peers: 2, bytes_to_peers: 320, over_limit: 1 })
  expect bench.ask(edit ann, :report) == :report(Counts { requests: 2, not_invited: 2 })
  expect bench.send_across(ann.data_to(bo.address, voice)) == :drop(:not_invited)

  bench.now += 1s
  expect bench.ask(edit ann, :invite([bo.address])) == :done
  expect bench.send_across(bo.data_to(ann.address, voice))
    == :to_caller(home(), ann.data_from(bo.address, voice))
  expect bench.send_across(ann.data_to(bo.address, voice))
    == :to_caller(home(), bo.data_from(ann.address, voice))
}

// Odd, delayed and copied requests

test "a dismiss that's empty, for a stranger, malformed or forged leaves an invited peer alone" {
  var bench = Bench(), ann = bench.join_with_peer("ann")
  (p, q) = (peer_address(1), peer_address(2))
  expect bench.ask(edit ann, :dismiss([])) == :done
  expect bench.ask(edit ann, :dismiss([q, q])) == :done

  body = concat([[3], device.endpoint_bytes(p), device.endpoint_bytes(q)])
  short = device.signed(ann.key, 0x17, ann.address.port, 9, body)
  expect short.size == 64 and bench.send(short) == :drop(:malformed)
  expect bench.relay.take_report(bench.now).totals.log_fields().has(("dropped_malformed", 1))
  var forged = ann.request(:dismiss([p]))
  forged[63] ^= 1
  expect bench.send(forged) == :drop(:bad_signature)
  bench.expect_talk(ann, 1)

  expect bench.ask(edit ann, :release) == :done
  expect bench.ask(edit ann, :dismiss([p])) == :refused(1)
}

test "a dismiss from another network is challenged, and a copy can't undo a later invite" {
  var bench = Bench(), ann = bench.join_with_peer("ann")
  early = ann.request(:dismiss([peer_address(1)]))
  cookie = bench.exchange(cellular(), ann.key, early).cookie()
  expect bench.path_of(ann) == home()

  expect bench.ask(edit ann, :move(cookie), cellular()) == :done
  again = ann.request(:dismiss([peer_address(1)]))
  expect bench.exchange(cellular(), ann.key, again) == :done
  expect bench.peer_sends(peer(1), ann, voice) == :drop(:not_invited)

  expect bench.ask(edit ann, :invite([peer_address(1)]), cellular()) == :done
  for request in [early, again] {
    expect bench.send(request, each(home(), cellular())) == :drop(:stale_request)
  }

  expect bench.path_of(ann) == cellular()
}

test "an invite that was delayed or replayed doesn't bring a dismissed peer back" {
  var bench = Bench(), ann = bench.join("ann")
  replayed = ann.request(:invite([peer_address(1)]))
  expect bench.exchange(home(), ann.key, replayed) == :done
  delayed = ann.request(:invite([peer_address(1)]))
  expect bench.ask(edit ann, :dismiss([peer_address(1)])) == :done
  for request in [replayed, delayed] { expect bench.send(request) == :drop(:stale_request) }
  expect bench.peer_sends(peer(1), ann) == :drop(:not_invited)
}
