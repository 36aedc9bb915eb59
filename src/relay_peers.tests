// Which peers a caller's packets pass to and from, and with what header.
import net
import ./bench { Bench, cellular, endpoint, home, peer, peer_address, relay_address, sender_at }
import ./device { Caller }

// Invitations

test "only an invited host and port gets through, in either direction" {
  var bench = Bench(), ann = bench.join("ann"), bo = bench.join("bo")
  expect bench.peer_sends(peer(1), ann) == :drop(:not_invited)
  expect bench.ask(edit ann, :invite([peer_address(1)])) == :done
  expect bench.peer_sends(peer(1), ann) == :to_caller(home(), ann.data_from(peer_address(1), "hi"))
  expect bench.send(ann.data_to(peer_address(1), "yo")) == :to_peer(0, peer(1), ['y', 'o'])

  expect bench.peer_sends(peer(2), ann) == :drop(:not_invited)
  expect bench.peer_sends(net.fake_sender([198, 51, 100, 8], 1), ann) == :drop(:not_invited)
  expect bench.peer_sends(peer(1), bo) == :drop(:not_invited)
  expect bench.send(ann.data_to(peer_address(2), "yo")) == :drop(:not_invited)
}

test "an IPv6 peer can be invited" {
  var bench = Bench(), ann = bench.join("ann")
  address = endpoint("[2001:db8::7]:9")
  expect bench.ask(edit ann, :invite([address])) == :done
  expect bench.peer_sends(sender_at(address), ann)
    == :to_caller(home(), ann.data_from(address, "hi"))
}

test "an invitation lasts five minutes from its renewal, and traffic doesn't renew it" {
  var bench = Bench(), ann = bench.join("ann")
  _ = bench.ask(edit ann, :invite([peer_address(1), peer_address(2)]))
  _ = bench.peer_sends(peer(2), ann)
  bench.now += 5m - 1ms
  _ = bench.ask(edit ann, :invite([peer_address(2)]))
  expect bench.peer_sends(peer(1), ann) is :to_caller(_, _)

  bench.now += 1ms
  expect bench.peer_sends(peer(1), ann) == :drop(:not_invited)
  expect bench.send(ann.data_to(peer_address(1), "yo")) == :drop(:not_invited)
  expect bench.send(ann.data_to(peer_address(2), "yo")) is :to_peer(_, _, _)

  _ = bench.ask(edit ann, :release)
  expect bench.peer_sends(peer(2), ann) == :drop(:no_session)
}

test "a list that would make more than 64 invitations invites nobody" {
  var bench = Bench(), ann = bench.join("ann")
  expect bench.ask(edit ann, :invite(List.filled_by(63, i => peer_address(u16(i))))) == :done
  expect bench.ask(edit ann, :invite([peer_address(100), peer_address(101)])) == :refused(4)
  expect bench.peer_sends(peer(100), ann) == :drop(:not_invited)
  expect bench.ask(edit ann, :invite([peer_address(0), peer_address(100)])) == :done
  bench.now += 5m
  expect bench.ask(edit ann, :invite([peer_address(101)])) == :done
}

test "all 64 invitations can be renewed in one request" {
  var bench = Bench(), ann = bench.join("ann")
  for _ in 0..2 {
    expect bench.ask(edit ann, :invite(List.filled_by(64, i => peer_address(u16(i))))) == :done
    bench.now += 4m
  }

  expect bench.peer_sends(peer(each(u16(0), 63)), ann) is :to_caller(_, _)
}

// A peer speaks first

test "a peer is sent nothing until it has spoken under its invitation" {
  var bench = Bench(), ann = bench.join("ann")
  _ = bench.peer_sends(peer(1), ann)
  _ = bench.ask(edit ann, :invite([peer_address(1)]))
  expect bench.send(ann.data_to(peer_address(1), "yo")) == :drop(:peer_not_heard)
}

test "a peer has to speak to each session, and again after its invitation has lapsed" {
  var bench = Bench(), ann = bench.join_with_peer("ann"), bo = bench.join_with_peer("bo")
  _ = bench.peer_sends(peer(1), ann)
  expect bench.send(bo.data_to(peer_address(1), "yo")) == :drop(:peer_not_heard)

  bench.now += 5m
  expect bench.ask(edit ann, :invite([peer_address(1)])) == :done
  expect bench.send(ann.data_to(peer_address(1), "yo")) == :drop(:peer_not_heard)
}

// This is the limit of rule 2 that README.md admits.
test "one empty packet from an invited peer lets the caller send it any amount" {
  var bench = Bench(), ann = bench.join_with_peer("ann")
  _ = bench.peer_sends(peer(1), ann, [])
  for _ in 0..3 {
    expect bench.send(ann.data_to(peer_address(1), "x".repeat(65_486))) is :to_peer(_, _, _)
  }
}

// Forbidden peers

test "a forbidden peer can be invited and bound, but its packets are dropped, whatever their size" {
  var bench = Bench(), ann = bench.join("ann")
  service = endpoint(each("127.0.0.2:5000", "[fd00::7]:5000", "203.0.113.1:7400"))
  expect bench.ask(edit ann, :invite([service])) == :done
  expect bench.ask(edit ann, :bind(0x4000, service)) == :done

  payload = "x".repeat(each(0, 65_487))
  expect bench.peer_sends(sender_at(service), ann, payload) == :drop(:peer_forbidden)
  expect bench.send(ann.data_to(service, payload)) == :drop(:peer_forbidden)
  expect bench.send(ann.on_channel(0x4000, payload)) == :drop(:peer_forbidden)
}

test "a forbidden peer's packet keeps any earlier reason to drop it" {
  var bench = Bench(), ann = bench.join("ann")
  (service, own) = (endpoint("127.0.0.3:5000"), endpoint("0.0.0.0:20001"))
  expect bench.peer_sends(sender_at(service), ann) == :drop(:not_invited)
  expect bench.send(ann.data_to(service, "x")) == :drop(:not_invited)

  expect bench.ask(edit ann, :invite([service, own])) == :done
  expect bench.peer_sends(sender_at(own), ann) == :drop(:not_invited)
  expect bench.send(ann.data_to(service, "x"), cellular()) is :turn_away(:wrong_address, _)

  expect bench.ask(edit ann, :release) == :done
  expect bench.peer_sends(sender_at(service), ann) == :drop(:no_session)
}

// An invitation for an address that changes hands

// Ann renews her invitation for Bo's address after he has gone, and Cy is then given that address.
fn Bench.replace_bo_with_cy(edit self) -> (Caller, Caller) {
  var (ann, bo) = @join_pair("ann", "bo")
  expect @ask(edit ann, :bind(0x4000, bo.address)) == :done
  expect @ask(edit bo, :release) == :done
  @now += 1m
  expect @ask(edit ann, :invite([bo.address, peer_address(1)])) == :done
  @now += 4m + 1s
  var cy = @join("cy")
  expect cy.address == bo.address
  expect @ask(edit cy, :invite([ann.address])) == :done
  (ann, cy)
}

fn Bench.expect_call(edit self, ann: Caller, cy: Caller, cy_at: net.Peer) {
  expect @send_across(cy.data_to(ann.address, "hi"), cy_at)
    == :to_caller(home(), ann.on_channel(0x4000, "hi"))
  expect @send_across(ann.on_channel(0x4000, "yo"))
    == :to_caller(cy_at, cy.data_from(ann.address, "yo"))
}

test "an address's next holder doesn't inherit an invitation for it" {
  var bench = Bench()
  var (ann, cy) = bench.replace_bo_with_cy()
  expect bench.send_across(cy.data_to(ann.address, "psst")) == :drop(:not_invited)
  expect bench.send_across(ann.on_channel(0x4000, "for bo")) == :drop(:not_invited)
  expect bench.ask(edit ann, :report) is :report(counts) and counts.not_invited == 2
  expect bench.ask(edit ann, :bind(0x4000, cy.address)) == :refused(5)
  expect bench.peer_sends(peer(1), ann) == :to_caller(home(), ann.data_from(peer_address(1), "hi"))
}

test "a later invite admits the new holder, whose repeated allocate and move end nothing" {
  var bench = Bench()
  var (ann, cy) = bench.replace_bo_with_cy()
  expect bench.ask(edit ann, :invite([cy.address])) == :done
  bench.expect_call(ann, cy, home())
  expect bench.join("cy").address == cy.address
  bench.expect_call(ann, cy, home())
  bench.move_to(edit cy, cellular())
  bench.expect_call(ann, cy, cellular())
}

test "an invitation for an unused address ends when it's given out, and leaves room for another" {
  var bench = Bench(), ann = bench.join("ann")
  peers = List.filled_by(63, i => peer_address(u16(i))) + [relay_address(1)]
  expect bench.ask(edit ann, :invite(peers)) == :done
  expect bench.ask(edit ann, :invite([peer_address(100)])) == :refused(4)

  var bo = bench.join("bo")
  expect bo.address == relay_address(1)
  expect bench.ask(edit ann, :invite([peer_address(100)])) == :done
  expect bench.ask(edit bo, :invite([ann.address])) == :done
  expect bench.send_across(bo.data_to(ann.address, "psst")) == :drop(:not_invited)
}

// Channels

test "a channel shortens the header to four bytes, until it expires" {
  var bench = Bench(), ann = bench.join("ann")
  _ = bench.ask(edit ann, :invite([peer_address(1)]))
  expect bench.ask(edit ann, :bind(0x4001, peer_address(1))) == :done
  expect bench.peer_sends(peer(1), ann) == :to_caller(home(), [0x40, 1, 0x4e, 0x20, 'h', 'i'])
  expect bench.send(ann.on_channel(0x4001, "yo")) == :to_peer(0, peer(1), ['y', 'o'])
  expect bench.send(ann.on_channel(0x4002, "yo")) == :drop(:unbound_channel)

  bench.now += 9m
  _ = bench.ask(edit ann, :renew)
  _ = bench.ask(edit ann, :invite([peer_address(1), peer_address(2)]))
  bench.now += 1m
  expect bench.peer_sends(peer(1), ann) == :to_caller(home(), ann.data_from(peer_address(1), "hi"))
  expect bench.send(ann.on_channel(0x4001, "yo")) == :drop(:unbound_channel)
  expect bench.ask(edit ann, :bind(0x4001, peer_address(2))) == :refused(7)
}

test "a channel is no substitute for an invitation" {
  var bench = Bench(), ann = bench.join("ann")
  expect bench.ask(edit ann, :bind(0x4001, peer_address(1))) == :refused(5)
  _ = bench.ask(edit ann, :invite([peer_address(1)]))
  _ = bench.ask(edit ann, :bind(0x4001, peer_address(1)))
  _ = bench.peer_sends(peer(1), ann)
  bench.now += 5m
  expect bench.peer_sends(peer(1), ann) == :drop(:not_invited)
  expect bench.send(ann.on_channel(0x4001, "yo")) == :drop(:not_invited)
}

// Sizes

test "a payload may be empty, or as large as fits with its header" {
  var bench = Bench(), ann = bench.join("ann")
  _ = bench.ask(edit ann, :invite([peer_address(1)]))
  expect bench.peer_sends(peer(1), ann, []) is :to_caller(_, _)
  expect bench.peer_sends(peer(1), ann, "x".repeat(65_486)) is :to_caller(_, frame)
    and frame.size == 65_507
  expect bench.peer_sends(peer(1), ann, "x".repeat(65_487)) == :drop(:too_large)
}

test "a caller's payload has the same limit, even though a channel's header leaves more room" {
  var bench = Bench(), ann = bench.join_with_peer("ann")
  _ = bench.ask(edit ann, :bind(0x4000, peer_address(1)))
  _ = bench.peer_sends(peer(1), ann)
  expect bench.send(ann.on_channel(0x4000, "x".repeat(65_486))) is :to_peer(_, _, _)
  expect bench.send(ann.on_channel(0x4000, "x".repeat(65_487))) == :drop(:too_large)
}
