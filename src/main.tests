// Whole calls through the running relay, and how it stops.
import addr { Endpoint }
import net
import sim
import server/scenarios { checkpoint, kill, send_sigterm, wait, write_bytes }
import ./device { Caller, Counts, allocate_request, device_key, no_cookie, read_reply, signed }
import ./scene {
  ask, exchange, join, max_simulated_delay, open_peer, peer_sends, receive, send, start_relay,
  with_server,
}

with scenarios

// Calls

test "a caller and its peer talk through the relay address, and a stranger can't" {
  with_server(() => {
    var ann = join("ann")
    friend = open_peer("friend", 7001)
    expect ask("ann", edit ann, :invite([friend])) == :done

    peer_sends("stranger", ann, "psst")
    peer_sends("friend", ann, "hello")
    expect receive("ann") == ann.data_from(friend, "hello")

    expect send("ann", ann.data_to(friend, "hi")).is_empty()
    arrived = write_bytes("friend", [], 100ms)
    expect arrived.bytes() == "hi" and arrived.header("from") == "{ann.address}"
  })
}

test "a call follows a device from wireless to cellular" {
  with_server(() => {
    var ann = join("ann")
    friend = open_peer("friend", 7001)
    expect ask("ann", edit ann, :invite([friend])) == :done
    expect ask("ann", edit ann, :bind(0x4000, friend)) == :done

    expect send("cellular", ann.on_channel(0x4000, "lost")) == [0xa1, 0x4e, 0x20]
    cookie = ask("cellular", edit ann, :renew).cookie()
    peer_sends("friend", ann, "one")
    expect receive("ann") == ann.on_channel(0x4000, "one") and receive("cellular").is_empty()

    expect ask("cellular", edit ann, :move(cookie)) == :done
    peer_sends("friend", ann, "two")
    expect receive("cellular") == ann.on_channel(0x4000, "two") and receive("ann").is_empty()
    expect send("cellular", ann.on_channel(0x4000, "three")).is_empty()
    expect receive("friend") == "three"
  })
}

test "two callers of one relay can talk once each has invited the other" {
  with_server(() => {
    var ann = join("ann"), bo = join("bo")
    expect ask("ann", edit ann, :invite([bo.address])) == :done
    expect send("ann", ann.data_to(bo.address, "early")).is_empty() and receive("bo").is_empty()

    expect ask("bo", edit bo, :invite([ann.address])) == :done
    expect ask("bo", edit bo, :bind(0x4000, ann.address)) == :done
    expect send("ann", ann.data_to(bo.address, "hello")).is_empty()
    expect receive("bo") == bo.on_channel(0x4000, "hello")
    expect send("bo", bo.on_channel(0x4000, "hi")).is_empty()
    expect receive("ann") == ann.data_from(bo.address, "hi")
  })
}

test "a packet between two callers is in each one's report, as sent and as received" {
  with_server(() => {
    var ann = join("ann"), bo = join("bo")
    expect ask("ann", edit ann, :invite([bo.address])) == :done
    expect send("ann", ann.data_to(bo.address, "early")).is_empty()
    expect ask("bo", edit bo, :invite([ann.address])) == :done
    expect send("ann", ann.data_to(bo.address, "hi")).is_empty()
    expect receive("bo") == bo.data_from(ann.address, "hi")

    expect ask("ann", edit ann, :report)
      == :report(Counts { requests: 1, packets_to_peers: 2, bytes_to_peers: 7 })
    expect ask("bo", edit bo, :report)
      == :report(Counts { requests: 1, packets_from_peers: 1, bytes_from_peers: 2, not_invited: 1 })
  })
}

test "the running relay ends an invitation on time, for a plain peer and for a neighbor" {
  with_server(() => {
    var ann = join("ann"), bo = join("bo")
    friend = open_peer("friend", 7001)
    expect ask("ann", edit ann, :invite([friend, bo.address])) == :done

    wait(5m - 5s)
    expect ask("bo", edit bo, :invite([ann.address])) == :done
    peer_sends("friend", ann, "one")
    expect receive("ann") == ann.data_from(friend, "one")
    expect send("bo", bo.data_to(ann.address, "two")).is_empty()
    expect receive("ann") == ann.data_from(bo.address, "two")

    wait(5s)
    peer_sends("friend", ann, "late")
    expect send("bo", bo.data_to(ann.address, "late")).is_empty() and receive("ann").is_empty()
    expect send("ann", ann.data_to(friend, "late")).is_empty() and receive("friend").is_empty()
  })
}

// Callers that act at the same time

test "callers that ask at the same time get different addresses" {
  with_server(() => {
    sim.set_max_delay(max_simulated_delay)
    ports = simulate(only: [], () => tasks.map_index(4, i => join("device-{i}").address.port))
    expect ports.sorted() == [20_000, 20_001, 20_002, 20_003]
  })
}

test "callers that share a peer each talk to it through their own address, all at once" {
  with_server(() => {
    friend = open_peer("friend", 7001)
    names = ["ann", "bo", "cy"]
    callers = names.map(name => {
      var caller = join(name)
      expect ask(name, edit caller, :invite([friend])) == :done
      caller
    })

    for i, caller in callers { peer_sends("friend", caller, "for {names[i]}") }
    sim.set_max_delay(max_simulated_delay)
    simulate(only: [], () => tasks.each_index(3, i => {
      (name, caller) = (names[i], callers[i])
      expect receive(name) == caller.data_from(friend, "for {name}")
      expect send(name, caller.data_to(friend, "from {caller.address}")).is_empty()
    }))

    var sources = Set<Text>()
    for _ in callers {
      arrived = write_bytes("friend", [], 100ms)
      expect arrived.bytes() == "from {arrived.header("from")}"
      expect sources.add(arrived.header("from"))
    }
  })
}

test "callers that share two peers each dismiss a different one at the same time" {
  with_server(() => {
    (names, peer_names) = (["ann", "bo"], ["p", "q"])
    peers = [open_peer("p", 7001), open_peer("q", 7002)]
    var callers = names.map(name => join(name))
    for i, edit caller in callers { expect ask(names[i], edit caller, :invite(peers)) == :done }

    sim.set_max_delay(max_simulated_delay)
    simulate(only: [], () => tasks.each(edit callers, (i, caller) => {
      expect ask(names[i], edit caller, :dismiss([peers[i]])) == :done
    }))

    for i, caller in callers {
      for name in peer_names { peer_sends(name, caller, "hi") }
      expect receive(names[i]) == caller.data_from(peers[1 - i], "hi")
      expect receive(names[i]).is_empty()
    }
  })
}

// What an outsider can get

test "a request for an address is challenged, in fewer bytes than it had" {
  with_server(() => {
    request = allocate_request("ann", 1, no_cookie)
    reply = send("home", request)
    expect read_reply(device_key("ann"), request, reply) is :challenge(_)
    expect reply.size <= request.size
  })
}

test "a cookie from one run of the relay is no use in the next" {
  with_server(() => {
    key = device_key("ann")
    cookie = exchange("ann", key, allocate_request("ann", 1, no_cookie)).cookie()
    kill()
    start_relay()

    // The new challenge has the same date and address, so only its key can tell them apart.
    expect exchange("ann", key, allocate_request("ann", 1, cookie)) is :challenge(fresh)
      and fresh[..8] == cookie[..8]
  })
}

test "junk, and a request with another device's key, get no reply" {
  with_server(() => {
    forged = signed(device_key("eve"), 0x10, 0, 1, concat([no_cookie, [3], "ann"]))
    expect send("home", forged).is_empty()
    expect send("home", "hello").is_empty()
  })
}

test "a stranger can't tell a live session from an ended one, or from an unused address" {
  with_server(() => {
    var ann = join("ann"), bo = join("bo")
    friend = open_peer("friend", 7001)
    expect ask("ann", edit ann, :invite([friend])) == :done
    expect ask("ann", edit ann, :bind(0x4000, friend)) == :done
    expect ask("bo", edit bo, :release) == :done

    for port in u16(20_000)..=20_002 {
      var guess = Caller { address: Endpoint { ..ann.address, port }, key: device_key("eve") }
      lost = concat([[0xa1], port.be_bytes()])
      expect send("eve", guess.data_to(friend, "x")) == lost
      expect send("eve", guess.on_channel(0x4000, "x")) == lost
      expect send("eve", guess.request(:report)).is_empty()
      peer_sends("eve-as-peer-{port}", guess, "x")
    }
  })
}

// Stopping

test "a shutdown is prompt" {
  with_server(() => {
    since = checkpoint()
    send_sigterm()
    expect since.exit_codes() == [0] and checkpoint().at - since.at < 1000
  })
}

// Once a datagram says "break", the socket that got it has failed.
type BrittleUdp {}

BrittleUdp is Udp {
  forward listen, connect, connect_public, write, write_all, send, send_public
  forward reply, receive_now, reply_all, close

  fn receive(self, socket: net.Socket, edit into: List<u8>, max_bytes: Int) -> Udp.receive {
    outcome = Udp.receive(socket, edit into, max_bytes)
    if into == "break" { :closed } else { outcome }
  }
}

test "if any socket fails, the relay logs its totals and exits with 1" with Udp = BrittleUdp {} {
  with_server(() => {
    _ = join("ann")
    since = checkpoint()
    expect send("stranger", "break", net.Port(each(u16(8090), 20_000, 20_003))).is_empty()
    expect since.exit_codes() == [1]
    expect since.was_logged("traffic sessions=1 ") and since.was_logged("relay: a socket failed")
  })
}
