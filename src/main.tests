// These tests run the real main on a simulated network and clock.
import server/scenarios { checkpoint, send_sigterm, udp_connect_to, write_bytes }
import ./device { allocate_request, device_key, no_cookie, read_reply, secret, signed }

with scenarios

const main_port: net.Port = 8090

fn with_server(scene: fn()) {
  scenarios.run(
    main,
    settings: ["RELAY_SECRET={secret}", "--host", "127.0.0.1", "--port", "8090"],
    scene,
  )
}

// Sends a datagram from the named socket, and returns the next one that arrives there, if any.
fn send(socket: Str, bytes: [u8], port: net.Port = main_port) -> List<u8> {
  udp_connect_to(socket, port)
  write_bytes(socket, bytes, 100ms).bytes()
}

test "a request for an address is challenged, in fewer bytes than it had" {
  with_server(() => {
    request = allocate_request("ann", 1, no_cookie)
    reply = send("home", request)
    expect read_reply(device_key("ann"), request, reply) is :challenge(_)
    expect reply.size <= request.size
  })
}

test "junk, and a request with another device's key, get no reply" {
  with_server(() => {
    forged = signed(device_key("eve"), 0x10, 0, 1, concat([no_cookie, [3], "ann"]))
    expect send("home", forged).is_empty()
    expect send("home", "hello").is_empty()
  })
}

test "a shutdown is prompt" {
  with_server(() => {
    since = checkpoint()
    send_sigterm()
    expect since.exit_codes() == [0] and checkpoint().at - since.at < 1000
  })
}
