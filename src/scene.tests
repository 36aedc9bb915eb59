// A scene runs the real main on a simulated network and clock. Each socket in it has a name, and a
// caller's is that of its device.
import addr { Endpoint }
import net
import system
import server/scenarios { start, udp_connect_to, udp_listen_at, write_bytes, write_file }
import ./device { Answer, Ask, Caller, read_reply }
import ./main

const main_port: net.Port = 8090

// By default, a simulation holds a send up for so long that the relay has to drop it.
pub const max_simulated_delay = 2ms

// Running the relay

// The relay is installed on this machine, but hasn't been started.
pub fn with_machine(secret: [u8] = device.secret, scene: fn()) {
  setting = "RELAY_SECRET={system.decode_file_name(secret)}"
  scenarios.run(main.main, autostart: false, settings: [setting], scene)
}

// It has four addresses, from port 20000.
pub fn start_relay(options: Str = "--host 127.0.0.1") {
  start("{options} --port 8090 --last-port 20003".words().map(word => copy word))
}

pub fn with_server(scene: fn()) {
  with_machine(() => {
    start_relay()
    scene()
  })
}

pub fn with_limits(file: Str, scene: fn()) {
  with_machine(() => {
    write_file("limits", file)
    start_relay("--host 127.0.0.1 --limits limits")
    scene()
  })
}

// Sending datagrams

// Sends a datagram from the named socket, and returns the next one that arrives there, if any.
pub fn send(socket: Str, bytes: [u8], port: net.Port = main_port) -> List<u8> {
  udp_connect_to(socket, port)
  write_bytes(socket, bytes, 100ms).bytes()
}

// Sends the datagram that many times, with no time between them.
pub fn send_burst(socket: Str, count: Int, bytes: [u8]) {
  for _ in 0..count { _ = write_bytes(socket, bytes, 0s) }
}

pub fn receive(socket: Str) -> List<u8> { write_bytes(socket, [], 100ms).bytes() }

// Callers

pub fn exchange(socket: Str, key: [u8], request: [u8]) -> Answer {
  read_reply(key, request, send(socket, request))
}

pub fn ask(socket: Str, edit caller: Caller, what: Ask) -> Answer {
  request = caller.request(what)
  exchange(socket, caller.key, request)
}

pub fn ask_for_address(name: Str) -> Answer {
  device.allocate(name, 1, request => send(name, request))
}

pub fn join(name: Str) -> Caller { Caller(name, 1, ask_for_address(name)) }

// Plain peers

pub fn open_peer(socket: Str, port: u16) -> Endpoint {
  udp_listen_at(socket, net.Port(port))
  Endpoint { address: :v4(0x7f00_0001), port }
}

pub fn peer_sends(socket: Str, to: Caller, payload: Str) {
  expect send(socket, payload, net.Port(to.address.port)).is_empty()
}
