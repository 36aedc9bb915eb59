// Moves datagrams between the sockets and the relay's rules.
import net
import ./relay { Relay }
import ./wire

pub shared port Hub = Relay { from_caller }

// Returns when it's canceled, or when the socket fails.
pub fn serve(socket: net.Socket) {
  receive_each(socket, (sender, datagram) => {
    match Hub.from_caller(sender, datagram, Clock.monotonic()) {
      :drop => {}
      :answer(bytes) => _ = Udp.reply(socket, sender, bytes)
    }
  })
}

fn receive_each(socket: net.Socket, handle: fn(net.Peer, [u8])) {
  var datagram = List<u8>()
  loop {
    datagram.clear()
    match Udp.receive(socket, edit datagram, wire.max_datagram_size) {
      :ok(_, sender) => handle(sender, datagram)
      :refused | :timed_out => {}
      :closed | :canceled | :malformed => return
    }
  }
}
