// Moves datagrams between the sockets and the relay's rules.
import net
import tasks
import ./addresses { Addresses }
import ./relay { Action, Relay }
import ./wire

pub shared port Hub = Relay { from_caller, from_peer, from_neighbor }

pub type Sockets { main: net.Socket, by_slot: List<net.Socket> }

// Opens every relay address at the start, so that a port that's taken fails the start and not a
// call.
pub fn Sockets.open(host: net.Host, port: net.Port, addresses: Addresses) -> Sockets {
  main = net.listen_udp(host, port)
  var by_slot = List<net.Socket>()
  for slot in 0..addresses.count {
    by_slot.push(net.listen_udp(host, net.Port(addresses.at(slot).port)))
  }

  Sockets { main, by_slot }
}

// Returns when it's canceled, or when any socket fails.
pub fn Sockets.serve(self) {
  tasks.cancel_when(
    () => receive_each(@main, (sender, datagram) => {
      @perform(sender, Hub.from_caller(sender, datagram, Clock.monotonic()))
    }),
    () => tasks.each_index(@by_slot.size, slot => {
      receive_each(@by_slot[slot], (sender, datagram) => {
        @perform(sender, Hub.from_peer(slot, sender, datagram, Clock.monotonic()))
      })

      tasks.cancel_siblings()
    }),
  )
}

fn Sockets.perform(self, sender: net.Peer, action: Action) {
  match action {
    :drop(_) => {}
    :answer(reply) | :turn_away(_, reply) => _ = Udp.reply(@main, sender, reply)
    :to_peer(slot, peer, payload) => _ = Udp.reply(@by_slot[slot], peer, payload)
    :to_caller(path, frame) => _ = Udp.reply(@main, path, frame)
    :to_neighbor(slot, neighbor, payload) => {
      @perform(sender, Hub.from_neighbor(neighbor, slot, payload, Clock.monotonic()))
    }
  }
}

fn receive_each(socket: net.Socket, handle: fn(net.Peer, [u8])) {
  var datagram = List<u8>()
  loop {
    datagram.clear()
    match Udp.receive(socket, edit datagram, wire.max_datagram_size) {
      :ok(_, sender) => handle(sender, datagram)
      :refused | :timed_out => {}
      :closed | :canceled | :malformed => return
    }
  }
}
