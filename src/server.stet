// Moves datagrams between the sockets and the relay's rules.
import logging
import net
import tasks
import ./addresses { Addresses }
import ./limits { escape_name }
import ./relay { Action, Relay, Step }
import ./usage
import ./wire

// Other callers' packets wait behind a send, and late audio is useless.
const max_send_wait = 5ms

pub shared port Hub = Relay {
  from_caller,
  from_peer,
  from_neighbor,
  record,
  take_report,
  set_limits,
}

pub type Sockets { main: net.Socket, by_slot: List<net.Socket> }

// Opens every relay address at the start, so that a port that's taken fails the start and not a
// call.
pub fn Sockets.open(host: net.Host, port: net.Port, addresses: Addresses) -> Sockets {
  main = net.listen_udp(host, port)
  var by_slot = List<net.Socket>()
  for slot in 0..addresses.count {
    by_slot.push(net.listen_udp(host, net.Port(addresses.at(slot).port)))
  }

  Sockets { main, by_slot }
}

// Returns when it's canceled, or when any socket fails.
pub fn Sockets.serve(self) {
  tasks.cancel_when(
    () => receive_each(@main, (sender, datagram) => {
      @perform(sender, Hub.from_caller(sender, datagram, Clock.monotonic()))
    }),
    () => tasks.each_index(@by_slot.size, slot => {
      receive_each(@by_slot[slot], (sender, datagram) => {
        @perform(sender, Hub.from_peer(slot, sender, datagram, Clock.monotonic()))
      })

      tasks.cancel_siblings()
    }),
  )
}

fn Sockets.perform(self, sender: net.Peer, step: Step) {
  claim Hub.record.calls.size == if step.action is :to_neighbor(_, _, _) { 2 } else { 1 }

  // Each step is recorded as it turned out: first this one, and then the neighbor's.
  claim before Hub.record(recorded, was_sent) {
    last Sockets.send(_, to, action) returned outcome
      and (to == sender and action == recorded.action and outcome == was_sent)
      and if Hub.record.calls.size == 0 {
        recorded == step
      } else {
        last Hub.from_neighbor returned arrival and arrival == recorded
      }
  }

  // A neighbor's packet arrives where it was sent, and under its real sender's address.
  claim before Hub.from_neighbor(receiver, source, payload, _) {
    step.action is :to_neighbor(slot, neighbor, sent)
      and (receiver == neighbor and source == slot and payload == sent)
  }

  Hub.record(step, @send(sender, step.action))
  if step.action is :to_neighbor(slot, neighbor, payload) {
    arrival = Hub.from_neighbor(neighbor, slot, payload, Clock.monotonic())
    Hub.record(arrival, @send(sender, arrival.action))
  }
}

// Returns false if the system refused the action's datagram, or didn't take it in time.
fn Sockets.send(self, sender: net.Peer, action: Action) -> Bool {
  // What the rules decided is sent, and nothing else is.
  claim Udp.reply.calls.size == if action is :drop(_) | :to_neighbor(_, _, _) { 0 } else { 1 }
  claim result == (Udp.reply never called or Udp.reply returned :sent)
  claim before Udp.reply(socket, _, _) {
    if action is :to_peer(slot, _, _) {
      slot < @by_slot.size and identical(socket, @by_slot[slot])
    } else {
      identical(socket, @main)
    }
  }

  claim before Udp.reply(_, to, bytes) {
    match action {
      :drop(_) | :to_neighbor(_, _, _) => false
      :answer(reply) | :turn_away(_, reply) => to == sender and bytes == reply
      :to_peer(_, receiver, datagram) | :to_caller(receiver, datagram) =>
        to == receiver and bytes == datagram
    }
  }

  match action {
    :drop(_) | :to_neighbor(_, _, _) => true
    :answer(reply) | :turn_away(_, reply) => send_promptly(@main, sender, reply)
    :to_peer(slot, peer, payload) => {
      socket = @by_slot.get(slot) else panic("every slot has a socket")
      send_promptly(socket, peer, payload)
    }
    :to_caller(path, frame) => send_promptly(@main, path, frame)
  }
}

// A send that timed out isn't tried again, since it may have gone, and a reply mustn't go twice.
// A shutdown doesn't cancel one, so a datagram that has been read still leaves.
fn send_promptly(socket: net.Socket, to: net.Peer, bytes: [u8]) -> Bool {
  tasks.uncanceled(max_send_wait, () => Udp.reply(socket, to, bytes)) is :sent
}

// Each call of `handle` starts a new turn for this task, and its send has to be its only wait.
//
// The runtime makes a busy task give way to the others just before any wait but the first of its
// turn. At a send, their work would use up `max_send_wait`, and a `dismiss` could be answered ahead
// of a packet that had already been let through. Giving way once for each batch isn't enough,
// since a turn is limited in time too.
fn receive_each(socket: net.Socket, handle: fn(net.Peer, [u8])) {
  var datagram = List<u8>()
  loop {
    datagram.clear()
    match Udp.receive(socket, edit datagram, wire.max_datagram_size) {
      :ok(_, sender) => {
        _ = tasks.sleep(0s)
        handle(sender, datagram)
      }
      :refused | :timed_out => {}
      :closed | :canceled | :malformed => return
    }
  }
}

// Logs each device's usage since the last call, and then the totals since the start.
pub fn log_traffic() {
  report = Hub.take_report(Clock.monotonic())
  for (device, traffic) in report.usage {
    counts = usage.log_fields(traffic)
    logging.log(:info, "usage", fields: [("device", "{escape_name(device)}")], numbers: counts)
  }

  var numbers: List<(LogLine, Int)> = [("sessions", report.live_sessions)]
  numbers.append(report.totals.log_fields())
  logging.log(:info, "traffic", numbers: numbers)
}
