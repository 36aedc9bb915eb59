// Counts of what was carried and what was dropped, for one session or for the whole relay.

// Why a datagram was dropped. A report lists them in this order, so add new ones at the end.
pub type Reason =
  | malformed
  | bad_signature
  | stale_request
  | no_session
  | wrong_address
  | unbound_channel
  | not_invited
  | peer_not_heard
  | too_large
  | send_failed
  | peer_forbidden
  | over_limit

const reason_count = Reason.all.size

// What became of one datagram. A size is that of its payload.
pub type Fate = answered | to_peer(Size) | from_peer(Size) | dropped(Reason)

pub type Count = Int where it >= 0

pub data Flow { packets: Count = 0, bytes: Count = 0 }

pub data Traffic {
  requests: Count = 0,
  to_peers: Flow = Flow {},
  from_peers: Flow = Flow {},
  drops: [Count; reason_count] = [0; reason_count],
}

pub spec fn Traffic.datagram_count(self) -> Int {
  @requests + @to_peers.packets + @from_peers.packets + @drops.sum()
}

spec fn one_if(condition: Bool) -> Int {
  if condition { 1 } else { 0 }
}

// The counts for this fate have gone up by one datagram, and the others are as they were.
pub spec fn Traffic.has_added(self, fate: Fate, before: Traffic) -> Bool {
  @requests == before.requests + one_if(fate is :answered)
    and @to_peers.packets == before.to_peers.packets + one_if(fate is :to_peer(_))
    and @from_peers.packets == before.from_peers.packets + one_if(fate is :from_peer(_))
    and @to_peers.bytes == before.to_peers.bytes + (if fate is :to_peer(size) { size } else { 0 })
    and @from_peers.bytes
      == before.from_peers.bytes + (if fate is :from_peer(size) { size } else { 0 })
    and every reason: Reason {
      @drops[Int(reason)] == before.drops[Int(reason)] + one_if(fate == :dropped(reason))
    }
}

pub fn Traffic.record(edit self, fate: Fate) {
  claim @datagram_count() == (old self).datagram_count() + 1
  claim @has_added(fate, old self)

  match fate {
    :answered => increase(edit @requests, 1)
    :to_peer(size) => @to_peers.add_packet(size)
    :from_peer(size) => @from_peers.add_packet(size)
    :dropped(reason) => increase(edit @drops[Int(reason)], 1)
  }
}

fn Flow.add_packet(edit self, size: Size) {
  increase(edit @packets, 1)
  increase(edit @bytes, size)
}

fn increase(edit count: Count, amount: Size) {
  count = count.checked_add(amount) else panic("no relay carries 8 exabytes in one run")
}

// The counts of what was carried, in the order that a session's report, the log's totals and a
// usage line all give them. The log would put a case's `name` in quotes.
pub table Volume     | label: LogLine {
  packets_to_peers   | "packets_to_peers"
  bytes_to_peers     | "bytes_to_peers"
  packets_from_peers | "packets_from_peers"
  bytes_from_peers   | "bytes_from_peers"
}

pub fn Traffic.carried(self, volume: Volume) -> Count {
  match volume {
    :packets_to_peers => @to_peers.packets
    :bytes_to_peers => @to_peers.bytes
    :packets_from_peers => @from_peers.packets
    :bytes_from_peers => @from_peers.bytes
  }
}

pub fn Traffic.dropped(self, reason: Reason) -> Count { @drops[Int(reason)] }

// The counts in the order of a session's report.
pub fn Traffic.counts(self) -> List<Count> {
  var counts: List<Count> = [@requests]
  for volume in Volume.all { counts.push(@carried(volume)) }
  counts.extend(@drops)
  counts
}

// The counts with the names that they have in the log. It leaves out reasons that never came up.
pub fn Traffic.log_fields(self) -> List<(LogLine, Int)> {
  var fields: List<(LogLine, Int)> = [("requests", @requests)]
  fields.append(@carried_fields())
  for reason in Reason.all {
    if @dropped(reason) > 0 { fields.push(@dropped_field(reason)) }
  }

  fields
}

pub fn Traffic.carried_fields(self) -> List<(LogLine, Int)> {
  Volume.all.map(volume => (copy volume.label, Int(@carried(volume))))
}

pub fn Traffic.dropped_field(self, reason: Reason) -> (LogLine, Int) {
  ("dropped_{reason.name}", @dropped(reason))
}
