// What each device has carried since the log's last totals.
import ./traffic { Fate, Reason, Traffic }

// The counts of a usage line, in their order. The log would put a case's `name` in quotes.
pub table Measure    | label: LogLine {
  packets_to_peers   | "packets_to_peers"
  bytes_to_peers     | "bytes_to_peers"
  packets_from_peers | "packets_from_peers"
  bytes_from_peers   | "bytes_from_peers"
  dropped_over_limit | "dropped_over_limit"
}

pub fn Measure.count_in(self, traffic: Traffic) -> Int {
  match self {
    :packets_to_peers => traffic.to_peers.packets
    :bytes_to_peers => traffic.to_peers.bytes
    :packets_from_peers => traffic.from_peers.packets
    :bytes_from_peers => traffic.from_peers.bytes
    :dropped_over_limit => traffic.drops[Int(Reason.over_limit)]
  }
}

pub fn is_usage(fate: Fate) -> Bool { fate is :to_peer(_) | :from_peer(_) | :dropped(:over_limit) }

pub type Usage { by_device: Map<List<u8>, Traffic> = Map() }

pub fn Usage.new() -> Usage { Usage {} }

pub fn Usage.record(edit self, device: [u8], fate: Fate) {
  @by_device.get_or_insert(device, Traffic {}).record(fate)
}

// Returns each device's name and counts, in order of the names' bytes, and starts a new period.
pub fn Usage.take_lines(edit self) -> List<(List<u8>, Traffic)> {
  var lines = replace(edit @by_device, Map()).into_list()
  lines.sort_by(line => line.0[..])
  lines
}
