// What each device has carried since the log's last totals.
import ./traffic { Fate, Traffic, Volume }

// One count of a usage line.
pub spec type Measure = carried(Volume) | over_limit

pub spec fn Measure.count_in(self, traffic: Traffic) -> Int {
  match self {
    :carried(volume) => traffic.carried(volume)
    :over_limit => traffic.dropped(:over_limit)
  }
}

// The counts of a device's usage line, with the names that they have in the log.
pub fn log_fields(traffic: Traffic) -> List<(LogLine, Int)> {
  traffic.carried_fields() + [traffic.dropped_field(:over_limit)]
}

pub fn is_usage(fate: Fate) -> Bool { fate is :to_peer(_) | :from_peer(_) | :dropped(:over_limit) }

pub type Usage { by_device: Map<List<u8>, Traffic> = Map() }

pub spec fn Usage.total(self, measure: Measure) -> Int {
  @by_device.values().sum(traffic => measure.count_in(traffic))
}

pub spec fn Usage.of_device(self, device: List<u8>) -> Traffic? { @by_device.get(device) }

// The datagram has been added to this device's counts, and to nobody else's.
pub spec fn Usage.has_added(self, device: List<u8>, fate: Fate, before: Usage) -> Bool {
  @of_device(device) is some(traffic)
    and traffic.has_added(fate, before.of_device(device) else Traffic {})
    and every other: List<u8> {
      other == device or @of_device(other) == before.of_device(other)
    }
}

pub fn Usage.new() -> Usage { Usage {} }

pub fn Usage.record(edit self, device: [u8], fate: Fate) {
  claim @has_added(device, fate, old self)

  @by_device.get_or_insert(device, Traffic {}).record(fate)
}

// Returns each device's name and counts, in order of the names' bytes, and starts a new period.
pub fn Usage.take_lines(edit self) -> List<(List<u8>, Traffic)> {
  claim every measure: Measure {
    result.sum(line => measure.count_in(line.1)) == (old self).total(measure)
  }

  claim every line in result { (old self).of_device(line.0) == line.1 }
  claim @by_device.is_empty()

  var lines = replace(edit @by_device, Map()).into_list()
  lines.sort_by(line => line.0[..])
  lines
}
