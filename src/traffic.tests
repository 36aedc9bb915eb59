// Each count differs from all the others, so none can stand in for another.
fn busy_traffic() -> Traffic {
  Traffic {
    requests: 1,
    to_peers: Flow { packets: 2, bytes: 3 },
    from_peers: Flow { packets: 4, bytes: 5 },
    drops: [6, 7, 8, 9, 10, 11, 12, 13, 14, 15, 16, 17],
  }
}

test "a report has every count, in PROTOCOL.md's order" {
  expect busy_traffic().counts() == List.filled_by(17, i => i + 1)
}

test "the log has every count, under its own name" {
  expect busy_traffic().log_fields().map(((name, count)) => "{name}={count}") == [
    "requests=1",
    "packets_to_peers=2",
    "bytes_to_peers=3",
    "packets_from_peers=4",
    "bytes_from_peers=5",
    "dropped_malformed=6",
    "dropped_bad_signature=7",
    "dropped_stale_request=8",
    "dropped_no_session=9",
    "dropped_wrong_address=10",
    "dropped_unbound_channel=11",
    "dropped_not_invited=12",
    "dropped_peer_not_heard=13",
    "dropped_too_large=14",
    "dropped_send_failed=15",
    "dropped_peer_forbidden=16",
    "dropped_over_limit=17",
  ]
}
