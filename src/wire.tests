test "each refusal has the code that PROTOCOL.md gives it" {
  listed: List<Refusal> = [
    :session_ended,
    :relay_full,
    :too_many_sessions,
    :too_many_peers,
    :peer_not_invited,
    :channel_in_use,
    :channel_resting,
    :peer_has_channel,
    :too_many_channels,
    :device_blocked,
  ]

  expect listed.map(refusal => refusal.code) == [1, 2, 3, 4, 5, 6, 7, 8, 9, 10]
}
