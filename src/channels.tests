fn peer(port: u16) -> Endpoint { Endpoint { address: :v4(0xc633_6407), port } }

test "a number rests for five minutes before it can mean another peer" {
  start = Clock.monotonic()
  var channels = Channels()
  channels.bind(0x4000, peer(1), start)
  expect channels.bind(0x4000, peer(2), start + 10m - 1ms) fails :channel_in_use
  expect channels.bind(0x4000, peer(2), start + 10m) fails :channel_resting
  expect channels.peer_of(0x4000, start + 10m) is none
  expect channels.bind(0x4000, peer(2), start + 15m - 1ms) fails :channel_resting
  channels.bind(0x4000, peer(2), start + 15m)
  expect channels.peer_of(0x4000, start + 15m) == peer(2)
}

test "the same peer may renew its number, or take it back while it rests" {
  start = Clock.monotonic()
  var channels = Channels()
  channels.bind(0x4000, peer(1), start)
  at = start + each(9m, 12m)
  channels.bind(0x4000, peer(1), at)
  expect channels.channel_of(peer(1), at + 10m - 1ms) == 0x4000
  expect channels.bind(0x4000, peer(2), at + 15m - 1ms) fails :channel_resting
}

test "a peer has one number at a time" {
  start = Clock.monotonic()
  var channels = Channels()
  channels.bind(0x4000, peer(1), start)
  expect channels.bind(0x4001, peer(1), start) fails :peer_has_channel
  channels.bind(0x4001, peer(1), start + 10m)
  expect channels.bind(0x4000, peer(1), start + 10m) fails :peer_has_channel
}

test "a full table refuses a new number, and doesn't cut a rest short" {
  start = Clock.monotonic()
  var channels = Channels()
  for i in 0..256 { channels.bind(u16(0x4000 + i), peer(u16(i)), start) }
  expect channels.bind(0x7fff, peer(999), start + 14m) fails :too_many_channels
  channels.bind(0x4000, peer(0), start + 14m)
  channels.bind(0x7fff, peer(999), start + 15m)
}

test "a binding that's ended early rests for five minutes from then, however often it's ended" {
  start = Clock.monotonic()
  var channels = Channels()
  channels.bind(0x4000, peer(1), start)
  channels.bind(0x4001, peer(2), start)
  channels.end([peer(1)], start + 1m)
  expect channels.peer_of(0x4000, start + 1m) is none
  expect channels.bind(0x4000, peer(3), start + 1m) fails :channel_resting

  channels.end([peer(1), peer(1), peer(3)], start + 5m)
  expect channels.bind(0x4000, peer(3), start + 6m - 1ms) fails :channel_resting
  channels.bind(0x4000, peer(3), start + 6m)
  expect channels.peer_of(0x4001, start + 10m - 1ms) == peer(2)
}

test "a peer whose binding was ended may have a new number, or its old one" {
  start = Clock.monotonic()
  var channels = Channels()
  channels.bind(0x4000, peer(1), start)
  channels.end([peer(1)], start)
  number = each(u16(0x4000), 0x4001)
  channels.bind(number, peer(1), start)
  expect channels.channel_of(peer(1), start) == number
}

test "ending a binding makes no room in a full table until its number has rested" {
  start = Clock.monotonic()
  var channels = Channels()
  for i in 0..256 { channels.bind(u16(0x4000 + i), peer(u16(i)), start) }
  channels.end([peer(0), peer(1)], start)
  expect channels.bind(0x7fff, peer(0), start + 5m - 1ms) fails :too_many_channels
  channels.bind(0x4001, peer(1), start + 5m - 1ms)
  channels.bind(0x7fff, peer(0), start + 5m)
}
