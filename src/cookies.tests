const seed = "a seed for the tests"

test "a cookie confirms the address that it was sent to, for ten seconds" {
  start = Clock.monotonic()
  cookies = Cookies(seed, start)
  home = net.fake_sender([192, 0, 2, 1], 5000)
  cookie = cookies.issue(home, start + 1h)

  expect cookies.confirms(cookie, home, start + 1h + 9999ms)
  expect not cookies.confirms(cookie, home, start + 1h + 10s)
  expect not cookies.confirms(cookie, net.fake_sender([192, 0, 2, 2], 5000), start + 1h)
  expect not cookies.confirms(cookie, net.fake_sender([192, 0, 2, 1], 5001), start + 1h)
  expect not Cookies("another process", start).confirms(cookie, home, start + 1h)
}

test "a cookie with any byte changed confirms nothing" {
  start = Clock.monotonic()
  cookies = Cookies(seed, start)
  home = net.fake_sender([192, 0, 2, 1], 5000)
  var cookie = cookies.issue(home, start)
  cookie[each(0..24)] ^= each(u8(1), 0x80)
  expect not cookies.confirms(cookie, home, start)
}
