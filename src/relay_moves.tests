// A caller that changes networks, and the requests that are delayed or copied on the way.
import net
import ./bench { Bench, cellular, home, peer, peer_address, voice }
import ./device { no_cookie }

// Answering a challenge

test "a session stays where it is until the new address answers its challenge" {
  var bench = Bench(), ann = bench.join_with_peer("ann")
  expect bench.ask(edit ann, :release, cellular()) is :challenge(_)
  cookie = bench.cookie_at(edit ann, cellular())
  expect bench.path_of(ann) == home()
  frame = ann.data_to(peer_address(1), "yo")
  expect bench.send(frame, cellular()) == :turn_away(:wrong_address, [0xa1, 0x4e, 0x20])

  expect bench.ask(edit ann, :move(cookie), cellular()) == :done
  expect bench.path_of(ann) == cellular()
  expect bench.send(frame, cellular()) is :to_peer(_, _, _)
  expect bench.send(frame, home()) is :turn_away(:wrong_address, _)
}

test "a cookie that's late, or was sent elsewhere, only gets a new challenge" {
  var bench = Bench(), ann = bench.join_with_peer("ann")
  cookie = bench.cookie_at(edit ann, cellular())
  expect bench.ask(edit ann, :move(cookie), peer(9)) is :challenge(_)
  bench.now += 10s
  expect bench.ask(edit ann, :move(cookie), cellular()) is :challenge(_)
  expect bench.path_of(ann) == home()
}

test "a move can be repeated if its reply was lost" {
  var bench = Bench(), ann = bench.join_with_peer("ann")
  cookie = bench.cookie_at(edit ann, cellular())
  for _ in 0..2 {
    expect bench.ask(edit ann, :move(cookie), cellular()) == :done
    bench.now += 1m
  }
}

test "a move can have the highest number, and the numbers then don't start again" {
  var bench = Bench(), ann = bench.join_with_peer("ann")
  highest = u64.max_value()
  cookie = bench.exchange(cellular(), ann.key, ann.numbered(highest, :renew)).cookie()
  expect bench.send(ann.numbered(highest - 1, :renew), home()) == :drop(:stale_request)
  expect bench.exchange(cellular(), ann.key, ann.numbered(highest, :move(cookie))) == :done

  for number in [highest, 0] {
    for sender in [home(), cellular()] {
      expect bench.send(ann.numbered(number, :renew), sender) == :drop(:stale_request)
    }
  }

  expect bench.peer_sends(peer(1), ann, voice)
    == :to_caller(cellular(), ann.data_from(peer_address(1), voice))
}

// Delayed and copied requests

test "nothing that was delayed moves a session back, even with a good cookie" {
  var bench = Bench()
  home_cookie = bench.allocate_with(home(), "ann", no_cookie).cookie()
  var ann = bench.join_with_peer("ann")
  delayed = [ann.request(:renew), ann.request(:move(home_cookie)), ann.request(:release)]
  bench.move_to(edit ann, cellular())

  for request in delayed { expect bench.send(request, home()) == :drop(:stale_request) }
  expect bench.allocate_with(home(), "ann", home_cookie) is :allocated(_, _)
  expect bench.path_of(ann) == cellular()

  bench.move_to(edit ann, home())  // The caller itself may go back.
  expect bench.path_of(ann) == home()
}

test "a delayed move is ignored once the device has been heard from a newer network" {
  var bench = Bench(), ann = bench.join_with_peer("ann")
  bench.move_to(edit ann, cellular())
  home_cookie = bench.cookie_at(edit ann, home())
  delayed = ann.request(:move(home_cookie))
  cafe = net.fake_sender([192, 0, 2, 77], 7000)
  cafe_cookie = bench.cookie_at(edit ann, cafe)

  expect bench.send(delayed, home()) == :drop(:stale_request)
  expect bench.path_of(ann) == cellular()
  expect bench.ask(edit ann, :move(cafe_cookie), cafe) == :done
  expect bench.path_of(ann) == cafe
}

// This is the limit of rule 3 that README.md admits.
test "a delayed move is carried out if only data has overtaken it, until the device asks again" {
  var bench = Bench(), ann = bench.join_with_peer("ann")
  bench.move_to(edit ann, cellular())
  home_cookie = bench.cookie_at(edit ann, home())
  delayed = ann.request(:move(home_cookie))
  expect bench.path_of(ann) == cellular()
  expect bench.send(ann.data_to(peer_address(1), "yo"), cellular()) is :to_peer(_, _, _)

  expect bench.exchange(home(), ann.key, delayed) == :done
  expect bench.path_of(ann) == home()
  bench.move_to(edit ann, cellular())
  expect bench.path_of(ann) == cellular()
}

test "an eavesdropper's copy neither takes the session nor cancels the real request" {
  var bench = Bench(), ann = bench.join_with_peer("ann")
  cookie = bench.cookie_at(edit ann, cellular())
  request = ann.request(:move(cookie))
  expect bench.exchange(peer(9), ann.key, request) is :challenge(_)
  expect bench.exchange(cellular(), ann.key, request) == :done
  expect bench.path_of(ann) == cellular()
}
