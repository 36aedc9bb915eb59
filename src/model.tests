// Plays one caller against a network that delays, repeats and redirects its requests, and compares
// the relay with a plain model of PROTOCOL.md. The model keeps every event, and forgets nothing.
import addr { Endpoint }
import net
import random
import ./bench { Bench }
import ./device { Answer, Ask, Caller, no_cookie, read_reply }
import ./limits
import ./relay { Action, Relay }

// These are few, so that random events often name the same ones.
type Place = home | cellular | cafe
type Friend = bo | cy | intranet  // The last is at a private address, so it's forbidden.
type Number = first | second

table Pause | time: Duration {
  moment    | 1ms
  short     | 10s
  almost    | 5m - 1ms
  long      | 5m
}

// Every packet here costs 42 bytes.
table Plan | file: Str      | rate: Int? {
  open     | "bo blocked"   | none
  too_slow | "ann 41"       | 41
  slow     | "* 42"         | 42
  faster   | "ann 125\n* 1" | 125
  blocked  | "ann blocked"  | none
}

type Wish =
  | renew
  | release
  | invite(Friend)
  | bind(Number, Friend)
  | move(cookie_from: Place)
  | dismiss(Friend, Friend)

type Event =
  | wait(Pause, renews_first: Bool)
  | ask(Wish, Place)
  | roam(Place)
  | hold_back(Wish)
  | deliver_old(age: u8, Place)
  | friend_sends(Friend)
  | send_to(Friend, Place)
  | send_on(Number, Place)
  | reload(Plan)
  | log_totals

fn Place.address(self) -> net.Peer { net.fake_sender([192, 0, 2, u8(Int(self))], 5000) }

fn Friend.address(self) -> net.Peer {
  net.fake_sender(@endpoint().address.bytes(), @endpoint().port)
}

fn Friend.endpoint(self) -> Endpoint {
  host: u32 = if self is :intranet { 0x0a00_0007 } else { 0xc633_6407 }
  Endpoint { address: :v4(host), port: u16(Int(self) + 1) }
}

fn Number.channel(self) -> u16 {
  if self is :first { 0x4000 } else { 0x7fff }
}

data SentCookie { bytes: List<u8>, place: Place, at: MonotonicTime }
data Request { bytes: List<u8>, number: u64, ask: Ask }

// When a request about a peer was carried out. Its number orders those of the same moment.
data Deed { peer: Endpoint, at: MonotonicTime, number: u64 }

// An allowance, in thousandths of a byte. Unlike the relay's, it's topped up whenever time passes.
data Meter { rate: Int? = none, left: Int = 0, refusals: Int = 0 }

fn Meter.wait(edit self, time: Duration) {
  if @rate is some(rate) { @left = min(@left + rate * time.ms(), rate * 1000) }
}

fn Meter.set_rate(edit self, new: Int?) {
  if new is some(rate) {
    @left = if @rate is none { rate * 1000 } else { min(@left, rate * 1000) }
  }

  @rate = new
}

fn Meter.pay(edit self) -> Bool {
  if @rate is none { return true }
  is_covered = @left >= 42_000
  if is_covered { @left -= 42_000 } else { @refusals += 1 }
  is_covered
}

type World {
  relay: Relay,
  caller: Caller,
  now: MonotonicTime,
  requests: List<Request> = [],

  // The rest is the model.
  path: Place = :home,
  ends: MonotonicTime,
  accepted: List<u64> = [],
  challenged: List<u64> = [],
  cookies: List<SentCookie> = [],
  invited: List<Deed> = [],
  bound: List<(u16, Deed)> = [],
  dismissed: List<Deed> = [],
  heard: Set<Friend> = Set(),
  sending: Meter = Meter {},
  receiving: Meter = Meter {},
}

fn World.new() -> World {
  var bench = Bench(count: 1)
  cookie = bench.allocate_with(Place.home.address(), "ann", no_cookie).cookie()
  caller = Caller("ann", 1, bench.allocate_with(Place.home.address(), "ann", cookie))
  Bench { relay, now } = take bench
  World {
    relay,
    caller,
    now,
    ends: now + 10m,
    cookies: [SentCookie { bytes: cookie, place: :home, at: now }],
  }
}

// An invitation or a binding ends when its time is up, or at its peer's next dismissal.
fn World.end_of(self, deed: Deed, lifetime: Duration) -> MonotonicTime {
  next = @dismissed.first_where(later => later.peer == deed.peer and later.number > deed.number)
  if next is some(dismissal) { min(dismissal.at, deed.at + lifetime) } else { deed.at + lifetime }
}

fn World.is_invited(self, peer: Endpoint) -> Bool {
  @now < @ends and @invited.any(deed => deed.peer == peer and @now < @end_of(deed, 5m))
}

// The bindings that haven't ended, or ended less than `rest` ago.
fn World.bindings(self, rest: Duration = 0s) -> List<(u16, Endpoint)> {
  held = @bound.filter(((_, deed)) => @now < @end_of(deed, 10m) + rest)
  held.map(((channel, deed)) => (channel, deed.peer))
}

fn World.write(edit self, wish: Wish) -> Request {
  ask: Ask = match wish {
    :renew => :renew
    :release => :release
    :invite(friend) => :invite([friend.endpoint()])
    :bind(number, friend) => :bind(number.channel(), friend.endpoint())
    :move(place) =>
      :move(@cookies.last_where(sent => sent.place == place)?.bytes else copy no_cookie[..])
    :dismiss(first, second) => :dismiss([first.endpoint(), second.endpoint()])
  }

  bytes = @caller.request(ask)
  request = Request { bytes, number: @caller.number, ask }
  @requests.push(request)
  request
}

fn World.deliver(edit self, request: Request, from: Place) {
  reply = match @relay.from_caller(from.address(), request.bytes, @now).action {
    :answer(bytes) => bytes
    else => []
  }

  expect reply.size <= request.bytes.size
  answer = read_reply(@caller.key, request.bytes, reply)
  has_cookie = request.ask is :move(cookie)
    and @cookies.any(sent => sent.bytes == cookie and sent.place == from and @now - sent.at < 10s)

  if @accepted.any(number => number >= request.number)
      or @challenged.any(number => number > request.number) {
    expect answer == :silence
  } else if @now >= @ends {
    expect answer == :refused(1)
  } else if from != @path and not has_cookie {
    @cookies.push(SentCookie { bytes: answer.cookie(), place: from, at: @now })
    @challenged.push(request.number)
  } else {
    @accepted.push(request.number)
    @path = from
    expect answer == @carry_out(request.ask, request.number)
  }
}

fn World.carry_out(edit self, ask: Ask, number: u64) -> Answer {
  match ask {
    :renew => @ends = @now + 10m
    :release => @ends = @now
    :invite(peers) => for peer in peers { @invited.push(Deed { peer, at: @now, number }) }
    :bind(channel, peer) => {
      if not @is_invited(peer) { return :refused(5) }
      if @bindings().any(((c, p)) => c == channel and p != peer) { return :refused(6) }
      if @bindings(rest: 5m).any(((c, p)) => c == channel and p != peer) { return :refused(7) }
      if @bindings().any(((c, p)) => c != channel and p == peer) { return :refused(8) }
      @bound.push((channel, Deed { peer, at: @now, number }))
    }
    :dismiss(peers) => for peer in peers {
      @dismissed.push(Deed { peer, at: @now, number })
      @heard.retain(friend => friend.endpoint() != peer)
    }
    :move(_) | :report => {}
  }

  :done
}

fn World.ask(edit self, wish: Wish, from: Place) { @deliver(@write(wish), from) }

fn World.friend_sends(edit self, friend: Friend) {
  action = @relay.from_peer(0, friend.address(), "hi", @now).action
  peer = friend.endpoint()
  if not @is_invited(peer) or friend is :intranet {
    expect action is :drop(_)
    return
  }

  if not @receiving.pay() {
    expect action == :drop(:over_limit)
    return
  }

  @heard.add(friend)
  frame = match @bindings().first_where(((_, p)) => p == peer) {
    some((channel, _)) => @caller.on_channel(channel, "hi")
    none => @caller.data_from(peer, "hi")
  }

  expect action == :to_caller(@path.address(), frame)
}

fn World.caller_sends(edit self, frame: [u8], meant_for: Friend?, from: Place) {
  action = @relay.from_caller(from.address(), frame, @now).action
  if from != @path or @now >= @ends {
    expect action is :turn_away(_, notice) and notice.size <= frame.size
  } else if meant_for is some(friend) and @heard.has(friend) {
    if @sending.pay() {
      expect action == :to_peer(0, friend.address(), ['y', 'o'])
    } else {
      expect action == :drop(:over_limit)
    }
  } else {
    expect action is :drop(_)
  }
}

fn World.play(edit self, event: Event) {
  match event {
    :wait(pause, renews_first) => {
      if renews_first { @ask(:renew, @path) }
      @now += pause.time
      @sending.wait(pause.time)
      @receiving.wait(pause.time)
      for friend in Friend.all {
        if not @is_invited(friend.endpoint()) { @heard.swap_remove(friend) }
      }
    }
    :ask(wish, from) => @ask(wish, from)
    :roam(to) => {
      @ask(:renew, to)
      @ask(:move(to), to)
    }
    :hold_back(wish) => _ = @write(wish)
    :deliver_old(age, from) => if @requests.size > 0 {
      @deliver(@requests[@requests.size - 1 - age % @requests.size], from)
    }
    :friend_sends(friend) => @friend_sends(friend)
    :send_to(friend, from) => @caller_sends(@caller.data_to(friend.endpoint(), "yo"), friend, from)
    :send_on(number, from) => {
      live = @bindings()
      friend = Friend.all.first_where(each => live.has((number.channel(), each.endpoint())))
      @caller_sends(@caller.on_channel(number.channel(), "yo"), friend, from)
    }
    :reload(plan) => {
      @relay.set_limits(limits.parse(plan.file), @now)
      @sending.set_rate(plan.rate)
      @receiving.set_rate(plan.rate)
      if plan is :blocked and @now < @ends { @ends = @now }
    }
    :log_totals => _ = @relay.take_report(@now)
  }
}

test "the relay agrees with the model, whatever the network does" (events: List<Event>) {
  var world = World()
  for event in events { world.play(event) }
}

// Short random lists seldom get as far as a number's rest, so this one keeps a session busy for
// hours.
test "the relay agrees with the model through a long call" {
  var world = World(), rng = random.new(each(u64(1), 2, 3))
  for _ in 0..3000 {
    friend = Friend.all[rng.below(3)]
    number = Number.all[rng.below(2)]
    place = if rng.below(4) == 0 { Place.all[rng.below(3)] } else { world.path }
    world.play(match rng.below(9) {
      0 => :wait(Pause.all[rng.below(4)], renews_first: true)
      1 => :ask(:invite(friend), place)
      2 => :ask(:bind(number, friend), place)
      3 => :roam(place)
      4 => :hold_back(:move(place))
      5 => :deliver_old(u8(rng.below(4)), place)
      6 => :friend_sends(friend)
      7 => :send_to(friend, place)
      else => :send_on(number, place)
    })
  }

  expect world.now < world.ends and world.bound.size > 20
}

test "the relay agrees with the model through a busy call whose rate keeps changing" {
  var world = World(), rng = random.new(each(u64(1), 2, 3))
  for _ in 0..3000 {
    friend = Friend.all[rng.below(3)]
    world.play(match rng.below(12) {
      0 => :wait(Pause.all[rng.below(2)], renews_first: true)
      1 => :ask(:invite(friend), world.path)
      2 => :roam(Place.all[rng.below(3)])
      3 => :reload(Plan.all[rng.below(4)])  // A block would end the call.
      4 => :log_totals
      5..=7 => :friend_sends(friend)
      else => :send_to(friend, world.path)
    })
  }

  expect world.sending.refusals > 100 and world.receiving.refusals > 100
}

test "the relay agrees with the model through a call whose peers come and go" {
  var world = World(), rng = random.new(each(u64(1), 2, 3))
  for _ in 0..3000 {
    friend = Friend.all[rng.below(3)]
    number = Number.all[rng.below(2)]
    place = if rng.below(4) == 0 { Place.all[rng.below(3)] } else { world.path }
    world.play(match rng.below(14) {
      0 => :wait(Pause.all[rng.below(4)], renews_first: true)
      1 => :ask(:dismiss(friend, Friend.all[rng.below(3)]), place)
      2 => :hold_back(if rng.below(2) == 0 { :dismiss(friend, friend) } else { :invite(friend) })
      3 => :deliver_old(u8(rng.below(4)), place)
      4 => :roam(place)
      5 | 6 => :ask(:invite(friend), place)
      7 | 8 => :ask(:bind(number, friend), place)
      9 | 10 => :friend_sends(friend)
      11 => :send_to(friend, place)
      else => :send_on(number, place)
    })
  }

  cut_short = world.bound.count(((_, deed)) => world.end_of(deed, 10m) < deed.at + 10m)
  expect world.now < world.ends and cut_short > 20
}
