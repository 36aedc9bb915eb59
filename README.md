# Roaming Datagram Relay
This is a UDP relay for voice apps. When two devices can't reach each other directly, each asks the relay
for a temporary address and says who may use it, and the relay passes their packets on. When a device
changes networks, as from home wireless to cellular, the relay checks its new address and then follows it,
so the call goes on.

## What you can rely on
- Strangers can't get into a call. A device only gets packets from the addresses that it has invited.
- The relay sends an unchecked address no more bytes than that address sent.
- Nobody can move a call without the device's key, and a delayed request can't undo a later one.
- Callers can't use a public relay to reach a private network, unless you allow it.
- You can hold any device to a rate, or block it, without a restart.
- Every datagram that the relay reads is counted, either as carried or as dropped for a reason.

The relay's decisions behind these are [proved](#whats-proved) for every datagram, and the code around
them is [tested](#whats-only-tested). They have exceptions, above all for someone who can forge a source
address, so read [what it doesn't do](#what-it-doesnt-do) before you run it in public.

## How a call works
1. Your app's server gives each device a name, and a key that it derives from the relay's secret.
2. The device signs an `allocate` request with that key, and sends it to the relay's *main port*. The relay
   replies with a *challenge*, which holds a *cookie* that the device has to send back. That shows that it
   can receive at its address, which is then *confirmed*.
3. The device is now a *caller*. It has a *session*, and a *relay address*, which is a port of its own on
   the relay. The session is *live* for 10 minutes, unless the caller renews or releases it.
4. The caller invites its *peers*, which are the hosts and ports that it wants to talk to. An invitation
   lasts 5 minutes, unless the caller renews it or *dismisses* the peer.
5. A peer sends plain UDP to the relay address. Once one of its packets has been let through, the peer has
   *spoken*, and the caller can send to it. A peer can also be another caller's relay address, and then
   either may go first.
6. The caller may bind a *channel*, which is a number for a peer that cuts each packet's header to 4 bytes.
7. On a new network the caller is challenged again, and its session moves there when it answers.

A relay address or a channel number that has ended *rests* for 5 minutes before it's given to anybody else,
so that late packets don't go astray. PROTOCOL.md describes the datagrams.

## Running it and making a call
You need Stet and Python 3. In the project's folder, build the relay and start it with a new secret:

```sh
stet build
export RELAY_SECRET=$(python3 -c 'import secrets; print(secrets.token_hex(16))')
tmp/main --host 127.0.0.1 &
sleep 1
```

demo/device.py is a small sample client. Run by itself, it makes a call between two devices, moves one
of them to another network, and has a stranger try to join in:

```sh
python3 demo/device.py 127.0.0.1 7400
```
```text
ann is at port 20000 and bo is at port 20001
on wireless, ann hears hello
on cellular, ann hears still there?
ann's report: requests=5 packets_from_peers=2 bytes_from_peers=17 not_invited=1
```

This makes a call of your own with the same client:

```sh
PYTHONPATH=demo python3 - <<'EOF'
import os
from device import Device, device_key

relay, secret = ("127.0.0.1", 7400), os.environ["RELAY_SECRET"]
cy = Device(relay, "cy", device_key(secret, "cy"))
di = Device(relay, "di", device_key(secret, "di"))
cy.invite(di.address)
di.invite(cy.address)
cy.send(di.address, b"good morning")
peer, payload = di.receive()
print("di hears", payload.decode())
EOF
```
```text
di hears good morning
```

When you stop the relay, it logs what it carried:

```sh
kill $!
```

## Settings
| Setting | Default | Meaning |
|-|-|-|
| `RELAY_SECRET` | | At least 16 random bytes, from which each device's key is derived. They're used exactly as given, and needn't be text |
| `--host` | | The address to listen on |
| `--port` | 7400 | Where devices send their requests and data |
| `--first-port`, `--last-port` | 20000, 20499 | The relay addresses. Each takes one open file |
| `--public` | `--host` | The IP address that peers see. It's needed with `0.0.0.0` or `::`, or behind a NAT |
| `--allow-peers` | | Networks or addresses where peers aren't forbidden, such as `10.1.0.0/16,fd00::7` |
| `--limits` | | A file that limits or blocks devices |

Callers can't reach the relay's own machine or a private network, since peers there are *forbidden*
(PROTOCOL.md lists them). To put a media server beside the relay, list it in `--allow-peers`, which
opens all of its UDP ports to callers. If the host that callers are given is itself loopback, private
or the like, as in the demo, no peer is forbidden.

**Restart on another range of ports.** Addresses don't rest across a restart. A peer, such as a media
server, may still be sending to a caller's old address, and if its next holder invites that peer, it
gets those packets. So alternate between two ranges with `--first-port` and `--last-port`, and leave
each unused for at least 5 minutes.

The relay runs on one core, in about 4 MB of memory. Anybody can raise that by 64 KB for each relay address,
by sending it a datagram of that size. Flooded with voice-sized packets on a small machine's loopback, it
forwarded about 220,000 a second from one peer, or 160,000 from 500 peers at once. Those are the medians of
11 runs, and the slowest runs gave 185,000 and 132,000.

## Seeing what each device carries
The relay logs its totals and the reasons for its drops each minute, and when SIGTERM or SIGINT stops it.
A device can ask for a *report* of its own session's counts.

Just before the totals comes a *usage line* for each device that had a packet carried, or dropped as
`over_limit`, since the last totals:

    info: usage device="ann" packets_to_peers=5 bytes_to_peers=800 packets_from_peers=0 bytes_from_peers=0 dropped_over_limit=1

It counts only that period, over all the device's sessions, even those that have ended. The lines are
in order of the names' bytes, and a name is written so that it can be pasted into the limits file.

## Limiting or blocking a device
`--limits FILE` reads lines such as these, and ignores blank ones and those that start with `#`:

    * 20000
    studio unlimited
    mallory blocked

Each has a device's name, spaces or tabs, and then `unlimited`, `blocked` or a rate: whole bytes a
second, from 1 to 1000000000. `*` covers every device that isn't listed, and without it those are
unlimited. In a name, any byte may be written as `%` and two hex digits, and all but ASCII letters,
digits and `._-@` have to be. An unreadable file, a malformed line or a name that's listed twice stops
the start with exit code 2.

A rate applies to each direction, over all of a device's sessions. For each direction the device has an
*allowance*, which is a store of bytes that refills at that rate and holds one second's worth at most.
A packet costs its payload plus 40 bytes, and is dropped if the allowance doesn't cover that.
- For voice, 20000 is a good rate. A stream of 50 packets a second, of 160 bytes each, costs half
  of that. Allow more for a device that hears several streams at once.
- A packet that costs more than the rate never passes.
- A limit can't stop a flood from reaching the relay, which still has to read each packet to drop it.
  So a flood can still crowd out other callers, unless a firewall stops it.

SIGHUP reloads the file. It takes effect all at once, and the log says `limits reloaded`. If a
rate has changed, each allowance keeps what it has, cut down to the new size. A bad file changes
nothing, and the log says why. Without `--limits`, SIGHUP does nothing.

A reload reads only a regular file, or a link to one. For anything else it fails at once, the old limits
stay, and the log says why. The start may read a pipe, as with `--limits /dev/stdin`. An empty regular
file lifts every limit, so finish writing the file before SIGHUP.

## What's proved
`stet prove` shows that the following hold for every datagram and every state of the relay. The numbers
are those of the rules in NOTES.md.

**Only invited peers get through (1, 2, 6).** A peer's packet is passed on only if a live session has that
peer invited, and it goes whole to the caller's confirmed address, under that peer's address or channel. A
caller's packet leaves only if it came from the confirmed address, and only for the invited peer that it
names. That peer has to have spoken, with no gap in its invitation since, unless it's another address of
this relay. Nothing is carried to or from a forbidden peer. On a public relay, that covers the other ports
of the host that callers are given, and all the private and other hosts that PROTOCOL.md lists.

**Good packets aren't turned away.** A packet that meets those conditions is let through, unless it's too
large, is over the device's limit, or has a source that's missing or forges a relay address. A relay address,
or a host in `--allow-peers`, is never forbidden. Callers are given the host in `--public`, if there is one.

**An outsider gains nothing (2).** A datagram at the main port gets at most one reply, which is no larger
than the datagram unless it goes to the session's confirmed address. Someone who has neither a signature nor
that address can't tell from the reply who's on a call. The proof says nothing of timing.

**Only its device controls a session (3, 13).** Requests are numbered, and one is *fresh* if its number is
higher than any that the session has accepted, and no lower than any that it has challenged. A request
that's wrongly signed, or isn't fresh, gets no reply and changes nothing but the counts of drops. A repeated
`allocate` may be answered, but it moves no session. A session starts at, or moves to, only an address that
has returned its own cookie within 10 seconds, and never one of the relay's own addresses. The cookies' key
is drawn at random at each start. Other keys and signatures follow PROTOCOL.md's formulas, and all that's read
from a request is covered by its signature.

**Good requests are carried out.** A signed, fresh request to a live session is answered if it comes from
the confirmed address, or is a `move` with a good cookie. It then takes effect, except that `invite` needs
room, and `bind` needs room, an invited peer and no binding that clashes. A session never has more than 64
invitations or 256 channels, and can always renew the invitations that it has. No request changes another
session, except to end its invitation for an address that has just been given out.

**Invitations end when they should (1, 7).** Only a signed, fresh `invite` invites a peer, and for 5 minutes.
A `dismiss` ends the invitation and the channel of each peer that it lists, and that peer no longer counts as
having spoken. Its channel number rests from then, or keeps its time if it was already resting. A `dismiss`
changes no other peer or session, no allowance, and neither the session's address nor its lifetime.

**Nothing is handed on too soon (1, 4, 5).** A relay address or a channel number rests for 5 minutes before
it goes to anybody else. A channel carries only its own peer's packets, where a peer means a host and port,
whoever holds them. A new session lasts 10 minutes, and starts with no invitations, channels or counts.
Nobody is left with an invitation for its address.

**Limits hold (9, 10, 11).** Each packet that's carried for a device with a rate is charged to that device,
and nothing else is, except a packet whose send then fails. While the rate stays the same, an allowance pays
at most T + 1 seconds' worth in any T seconds. A packet between two callers costs its sender even if the
receiver turns it down. A reload takes its limits only from a regular file, and each allowance keeps what it
has, cut down to the new size. A reload ends the sessions of blocked devices and no others, and a blocked
device then has no live session and nothing is let through for it.

**The counts are true (8).** Each decision is sent as it was made, and counted once, in the totals and for
the session that the datagram named. A packet between two callers counts once for each. A packet counts as
carried only if the system took it. The usage that's given to the log is under the right devices, and adds
up to what the totals have gained. The number of sessions that's given to the log is the number that are live.

**No datagram can crash the relay,** whatever its bytes or its source, and nor can an index or a sum.

### Where the proofs stop
- They're about one datagram at a time. The loop that reads the sockets, and gives each datagram its
  sender, its relay address and the time, is only tested, as is opening the right socket for each address.
- They're about one run of the relay. Nothing rests across a restart.
- The bound of T + 1 seconds is proved for any series of charges to one allowance, and each of the
  relay's steps is proved to charge as it should, but no single claim covers a whole run.
- Limits, blocks and dismissals apply when a packet is read. One that's already waiting for a full
  socket can still leave up to 5 milliseconds later.
- They show that tags are checked, and not that HMAC can't be forged or that the system's random
  bytes can't be guessed. They believe a datagram's source address.
- A few assumptions are checked as the relay runs, and it would stop if one failed: that the clock
  doesn't go back, each socket belongs to one of its addresses, a carried packet's session is still
  there when it's counted, and no count passes 2^63.

## What's only tested
`stet test --scripts` runs the tests. They include a model of the protocol on a network that delays, repeats
and redirects requests, and scenes that run the whole relay on a simulated network. Scripts also run the built
relay with every address in use, under bursts and floods, and behind a proxy that loses requests.

These things are tested, but aren't proved:
- A well-formed request is parsed, a malformed one is refused, and signed replies have the right bytes.
- A cookie stays good for all of its 10 seconds. A valid `allocate` gets an address, a repeat gets the same
  one, and a device can have 32 at most.
- `invite` and `bind` work at the edge of their quotas, as when a `dismiss` has just made room, or old
  invitations and channels have given theirs up.
- Each refusal has the right code and each drop has the right reason. A report's counts are in the right
  order, and the log has the right text.
- `--allow-peers` is read correctly, the relay's other hosts are forbidden, and no peer is forbidden beyond
  PROTOCOL.md's rule.
- The relay knows which sources are its own, beyond the addresses that callers are given. With `--host` as
  `0.0.0.0` or `::`, that's tested only on a simulated machine.
- The secret is read byte for byte, has to have 16 bytes, and isn't printed or logged (13).
- The limits file is parsed correctly, and is read at the start. A good reload takes place, and one of
  anything but a regular file fails at once and doesn't stop the next (11).
- The right devices get a usage line, the lines are in order, and idle devices are forgotten.
- A send is given up after 5 milliseconds. The exit code is 0 after a signal to stop, and 1 if a socket fails.
- A busy relay loses no packet that it has read and let through (12), and no packet follows the `done` for
  its peer's `dismiss` (1). Both depend on when Stet's runtime switches tasks, which isn't documented, so run
  test/busy.py after upgrading Stet.
- The sample client repeats a lost request after 2 seconds, whatever else arrives.

## What it doesn't do
### Forgery and eavesdropping
- Data is neither signed nor encrypted. Someone who can forge a caller's or an invited peer's source
  address can inject packets, so protect the audio itself, as SRTP does.
- The limit on bytes doesn't protect a peer that seems to have spoken. One packet with an invited
  peer's source address, even an empty or a forged one, lets the caller send that peer any amount,
  for as long as it renews the invitation. So a device that has a key and can forge one packet can
  aim its own traffic at a stranger, though the relay sends no more than the device sends it.
- Someone who can both read and outrun a device's packets can put themselves on its path.
- It doesn't know an address that the machine gains after the start, or another relay's. A device
  that has a key and can forge those can make packets go round in a loop.
- No cryptographer has reviewed the protocol, or Stet's SHA-256.

### Requests that arrive late
- An `invite` that arrives after an address has been given out again admits its new holder, even on
  the last one's channel, since the relay can't tell it from a renewal. That includes one that was
  delayed on its way. So dismiss a peer, or stop renewing its invitation, when its call ends.
- The relay can only tell that a `move` is late once a later request has arrived, since data has no
  number. Until then the move is carried out, and the device's next `renew` puts it right.

### Floods and overload
- Sixteen device keys can fill the default 500 addresses, by allocating and releasing 32 each. Everybody
  else is then refused an address while those rest.
- A flood at relay addresses that nobody holds crowds out what callers send, and no count shows what they
  lost. In one trial, 100 callers lost about 65% of their packets to peers.
- Datagrams that the system discards before the relay reads them, as in a flood, aren't counted.
- A datagram that the system hasn't taken after 5 milliseconds is dropped as `send_failed`. Other
  callers can wait that long behind each one, so 200 a second for a socket that stays full would
  still stall the main port. On an overloaded machine, a packet can also be dropped because the
  relay was paused for 5 milliseconds just as it went to send. That happened to 15 of 190,000 in a
  trial where it was flooded, and shared its core with two busy programs.
- Packets wait while a reload is parsed, which took about 40 milliseconds for 100,000 lines.
- If the log is a pipe whose reader falls 1 MB behind, Stet's runtime drops lines and says how many.
  The usage lines that are left then don't add up to the totals.

### The relay's machine
- Sessions are kept in memory, so a restart ends them. It also refills every allowance.
- A public address that isn't known as the relay's own isn't forbidden, even if it's behind the same
  firewall. With an IP address as `--host`, that includes the machine's other public addresses.
- If `--host` is `0.0.0.0` or `::`, Stet's runtime remembers which of the machine's addresses each of
  the latest 16,384 or more senders wrote to. After a flood from more sources than that, a caller's
  packets may leave from another address. So on a machine that has several, give one as `--host`.
- Another program of the same user can bind a relay address while the relay runs, if it sets `SO_REUSEPORT`.

### The sample client
- It answers every `lost` hint, which is how the relay says that data came from an address with no session.
  An app should answer about one a second at most.
