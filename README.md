# Roaming Datagram Relay
A UDP relay for voice apps whose devices can't reach each other directly. A device gets a temporary
relay address, invites the peers that may use it, and binds channel numbers that cut each packet's
header to 4 bytes. It can dismiss a peer that has left the call. When the device changes networks, the
relay challenges the new address and then follows it. PROTOCOL.md describes the datagrams, and
demo/device.py is a small client.

## Running it

    stet build
    export RELAY_SECRET=$(python3 -c 'import secrets; print(secrets.token_hex(16))')
    tmp/main --host 127.0.0.1 &
    sleep 1
    python3 demo/device.py 127.0.0.1 7400
    kill $!

The demo makes a call, moves one end of it, and has a stranger try to join in:

    ann is at port 20000 and bo is at port 20001
    on wireless, ann hears hello
    on cellular, ann hears still there?
    ann's report: requests=5 packets_from_peers=2 bytes_from_peers=17 not_invited=1

| Setting | Default | Meaning |
|-|-|-|
| `RELAY_SECRET` | | At least 16 random bytes, from which each device's key is derived. They're used exactly as given, and needn't be text |
| `--host` | | The address to listen on |
| `--port` | 7400 | Where devices send their requests and data |
| `--first-port`, `--last-port` | 20000, 20499 | The relay addresses. Each takes one open file |
| `--public` | `--host` | The IP address that peers see. It's needed with `0.0.0.0` or `::`, or behind a NAT |
| `--allow-peers` | | Networks or addresses where peers aren't forbidden, such as `10.1.0.0/16,fd00::7` |
| `--limits` | | A file that limits or blocks devices |

Callers can't reach the relay's own machine or a private network, since peers there are *forbidden*
(PROTOCOL.md lists them). To put a media server beside the relay, list it in `--allow-peers`, which
opens all of its UDP ports to callers. If the host that callers are given is itself loopback, private
or the like, as in the demo, no peer is forbidden.

The relay logs its totals and the reasons for its drops each minute, and when SIGTERM stops it. A
device can ask for its own session's. It runs on one core, and on a small machine's loopback it
forwarded about 190,000 voice-sized packets a second from one peer, or 140,000 from 500 at once, in 4 MB
of memory. Anybody can raise that by 64 KB for each relay address, by sending it a datagram of that size.

**Restart on another range of ports.** Addresses don't rest across a restart. A peer, such as a media
server, may still be sending to a caller's old address, and if its next holder invites that peer, it
gets those packets. So alternate between two ranges with `--first-port` and `--last-port`, and leave
each unused for at least 5 minutes.

## Seeing what each device carries
Each line of totals comes just after a line for each device that had a packet carried, or dropped as
`over_limit`, since the last totals:

    info: usage device="ann" packets_to_peers=5 bytes_to_peers=800 packets_from_peers=0 bytes_from_peers=0 dropped_over_limit=1

It counts only that period, over all the device's sessions, even those that have ended. The lines are
in order of the names' bytes, and a name is written so that it can be pasted into the limits file.

## Limiting or blocking a device
`--limits FILE` reads lines such as these, and ignores blank ones and those that start with `#`:

    * 20000
    studio unlimited
    mallory blocked

Each has a device's name, spaces or tabs, and then `unlimited`, `blocked` or a rate: whole bytes a
second, from 1 to 1000000000. `*` covers every device that isn't listed, and without it those are
unlimited. In a name, any byte may be written as `%` and two hex digits, and all but ASCII letters,
digits and `._-@` have to be. An unreadable file, a malformed line or a name that's listed twice stops
the start with exit code 2.

SIGHUP reads the file again. It takes effect all at once, and the log says `limits reloaded`. If a
rate has changed, each allowance keeps what it has, cut down to the new size. A bad file changes
nothing, and the log says why. Without `--limits`, SIGHUP does nothing.

A reload reads only a regular file, or a link to one. For anything else it fails at once, the old limits
stay, and the log says why. The start may read a pipe, as with `--limits /dev/stdin`. An empty regular
file lifts every limit, so finish writing the file before SIGHUP.

A rate applies to each direction, over all of a device's sessions, and a packet costs its payload
plus 40 bytes. PROTOCOL.md has the details.
- **For voice, 20000 is a good rate.** A stream of 50 packets a second, of 160 bytes each, costs half
  of that. Allow more for a device that hears several streams at once.
- A packet that costs more than the rate never passes.
- A limit can't stop a flood from reaching the relay, which still has to read each packet to drop it.
  So a flood can still crowd out other callers, unless a firewall stops it.

## What's proved
These hold for every datagram and every state of the relay. The numbers are those of NOTES.md's rules.
A session's request is *fresh* if its number is higher than any that the session has accepted, and no
lower than any that it has challenged.

**Who gets through (1, 2, 6)**
- Nothing is carried to or from a forbidden peer. If callers are given a public host, that covers its
  other ports, and all the loopback, private and other inner hosts that PROTOCOL.md lists. But a relay
  address or an allowed host is never forbidden.
- A peer's packet is passed on exactly when that peer is invited and the session is live, unless it's
  too large, has no source, forges a relay address, is from a forbidden peer or is over the device's
  limit. It goes whole to the session's confirmed address, behind the exact header for that peer and
  that port.
- Only a signed, fresh `invite` that lists a peer invites it, and for 5 minutes.
- A caller's data leaves only if it came from the confirmed address, and only for the invited peer
  that it named. That peer has to have spoken to this session, with no gap in its invitation since,
  unless it's another address of this relay. All such data does leave, unless it's too large, for a
  forbidden peer or over the device's limit.
- A datagram at the main port gets at most one reply. Unless its sender is the session's confirmed
  address, the reply is no larger than the datagram.
- What's sent back to someone with neither a signature nor the session's address depends on no
  session and no key. That says nothing of timing.

**Requests and moves (3, 13)**
- A request that's wrongly signed, or isn't fresh, gets no reply and changes nothing but the counts of
  drops. So a delayed one can't move a session back once a later one has arrived, from any address.
  A repeated `allocate` may be answered, but it moves no session.
- A session starts at, or moves to, only an address that has just returned its cookie, and never a
  relay address, under any host that the relay knows as its own. A move also needs the session's
  signature. No request changes another session, except to end its invitation for an address that
  has just been given out.
- A cookie is accepted only if it has the tag for its sender's address and its date. It's good as
  soon as it's issued, and never 10 seconds or more after that. The key for that tag comes from 32
  random bytes that are drawn at the start.
- A signed, fresh request to a live session is answered if it comes from the confirmed address, or
  is a `move` with a good cookie. `renew`, `release` and `move` then take effect. So does `invite` if
  there's room, and `bind` if there's room, the peer is invited and no other binding clashes. That old
  invitations and channels give up their room is only tested.
- Invitations that haven't expired can always be renewed. No session has more than 64 invitations or
  256 channels.
- Each field of a datagram is read from where PROTOCOL.md puts it, and in a request, from bytes that
  the tag covers.
- Keys and tags follow PROTOCOL.md's formulas, from the secret as it was read. Reading `RELAY_SECRET`
  is only tested.

**Channels and addresses (1, 4, 5)**
- A channel carries only the packets of its own peer, which means a host and port, whoever holds them.
  Its number isn't bound to another peer until 5 minutes after the binding ends.
- A relay address isn't given to another session until 5 minutes after its session ends.
- A new session lasts 10 minutes, and inherits no invitation or channel. That its report starts from
  zero, at an address that was used before, is neither proved nor tested.
- When a session starts, no session is left with an invitation for its address.

**Dismissing a peer (1, 7)**
- A signed, fresh `dismiss` from a live session's confirmed address gets `done`. Each peer that it lists
  then has no invitation and no live channel, and no longer counts as having spoken. So by the rules
  above, no packet that's read later passes between it and that session until a later `invite` lists it.
- Those peers' numbers rest from then. One that was already resting keeps its time.
- Whatever comes of a `dismiss`, it changes no other peer's invitation or channel, no other session, no
  allowance, and neither the session's address nor its lifetime. It's counted like any other request.

**Reports (8)**
- Each decision about a datagram is sent as it was decided, from the right socket, and recorded once.
  It counts as carried only if the system took it. It's added to the totals and to the session that
  the datagram was for, and to no other. A packet between two callers counts once for each.
- The number of sessions that's given to the log is the number that are live.

**Limits and usage (8, 9, 10, 11)**
- Each packet that's carried for a device with a rate is charged its payload plus 40 bytes, to that
  device's allowance for that direction. No other datagram changes any allowance, except one whose
  send then fails. A packet between two callers is charged to its sender first, and nothing is given
  back if the receiver turns it down.
- While its rate stays the same, an allowance pays at most T + 1 seconds' worth in any T seconds.
- A reload reads only a file that it has opened and found to be regular, and changes the limits only
  to what it parsed from that.
- A reload gives every device the limit that was read for it. An allowance keeps what it has, cut down
  to the new size, and a new one is full. Forgetting an idle device changes neither its limit nor
  what it has left.
- A reload ends the live sessions of blocked devices, and changes no other session. No request then
  gives a blocked device a live session, and no packet is let through for it.
- The usage that's given to the log adds up to what the totals have gained since the last time, and
  each packet in it is under its own session's device.

Callers are given the host in `--public`, if there is one. No index or sum can crash the relay, and
nor can a datagram's bytes or its source.

### Where the proofs stop
- They're about one datagram at a time. The loop that reads the sockets, and gives each datagram its
  sender, its relay address and the time, is only tested, as is opening the right socket for each address.
- They're about one run of the relay. Nothing rests across a restart.
- The bound of T + 1 seconds is proved for any series of charges to one allowance, and each of the
  relay's steps is proved to charge as it should, but no single claim covers a whole run.
- Limits, blocks and dismissals apply when a packet is read. One that's already waiting for a full
  socket can still leave up to 5 milliseconds later.
- They show that tags are checked, and not that HMAC can't be forged or that the system's random
  bytes can't be guessed. They believe a datagram's source address.
- A few assumptions are checked as the relay runs, and it would stop if one failed: that the clock
  doesn't go back, each socket belongs to one of its addresses, a carried packet's session is still
  there when it's counted, and no count passes 2^63.

## What's only tested
- That a well-formed request is parsed and a malformed one is refused, and the bytes of signed replies.
- That a cookie stays good for all of its 10 seconds, that a valid `allocate` gets an address and a
  repeat gets the same one, and the limit of 32 addresses for a device.
- `invite` and `bind` at the edge of their quotas, as when a `dismiss` has just made room, and which
  code a refusal has.
- Which reason a drop is given, the order of a report's counts, and the log's text.
- How `--allow-peers` is read, that the relay's other hosts are forbidden, and that no peer is
  forbidden beyond PROTOCOL.md's rule.
- How the limits file is parsed, and how it's read at the start. That a good reload takes place, and that
  one of anything but a regular file fails at once and doesn't stop the next.
- Which devices get a usage line, the lines' order, and that idle devices are forgotten.
- That a send is given up after 5 milliseconds.
- That a busy relay loses no packet that it has read and let through (12), and that none follows the
  `done` for its peer's `dismiss` (1). Both depend on when Stet's runtime switches tasks, which isn't
  documented, so run test/busy.py after upgrading Stet.
- That the sample client repeats a lost request after 2 seconds, whatever else arrives.
- That the secret is read byte for byte, has to have 16 bytes, and isn't printed or logged (13).
- Which sources count as the relay's own, beyond the addresses that callers are given. With `--host`
  as `0.0.0.0` or `::`, that's tested only on a simulated machine.

The tests include a model of the protocol on a network that delays, repeats and redirects requests,
scenes that run the whole relay on a simulated network, and scripts that run the built relay with
every address in use, under bursts and floods, and behind a proxy that loses requests.

## What it doesn't do
- Data is neither signed nor encrypted. Someone who can forge a caller's or an invited peer's source
  address can inject packets, so protect the audio itself, as SRTP does.
- The limit on bytes doesn't protect a peer that seems to have spoken. One packet with an invited
  peer's source address, even an empty or a forged one, lets the caller send that peer any amount,
  for as long as it renews the invitation. So a device that has a key and can forge one packet can
  aim its own traffic at a stranger, though the relay sends no more than the device sends it.
- An `invite` that arrives after an address has been given out again admits its new holder, even on
  the last one's channel, since the relay can't tell it from a renewal. That includes one that was
  delayed on its way. So dismiss a peer, or stop renewing its invitation, when its call ends.
- The relay can only tell that a `move` is late once a later request has arrived, since data has no
  number. Until then the move is carried out, and the device's next `renew` puts it right.
- It doesn't know an address that the machine gains after the start, or another relay's. A device
  that has a key and can forge those can make packets go round in a loop.
- A public address that isn't known as the relay's own isn't forbidden, even if it's behind the same
  firewall. With an IP address as `--host`, that includes the machine's other public addresses.
- If `--host` is `0.0.0.0` or `::`, Stet's runtime remembers which of the machine's addresses each of
  the latest 16,384 or more senders wrote to. After a flood from more sources than that, a caller's
  packets may leave from another address. So on a machine that has several, give one as `--host`.
- A datagram that the system hasn't taken after 5 milliseconds is dropped as `send_failed`. Other
  callers can wait that long behind each one, so 200 a second for a socket that stays full would
  still stall the main port. On an overloaded machine, a packet can also be dropped because the
  relay was paused for 5 milliseconds just as it went to send. That happened to 15 of 190,000 in a
  trial where it was flooded, and shared its core with two busy programs.
- Someone who can both read and outrun a device's packets can put themselves on its path.
- Sessions are kept in memory, so a restart ends them. It also refills every allowance.
- Datagrams that the system discards before the relay reads them, as in a flood, aren't counted.
- Packets wait while a reload is parsed, which took about 40 milliseconds for 100,000 lines.
- If the log is a pipe whose reader falls 1 MB behind, Stet's runtime drops lines and says how many.
  The usage lines that are left then don't add up to the totals.
- No cryptographer has reviewed the protocol, or Stet's SHA-256.
