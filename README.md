# Roaming Datagram Relay
A UDP relay for voice apps whose devices can't reach each other directly. A device gets a temporary
relay address, invites the peers that may use it, and binds channel numbers that cut each packet's
header to 4 bytes. When the device changes networks, the relay challenges the new address and then
follows it. PROTOCOL.md describes the datagrams, and demo/device.py is a small client.

## Running it

    stet build
    export RELAY_SECRET=$(python3 -c 'import secrets; print(secrets.token_hex(16))')
    tmp/main --host 127.0.0.1 &
    sleep 1
    python3 demo/device.py 127.0.0.1 7400
    kill $!

The demo makes a call, moves one end of it, and has a stranger try to join in:

    ann is at port 20000 and bo is at port 20001
    on wireless, ann hears hello
    on cellular, ann hears still there?
    ann's report: requests=5 packets_from_peers=2 bytes_from_peers=17 not_invited=1

| Setting | Default | Meaning |
|-|-|-|
| `RELAY_SECRET` | | At least 16 random bytes, from which each device's key is derived |
| `--host` | | The address to listen on |
| `--port` | 7400 | Where devices send their requests and data |
| `--first-port`, `--last-port` | 20000, 20499 | The relay addresses. Each takes one open file |
| `--public` | `--host` | The IP address that peers see. It's needed with `0.0.0.0` or `::`, or behind a NAT |

The relay logs its totals and the reasons for its drops each minute, and when SIGTERM stops it. A
device can ask for its own session's. It runs on one core, and on a small machine's loopback it
forwarded over 200,000 voice-sized packets a second in 4 MB of memory.

## What's proved
These hold for every datagram, given what the parser, the signature check and the cookie check say
of it. Those three are only tested, as is the loop that reads the sockets.

- A peer's packet reaches a caller only while that peer is invited and the session is live. It's
  then sent whole to the session's confirmed address, unless it's too large or forges a relay address.
- Only a signed, fresh `invite` that lists a peer invites it, and for 5 minutes.
- A caller's data leaves only if it came from the confirmed address, and only for the invited peer
  that it named.
- A datagram at the main port gets at most one reply. Unless its sender is the session's confirmed
  address, the reply is no larger than the datagram.
- A session starts at, or moves to, only an address that has just returned its cookie. A move also
  needs the session's signature and a number above every accepted one, and a request without such a
  number leaves the session as it was, apart from its counts. So a delayed one can't move it back.
- A channel carries only its own peer's packets. Its number isn't bound to another peer, and a relay
  address isn't given to another session, until 5 minutes after it has expired.
- Each decision about a datagram is recorded once, and adds one to the sum of the relay's counts of
  requests, packets and drops.
- No index or sum can crash the relay. It checks a few assumptions as it runs, and would stop if one
  failed: that the clock doesn't go back, a datagram has a sender, a slot exists, and no count passes
  2^63.

## What's only tested
- The bytes on the wire, the keys and signatures, and that a cookie is good for one address and 10 seconds.
- That a peer is sent nothing before it has spoken, and that its packets use the right socket.
- That valid requests succeed, sessions last as long as they should, and the quotas hold.
- Which reason a drop is given, each session's report, and the log.

The tests include a model of the protocol on a network that delays, repeats and redirects requests,
and a script that runs the built relay with every address in use.

## What it doesn't do
- Data is neither signed nor encrypted. Someone who can forge a caller's or an invited peer's source
  address can inject packets, so protect the audio itself, as SRTP does.
- The limit on bytes doesn't protect a peer that seems to have spoken. One packet with an invited
  peer's source address, even an empty or a forged one, lets the caller send that peer any amount,
  for as long as it renews the invitation. So a device that has a key and can forge one packet can
  aim its own traffic at a stranger, though the relay sends no more than the device sends it.
- Someone who can both read and outrun a device's packets can put themselves on its path.
- Sessions are kept in memory, so a restart ends them. There's no limit on a session's bandwidth.
- Datagrams that the system discards before the relay reads them, as in a flood, aren't counted.
- No cryptographer has reviewed the protocol, or Stet's SHA-256.
