# Notes

## Open questions about the spec
None.

## Rules that must always hold
1. Packets pass between my session and a peer only while I have that peer invited. An invitation ends
   when it expires, when I dismiss the peer, or when the peer's relay address is given to a new caller.
   Nothing more passes until my next `invite` for that peer reaches the relay.
2. An address that isn't confirmed is never sent more bytes than it has sent. A peer is confirmed
   once it's invited and has spoken.
3. My session moves only when I answer a challenge from the new address. A request that was replayed,
   or overtaken by a later one, never moves it back or changes it.
4. A channel number rests before it means another peer, so a late packet can't reach the wrong one.
5. My relay address is mine alone until it expires, and it rests before anyone else gets it,
   unless the relay restarts.
6. Nothing is ever carried to or from a forbidden peer.
7. Dismissing a peer never disturbs my other peers' invitations or channels, or any other session.
8. Every packet that the relay reads is reported, either as carried or as dropped with a reason. Each
   count, added over all the usage lines so far, equals that count in the totals.
9. While a device's rate stays the same, what's carried for it in either direction, in any T seconds,
   never costs more than T + 1 seconds' worth. A packet between two callers costs its sender even if
   the receiver turns it down.
10. A blocked device has no live session, and nothing is carried for it.
11. A reload changes the limits only to what a regular file holds, and a failed one never stops the next.
12. A packet that the rules let through is never lost just because the relay is busy with other packets.
13. Every device's key follows the protocol's formula, from the very bytes of the operator's secret.

## Other rules
These are the ones that SPEC.md, README.md and PROTOCOL.md don't give.

### Starting and stopping
- Every relay address is opened at the start, so the relay won't start if one of its ports is taken.
- `--allow-peers` may be repeated, and the lists add up. An entry with a space, or with bits set after
  its prefix as in `10.1.2.3/16`, is malformed.
- At a shutdown, the packets that have been read are still sent.
- The log's totals count from the start, and leave out any reason that has had no drops.

### Sessions and peers
- A device's key doesn't expire. To shut a device out, block it or change the secret.
- A new session gets the lowest port that's free and has rested.
- A session that has ended refuses `report` too, so a device asks for that before `release`.
- A peer has spoken once its packet is charged, even if the send then fails.
- Two devices on two different relays can't reach each other, since each relay waits for the other to
  speak first.
- A session that has all 256 channels refuses even a dismissed peer a new number, with code 9. That peer
  can take its old one back.

### The relay's own addresses
- A packet from the network whose source is one of the relay's own addresses is dropped as not invited.
  At the main port it gets no reply, and only the log counts it. That covers a relay port at `--public`,
  at `--host`, and at `0.0.0.0` or `::`.
- If `--host` is `0.0.0.0`, `::` or a name, every address that the machine has at the start counts as
  the relay's own, and it won't start if the system can't list them.
- A NAT64 (64:ff9b::/96) or 6to4 (2002::/16) address is inner if the IPv4 address inside it is.

### Limits
- A line of the limits file may end with CR LF, and spaces and tabs around it are ignored, even before
  a `#`. A comment can't follow a limit. A rate is digits alone, and may have leading zeros.
- `--limits /dev/stdin` can be reloaded if it's redirected from a regular file. `/dev/null` isn't one.
- A device has its allowances from when it has a rate, even if it has never had a session. So one that
  arrives just after its rate was raised starts with the old rate's worth.
- If the sender of a packet between two callers can't afford it, it's dropped as `over_limit`, whatever
  the receiver would have done with it.

### The sample client
- It gives up on a request after five tries. It keeps the packets that came meanwhile for `receive`,
  in order.
