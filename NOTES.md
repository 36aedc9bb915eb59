# Notes

## Open questions about the spec
None.

## Rules that must always hold
1. I never get a packet from a peer that I haven't invited, or whose invitation has expired.
2. An address that isn't confirmed is never sent more bytes than it has sent. A peer is confirmed
   once it's invited and has spoken.
3. My session moves only when I answer a challenge from the new address.
4. A request that was replayed, or overtaken by a later one, never moves my session back or changes it.
5. A channel number rests before it means another peer, so a late packet can't reach the wrong one.
6. My relay address is mine alone until it expires, and it rests before anyone else gets it,
   unless the relay restarts.
7. Every packet that the relay reads is reported, either as carried or as dropped with a reason.
8. An invitation never admits a caller who was given that relay address after I last sent it.
9. Nothing is ever carried to or from a forbidden peer.
10. While a device's rate stays the same, what's carried for it in either direction, in any T seconds,
    never costs more than T + 1 seconds' worth.
11. A blocked device has no live session, and nothing is carried for it.
12. Each count, added over all the usage lines so far, equals that count in the totals.
13. Once I've dismissed a peer, nothing more passes between it and that session until I invite it again.
14. Dismissing a peer leaves my other peers' invitations and channels, and every other session, as they
    were.
15. A packet between two callers costs its sender even if the receiver turns it down.
16. A packet that the rules let through is never lost just because the relay is busy with other packets.
17. Every device's key follows the protocol's formula, from the very bytes of the operator's secret.
18. A reload changes the limits only to what a regular file holds, and a failed one never stops the next.

## Other rules
PROTOCOL.md has the lifetimes, quotas and sizes, and README.md has the limits file and the usage lines.
- A device's key doesn't expire. To shut a device out, block it or change the secret.
- A peer has to speak first, so two devices on two different relays can't reach each other.
- Every relay address is opened at the start, so the relay won't start if one of its ports is taken.
- A new session gets the lowest port that's free and has rested.
- A packet from the network whose source is one of the relay's own addresses is dropped as not invited.
  At the main port it gets no reply, and only the log counts it. That covers a relay port at `--public`,
  at `--host`, and at `0.0.0.0` or `::`.
- If `--host` is `0.0.0.0`, `::` or a name, every address that the machine has at the start counts as
  the relay's own, and it won't start if the system can't list them.
- A NAT64 (64:ff9b::/96) or 6to4 (2002::/16) address is inner if the IPv4 address inside it is.
- `--allow-peers` may be repeated, and the lists add up. An entry with a space, or with bits set after
  its prefix as in `10.1.2.3/16`, is malformed.
- An `invite` counts from when it reaches the relay, which can't tell when it was sent.
- A dismissed peer's channel number rests for 5 minutes from the `dismiss` that ended its binding.
  Dismissing the peer again doesn't lengthen that.
- A dismissed peer's number counts toward the 256 while it rests, so a full session refuses that peer a
  new number with code 9. It can take its old one back.
- `dismiss` ends a peer's binding even if its invitation has already ended.
- A request that's challenged overtakes earlier ones too, but doesn't use up its own number.
- A session that has ended refuses `report` too, so a device asks for that before `release`.
- The log's totals count from the start, and leave out any reason that has had no drops.
- A line of the limits file may end with CR LF, and spaces and tabs around it are ignored, even before
  a `#`. A comment can't follow a limit. A rate is digits alone, and may have leading zeros.
- `--limits /dev/stdin` can be reloaded if it's redirected from a regular file. `/dev/null` isn't one.
- A device has its allowances from when it has a rate, even if it has never had a session. So one that
  arrives just after its rate was raised starts with the old rate's worth.
- If the sender of a packet between two callers can't afford it, it's dropped as `over_limit`, whatever
  the receiver would have done with it.
- At a shutdown, the packets that have been read are still sent.
- A peer has spoken once its packet is charged, even if the send then fails.
- A device whose packets were all lost to `send_failed` gets no usage line.
- Each try of a request by the sample client waits 2 seconds in all, whatever else arrives, and it gives
  up after five. It keeps the packets that came meanwhile for `receive`, in order.
