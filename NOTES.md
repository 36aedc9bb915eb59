# Notes

## Open questions about the spec
- **Does it have to be TURN?** The spec names no wire format, and TURN has no challenge for a new
  address. The relay has a protocol of its own (PROTOCOL.md), so TURN clients can't use it.
- **Is a peer an "unconfirmed address"?** Peers send plain UDP, so they can't answer a challenge. A
  peer counts as confirmed once a caller has invited it and a packet has come from it. Until then it
  is sent nothing. So a peer has to speak first, unless it's another address of this relay, and two
  devices on two different relays can't reach each other. That one packet may be empty or forged, and
  the peer can then be sent any amount. Holding a peer to the bytes that it has sent would close that
  gap, but would cut off a call whenever one side is muted or only listens.
- **Should data overtake a delayed `move`?** Only a later request does, since data has no number. So
  if a device answers a challenge at home and goes straight back to cellular, a `move` that's held up
  for less than 10 seconds still takes the session home, until the device's next request. Numbering
  and signing data would close that, but would undo what channels save in header space.
- **May a caller invite a private or loopback address?** It may invite any. So that one forged packet
  can also open a service on the relay's own machine or network. Refusing such peers would close
  that, but would rule out a media server beside the relay.
- **Who may ask for an address?** The spec doesn't say, and an open relay carries anyone's traffic.
  Each device needs a key that's derived from the operator's secret. Keys don't expire, and the only
  way to revoke one is to change the secret.
- **Is a peer a host, or a host and a port?** It's a host and a port. All of the relay's addresses
  share a host, so inviting a whole host would invite every other caller.
- **Should an invitation for a relay address end with the caller who had it?** It doesn't. If it's
  renewed after that caller has gone, it admits whoever gets the address next, 5 minutes later or
  more. The alternative is to tie it to the session, so that the device has to invite again.
- **Should addresses rest after a restart?** They don't, so rule 6 holds only within one run. A peer
  that's still sending to an old address reaches its new holder, if that one has invited the same
  peer. The alternatives are to give out no address for the first 5 minutes, or to save the state.
- **Will there be more than one relay?** A relay doesn't know another's addresses. A device that has
  a key for two, and can forge packets, can put each session at the other's relay address, and one
  packet then goes round them 16,000 times. A list of the other relays, or a limit on a session's
  bandwidth, would stop that.
- **Should a send ever wait?** If a socket's send buffer is full, the relay waits for up to 10
  seconds, and at the main port every caller's requests and data wait behind it. Giving up sooner
  would keep the others talking, but would drop packets in a burst that would have got through.

## Rules that must always hold
1. I never get a packet from a peer that I haven't invited, or whose invitation has expired.
2. An address that isn't confirmed is never sent more bytes than it has sent.
3. My session moves only when I answer a challenge from the new address.
4. A request that was replayed, or overtaken by a later one, never moves my session back or changes it.
5. A channel number rests before it means another peer, so a late packet can't reach the wrong one.
6. My relay address is mine alone until it expires, and it rests before anyone else gets it.
7. Every packet that the relay reads is reported, either as carried or as dropped with a reason.

## Other rules
PROTOCOL.md has the lifetimes, quotas and sizes.
- Every relay address is opened at the start, so the relay won't start if one of its ports is taken.
- A new session gets the lowest port that's free and has rested.
- A packet from the network whose source is one of the relay's own addresses is dropped as not invited.
  At the main port it gets no reply, and only the log counts it. That covers a relay port at `--public`,
  at `--host`, and at `0.0.0.0` or `::`.
- If `--host` is `0.0.0.0`, `::` or a name, every address that the machine has at the start counts as
  the relay's own, and it won't start if the system can't list them.
- A request that's challenged overtakes earlier ones too, but doesn't use up its own number.
- A session that has ended refuses `report` too, so a device asks for that before `release`.
- The log's totals count from the start, and leave out any reason that has had no drops.
