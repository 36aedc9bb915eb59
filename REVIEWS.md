# Reviews

## 2027-01-07, at ca8f119

### Bug: a secret of raw random bytes locks out every device
- **Input:** Start the relay with a secret that isn't UTF-8, as in bash:

      RELAY_SECRET=$'\x9f\x3a\xc1\xe7\x52\x8b\xd4\xf6\x0d\x71\xb8\xa5\xee\x2c\x93\x04' tmp/main --host 127.0.0.1

  Derive ann's key from those 16 bytes by PROTOCOL.md's formula, and send `allocate`. (demo/device.py
  can't take such a secret, so give its `Device` the key.)
- **Right answer:** A challenge, and then an address. README.md asks for "at least 16 random bytes", and
  PROTOCOL.md says that keys come from `SHA-256(RELAY_SECRET)`. If only text is meant, the start should be
  refused.
- **What it did:** It started with no warning, never replied, and counted each request as `bad_signature`.
  That happened with 20 of 20 secrets of 16 random nonzero bytes. Hex and other UTF-8 secrets work.
- **The minimum size is missed too.** The 4 bytes `$'\xff\xff\xff\xff'` should be refused with exit code 2,
  but the relay starts. It then gives an address to a key that's derived from another secret, U+10FEFF
  four times.

### For the owner to decide
I saw each of these. All but the last three are already named in README.md or NOTES.md.
1. **A stranger can take a caller's place on a channel.** Ann binds 0x4002 to Bo's relay address, and he
   releases it. Five minutes later Eve is given it, and invites Ann. After Ann's next renewal of that
   invitation, Eve's packets arrive on 0x4002, and Eve gets what Ann sends for Bo.
2. **A peer that has spoken can be sent any amount.** One empty packet let a caller send it 1.2 MB. If
   that packet was forged, SPEC.md's limit on bytes doesn't protect the address.
3. **A delayed `move` takes a session back, if only data has overtaken it.** The device had returned to
   its confirmed address, and then heard nothing until its next `renew`. SPEC.md says "never".
4. **Addresses don't rest across a restart.** Eve got Ann's port, invited Ann's peer, and got its packet.
5. **An empty limits file lifts every block on SIGHUP,** so a reload that meets a half-written file can.
6. **Dismissed peers can use up the channels.** After 256 rounds of `invite`, `bind` to a new number and
   `dismiss`, a new channel for any peer got code 9, though none was live. This is NOTES.md's open question.
7. **A stranger's flood at the main port costs other callers packets:** 8 of 53, with two senders on loopback.
8. **Sixteen device keys can fill the default 500 addresses,** by allocating and releasing 32 each. Everyone
   else then gets code 2 while those rest.
9. **With `--limits /dev/stdin` fed by a pipe, SIGHUP lifts every block,** and logs `limits reloaded`.
10. **If the limits file has become a named pipe with no writer, one SIGHUP stops all later ones.** With a
    plain file back in place, another SIGHUP had blocked nobody and logged nothing after 70 seconds.

### What else I tried, and found right
All of it ran on the built relay, on loopback, so `--host` was never `0.0.0.0` or `::`.
- The lifetimes and rests of sessions, invitations and channels, a few seconds on each side of their ends,
  in a real 15-minute run. A second `dismiss` during a rest, and a new holder's empty report.
- 60,000 random invites, dismissals, binds, moves, packets and malformed requests among 8 sessions of 4
  limited devices. No uninvited or dismissed peer got through, and the usage added up to the totals.
- Replayed and challenged requests, the largest request number, and a session that invites itself.
- Floods at a relay address and at the main port, with a reload every 20 ms and then SIGTERM.
- 15,000 sessions with 64-byte names, too few open files, and `::1`, IPv4-mapped and named hosts.
- Odd lines in the limits file, and a file or folder that's replaced, removed or reached by a changing link.

### What's called proved
README.md said that a new session is proved to inherit no count. In a scratch copy that gave it the last
holder's counts, all 180 claims and 136 tests still passed. The relay does this right, but nothing checks it.
