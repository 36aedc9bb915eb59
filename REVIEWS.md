# Reviews

## 2027-01-07, at ca8f119

### Bug: a secret of raw random bytes locks out every device
- **Input:** Start the relay with a secret that isn't UTF-8, as in bash:

      RELAY_SECRET=$'\x9f\x3a\xc1\xe7\x52\x8b\xd4\xf6\x0d\x71\xb8\xa5\xee\x2c\x93\x04' tmp/main --host 127.0.0.1

  Derive ann's key from those 16 bytes by PROTOCOL.md's formula, and send `allocate`. (demo/device.py
  can't take such a secret, so give its `Device` the key.)
- **Right answer:** A challenge, and then an address. README.md asks for "at least 16 random bytes", and
  PROTOCOL.md says that keys come from `SHA-256(RELAY_SECRET)`. If only text is meant, the start should be
  refused.
- **What it did:** It started with no warning, never replied, and counted each request as `bad_signature`.
  That happened with 20 of 20 secrets of 16 random nonzero bytes. Hex and other UTF-8 secrets work.
- **The minimum size is missed too.** The 4 bytes `$'\xff\xff\xff\xff'` should be refused with exit code 2,
  but the relay starts. It then gives an address to a key that's derived from another secret, U+10FEFF
  four times.

### For the owner to decide
I saw each of these. All but the last three are already named in README.md or NOTES.md.
1. **A stranger can take a caller's place on a channel.** Ann binds 0x4002 to Bo's relay address, and he
   releases it. Five minutes later Eve is given it, and invites Ann. After Ann's next renewal of that
   invitation, Eve's packets arrive on 0x4002, and Eve gets what Ann sends for Bo.
2. **A peer that has spoken can be sent any amount.** One empty packet let a caller send it 1.2 MB. If
   that packet was forged, SPEC.md's limit on bytes doesn't protect the address.
3. **A delayed `move` takes a session back, if only data has overtaken it.** The device had returned to
   its confirmed address, and then heard nothing until its next `renew`. SPEC.md says "never".
4. **Addresses don't rest across a restart.** Eve got Ann's port, invited Ann's peer, and got its packet.
5. **An empty limits file lifts every block on SIGHUP,** so a reload that meets a half-written file can.
6. **Dismissed peers can use up the channels.** After 256 rounds of `invite`, `bind` to a new number and
   `dismiss`, a new channel for any peer got code 9, though none was live. This is NOTES.md's open question.
7. **A stranger's flood at the main port costs other callers packets:** 8 of 53, with two senders on loopback.
8. **Sixteen device keys can fill the default 500 addresses,** by allocating and releasing 32 each. Everyone
   else then gets code 2 while those rest.
9. **With `--limits /dev/stdin` fed by a pipe, SIGHUP lifts every block,** and logs `limits reloaded`.
10. **If the limits file has become a named pipe with no writer, one SIGHUP stops all later ones.** With a
    plain file back in place, another SIGHUP had blocked nobody and logged nothing after 70 seconds.

### What else I tried, and found right
All of it ran on the built relay, on loopback, so `--host` was never `0.0.0.0` or `::`.
- The lifetimes and rests of sessions, invitations and channels, a few seconds on each side of their ends,
  in a real 15-minute run. A second `dismiss` during a rest, and a new holder's empty report.
- 60,000 random invites, dismissals, binds, moves, packets and malformed requests among 8 sessions of 4
  limited devices. No uninvited or dismissed peer got through, and the usage added up to the totals.
- Replayed and challenged requests, the largest request number, and a session that invites itself.
- Floods at a relay address and at the main port, with a reload every 20 ms and then SIGTERM.
- 15,000 sessions with 64-byte names, too few open files, and `::1`, IPv4-mapped and named hosts.
- Odd lines in the limits file, and a file or folder that's replaced, removed or reached by a changing link.

### What's called proved
README.md said that a new session is proved to inherit no count. In a scratch copy that gave it the last
holder's counts, all 180 claims and 136 tests still passed. The relay does this right, but nothing checks it.

## 2027-01-07, a second review, at 30f2887
The code hasn't changed since the review above, so its bug still stands.

### Bug 1: bursts lose packets as `send_failed`, though no socket is full
- **Input:** Start the relay with `--host 127.0.0.1` and no limits. 200 devices each invite a plain peer of
  their own. Once a second, for 10 seconds, each peer sends its caller 40 packets of 160 bytes back to back,
  as after a stall in the network. Two processes sent them, for 100 peers each.
- **Right answer:** All 80,000 arrive. PROTOCOL.md keeps `send_failed` for a datagram that the system refused
  or hadn't taken after 5 milliseconds, and the system had room for them all. README.md also allows it when
  the relay is paused on an overloaded machine, and gives 2 in 1.2 million. Here the relay used about 3% of
  a core overall, and the other cores had only the senders to run.
- **What it did:** It read them all, and dropped 1,558 to 1,640 as `send_failed` in each of four runs, two of
  them with a release build. That's 2%, or a packet from four bursts in five. The lost packet was always the
  17th of its burst. `SndbufErrors` and `RcvbufErrors` in /proc/net/snmp didn't move.
- **To see it without racing the relay:** Stop it with SIGSTOP, send 33 packets to each of 500 sessions, and
  send SIGCONT. Every session lost its 17th. With 100 packets each, nearly all lost their 17th, 50th and 83rd.
  With 50 sessions of 50 packets, none was lost.
- Evenly paced voice is fine: 500 callers at 50 packets a second each way lost none of 500,000.

### Bug 2: the sample client doesn't repeat a lost request while a peer is talking
- **Input:** Put a proxy between demo/device.py's `Device` and the relay, which loses the first `dismiss` and
  nothing else. Ann invites P, who sends 50 packets a second, and then she calls `dismiss(P)`.
- **Right answer:** It's sent again with a new number, as PROTOCOL.md says, and P is cut off. That takes
  2 seconds if P is silent. A peer that keeps sending is the one that `dismiss` was added for.
- **What it did:** `dismiss` hung for 302 seconds, until P's invitation had expired by itself. It sent nothing
  in that time, and put 14,872 of P's packets in its inbox. When P talked for 20 seconds, it took 22.

### For the owner to decide
I saw each of these. The numbers carry on from the list above.

11. **One more packet can arrive after a `dismiss` has got `done`,** though no socket is full. With the peer
    flooding, that happened in 59 of 100 tries, and never with more than one packet. Rule 13 says "nothing
    more". README.md says that a dismissal applies when a packet is read, but names only a full socket.
12. **A stranger's flood at addresses that nobody holds silences what callers send.** Three senders flooded
    400 unused addresses, in bursts of 64 at each. 100 callers lost about 65% of their voice packets to peers,
    and none of those from peers. Nearly all were discarded at the main port, so no report or log counts
    them. README.md says that a flood can crowd out callers. An even 150,000 a second cost them nothing.
13. **The sample client answers every `lost` hint.** 50 packets sent from a new network led to 51 `renew`
    requests within a second. PROTOCOL.md asks for about one a second at most.
14. **Another program of the same user can bind a relay address while the relay runs,** if it sets
    `SO_REUSEPORT`. Stet's documentation says so, and README.md doesn't. A second relay is always refused.

### What else I tried, and found right
All of it ran on loopback, so `--host` was still never `0.0.0.0` or `::`.
- Forged sources, from a raw socket: port 0, the broadcast address, the main port, and held and unused relay
  addresses, each invited and sent to. Nothing looped or stopped the relay, and every drop was counted.
- A caller and a peer whose sockets have closed, beside a live call, which lost nothing.
- Two relays started at once on the same ports, 600 times. Exactly one started each time.
- Reloads in both the plain and the release build: a file that's renamed over, relinked or in a swapped
  folder, and 17 odd paths. In the plain build, also under `nohup`, and with 2 million lines (0.7 seconds).
- 15,000 usage lines into a pipe at shutdown, names that look like secrets or like the file's own words,
  and SIGINT, SIGQUIT and SIGPIPE.
- 17 spellings of `--allow-peers`, and secrets with spaces, a newline or 100,000 bytes.

I didn't check what README.md calls proved again.
