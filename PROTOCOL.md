# The protocol
A device talks to the relay's *main port* over UDP. Numbers are big-endian, and sizes are in bytes.
A datagram that's malformed or wrongly signed gets no reply.

An *endpoint* is 18 bytes: an IPv6 address, or an IPv4 one as ::ffff:a.b.c.d, and then a port.

## Keys
`HMAC` is HMAC-SHA-256, and `+` joins bytes.

    device key  = HMAC(SHA-256(RELAY_SECRET), "device" + name)
    session key = HMAC(device key, "session" + nonce + salt)

The app's own server knows the secret, and gives each device its name (1 to 64 bytes) and its key.

## Requests and replies

    kind (1) | port (2) | number (8) | body | tag (16)

The tag is the first 16 bytes of the HMAC of all that comes before it. A request has to be at least
64 bytes long, so put zeros after a short body. A reply has its request's port and number, and is
signed with the same key.

| Kind | Request | Body | Reply if it works |
|-|-|-|-|
| 0x10 | allocate | cookie (24), size of name (1), name | allocated |
| 0x11 | renew | | done |
| 0x12 | release | | done |
| 0x13 | invite | count (1), that many endpoints | done |
| 0x14 | bind | channel (2), peer (endpoint) | done |
| 0x15 | move | cookie (24) | done |
| 0x16 | report | | report |
| 0x17 | dismiss | count (1), that many endpoints | done |

| Kind | Reply | Body |
|-|-|-|
| 0x90 | challenge | cookie (24), which is good for 10 seconds from the address that it was sent to |
| 0x91 | allocated | the relay address (endpoint), salt (16) |
| 0x92 | done | |
| 0x93 | refused | code (1) |
| 0x94 | report | counts (8 each), as listed under Reports |

| Code | Why a request was refused |
|-|-|
| 1 | The session has ended |
| 2 | The relay has no free address |
| 3 | The device has 32 addresses, counting those that are resting |
| 4 | The session would have more than 64 invited peers, so none was invited or renewed |
| 5 | The peer isn't invited |
| 6 | The channel is bound to another peer |
| 7 | The channel is resting |
| 8 | The peer has another channel |
| 9 | The session has 256 channels, counting those that are resting |
| 10 | The device is blocked. Only `allocate` gets this, and it wins over the other codes |

## Getting an address
Send `allocate`, signed with the device key. Its port is 0, its number is a random *nonce*, and its
cookie is zeros. The reply is a challenge, so send it again with that cookie. It's safe to repeat:
the same nonce gets the same address.

Every other request is signed with the session key, and its port is the relay address's. Its number
has to be higher than any before it, starting from 1, or it's ignored. So if a reply doesn't come,
send the request again with a new number.

A session lasts 10 minutes from `allocate` or the latest `renew`, or until `release`. Its address
then rests for 5 minutes before it's given out again.

## Peers and data
A peer sends and receives plain UDP at the relay address. An invitation is for one host and port,
and lasts 5 minutes from the latest `invite` that lists it, or until `dismiss`. Traffic renews nothing.
The relay sends a peer nothing until a packet has come from it under that invitation.

A peer can also be another address of the same relay, which suits two devices that are both behind
strict NATs. Once each has invited the other's relay address, either may speak first.

When an address is given to a new session, every invitation for it ends, as if it had expired. Other
invitations and all channel bindings keep their times. A repeated `allocate` or a move ends nothing.

Between the device and the main port, each packet has a header. Its port is the relay address's.

    to a peer     0x20 | port (2) | peer (endpoint) | payload
    from a peer   0xa0 | port (2) | peer (endpoint) | payload

A payload has 0 to 65,486 bytes. Data isn't signed or encrypted, so use SRTP or the like inside it.
The relay only takes it from the session's confirmed address.

## Forbidden peers
A peer is *forbidden* if its host is one that the relay knows as its own, or is *inner*:

| Kind | Hosts |
|-|-|
| loopback | 127.0.0.0/8, ::1 |
| private | 10.0.0.0/8, 100.64.0.0/10, 172.16.0.0/12, 192.168.0.0/16, fc00::/7 |
| link-local | 169.254.0.0/16, fe80::/10 |
| multicast | 224.0.0.0/4, ff00::/8 |
| unspecified | 0.0.0.0, :: |

The relay addresses that callers are given are never forbidden, and if their host is itself inner,
no peer is. The operator can also allow some hosts. A caller's own address may be anywhere.

`invite` and `bind` treat a forbidden peer like any other, but every packet from it or for it is
dropped.

## Limits
The operator may give a device a rate, in bytes a second. It then has two allowances, which all its
sessions share: one for what it sends to peers, and one for what it gets from them. Each starts full,
holds one second's worth at most, and refills steadily.

A packet costs its payload plus 40 bytes. If the allowance covers that, it's charged and sent at once,
and a failed send isn't refunded. Otherwise it's dropped and costs nothing, and its peer hasn't spoken
by it. A packet between two callers is charged to its sender, and then to its receiver. It costs its
sender even if the receiver turns it down. Requests and replies are never limited or charged.

The operator may also block a device. Its live sessions then end as if it had released them, and its
`allocate` is challenged as usual and then refused. Unblocking it brings no session back.

## Channels
`bind` gives an invited peer a number from 0x4000 to 0x7fff, for 10 minutes from the latest `bind`.
That peer's packets then arrive with a shorter header, and the device may send with it too.

    either way    channel (2) | port (2) | payload

The peer's invitation still has to be renewed. When a binding expires or `dismiss` ends it, its number
rests for 5 minutes, during which it can only be bound to the same peer.

## Dismissing a peer
Send `dismiss` when a peer leaves a call, so that it can't use up the device's allowance. For each
peer that it lists:
- The invitation ends at once, and no longer counts toward the 64. Packets from the peer, or for its
  address, are dropped as `not_invited`.
- The peer's channel binding ends too, even if its invitation already had. Data on that channel is
  dropped as `unbound_channel`. The number rests from then, and counts toward the 256 while it does.
- The peer can be invited again straight away, and bound to a new number or its old one. It has to
  speak again before it's sent anything, unless it's another address of this relay.

It's safe to repeat, and is refused only if the session has ended. The list may be empty, or name a
peer twice, or one that isn't invited. The session keeps its address, its lifetime, its counts, its
allowances and its other peers. No other session changes, so a caller who is dismissed keeps their
own invitation for this address.

## Moving to another network
A request from any address but the confirmed one isn't carried out. Its reply is a challenge. Send
`move` with that cookie from the same address, and then repeat the request. Until the move, peers'
packets still go to the old address. The relay address, invitations and channels stay as they were.

    device, on cellular          relay
    renew, number 7       --->
                          <---   challenge
    move, number 8        --->   moves the session, and from now on ignores numbers up to 8
                          <---   done

So send `renew` whenever the network changes. A NAT can also change the address without the device
knowing. Data for one of the relay's ports, from an address that has no session there, is dropped
and gets this unsigned hint:

    lost          0xa1 | port (2)

Answer it with `renew` too, at most once a second or so, and from the network that the device now
uses, since a delayed packet brings the hint to an old one. If a few of those get no reply, the relay
has forgotten the session, as it does at a restart, so allocate again.

## Reports
A report counts the datagrams that named this session since it began. It starts with five counts:
requests answered, packets and payload bytes sent to peers, and packets and payload bytes passed on
from peers. Then comes a count of drops for each of these reasons, which the relay's log names too.

| Reason | The datagram |
|-|-|
| malformed | isn't in this protocol. Only the log counts these |
| bad_signature | is a request with the wrong tag |
| stale_request | is a request whose number isn't the highest so far |
| no_session | is for a port that has no live session |
| wrong_address | is data that didn't come from the confirmed address |
| unbound_channel | names a channel that isn't bound, or has expired |
| not_invited | is from or for a peer that isn't invited |
| peer_not_heard | is for a peer that hasn't sent anything yet |
| too_large | has a payload of over 65,486 bytes |
| send_failed | was to be passed on or answered, but the system refused it, or hadn't taken it after 5 milliseconds |
| peer_forbidden | is from or for an invited peer that's forbidden. This wins over too_large and peer_not_heard |
| over_limit | costs more than is left of the device's allowance, and has no other reason to be dropped |

A packet between two callers of one relay counts twice: as sent by one, and as passed on or dropped
for the other.
