# The protocol
A device talks to the relay's *main port* over UDP. Numbers are big-endian, and sizes are in bytes.
A datagram that's malformed or wrongly signed gets no reply.

## Keys
`HMAC` is HMAC-SHA-256, and `+` joins bytes.

    device key  = HMAC(SHA-256(RELAY_SECRET), "device" + name)

The app's own server knows the secret, and gives each device its name (1 to 64 bytes) and its key.

## Requests and replies

    kind (1) | port (2) | number (8) | body | tag (16)

The tag is the first 16 bytes of the HMAC of all that comes before it. A request has to be at least
64 bytes long, so put zeros after a short body. A reply has its request's port and number, and is
signed with the same key.

| Kind | Request | Body | Reply if it works |
|-|-|-|-|
| 0x10 | allocate | cookie (24), size of name (1), name | allocated |

| Kind | Reply | Body |
|-|-|-|
| 0x90 | challenge | cookie (24), which is good for 10 seconds from the address that it was sent to |
