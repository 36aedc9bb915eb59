#!/usr/bin/env python3
"""A small client for the relay, written from PROTOCOL.md.

Run as a program, it makes a call that changes networks halfway through:

    RELAY_SECRET=... python3 demo/device.py HOST PORT
"""
import hashlib
import hmac
import ipaddress
import os
import socket
import struct
import sys
import time

ALLOCATE, RENEW, RELEASE, INVITE, BIND, MOVE, REPORT, DISMISS = range(0x10, 0x18)
CHALLENGE, ALLOCATED, DONE, REFUSED, COUNTS = range(0x90, 0x95)
COUNT_NAMES = """requests packets_to_peers bytes_to_peers packets_from_peers bytes_from_peers
    malformed bad_signature stale_request no_session wrong_address unbound_channel not_invited
    peer_not_heard too_large send_failed peer_forbidden over_limit""".split()
TIMEOUT = 2  # In seconds, for each try of a request, and for `receive`.


class Refused(Exception):
    """Holds the relay's code."""


def mac(key, message):
    return hmac.digest(key, message, "sha256")


def device_key(secret, name):
    """In a real app the app's server does this, and the device never sees the secret."""
    if isinstance(secret, str):
        secret = secret.encode()
    return mac(hashlib.sha256(secret).digest(), b"device" + name.encode())


def pack_endpoint(endpoint):
    host, port = endpoint[:2]
    address = ipaddress.ip_address(host if ":" in host else "::ffff:" + host)
    return address.packed + struct.pack(">H", port)


def pack_peers(peers):
    return bytes([len(peers)]) + b"".join(map(pack_endpoint, peers))


def unpack_endpoint(data):
    address = ipaddress.IPv6Address(data[:16])
    return str(address.ipv4_mapped or address), int.from_bytes(data[16:18], "big")


def open_socket(relay):
    opened = socket.socket(socket.AF_INET6 if ":" in relay[0] else socket.AF_INET, socket.SOCK_DGRAM)
    opened.settimeout(TIMEOUT)
    return opened


class Device:
    def __init__(self, relay, name, key):
        self.relay, self.number, self.inbox = relay, 0, []
        self.change_network()
        nonce, cookie = os.urandom(8), bytes(24)
        named = bytes([len(name.encode())]) + name.encode()
        while True:
            kind, body = self._exchange(key, ALLOCATE, lambda: bytes(2) + nonce, cookie + named)
            if kind == ALLOCATED:
                break
            cookie = body
        self.address = unpack_endpoint(body)
        self.port = body[16:18]
        self.key = mac(key, b"session" + nonce + body[18:])

    def change_network(self):
        """Opens a new socket, which is all that the relay sees of a change of network."""
        self.socket = open_socket(self.relay)
        self.socket.connect(self.relay)

    def _next_header(self):
        self.number += 1
        return self.port + struct.pack(">Q", self.number)

    def _read_before(self, deadline):
        """Returns the next datagram that isn't empty, or None once the deadline has passed."""
        usual = self.socket.gettimeout()
        try:
            while (left := deadline - time.monotonic()) > 0:
                self.socket.settimeout(left)
                if datagram := self.socket.recv(65536):
                    return datagram
        except socket.timeout:
            pass
        finally:
            self.socket.settimeout(usual)
        return None

    def _send_signed(self, key, kind, header, body):
        request = (bytes([kind]) + header + body).ljust(48, b"\0")
        self.socket.send(request + mac(key, request)[:16])

    def _exchange(self, key, kind, next_header, body):
        for _ in range(5):
            header = next_header()
            self._send_signed(key, kind, header, body)

            # One deadline covers the whole try, or a peer that keeps talking would put off the next.
            deadline = time.monotonic() + TIMEOUT
            while reply := self._read_before(deadline):
                if not CHALLENGE <= reply[0] <= COUNTS:
                    self.inbox.append(reply)
                elif reply[1:11] == header and hmac.compare_digest(
                    reply[-16:], mac(key, reply[:-16])[:16]
                ):
                    if reply[0] == REFUSED:
                        raise Refused(reply[11])
                    return reply[0], reply[11:-16]
        raise TimeoutError("the relay doesn't answer")

    def send_request(self, kind, body=b""):
        """Sends a request once, and doesn't wait for its reply."""
        self._send_signed(self.key, kind, self._next_header(), body)

    def ask(self, kind, body=b""):
        """Sends a request, and first moves the session here if the relay challenges it."""
        while True:
            answer, contents = self._exchange(self.key, kind, self._next_header, body)
            if answer != CHALLENGE:
                return contents
            self._exchange(self.key, MOVE, self._next_header, contents)

    def invite(self, *peers):
        self.ask(INVITE, pack_peers(peers))

    def dismiss(self, *peers):
        self.ask(DISMISS, pack_peers(peers))

    def bind(self, channel, peer):
        self.ask(BIND, struct.pack(">H", channel) + pack_endpoint(peer))

    def report(self):
        return dict(zip(COUNT_NAMES, (n for (n,) in struct.iter_unpack(">Q", self.ask(REPORT)))))

    def send(self, peer, payload):
        """`peer` is a channel number, or a host and a port."""
        if isinstance(peer, int):
            self.socket.send(struct.pack(">H", peer) + self.port + payload)
        else:
            self.socket.send(b"\x20" + self.port + pack_endpoint(peer) + payload)

    def receive(self):
        """Returns the next packet's peer, in the form that `send` takes, and its payload."""
        while True:
            frame = self.inbox.pop(0) if self.inbox else self.socket.recv(65536)
            if frame[0] == 0xA0:
                return unpack_endpoint(frame[3:]), frame[21:]
            if 0x40 <= frame[0] <= 0x7F:
                return int.from_bytes(frame[:2], "big"), frame[4:]
            if frame[0] == 0xA1:
                self.ask(RENEW)


def main():
    relay, secret = (sys.argv[1], int(sys.argv[2])), os.environb[b"RELAY_SECRET"]
    ann, bo = (Device(relay, name, device_key(secret, name)) for name in ("ann", "bo"))
    print("ann is at port", ann.address[1], "and bo is at port", bo.address[1])
    for device, other in (ann, bo), (bo, ann):
        device.invite(other.address)
        device.bind(0x4000, other.address)

    bo.send(0x4000, b"hello")
    print("on wireless, ann hears", ann.receive()[1].decode())
    ann.change_network()
    ann.ask(RENEW)
    open_socket(relay).sendto(b"psst", ann.address)
    bo.send(0x4000, b"still there?")
    print("on cellular, ann hears", ann.receive()[1].decode())
    print("ann's report:", *(f"{name}={n}" for name, n in ann.report().items() if n))
    for device in ann, bo:
        device.ask(RELEASE)


if __name__ == "__main__":
    main()
