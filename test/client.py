#!/usr/bin/env python3
"""Runs the sample client against the built relay, through a proxy that loses requests."""
import select
import socket
import sys
import threading
import time

sys.dont_write_bytecode = True
from harness import RELAY, SECRET, numbered, open_peer, running_relay
from device import DISMISS, Device, device_key


class Proxy:
    """Loses the first `losses` requests of one kind, and notes the time and number of each try."""

    def __init__(self, kind, losses):
        self.kind, self.losses, self.tries = kind, losses, []
        self.socket, self.upstream = open_peer(), {}
        threading.Thread(target=self.forward, daemon=True).start()

    def forward(self):
        while True:
            ready = select.select([self.socket, *self.upstream.values()], [], [])[0]
            for client, upstream in self.upstream.items():
                if upstream in ready:
                    self.socket.sendto(upstream.recv(65536), client)
            if self.socket in ready:
                self.pass_on(*self.socket.recvfrom(65536))

    def pass_on(self, datagram, client):
        if client not in self.upstream:
            self.upstream[client] = open_peer()
        if datagram[0] == self.kind:
            self.tries.append((time.monotonic(), int.from_bytes(datagram[3:11], "big")))
            if len(self.tries) <= self.losses:
                return
        self.upstream[client].sendto(datagram, RELAY)

    def join(self, name):
        return Device(self.socket.getsockname(), name, device_key(SECRET, name))


def check_lost_dismiss():
    with running_relay(1):
        proxy, peer = Proxy(DISMISS, losses=1), open_peer()
        ann = proxy.join("ann")
        ann.invite(peer.getsockname())

        def talk():
            for n in range(8 * 50):
                peer.sendto(numbered(n), ann.address)
                time.sleep(0.02)

        talker = threading.Thread(target=talk)
        talker.start()
        start = time.monotonic()
        ann.dismiss(peer.getsockname())
        took = time.monotonic() - start
        assert 2 <= took < 3, f"the dismiss took {took:.1f} seconds"
        (_, first), (_, second) = proxy.tries
        assert second > first

        heard = []
        try:
            while True:
                start = time.monotonic()
                heard.append(ann.receive())
        except socket.timeout:
            assert 2 <= time.monotonic() - start < 3
        assert len(heard) == ann.report()["packets_from_peers"] > 50
        assert heard == [(peer.getsockname(), numbered(n)) for n in range(len(heard))]
        talker.join()


check_lost_dismiss()
