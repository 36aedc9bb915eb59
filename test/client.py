#!/usr/bin/env python3
"""Runs the sample client against the built relay, as it changes networks or a proxy loses its requests."""
import concurrent.futures
import select
import socket
import sys
import threading
import time

sys.dont_write_bytecode = True
from harness import RELAY, SECRET, join_with_peer, numbered, open_peer, running_relay
from device import ALLOCATE, BIND, DISMISS, DONE, INVITE, MOVE, RELEASE, RENEW, REPORT, Device, device_key


class Proxy:
    """Loses the first `losses` requests of one kind, and notes the time and number of each try.

    If `on_loss` is given, it's called in a new thread after each loss, with the request and a way to send
    to the client.
    """

    def __init__(self, kind, losses, on_loss=None):
        self.kind, self.losses, self.on_loss, self.tries = kind, losses, on_loss, []
        self.socket, self.upstream = open_peer(), {}
        threading.Thread(target=self.forward, daemon=True).start()

    def forward(self):
        while True:
            ready = select.select([self.socket, *self.upstream.values()], [], [])[0]
            for client, upstream in self.upstream.items():
                if upstream in ready:
                    self.socket.sendto(upstream.recv(65536), client)
            if self.socket in ready:
                self.pass_on(*self.socket.recvfrom(65536))

    def pass_on(self, datagram, client):
        if client not in self.upstream:
            self.upstream[client] = open_peer()
        if datagram[0] == self.kind:
            self.tries.append((time.monotonic(), int.from_bytes(datagram[3:11], "big")))
            if len(self.tries) <= self.losses:
                if self.on_loss:
                    arguments = datagram, lambda noise: self.socket.sendto(noise, client)
                    threading.Thread(target=self.on_loss, args=arguments, daemon=True).start()
                return
        self.upstream[client].sendto(datagram, RELAY)

    def join(self, name):
        return Device(self.socket.getsockname(), name, device_key(SECRET, name))


def check_lost_hint():
    """The client follows the relay's hint while it waits for a packet."""
    with running_relay(4):
        ann, peer = join_with_peer("ann")
        peer.sendto(b"hi", ann.address)
        assert ann.receive() == (peer.getsockname(), b"hi")

        ann.change_network()
        ann.send(peer.getsockname(), bytes(160))
        threading.Timer(0.5, peer.sendto, (b"again", ann.address)).start()
        assert ann.receive() == (peer.getsockname(), b"again")
        assert not select.select([peer], [], [], 0)[0], "the peer was sent something"
        counts = {name: count for name, count in ann.report().items() if count}
        assert counts == dict(requests=4, packets_from_peers=2, bytes_from_peers=7, wrong_address=1), counts


def check_lost_dismiss():
    with running_relay(1):
        proxy, peer = Proxy(DISMISS, losses=1), open_peer()
        ann = proxy.join("ann")
        ann.invite(peer.getsockname())

        def talk():
            for n in range(8 * 50):
                peer.sendto(numbered(n), ann.address)
                time.sleep(0.02)

        talker = threading.Thread(target=talk)
        talker.start()
        start = time.monotonic()
        ann.dismiss(peer.getsockname())
        took = time.monotonic() - start
        assert 2 <= took < 3, f"the dismiss took {took:.1f} seconds"
        (_, first), (_, second) = proxy.tries
        assert second > first

        heard = []
        try:
            while True:
                start = time.monotonic()
                heard.append(ann.receive())
        except socket.timeout:
            assert 2 <= time.monotonic() - start < 3
        assert len(heard) == ann.report()["packets_from_peers"] > 50
        assert heard == [(peer.getsockname(), numbered(n)) for n in range(len(heard))]
        talker.join()


# What arrives in place of a lost request's reply, and how many seconds after it.
STEADILY = [n / 20 for n in range(80)]
NOISES = {
    "nothing": (None, []),
    "packets": (lambda request: b"\xa0" + bytes(180), STEADILY),
    "one late packet": (lambda request: b"\x40\x00" + bytes(162), [1.5]),
    "hints": (lambda request: b"\xa1" + request[1:3], STEADILY),
    "other replies": (lambda request: bytes([DONE]) + bytes(26), STEADILY),
    "forged replies": (lambda request: bytes([DONE]) + request[1:11] + bytes(16), STEADILY),
    "empty datagrams": (lambda request: b"", STEADILY),
}


def check_tries(kind, losses, noise):
    """Makes a call that has every kind of request, and loses the first tries of one kind."""
    def make_noise(request, send):
        (make, times), start = NOISES[noise], time.monotonic()
        for at in times:
            time.sleep(max(0, start + at - time.monotonic()))
            send(make(request))

    case, peer = f"kind {kind:#x}, with {noise}", ("192.0.2.1", 5000)
    proxy = Proxy(kind, losses, make_noise)
    try:
        ann = proxy.join(f"{case} {losses}")
        ann.invite(peer)
        ann.bind(0x4000, peer)
        ann.change_network()
        ann.ask(RENEW)
        ann.dismiss(peer)
        ann.report()
        ann.ask(RELEASE)
        assert losses < 5 and ann.socket.gettimeout() == 2, case
        times = [at for at, _ in proxy.tries[:losses + 1]]
    except TimeoutError:
        assert losses == len(proxy.tries) == 5, case
        times = [at for at, _ in proxy.tries] + [time.monotonic()]
    waits = [later - earlier for earlier, later in zip(times, times[1:])]
    assert len(waits) == losses and all(1.5 < wait < 2.5 for wait in waits), f"{case}: waited {waits}"


def check_every_request():
    """Each try waits 2 seconds, whatever it's for and whatever arrives, and the fifth is the last."""
    kinds = ALLOCATE, RENEW, RELEASE, INVITE, BIND, MOVE, REPORT, DISMISS
    cases = [(kind, 1, noise) for kind in kinds for noise in NOISES]
    cases += [(DISMISS, losses, noise) for losses in (4, 5) for noise in NOISES]
    with running_relay(len(cases)), concurrent.futures.ThreadPoolExecutor(len(cases)) as pool:
        for outcome in [pool.submit(check_tries, *case) for case in cases]:
            outcome.result()


check_lost_hint()
check_lost_dismiss()
check_every_request()
