#!/usr/bin/env python3
"""Keeps the built relay busy. A scene can't, since work takes no time there.

The machine mustn't be overloaded, since a relay that's paused as it sends drops that packet (README.md).
"""
import collections
import contextlib
import random
import socket
import subprocess
import sys
import time

sys.dont_write_bytecode = True
from harness import join_with_peer, numbered, open_peer, paused, running_relay
from device import (
    BIND, COUNTS, DISMISS, DONE, INVITE, RELEASE, RENEW, REPORT, mac, pack_endpoint, pack_peers,
)

# A system with small buffers would discard any more at the main port, before the relay saw them.
MAX_MAIN_BACKLOG = 150


def send_bursts(calls, count):
    for device, peer in calls:
        for n in range(count):
            peer.sendto(numbered(n), device.address)


def expect_bursts(calls, count):
    for device, peer in calls:
        for n in range(count):
            source, payload = device.receive()
            assert (source, payload) == (peer.getsockname(), numbered(n)), f"packet {n + 1} was lost"


def check_backlog(count):
    with running_relay(500) as (relay, log):
        calls = [join_with_peer(f"device-{n}") for n in range(500)]
        with paused(relay):
            send_bursts(calls, count)
        expect_bursts(calls, count)
    assert f" packets_from_peers={500 * count} " in log[-1] and "dropped" not in log[-1], log[-1]


def check_bursts_each_second():
    with running_relay(200) as (_, log):
        calls = [join_with_peer(f"device-{n}") for n in range(200)]
        for _ in range(5):
            next_burst = time.monotonic() + 1
            send_bursts(calls, 40)
            expect_bursts(calls, 40)
            time.sleep(max(0, next_burst - time.monotonic()))
    assert " packets_from_peers=40000 " in log[-1] and "dropped" not in log[-1], log[-1]


def check_shutdown_with_a_backlog():
    """Every packet that the relay has read is sent."""
    with running_relay(200) as (relay, log):
        calls = [join_with_peer(f"device-{n}") for n in range(200)]
        with paused(relay):
            send_bursts(calls, 100)
        expect_bursts(calls[:1], 1)
    assert "dropped" not in log[-1], log[-1]


def check_mixed_backlog(seed):
    """Whatever else is waiting, every kind of datagram that's due is sent once, and in its order."""
    rng, count = random.Random(seed), 300
    with running_relay(count) as (relay, log), open_peer() as stranger:
        calls = [join_with_peer(f"device-{n}") for n in range(count)]
        send_bursts(calls, 1)
        expect_bursts(calls, 1)
        for n, (device, _) in enumerate(calls):
            device.invite(calls[n ^ 1][0].address)

        due = collections.defaultdict(list)  # by the socket that should get them

        def frame(device, source, payload):
            return b"\xa0" + device.port + pack_endpoint(source) + payload

        with paused(relay):
            for device, peer in calls:
                for n in range(rng.randrange(60)):
                    payload = numbered(n, rng.choice([4, 160, 1200]))
                    if rng.random() < 0.2:
                        stranger.sendto(payload, device.address)
                    else:
                        peer.sendto(payload, device.address)
                        due[device.socket].append(frame(device, peer.getsockname(), payload))

            for n in range(MAX_MAIN_BACKLOG):
                at, payload = rng.randrange(count), numbered(n)
                (device, peer), (neighbor, _) = calls[at], calls[at ^ 1]
                kind = rng.choice(["to_peer", "to_neighbor", "request", "lost", "junk"])
                if kind == "to_peer":
                    device.send(peer.getsockname(), payload)
                    due[peer].append(payload)
                elif kind == "to_neighbor":
                    device.send(neighbor.address, payload)
                    due[neighbor.socket].append(frame(neighbor, device.address, payload))
                elif kind == "request":
                    device.send_request(RENEW)
                    done = bytes([DONE]) + device.port + device.number.to_bytes(8, "big")
                    due[device.socket].append(done + mac(device.key, done)[:16])
                elif kind == "lost":
                    stranger.sendto(b"\x40\x00" + device.port + payload, device.relay)
                    due[stranger].append(b"\xa1" + device.port)
                else:
                    device.socket.send(b"\0")

        for receiver, datagrams in due.items():
            arrived = read_up_to(receiver, len(datagrams))
            assert len(arrived) == len(datagrams), f"seed {seed}: {len(arrived)} of {len(datagrams)} came"
            assert by_stream(arrived) == by_stream(datagrams), seed
    assert "send_failed" not in log[-1], log[-1]


def read_up_to(receiver, count):
    arrived = []
    with contextlib.suppress(socket.timeout):
        while len(arrived) < count:
            arrived.append(receiver.recv(65536))
    return arrived


def by_stream(datagrams):
    """Groups a caller's packets by their peer, since only each peer's own have an order."""
    return sorted(datagrams, key=lambda datagram: datagram[:21] if datagram[0] == 0xA0 else b"")


FLOOD = """
import socket, sys, time
peer, end = socket.socket(fileno=int(sys.argv[1])), time.monotonic() + 8
while time.monotonic() < end:
    peer.sendto(bytes(160), ("127.0.0.1", int(sys.argv[2])))
"""


def check_dismissing_a_flood():
    with running_relay(1):
        ann, peer = join_with_peer("ann")
        ann.dismiss(peer.getsockname())

        # A `done` that found no room in her socket would cost 2 seconds.
        ann.socket.setsockopt(socket.SOL_SOCKET, socket.SO_RCVBUF, 4 << 20)
        command = [sys.executable, "-c", FLOOD, str(peer.fileno()), str(ann.address[1])]
        with subprocess.Popen(command, pass_fds=[peer.fileno()]) as flood:
            late = 0
            for _ in range(100):
                ann.invite(peer.getsockname())
                time.sleep(0.003)
                ann.dismiss(peer.getsockname())
                time.sleep(0.05)
                ann.inbox.clear()
                ann.ask(RENEW)  # Whatever came after the `done` is then in her inbox.
                late += bool(ann.inbox)
            flood.terminate()
        assert late == 0, f"a packet came after {late} of 100 dismissals"
        assert ann.report()["packets_from_peers"] > 0


def check_replies_against_packets(seed):
    """Each packet that a caller gets agrees with all the replies that she got before it."""
    rng = random.Random(seed)
    with running_relay(30) as (relay, _):
        for n in range(30):
            ann, peer = join_with_peer(f"device-{n}")
            source = peer.getsockname()
            bodies = {
                INVITE: pack_peers([source]),
                DISMISS: pack_peers([source]),
                BIND: b"\x40\x00" + pack_endpoint(source),
                REPORT: b"",
            }
            requests = [*rng.choices(list(bodies), k=rng.randrange(60)), RELEASE]
            with paused(relay):
                send_bursts([(ann, peer)], rng.randrange(100))
                for kind in requests:
                    ann.send_request(kind, bodies.get(kind, b""))

            is_invited, is_bound, heard = True, False, 0
            for kind in requests:
                while not DONE <= (datagram := ann.socket.recv(65536))[0] <= COUNTS:
                    assert is_invited, f"seed {seed}: a packet came after a dismiss"
                    assert datagram[0] == (0x40 if is_bound else 0xA0), f"seed {seed}: an old header"
                    heard += 1
                if kind == INVITE:
                    is_invited = True
                elif kind == DISMISS:
                    is_invited = is_bound = False
                elif kind == BIND:
                    is_bound = is_invited
                elif kind == REPORT:
                    assert int.from_bytes(datagram[35:43], "big") == heard, f"seed {seed}: an old count"

            ann.socket.settimeout(0.01)
            assert read_up_to(ann.socket, 1) == [], f"seed {seed}: a packet came after a release"


check_backlog(33)
check_backlog(100)
check_bursts_each_second()
check_shutdown_with_a_backlog()
for seed in range(3):
    check_mixed_backlog(seed)
check_dismissing_a_flood()
for seed in range(3):
    check_replies_against_packets(seed)
