#!/usr/bin/env python3
"""Takes the built relay to its largest datagrams, and to the end of its quotas."""
import os
import sys

sys.dont_write_bytecode = True
from harness import join, open_peer, refusal_of, running_relay
from device import RENEW


def check_sizes():
    with running_relay(1) as (_, log):
        ann, peer = join("n" * 64), open_peer()
        ann.invite(peer.getsockname())
        peer.sendto(bytes(65_507), ann.address)
        for payload in b"", os.urandom(65_486):
            peer.sendto(payload, ann.address)
            assert ann.receive() == (peer.getsockname(), payload)
            ann.send(peer.getsockname(), payload)
            assert peer.recvfrom(65_536) == (payload, ann.address)

        ann.socket.send(b"")
        ann.socket.send(b"\x13" + bytes(65_506))
        assert refusal_of(lambda: ann.invite(*(("192.0.2.1", n) for n in range(255)))) == 4
        assert ann.report()["too_large"] == 1
    assert "bytes_to_peers=65486" in log[-1] and "dropped_malformed=1" in log[-1], log


def check_full_house():
    """Every address is in use with all the invitations that it can hold, and every caller moves."""
    with running_relay(500) as (_, log):
        peer, devices = open_peer(), [join(f"device-{n}") for n in range(500)]
        assert refusal_of(lambda: join("one too many")) == 2
        for device in devices:
            others = [("192.0.2.1", n) for n in range(63)]
            device.invite(*others, peer.getsockname())
            for n, endpoint in enumerate([*others, peer.getsockname()]):
                device.bind(0x7FFF - n, endpoint)
            device.change_network()
            device.ask(RENEW)

        for start in range(0, 500, 50):
            for device in devices[start:start + 50]:
                peer.sendto(device.port, device.address)
            for device in devices[start:start + 50]:
                assert device.receive() == (0x7FFF - 63, device.port)
    assert "sessions=500" in log[-1] and "packets_from_peers=500" in log[-1], log
    assert sum(line.startswith("info: usage ") for line in log) == 500, log


def check_dismissals():
    """The longest list is dismissed from a session that has all 256 channels, while a call goes on."""
    with running_relay(1) as (_, log):
        ann, friend, leaver = join("ann"), open_peer(), open_peer()
        ann.invite(friend.getsockname())
        ann.bind(0x7FFF, friend.getsockname())
        gone = [("192.0.2.1", n) for n in range(254)] + [leaver.getsockname()]
        for n, endpoint in enumerate(gone):
            ann.dismiss(*gone[:n])
            ann.invite(endpoint)
            ann.bind(0x4000 + n, endpoint)
        leaver.sendto(b"bye", ann.address)
        assert ann.receive() == (0x4000 + 254, b"bye")

        ann.change_network()
        ann.dismiss(*gone)
        leaver.sendto(b"still here", ann.address)
        friend.sendto(b"hello", ann.address)
        assert ann.receive() == (0x7FFF, b"hello")
        ann.send(0x4000 + 254, b"anyone?")

        ann.invite(leaver.getsockname())
        assert refusal_of(lambda: ann.bind(0x5000, leaver.getsockname())) == 9
        ann.bind(0x4000 + 254, leaver.getsockname())
        leaver.sendto(b"back", ann.address)
        assert ann.receive() == (0x4000 + 254, b"back")
    assert log[-1].endswith("dropped_unbound_channel=1 dropped_not_invited=1"), log


check_sizes()
check_full_house()
check_dismissals()
