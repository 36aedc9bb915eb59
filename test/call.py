#!/usr/bin/env python3
"""Makes calls through the built relay, on real sockets."""
import os
import signal
import subprocess
import sys

sys.dont_write_bytecode = True
from harness import DEMO, PORT, RAW_SECRET, SECRET, environment, join, join_with_peer, open_peer, running_relay


def check_demo(secret):
    with running_relay(2, secret=secret):
        command = [sys.executable, os.path.join(DEMO, "device.py"), "127.0.0.1", str(PORT)]
        printed = subprocess.check_output(command, env=environment(secret), text=True, timeout=30)
    assert "on cellular, ann hears still there?" in printed, printed


def check_forbidden_peers():
    with running_relay(2, "--public 203.0.113.5 --allow-peers 127.0.0.4") as (_, log):
        eve = join("eve")
        service, stranger, media = (open_peer(f"127.0.0.{n}") for n in (2, 3, 4))
        eve.invite(service.getsockname(), media.getsockname())
        eve.send(service.getsockname(), b"query")
        for peer in service, stranger, media:
            peer.sendto(b"hello", ("127.0.0.1", eve.address[1]))
        assert eve.receive() == (media.getsockname(), b"hello")
        for peer in service, media:
            eve.send(peer.getsockname(), b"query")
        assert media.recv(100) == b"query"
        report = eve.report()
        names = "packets_to_peers", "not_invited", "peer_not_heard", "peer_forbidden"
        assert [report[name] for name in names] == [1, 1, 0, 3], report
    assert log[-1].endswith("dropped_peer_forbidden=3"), log

    with running_relay(1):  # Its own host is inner, so it forbids nobody.
        eve, service = join("eve"), open_peer("127.0.0.2")
        eve.invite(service.getsockname())
        service.sendto(b"hello", eve.address)
        assert eve.receive() == (service.getsockname(), b"hello")
        eve.send(service.getsockname(), b"query")
        assert service.recv(100) == b"query"


def check_sigint():
    with running_relay(4) as (relay, log):
        ann, peer = join_with_peer("ann")
        peer.sendto(bytes(160), ann.address)
        assert ann.receive() == (peer.getsockname(), bytes(160))
        relay.send_signal(signal.SIGINT)
        assert relay.wait(timeout=10) == 0
    carried = "packets_to_peers=0 bytes_to_peers=0 packets_from_peers=1 bytes_from_peers=160"
    assert log[-2:] == [
        f'info: usage device="ann" {carried} dropped_over_limit=0',
        f"info: traffic sessions=1 requests=3 {carried}",
    ], log


check_demo(SECRET)
check_demo(RAW_SECRET)
check_forbidden_peers()
check_sigint()
