#!/usr/bin/env python3
"""Keeps the built relay busy. A scene can't, since work takes no time there."""
import sys
import time

sys.dont_write_bytecode = True
from harness import join_with_peer, numbered, paused, running_relay


def send_bursts(calls, count):
    for device, peer in calls:
        for n in range(count):
            peer.sendto(numbered(n), device.address)


def expect_bursts(calls, count):
    for device, peer in calls:
        for n in range(count):
            source, payload = device.receive()
            assert (source, payload) == (peer.getsockname(), numbered(n)), f"packet {n + 1} was lost"


def check_backlog(count):
    with running_relay(500) as (relay, log):
        calls = [join_with_peer(f"device-{n}") for n in range(500)]
        with paused(relay):
            send_bursts(calls, count)
        expect_bursts(calls, count)
    assert f" packets_from_peers={500 * count} " in log[-1] and "dropped" not in log[-1], log[-1]


def check_bursts_each_second():
    with running_relay(200) as (_, log):
        calls = [join_with_peer(f"device-{n}") for n in range(200)]
        for _ in range(5):
            next_burst = time.monotonic() + 1
            send_bursts(calls, 40)
            expect_bursts(calls, 40)
            time.sleep(max(0, next_burst - time.monotonic()))
    assert " packets_from_peers=40000 " in log[-1] and "dropped" not in log[-1], log[-1]


check_backlog(33)
check_backlog(100)
check_bursts_each_second()
