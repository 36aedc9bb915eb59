#!/usr/bin/env python3
"""Runs the built relay with a limits file: its rates, and reloads from every kind of file."""
import itertools
import os
import select
import signal
import socket
import sys
import time

sys.dont_write_bytecode = True
from harness import join, refusal_of, running_relay
from device import RENEW


def write_limits(text):
    """Replaces the file, as an editor does."""
    with open("limits.new", "w") as file:
        file.write(text)
    os.replace("limits.new", "limits")


def send_sighup(relay, seconds=1):
    """Returns the line that's logged, which has to come within that time."""
    relay.send_signal(signal.SIGHUP)
    assert select.select([relay.stderr], [], [], seconds)[0], f"nothing was logged within {seconds} s of SIGHUP"
    return relay.stderr.readline()


def is_blocked(name):
    return {10: True, None: False}[refusal_of(lambda: join(name))]


def join_pair(*names):
    first, second = map(join, names)
    first.invite(second.address)
    second.invite(first.address)
    return first, second


def check_bulk_traffic():
    write_limits("* 20000")
    with running_relay(4, "--limits limits") as (_, log):
        (mallory, sink), (ann, bo) = join_pair("mallory", "sink"), join_pair("ann", "bo")
        start = time.monotonic()
        while time.monotonic() < start + 3:
            for speaker, listener in (ann, bo), (bo, ann):
                speaker.send(listener.address, bytes(160))
                assert listener.receive() == (speaker.address, bytes(160))
            next_frame = time.monotonic() + 0.02
            while time.monotonic() < next_frame:
                for _ in range(32):
                    mallory.send(sink.address, bytes(1200))
                mallory.ask(RENEW)  # Waiting for the relay keeps the system from discarding any.
        carried = mallory.report()["packets_to_peers"]
        assert 16 < carried <= (time.monotonic() - start + 1) * 20_000 / 1240, carried
    assert [line.endswith(" dropped_over_limit=0") for line in log[-5:-2]] == [True, True, False], log
    assert f'device="mallory" packets_to_peers={carried} ' in log[-3], log


def check_reloads():
    with running_relay(1) as (relay, _):
        relay.send_signal(signal.SIGHUP)
        join("ann")

    write_limits("")
    with running_relay(2, "--limits limits") as (relay, _):
        bo, many = join("bo"), "".join(f"device-{n} 1000000000\n" for n in range(100_000))
        write_limits(many + "bo blocked\nann fast")
        assert "--limits: line 100002 " in send_sighup(relay, seconds=60)
        bo.ask(RENEW)

        write_limits(many + "bo blocked")
        assert "limits reloaded" in send_sighup(relay, seconds=60)
        assert refusal_of(lambda: bo.ask(RENEW)) == 1 and refusal_of(lambda: join("bo")) == 10

        write_limits("")
        assert "limits reloaded" in send_sighup(relay)
        join("bo")


def check_limits_from_stdin():
    def closed_pipe():
        reader, writer = os.pipe()
        os.write(writer, b"mallory blocked")
        os.close(writer)
        return open(reader)

    with running_relay(2, "--limits /dev/stdin", open_stdin=closed_pipe) as (relay, log):
        assert is_blocked("mallory")
        line = send_sighup(relay)
        assert "reload failed" in line and "isn't a regular file" in line, line
        assert is_blocked("mallory") and not is_blocked("ann")
    assert not any("limits reloaded" in line for line in log), log

    write_limits("mallory blocked")
    with running_relay(2, "--limits /dev/stdin", open_stdin=lambda: open("limits")) as (relay, _):
        assert "limits reloaded" in send_sighup(relay)
        assert is_blocked("mallory") and not is_blocked("ann")


def check_limits_become_a_pipe():
    write_limits("mallory blocked")
    with running_relay(1, "--limits limits") as (relay, _):
        os.remove("limits")
        os.mkfifo("limits")
        assert "reload failed" in send_sighup(relay)
        assert is_blocked("mallory")

        write_limits("ann blocked")
        os.replace("limits", "linked")
        os.symlink("linked", "limits")
        assert "limits reloaded" in send_sighup(relay)
        assert is_blocked("ann") and not is_blocked("mallory")


def check_every_kind_of_file():
    """Only a regular file changes the limits, and the reload after any other kind still works."""
    def fed_pipe(path):
        os.mkfifo(path)
        held.append(open(os.open(path, os.O_RDWR), "wb", buffering=0))
        held[-1].write(b"* unlimited\n")

    def unix_socket(path):
        held.append(socket.socket(socket.AF_UNIX))
        held[-1].bind(path)

    def link_to(target):
        return lambda path: os.symlink(target, path)

    held, (_, terminal) = [], os.openpty()
    makers = [os.mkfifo, fed_pipe, unix_socket, os.mkdir, lambda path: None]
    makers += map(link_to, ["/dev/null", "/dev/zero", os.ttyname(terminal), "limits"])
    write_limits("device-0 blocked")
    with running_relay(20, "--limits limits") as (relay, _):
        for n, (make, is_linked) in enumerate(itertools.product(makers, [False, True])):
            os.remove("limits")
            make(f"odd-{n}" if is_linked else "limits")
            if is_linked:
                os.symlink(f"odd-{n}", "limits")
            line = send_sighup(relay)
            assert "reload failed" in line and is_blocked(f"device-{n}"), (n, line)

            if os.path.lexists("limits"):
                os.rename("limits", f"used-{n}")
            write_limits(f"device-{n + 1} blocked")
            assert "limits reloaded" in send_sighup(relay), n
            assert is_blocked(f"device-{n + 1}") and not is_blocked(f"device-{n}"), n


check_bulk_traffic()
check_reloads()
check_limits_from_stdin()
check_limits_become_a_pipe()
check_every_kind_of_file()
