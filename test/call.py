#!/usr/bin/env python3
"""Runs the built relay on real sockets: its options, a call, limits and the largest sizes."""
import itertools
import os
import select
import signal
import socket
import subprocess
import sys
import time

sys.dont_write_bytecode = True
from harness import (
    DEMO, PORT, PROGRAM, RELAY, SECRET, environment, join, open_peer, refusal_of, running_relay,
    write_limits,
)
from device import RENEW, Device


def check_options():
    def exit_code(options, secret=SECRET):
        command = [PROGRAM, *options.split()]
        return subprocess.run(command, env=environment(secret), capture_output=True, timeout=10).returncode

    assert exit_code("--host 127.0.0.1", secret="short") == 2
    assert exit_code("--host 127.0.0.1", secret=b"\xff" * 4) == 2
    assert exit_code("--host 127.0.0.1", secret=b"\xff" * 15) == 2
    assert exit_code("--host 0.0.0.0") == 2
    assert exit_code("--host 127.0.0.1 --first-port 9 --last-port 8") == 2
    assert exit_code("--host 127.0.0.1 --port 20001") == 2
    assert exit_code("--host 127.0.0.1 --port 0") == 2
    with open_peer() as taken:
        port = taken.getsockname()[1]
        assert exit_code(f"--host 127.0.0.1 --port {PORT} --first-port {port} --last-port {port}") == 1


RAW_SECRET = bytes.fromhex("9f3ac1e7528bd4f60d71b8a5ee2c9304")


def check_raw_secret():
    key = bytes.fromhex("c51a97af93707b049e7ca61978bb85107cf258938d1d90eb3a741bb79c2a8694")
    with running_relay(1, secret=RAW_SECRET):
        Device(RELAY, "ann", key)


def check_demo(secret):
    with running_relay(2, secret=secret):
        command = [sys.executable, os.path.join(DEMO, "device.py"), "127.0.0.1", str(PORT)]
        printed = subprocess.check_output(command, env=environment(secret), text=True, timeout=30)
    assert "on cellular, ann hears still there?" in printed, printed


def check_named_host():
    """For a name, as for 0.0.0.0, the relay asks the system for this machine's addresses."""
    with running_relay(1, "--public 203.0.113.1", host="localhost") as (_, log):
        pass
    assert "sessions=0" in log[-1], log


def check_forbidden_peers():
    with running_relay(2, "--public 203.0.113.5 --allow-peers 127.0.0.4") as (_, log):
        eve = join("eve")
        service, stranger, media = (open_peer(f"127.0.0.{n}") for n in (2, 3, 4))
        eve.invite(service.getsockname(), media.getsockname())
        eve.send(service.getsockname(), b"query")
        for peer in service, stranger, media:
            peer.sendto(b"hello", ("127.0.0.1", eve.address[1]))
        assert eve.receive() == (media.getsockname(), b"hello")
        for peer in service, media:
            eve.send(peer.getsockname(), b"query")
        assert media.recv(100) == b"query"
        report = eve.report()
        names = "packets_to_peers", "not_invited", "peer_not_heard", "peer_forbidden"
        assert [report[name] for name in names] == [1, 1, 0, 3], report
    assert log[-1].endswith("dropped_peer_forbidden=3"), log

    with running_relay(1):  # Its own host is inner, so it forbids nobody.
        eve, service = join("eve"), open_peer("127.0.0.2")
        eve.invite(service.getsockname())
        service.sendto(b"hello", eve.address)
        assert eve.receive() == (service.getsockname(), b"hello")
        eve.send(service.getsockname(), b"query")
        assert service.recv(100) == b"query"


def check_sizes():
    with running_relay(1) as (_, log):
        ann, peer = join("n" * 64), open_peer()
        ann.invite(peer.getsockname())
        peer.sendto(bytes(65_507), ann.address)
        for payload in b"", os.urandom(65_486):
            peer.sendto(payload, ann.address)
            assert ann.receive() == (peer.getsockname(), payload)
            ann.send(peer.getsockname(), payload)
            assert peer.recvfrom(65_536) == (payload, ann.address)

        ann.socket.send(b"")
        ann.socket.send(b"\x13" + bytes(65_506))
        assert refusal_of(lambda: ann.invite(*(("192.0.2.1", n) for n in range(255)))) == 4
        assert ann.report()["too_large"] == 1
    assert "bytes_to_peers=65486" in log[-1] and "dropped_malformed=1" in log[-1], log


def check_full_house():
    """Every address is in use with all the invitations that it can hold, and every caller moves."""
    with running_relay(500) as (_, log):
        peer, devices = open_peer(), [join(f"device-{n}") for n in range(500)]
        assert refusal_of(lambda: join("one too many")) == 2
        for device in devices:
            others = [("192.0.2.1", n) for n in range(63)]
            device.invite(*others, peer.getsockname())
            for n, endpoint in enumerate([*others, peer.getsockname()]):
                device.bind(0x7FFF - n, endpoint)
            device.change_network()
            device.ask(RENEW)

        for start in range(0, 500, 50):
            for device in devices[start:start + 50]:
                peer.sendto(device.port, device.address)
            for device in devices[start:start + 50]:
                assert device.receive() == (0x7FFF - 63, device.port)
    assert "sessions=500" in log[-1] and "packets_from_peers=500" in log[-1], log
    assert sum(line.startswith("info: usage ") for line in log) == 500, log


def check_dismissals():
    """The longest list is dismissed from a session that has all 256 channels, while a call goes on."""
    with running_relay(1) as (_, log):
        ann, friend, leaver = join("ann"), open_peer(), open_peer()
        ann.invite(friend.getsockname())
        ann.bind(0x7FFF, friend.getsockname())
        gone = [("192.0.2.1", n) for n in range(254)] + [leaver.getsockname()]
        for n, endpoint in enumerate(gone):
            ann.dismiss(*gone[:n])
            ann.invite(endpoint)
            ann.bind(0x4000 + n, endpoint)
        leaver.sendto(b"bye", ann.address)
        assert ann.receive() == (0x4000 + 254, b"bye")

        ann.change_network()
        ann.dismiss(*gone)
        leaver.sendto(b"still here", ann.address)
        friend.sendto(b"hello", ann.address)
        assert ann.receive() == (0x7FFF, b"hello")
        ann.send(0x4000 + 254, b"anyone?")

        ann.invite(leaver.getsockname())
        assert refusal_of(lambda: ann.bind(0x5000, leaver.getsockname())) == 9
        ann.bind(0x4000 + 254, leaver.getsockname())
        leaver.sendto(b"back", ann.address)
        assert ann.receive() == (0x4000 + 254, b"back")
    assert log[-1].endswith("dropped_unbound_channel=1 dropped_not_invited=1"), log


def check_reloads():
    with running_relay(1) as (relay, _):
        relay.send_signal(signal.SIGHUP)
        join("ann")

    write_limits("")
    with running_relay(2, "--limits limits") as (relay, _):
        def reload(text):
            write_limits(text)
            relay.send_signal(signal.SIGHUP)
            return relay.stderr.readline()

        bo, many = join("bo"), "".join(f"device-{n} 1000000000\n" for n in range(100_000))
        assert "--limits: line 100002 " in reload(many + "bo blocked\nann fast")
        bo.ask(RENEW)
        assert "limits reloaded" in reload(many + "bo blocked")
        assert refusal_of(lambda: bo.ask(RENEW)) == 1 and refusal_of(lambda: join("bo")) == 10
        assert "limits reloaded" in reload("")
        join("bo")


def send_sighup(relay):
    """Returns the line that's logged."""
    relay.send_signal(signal.SIGHUP)
    assert select.select([relay.stderr], [], [], 1)[0], "nothing was logged within a second of SIGHUP"
    return relay.stderr.readline()


def is_blocked(name):
    return {10: True, None: False}[refusal_of(lambda: join(name))]


def check_limits_from_stdin():
    def closed_pipe():
        reader, writer = os.pipe()
        os.write(writer, b"mallory blocked")
        os.close(writer)
        return open(reader)

    with running_relay(2, "--limits /dev/stdin", open_stdin=closed_pipe) as (relay, log):
        assert is_blocked("mallory")
        line = send_sighup(relay)
        assert "reload failed" in line and "isn't a regular file" in line, line
        assert is_blocked("mallory") and not is_blocked("ann")
    assert not any("limits reloaded" in line for line in log), log

    write_limits("mallory blocked")
    with running_relay(2, "--limits /dev/stdin", open_stdin=lambda: open("limits")) as (relay, _):
        assert "limits reloaded" in send_sighup(relay)
        assert is_blocked("mallory") and not is_blocked("ann")


def check_limits_become_a_pipe():
    write_limits("mallory blocked")
    with running_relay(1, "--limits limits") as (relay, _):
        os.remove("limits")
        os.mkfifo("limits")
        assert "reload failed" in send_sighup(relay)
        assert is_blocked("mallory")

        write_limits("ann blocked")
        os.replace("limits", "linked")
        os.symlink("linked", "limits")
        assert "limits reloaded" in send_sighup(relay)
        assert is_blocked("ann") and not is_blocked("mallory")


def check_every_kind_of_file():
    """Only a regular file changes the limits, and the reload after any other kind still works."""
    def fed_pipe(path):
        os.mkfifo(path)
        held.append(open(os.open(path, os.O_RDWR), "wb", buffering=0))
        held[-1].write(b"* unlimited\n")

    def unix_socket(path):
        held.append(socket.socket(socket.AF_UNIX))
        held[-1].bind(path)

    def link_to(target):
        return lambda path: os.symlink(target, path)

    held, (_, terminal) = [], os.openpty()
    makers = [os.mkfifo, fed_pipe, unix_socket, os.mkdir, lambda path: None]
    makers += map(link_to, ["/dev/null", "/dev/zero", os.ttyname(terminal), "limits"])
    write_limits("device-0 blocked")
    with running_relay(20, "--limits limits") as (relay, _):
        for n, (make, is_linked) in enumerate(itertools.product(makers, [False, True])):
            os.remove("limits")
            make(f"odd-{n}" if is_linked else "limits")
            if is_linked:
                os.symlink(f"odd-{n}", "limits")
            line = send_sighup(relay)
            assert "reload failed" in line and is_blocked(f"device-{n}"), (n, line)

            if os.path.lexists("limits"):
                os.rename("limits", f"used-{n}")
            write_limits(f"device-{n + 1} blocked")
            assert "limits reloaded" in send_sighup(relay), n
            assert is_blocked(f"device-{n + 1}") and not is_blocked(f"device-{n}"), n


def join_pair(*names):
    first, second = map(join, names)
    first.invite(second.address)
    second.invite(first.address)
    return first, second


def check_bulk_traffic():
    write_limits("* 20000")
    with running_relay(4, "--limits limits") as (_, log):
        (mallory, sink), (ann, bo) = join_pair("mallory", "sink"), join_pair("ann", "bo")
        start = time.monotonic()
        while time.monotonic() < start + 3:
            for speaker, listener in (ann, bo), (bo, ann):
                speaker.send(listener.address, bytes(160))
                assert listener.receive() == (speaker.address, bytes(160))
            next_frame = time.monotonic() + 0.02
            while time.monotonic() < next_frame:
                for _ in range(32):
                    mallory.send(sink.address, bytes(1200))
                mallory.ask(RENEW)  # Waiting for the relay keeps the system from discarding any.
        carried = mallory.report()["packets_to_peers"]
        assert 16 < carried <= (time.monotonic() - start + 1) * 20_000 / 1240, carried
    assert [line.endswith(" dropped_over_limit=0") for line in log[-5:-2]] == [True, True, False], log
    assert f'device="mallory" packets_to_peers={carried} ' in log[-3], log


check_options()
check_raw_secret()
check_demo(SECRET)
check_demo(RAW_SECRET)
check_named_host()
check_forbidden_peers()
check_sizes()
check_full_house()
check_dismissals()
check_reloads()
check_limits_from_stdin()
check_limits_become_a_pipe()
check_every_kind_of_file()
check_bulk_traffic()
