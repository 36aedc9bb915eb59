#!/usr/bin/env python3
"""Starts the built relay with good and bad options and secrets."""
import subprocess
import sys

sys.dont_write_bytecode = True
from harness import PORT, PROGRAM, RAW_SECRET, RELAY, SECRET, environment, open_peer, running_relay
from device import Device


def check_options():
    def exit_code(options, secret=SECRET):
        command = [PROGRAM, *options.split()]
        return subprocess.run(command, env=environment(secret), capture_output=True, timeout=10).returncode

    assert exit_code("--host 127.0.0.1", secret="short") == 2
    assert exit_code("--host 127.0.0.1", secret=b"\xff" * 4) == 2
    assert exit_code("--host 127.0.0.1", secret=b"\xff" * 15) == 2
    assert exit_code("--host 0.0.0.0") == 2
    assert exit_code("--host 127.0.0.1 --first-port 9 --last-port 8") == 2
    assert exit_code("--host 127.0.0.1 --port 20001") == 2
    assert exit_code("--host 127.0.0.1 --port 0") == 2
    with open_peer() as taken:
        port = taken.getsockname()[1]
        assert exit_code(f"--host 127.0.0.1 --port {PORT} --first-port {port} --last-port {port}") == 1


def check_raw_secret():
    key = bytes.fromhex("c51a97af93707b049e7ca61978bb85107cf258938d1d90eb3a741bb79c2a8694")
    with running_relay(1, secret=RAW_SECRET):
        Device(RELAY, "ann", key)


def check_named_host():
    """For a name, as for 0.0.0.0, the relay asks the system for this machine's addresses."""
    with running_relay(1, "--public 203.0.113.1", host="localhost") as (_, log):
        pass
    assert "sessions=0" in log[-1], log


check_options()
check_raw_secret()
check_named_host()
