"""What the scripts share: starting the built relay, and joining it with the sample client."""
import contextlib
import os
import random
import resource
import signal
import socket
import subprocess
import sys

DEMO = os.path.join(os.path.dirname(os.path.abspath(__file__)), "..", "demo")
sys.path.insert(0, DEMO)
from device import Device, Refused, device_key

PROGRAM, PORT = os.environ["PROGRAM"], int(os.environ["PORT"])
RELAY = ("127.0.0.1", PORT)
SECRET = "a secret for the script"
RAW_SECRET = bytes.fromhex("9f3ac1e7528bd4f60d71b8a5ee2c9304")  # It isn't UTF-8.

# 500 callers and their peers take about as many files as a process may open by default.
_, MAX_FILES = resource.getrlimit(resource.RLIMIT_NOFILE)
resource.setrlimit(resource.RLIMIT_NOFILE, (min(4096, MAX_FILES), MAX_FILES))


def environment(secret):
    return {**os.environ, "RELAY_SECRET": secret}


@contextlib.contextmanager
def running_relay(addresses, options="", host="127.0.0.1", secret=SECRET, open_stdin=contextlib.nullcontext):
    """Yields the process, and a list that holds the log's lines once the relay has stopped."""
    for _ in range(10):  # Another program may have one of the range's ports.
        first = random.randrange(10_000, 30_000)
        ports = f"--port {PORT} --first-port {first} --last-port {first + addresses - 1}"
        with open_stdin() as stdin:
            relay = subprocess.Popen(
                [PROGRAM, "--host", host, *ports.split(), *options.split()],
                env=environment(secret), text=True, stdin=stdin, stdout=subprocess.PIPE, stderr=subprocess.PIPE,
            )
        if relay.stdout.readline().startswith("listening"):
            break
        complaint = relay.communicate()[1]
    else:
        sys.exit(f"the relay didn't start: {complaint}")

    log = []
    try:
        yield relay, log
    finally:
        relay.terminate()
        log.extend(relay.communicate(timeout=10)[1].splitlines())
    assert relay.returncode == 0, log


@contextlib.contextmanager
def paused(relay):
    """All that's sent in the block is waiting for the relay when it resumes."""
    relay.send_signal(signal.SIGSTOP)
    os.waitpid(relay.pid, os.WUNTRACED)
    try:
        yield
    finally:
        relay.send_signal(signal.SIGCONT)


def join(name):
    return Device(RELAY, name, device_key(SECRET, name))


def open_peer(host="127.0.0.1"):
    peer = socket.socket(socket.AF_INET, socket.SOCK_DGRAM)
    peer.bind((host, 0))
    peer.settimeout(5)
    return peer


def join_with_peer(name):
    """Returns a device, and a plain peer that it has invited."""
    device, peer = join(name), open_peer()
    device.invite(peer.getsockname())
    return device, peer


def numbered(number, size=160):
    return number.to_bytes(4, "big").ljust(size, b"v")


def refusal_of(action):
    try:
        action()
    except Refused as refused:
        return refused.args[0]
