"""Starts the built server, for the scripts here and in slow/."""
import contextlib
import os
import resource
import socket
import subprocess
import sys

# This lets the scripts import the demo's client and its maker of lessons.
sys.path.insert(0, os.path.join(os.path.dirname(os.path.abspath(__file__)), "..", "demo"))

INTERVAL = 2  # The server's default, in seconds.
PORT = int(os.environ["PORT"])
socket.setdefaulttimeout(60)


@contextlib.contextmanager
def server(lessons, budget, *, port=PORT, interval=None, open_files=None, log=None):
    """Yields the process once it's listening. When the block ends, it has to stop cleanly."""
    command = [os.environ["PROGRAM"], "--listen", f"127.0.0.1:{port}", "--lessons", lessons, "--budget", str(budget)]
    if interval:
        command += ["--interval", interval]
    limit_files = open_files and (lambda: resource.setrlimit(resource.RLIMIT_NOFILE, (open_files, open_files)))
    with subprocess.Popen(command, stdout=subprocess.PIPE, stderr=log, preexec_fn=limit_files) as process:
        try:
            assert process.stdout.readline().startswith(b"listening on")
            yield process
            process.terminate()
            assert process.wait(10) == 0
        finally:
            process.kill()


def connect(port=PORT):
    return socket.create_connection(("127.0.0.1", port))


def first_line(request, port=PORT):
    """Sends a request, and returns the first line of the answer without its padding. Both are bytes."""
    with connect(port) as room, room.makefile("rb") as stream:
        room.sendall(request + b"\n")
        return stream.read(128).rstrip()


def listed(port=PORT):
    """Returns the list's lines as bytes, without their padding."""
    with connect(port) as room, room.makefile("rb") as stream:
        room.sendall(b"LIST\n")
        return [line.rstrip() for line in stream]
