#!/usr/bin/env python3
"""room.py HOST:PORT LESSON [FIRST_SEGMENT [LIMIT]]: plays a lesson, and prints a line for each segment.

LIMIT is the bytes that this room's connection carries in an interval."""
import collections
import hashlib
import socket
import sys

LINE_SIZE = 128

Shown = collections.namedtuple("Shown", "segment version score contents head_start")


class Stopped(Exception):
    """The class was refused, or couldn't go on."""


def play(address, lesson, first_segment=0, limit=None, on_receive=lambda size: None):
    """Yields each segment when it's due and has passed its check."""
    with socket.create_connection(address) as connection:
        connection.setsockopt(socket.IPPROTO_TCP, socket.TCP_NODELAY, 1)
        request = f"PLAY {lesson} {first_segment}" + ("" if limit is None else f" {limit}")
        connection.sendall(f"{request}\n".encode())

        def receive(size):
            received = bytearray()
            while len(received) < size:
                chunk = connection.recv(min(size - len(received), 1 << 20))
                if not chunk:
                    raise Stopped("the server hung up")
                on_receive(len(chunk))
                connection.sendall(f"GOT {len(chunk)}\n".encode())
                received += chunk
            return received

        held = collections.defaultdict(dict)  # bytes, by segment and then by version
        while True:
            kind, *fields = receive(LINE_SIZE).decode().split()
            if kind not in ("DUE", "AHEAD"):
                raise Stopped(" ".join([kind, *fields]))
            segment, count, version, score, offset, length = map(int, fields[:6])
            contents = held[segment].setdefault(version, bytearray())
            contents += receive(length)
            if kind == "DUE":
                if hashlib.sha256(contents).hexdigest() != fields[6]:
                    raise Stopped(f"segment {segment} failed its check")
                del held[segment]
                yield Shown(segment, version, score, contents, offset)
                if segment == count - 1:
                    return


if __name__ == "__main__":
    if len(sys.argv) not in (3, 4, 5):
        sys.exit(__doc__)
    host, _, port = sys.argv[1].rpartition(":")
    lesson = sys.argv[2]
    try:
        for shown in play((host, int(port)), lesson, *sys.argv[3:]):
            print(
                f"{lesson} {shown.segment}: score {shown.score}, {len(shown.contents)} bytes,"
                f" {shown.head_start} of them early\n",
                end="",  # One write, so that rooms that share a terminal keep their lines apart.
                flush=True,
            )
    except (Stopped, OSError) as reason:
        sys.exit(f"{lesson}: {reason}")
