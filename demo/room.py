#!/usr/bin/env python3
"""room.py HOST:PORT [LESSON [FIRST_SEGMENT [LIMIT]]]: plays a lesson, and prints a line for each segment.

With no lesson, it prints the lessons that there are.
LIMIT should be nine tenths at most of the bytes that this room's connection carries in an interval.
While it plays, type PAUSE, RESUME or RESUME SEGMENT, and press Enter."""
import collections
import contextlib
import hashlib
import re
import signal
import socket
import sys
import threading

LINE_SIZE = 128
LOOKAHEAD = 10

Shown = collections.namedtuple("Shown", "segment version score contents head_start")


class Stopped(Exception):
    """The class was refused, or couldn't go on, or the list was cut short."""


def list_lessons(address):
    """Yields each lesson's name, its number of segments and its least limit."""
    with socket.create_connection(address) as connection, connection.makefile("rb") as stream:
        connection.sendall(b"LIST\n")
        while len(line := stream.read(LINE_SIZE)) == LINE_SIZE:
            kind, *fields = (word.decode() for word in line.split())  # A name may have a wide space.
            if kind == "END":
                return
            if kind != "LESSON":
                raise Stopped(" ".join([kind, *fields]))
            yield fields[0], int(fields[1]), int(fields[2])
        raise Stopped("the server hung up")


def print_lessons(address):
    try:
        for name, segments, least_limit in list_lessons(address):
            print(f"{name}: {segments} segments, least limit {least_limit}", flush=True)
    except (Stopped, OSError) as reason:
        sys.exit(f"can't list the lessons: {reason}")


def relay(typed, count, send):
    """Sends what the teacher types. A slip would end the class, so it's caught here."""
    with contextlib.suppress(OSError):
        for line in typed:
            control = " ".join(line.upper().split())
            match = re.fullmatch(r"PAUSE|RESUME(?: ([0-9]{1,9}))?", control)
            if match and int(match[1] or 0) < count:
                send(control)
            elif control:
                print(f"type PAUSE, RESUME, or RESUME and a segment from 0 to {count - 1}", file=sys.stderr)


def keyboard():
    """Yields the lines that are typed. A room in the background gets none, and plays on."""
    # This is unbuffered, so that the program can end while it waits for a line.
    for line in open(0, "rb", buffering=0, closefd=False):
        yield line.decode(errors="replace")


def play(address, lesson, first_segment=0, limit=None, on_receive=lambda size: None, typed=None):
    """Yields each segment when it's due and has passed its check. `typed` is the teacher's lines."""
    with socket.create_connection(address) as connection:
        connection.setsockopt(socket.IPPROTO_TCP, socket.TCP_NODELAY, 1)
        request = f"PLAY {lesson} {first_segment}" + ("" if limit is None else f" {limit}")
        sending = threading.Lock()

        def send(line):
            with sending:
                connection.sendall(f"{line}\n".encode())

        def receive(size):
            received = bytearray()
            while len(received) < size:
                chunk = connection.recv(min(size - len(received), 1 << 20))
                if not chunk:
                    raise Stopped("the server hung up")
                on_receive(len(chunk))
                send(f"GOT {len(chunk)}")
                received += chunk
            return received

        def has_ended():
            """After the last segment, the server closes unless the teacher has paused or gone back."""
            with contextlib.suppress(ConnectionResetError):  # A control came just too late.
                return not connection.recv(1, socket.MSG_PEEK)
            return True

        send(request)
        held = collections.defaultdict(dict)  # bytes, by segment and then by version
        while True:
            kind, *fields = receive(LINE_SIZE).decode().split()
            if kind not in ("DUE", "AHEAD"):
                raise Stopped(" ".join([kind, *fields]))
            segment, count, version, score, offset, length = map(int, fields[:6])
            contents = held[segment].setdefault(version, bytearray())
            contents[offset:] = receive(length)  # After a jump, a version starts again from 0.
            if kind == "DUE":
                if hashlib.sha256(contents).hexdigest() != fields[6]:
                    raise Stopped(f"segment {segment} failed its check")
                for old in [at for at in held if not segment < at <= segment + LOOKAHEAD]:
                    del held[old]
                if typed is not None:  # Controls have to wait for the first segment.
                    threading.Thread(target=relay, args=(typed, count, send), daemon=True).start()
                    typed = None
                yield Shown(segment, version, score, contents, offset)
                if segment == count - 1 and has_ended():
                    return


if __name__ == "__main__":
    if len(sys.argv) not in (2, 3, 4, 5):
        sys.exit(__doc__)
    host, _, port = sys.argv[1].rpartition(":")
    if len(sys.argv) == 2:
        print_lessons((host, int(port)))
        sys.exit()
    lesson = sys.argv[2]
    if hasattr(signal, "SIGTTIN"):
        signal.signal(signal.SIGTTIN, signal.SIG_IGN)  # Or reading would stop a room in the background.
    try:
        for shown in play((host, int(port)), lesson, *sys.argv[3:], typed=keyboard()):
            print(
                f"{lesson} {shown.segment}: score {shown.score}, {len(shown.contents)} bytes,"
                f" {shown.head_start} of them early\n",
                end="",  # One write, so that rooms that share a terminal keep their lines apart.
                flush=True,
            )
    except (Stopped, OSError) as reason:
        sys.exit(f"{lesson}: {reason}")
