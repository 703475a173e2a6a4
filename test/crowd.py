"""Many rooms that confirm every byte as it arrives, for the scripts that put the built server under load."""
import contextlib
import selectors
import socket
import time

from built import connect, server
from make_lessons import write_lesson

PLAIN = [(20_000, 90)]  # A scene with nothing to upgrade.

# These are for `the_longest_lesson`. Each is settled at a different point, and as late in its lesson as it can be.
REQUESTS = ["PLAY long", "PLAY long 19999", "PLAY rich", "PLAY rich 0 1128", "PLAY rich 19999", "PLAY rich 19999 1128"]


class Room:
    def __init__(self, request):
        self.socket = connect()
        self.socket.setsockopt(socket.IPPROTO_TCP, socket.TCP_NODELAY, 1)
        self.socket.sendall(f"{request}\n".encode())
        self.line, self.bytes_left = b"", 0
        self.versions, self.times = [], []  # of each DUE line
        self.received, self.ending = 0, None

    def hear(self, buffer):
        try:
            size = self.socket.recv_into(buffer)
            if size == 0:
                self.ending = "closed"
                return
            self.socket.sendall(b"GOT %d\n" % size)
        except ConnectionError:
            self.ending = "reset"
            return
        self.received += size
        rest = buffer[:size]
        while rest := self.skip_contents(rest):
            wanted = 128 - len(self.line)
            self.line, rest = self.line + rest[:wanted], rest[wanted:]
            if len(self.line) == 128:
                kind, *fields = self.line.split()
                assert kind in (b"DUE", b"AHEAD"), self.line
                self.line, self.bytes_left = b"", int(fields[5])
                if kind == b"DUE":
                    self.versions.append(int(fields[2]))
                    self.times.append(time.monotonic())

    def skip_contents(self, chunk):
        skipped = min(self.bytes_left, len(chunk))
        self.bytes_left -= skipped
        return chunk[skipped:]


def play_until(rooms, is_done):
    """Returns early if every room has ended."""
    buffer = memoryview(bytearray(1 << 20))
    with selectors.DefaultSelector() as ready:
        for room in rooms:
            ready.register(room.socket, selectors.EVENT_READ, room)
        while ready.get_map() and not is_done():
            events = ready.select(60)
            assert events, "the server went silent"
            for key, _ in events:
                key.data.hear(buffer)
                if key.data.ending:
                    ready.unregister(key.fileobj)
                    key.fileobj.close()


@contextlib.contextmanager
def the_longest_lesson():
    """Yields the server and 255 classes that are playing. There's space for one more."""
    write_lesson("flooded/long", [[(1_000, 50)]] * 20_000)
    versions = [[(basic + at, 50 + at) for at in range(16)] for basic in (1_000, 2_000)]
    write_lesson("flooded/rich", [versions[at == 19_000] for at in range(20_000)])
    with server("flooded", 289_792) as process:
        rooms = [Room("PLAY long") for _ in range(255)]
        play_until(rooms, lambda: all(room.times for room in rooms))
        yield process, rooms
