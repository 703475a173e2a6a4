"""Many rooms that confirm every byte as it arrives, for the scripts that put the built server under load."""
import contextlib
import multiprocessing
import os
import resource
import selectors
import socket
import time

from built import INTERVAL, connect, server
from make_lessons import write_lesson


class Room:
    def __init__(self, request):
        self.socket = connect()
        self.socket.setsockopt(socket.IPPROTO_TCP, socket.TCP_NODELAY, 1)
        self.socket.sendall(f"{request}\n".encode())
        self.line, self.bytes_left = b"", 0
        self.versions, self.times = [], []  # of each DUE line
        self.received, self.ending = 0, None

    def hear(self, buffer):
        try:
            size = self.socket.recv_into(buffer)
            if size == 0:
                self.ending = "closed"
                return
            self.socket.sendall(b"GOT %d\n" % size)
        except ConnectionError:
            self.ending = "reset"
            return
        self.received += size
        rest = buffer[:size]
        while rest := self.skip_contents(rest):
            wanted = 128 - len(self.line)
            self.line, rest = self.line + rest[:wanted], rest[wanted:]
            if len(self.line) == 128:
                kind, *fields = self.line.split()
                assert kind in (b"DUE", b"AHEAD"), self.line
                self.line, self.bytes_left = b"", int(fields[5])
                if kind == b"DUE":
                    self.versions.append(int(fields[2]))
                    self.times.append(time.monotonic())

    def skip_contents(self, chunk):
        skipped = min(self.bytes_left, len(chunk))
        self.bytes_left -= skipped
        return chunk[skipped:]


def play_until(rooms, is_done):
    """Returns early if every room has ended."""
    buffer = memoryview(bytearray(1 << 20))
    with selectors.DefaultSelector() as ready:
        for room in rooms:
            ready.register(room.socket, selectors.EVENT_READ, room)
        while ready.get_map() and not is_done():
            events = ready.select(60)
            assert events, "the server went silent"
            for key, _ in events:
                key.data.hear(buffer)
                if key.data.ending:
                    ready.unregister(key.fileobj)
                    key.fileobj.close()


@contextlib.contextmanager
def the_longest_lesson():
    """Yields the server and 255 classes that are playing. There's space for one more."""
    write_lesson("flooded/long", [[(1_000, 50)]] * 20_000)
    versions = [[(basic + at, 50 + at) for at in range(16)] for basic in (1_000, 2_000)]
    write_lesson("flooded/rich", [versions[at == 19_000] for at in range(20_000)])
    with server("flooded", 289_792) as process:
        rooms = [Room("PLAY long") for _ in range(255)]
        play_until(rooms, lambda: all(room.times for room in rooms))
        yield process, rooms


def ask_and_hang_up(request):
    with contextlib.suppress(OSError), connect() as room:
        room.sendall(f"{request}\n".encode())


def bursts_of_play(until):
    while time.monotonic() < until:
        for _ in range(2_000):
            ask_and_hang_up("PLAY long")
        time.sleep(1)


def streams_of_requests(until):
    while time.monotonic() < until:
        for request in [*REQUESTS, "LIST"]:
            ask_and_hang_up(request)


def volleys_of_requests(until):
    """The listener paces new connections, so these all connect first, and then ask together."""
    resource.setrlimit(resource.RLIMIT_NOFILE, (resource.getrlimit(resource.RLIMIT_NOFILE)[1],) * 2)
    while time.monotonic() < until:
        with contextlib.suppress(OSError), contextlib.ExitStack() as stack:
            rooms = [stack.enter_context(connect()) for _ in range(8_000)]
            for at, room in enumerate(rooms):
                room.sendall(f"{REQUESTS[at % len(REQUESTS)]}\n".encode())
                room.close()


def streams_of_controls(until):
    while time.monotonic() < until:
        with contextlib.suppress(OSError), connect() as room:
            room.sendall(b"PLAY long\n")
            room.recv(1)
            while time.monotonic() < until:
                room.sendall(b"PAUSE\nGOT 0\nRESUME\nRESUME 0\n" * 1_000)


def processor_time(process):
    with open(f"/proc/{process.pid}/stat") as stat:
        return sum(map(int, stat.read().split()[13:15])) / os.sysconf("SC_CLK_TCK")


# Each of these is settled at a different point, and as late in its lesson as it can be.
REQUESTS = ["PLAY long", "PLAY long 19999", "PLAY rich", "PLAY rich 0 1128", "PLAY rich 19999", "PLAY rich 19999 1128"]


def every_request_is_little_work():
    """The server may deal with a whole burst before its clock gets a turn. So whatever a room asks for, that
    mustn't take much more than the connection itself, as when there's no such lesson."""
    with the_longest_lesson() as (process, rooms):

        def work(request):
            burst = multiprocessing.get_context("fork").Process(target=ask_one_by_one, args=(request,))
            before = processor_time(process)
            burst.start()
            play_until(rooms, lambda: not burst.is_alive())
            assert burst.exitcode == 0
            spent = processor_time(process) - before
            print(f"2,000 of {request}: {spent:.2f} s of work", flush=True)
            return spent

        least = work("PLAY nope")
        too_slow = [request for request in REQUESTS if work(request) > max(5 * least, INTERVAL / 4)]
    assert not too_slow, too_slow


def ask_one_by_one(request):
    for _ in range(2_000):
        with contextlib.suppress(ConnectionError), connect() as room:
            room.sendall(f"{request}\n".encode())
            room.shutdown(socket.SHUT_WR)
            room.recv(128)


def classes_keep_their_pace(floods, intervals):
    """Each flood runs in a process of its own."""
    with the_longest_lesson() as (_, rooms), contextlib.ExitStack() as stack:
        for flood in floods:
            until = time.monotonic() + intervals * INTERVAL
            process = multiprocessing.get_context("fork").Process(target=flood, args=(until,))
            process.start()
            stack.callback(process.kill)
        play_until(rooms, lambda: all(len(room.times) > intervals or room.ending for room in rooms))

    assert not any(room.ending for room in rooms), "a class was cut off"
    gaps = min(intervals, 30)
    longest = max(end - start for room in rooms for start, end in zip(room.times, room.times[gaps:]))
    stall = longest - gaps * INTERVAL
    print(f"{' and '.join(flood.__name__ for flood in floods)}: stalled for {stall:.2f} s", flush=True)
    assert stall <= 2 * INTERVAL


PLAIN = [(20_000, 90)]


def a_very_large_scene(count, budget, request="PLAY big", longest_wait=None):
    write_lesson("large/big", [PLAIN] * 10 + [[(20_000, 30), (64 << 20, 90)]] + [PLAIN] * 3)
    with server("large", budget):
        rooms = [Room(request) for _ in range(count)]
        play_until(rooms, lambda: False)

    finished = sum(room.ending == "closed" and room.versions == [0] * 10 + [1] + [0] * 3 for room in rooms)
    wait = max(end - start for room in rooms for start, end in zip(room.times, room.times[1:]))
    print(f"{count} of {request}: {finished} finished with the upgrade, waiting {wait:.2f} s at most", flush=True)
    assert finished == count and (longest_wait is None or wait <= longest_wait)


def bytes_read(process):
    with open(f"/proc/{process.pid}/io") as counts:
        return int(counts.readline().split()[1])


def reading_keeps_in_step_with_sending(lessons, limit, is_touched=False):
    """The budget bounds the server's work only if it reads little more than it sends. Here, twelve rooms
    are lent a scene in pieces, over four intervals. Those in one lesson should share what's read. A file
    that's touched may be read once more."""
    size = 8 << 20
    for lesson in range(lessons):
        write_lesson(f"lent/{lesson}", [PLAIN] * 3 + [[(20_000, 30), (size, 90)]], segment_ms=1_000)
    with server("lent", 12 * size // 3, interval="1s") as process:
        before = bytes_read(process)
        for lesson in range(lessons if is_touched else 0):
            os.utime(f"lent/{lesson}/{size}.bin")
        rooms = [Room(f"PLAY {seat % lessons} 0 {limit}") for seat in range(12)]
        play_until(rooms, lambda: False)
        read = bytes_read(process) - before - is_touched * lessons * size

    sent = sum(room.received for room in rooms)
    print(f"{lessons} lessons, limit {limit}: read {read / sent:.2f} times what was sent", flush=True)
    assert all(room.ending == "closed" for room in rooms) and sent > 3 * size
    return read <= 1.25 * min(sent, 4 * lessons * size)
