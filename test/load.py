#!/usr/bin/env python3
"""Checks that no request or scene is enough work to hold up the classes. slow/load.py has the longer checks.

The limits are for the optimized build, which `stet test --thorough --scripts` makes. A development build takes
about three times as long over a request, and can miss them."""
import contextlib
import multiprocessing
import os
import socket
import sys

sys.dont_write_bytecode = True
from built import INTERVAL, connect, server
from crowd import PLAIN, REQUESTS, Room, play_until, the_longest_lesson
from make_lessons import write_lesson

NO_LIMIT = 1 << 40  # More than the link carries.


def processor_time(process):
    with open(f"/proc/{process.pid}/stat") as stat:
        return sum(map(int, stat.read().split()[13:15])) / os.sysconf("SC_CLK_TCK")


def ask_one_by_one(request):
    for _ in range(2_000):
        with contextlib.suppress(ConnectionError), connect() as room:
            room.sendall(f"{request}\n".encode())
            room.shutdown(socket.SHUT_WR)
            room.recv(128)


def every_request_is_little_work():
    """The server may deal with a whole burst before its clock gets a turn. So whatever a room asks for, that
    mustn't take much more than the connection itself, as when there's no such lesson."""
    with the_longest_lesson() as (process, rooms):

        def work(request):
            burst = multiprocessing.get_context("fork").Process(target=ask_one_by_one, args=(request,))
            before = processor_time(process)
            burst.start()
            play_until(rooms, lambda: not burst.is_alive())
            assert burst.exitcode == 0
            spent = processor_time(process) - before
            print(f"2,000 of {request}: {spent:.2f} s of work", flush=True)
            return spent

        least = work("PLAY nope")
        too_slow = [request for request in REQUESTS if work(request) > max(5 * least, INTERVAL / 4)]
    assert not too_slow, too_slow


def bytes_read(process):
    with open(f"/proc/{process.pid}/io") as counts:
        return int(counts.readline().split()[1])


def reading_keeps_in_step_with_sending(*, lessons, limit, is_touched=False):
    """The budget bounds the server's work only if it reads little more than it sends. Here, twelve rooms
    are lent a scene in pieces, over four intervals. Those in one lesson should share what's read. A file
    that's touched may be read once more."""
    size = 8 << 20
    for lesson in range(lessons):
        write_lesson(f"lent/{lesson}", [PLAIN] * 3 + [[(20_000, 30), (size, 90)]], segment_ms=1_000)
    with server("lent", 12 * size // 3, interval="1s") as process:
        before = bytes_read(process)
        for lesson in range(lessons if is_touched else 0):
            os.utime(f"lent/{lesson}/{size}.bin")
        rooms = [Room(f"PLAY {seat % lessons} 0 {limit}") for seat in range(12)]
        play_until(rooms, lambda: False)
        read = bytes_read(process) - before - is_touched * lessons * size

    sent = sum(room.received for room in rooms)
    print(f"{lessons} lessons, limit {limit}: read {read / sent:.2f} times what was sent", flush=True)
    assert all(room.ending == "closed" for room in rooms) and sent > 3 * size
    assert read <= 1.25 * min(sent, 4 * lessons * size), "it read too much"


if not os.path.exists("/proc/self/io"):
    with open(os.environ["SKIP_FILE"], "w") as reason:
        reason.write("there's no /proc to measure the server's work with")
    sys.exit()

every_request_is_little_work()
reading_keeps_in_step_with_sending(lessons=1, limit=NO_LIMIT)
reading_keeps_in_step_with_sending(lessons=12, limit=NO_LIMIT)
reading_keeps_in_step_with_sending(lessons=1, limit=3_000_000, is_touched=True)
reading_keeps_in_step_with_sending(lessons=12, limit=3_000_000)
