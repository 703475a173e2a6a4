#!/usr/bin/env python3
"""Puts the built server under loads that take minutes, and four idle cores.

Run it in an empty folder, with the built server's path in PROGRAM and a free port in PORT."""
import contextlib
import multiprocessing
import os
import resource
import sys
import time

sys.dont_write_bytecode = True
sys.path.insert(0, os.path.join(os.path.dirname(os.path.abspath(__file__)), "..", "test"))
from built import INTERVAL, connect, server
from crowd import PLAIN, REQUESTS, Room, play_until, the_longest_lesson
from make_lessons import write_lesson


def ask_and_hang_up(request):
    with contextlib.suppress(OSError), connect() as room:
        room.sendall(f"{request}\n".encode())


def bursts_of_play(until):
    while time.monotonic() < until:
        for _ in range(2_000):
            ask_and_hang_up("PLAY long")
        time.sleep(1)


def streams_of_requests(until):
    while time.monotonic() < until:
        for request in [*REQUESTS, "LIST"]:
            ask_and_hang_up(request)


def volleys_of_requests(until):
    """The listener paces new connections, so these all connect first, and then ask together."""
    resource.setrlimit(resource.RLIMIT_NOFILE, (resource.getrlimit(resource.RLIMIT_NOFILE)[1],) * 2)
    while time.monotonic() < until:
        with contextlib.suppress(OSError), contextlib.ExitStack() as stack:
            rooms = [stack.enter_context(connect()) for _ in range(8_000)]
            for at, room in enumerate(rooms):
                room.sendall(f"{REQUESTS[at % len(REQUESTS)]}\n".encode())
                room.close()


def streams_of_controls(until):
    while time.monotonic() < until:
        with contextlib.suppress(OSError), connect() as room:
            room.sendall(b"PLAY long\n")
            room.recv(1)
            while time.monotonic() < until:
                room.sendall(b"PAUSE\nGOT 0\nRESUME\nRESUME 0\n" * 1_000)


def classes_keep_their_pace(floods, intervals):
    """Each flood runs in a process of its own."""
    with the_longest_lesson() as (_, rooms), contextlib.ExitStack() as stack:
        for flood in floods:
            until = time.monotonic() + intervals * INTERVAL
            process = multiprocessing.get_context("fork").Process(target=flood, args=(until,))
            process.start()
            stack.callback(process.kill)
        play_until(rooms, lambda: all(len(room.times) > intervals or room.ending for room in rooms))

    assert not any(room.ending for room in rooms), "a class was cut off"
    gaps = min(intervals, 30)
    longest = max(end - start for room in rooms for start, end in zip(room.times, room.times[gaps:]))
    stall = longest - gaps * INTERVAL
    print(f"{' and '.join(flood.__name__ for flood in floods)}: stalled for {stall:.2f} s", flush=True)
    assert stall <= 2 * INTERVAL


def a_very_large_scene(*, count, budget, request="PLAY big", longest_wait=None):
    write_lesson("large/big", [PLAIN] * 10 + [[(20_000, 30), (64 << 20, 90)]] + [PLAIN] * 3)
    with server("large", budget):
        rooms = [Room(request) for _ in range(count)]
        play_until(rooms, lambda: False)

    finished = sum(room.ending == "closed" and room.versions == [0] * 10 + [1] + [0] * 3 for room in rooms)
    wait = max(end - start for room in rooms for start, end in zip(room.times, room.times[1:]))
    print(f"{count} of {request}: {finished} finished with the upgrade, waiting {wait:.2f} s at most", flush=True)
    assert finished == count and (longest_wait is None or wait <= longest_wait)


classes_keep_their_pace([bursts_of_play], intervals=30)
classes_keep_their_pace([streams_of_requests, streams_of_controls], intervals=30)
classes_keep_their_pace([volleys_of_requests], intervals=30)
a_very_large_scene(count=36, budget=250_000_000, longest_wait=3)
a_very_large_scene(count=160, budget=1_200_000_000)
a_very_large_scene(count=160, budget=1_200_000_000, request="PLAY big 0 7000000")
