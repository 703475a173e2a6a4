#!/usr/bin/env python3
"""Runs the built server on real sockets, with the demo's client, for what a simulation can't show."""
import concurrent.futures
import contextlib
import multiprocessing
import selectors
import signal
import socket
import subprocess
import sys
import time

sys.dont_write_bytecode = True
import built
from built import INTERVAL, connect
from make_lessons import SCENES, write_lesson
import room as demo_room
from room import Stopped, play


@contextlib.contextmanager
def watched_server(port, budget, lessons="lessons", open_files=None):
    """Yields the process and a way to watch a lesson. Checks the budget when the block ends."""
    began = time.monotonic()
    arrivals = []

    def watch(lesson, limit=None):
        record = lambda size: arrivals.append((time.monotonic(), size))
        try:
            return [shown.score for shown in play(("127.0.0.1", port), lesson, 0, limit, record)]
        except Stopped as reason:
            return str(reason)

    with built.server(lessons, budget, port=port, open_files=open_files) as process:
        yield process, watch

    total = 0
    for at, size in sorted(arrivals):
        total += size
        assert total <= budget * (1 + (at - began) // INTERVAL), "the rooms received too much"


def the_most_rooms(port):
    with watched_server(port, 256 * 40_000) as (_, watch):
        with concurrent.futures.ThreadPoolExecutor(260) as pool:
            results = list(pool.map(watch, ["vowels"] * 260))
    assert results.count("REFUSED link_full") == 4, results
    assert sum(isinstance(scores, list) and len(scores) == 6 for scores in results) == 256, results


def the_largest_version(port):
    with watched_server(port, 40 << 20) as (_, watch):
        assert watch("largest") == [90, 90, 99]


def the_most_rooms_with_limits(port):
    """The two difficult scenes need loans for their second version, and can't have their third."""
    with watched_server(port, 256 * 40_000) as (_, watch):
        assert watch("vowels", 30_127) == "REFUSED too_slow"
        with concurrent.futures.ThreadPoolExecutor(256) as pool:
            results = list(pool.map(watch, ["vowels"] * 256, range(35_000, 35_256)))
    assert results == [[96, 96, 96, 55, 55, 96]] * 256, results


def the_most_rooms_waiting_in_the_longest_lesson(port):
    """Only one last segment fits in an interval, so the rooms that go back together go on one by one."""
    with watched_server(port, 1_024 + 256 * 129 + 50_000), contextlib.ExitStack() as stack:
        rooms = [stack.enter_context(connect(port)) for _ in range(256)]
        ready = stack.enter_context(selectors.DefaultSelector())
        shown = [[] for _ in rooms]  # each segment, and when it came

        def play_until(is_done):
            while not is_done():
                events = ready.select(60)
                assert events, "the server went silent"
                for key, _ in events:
                    piece = key.fileobj.recv(129, socket.MSG_WAITALL)
                    shown[key.data].append((int(piece.split()[1]), time.monotonic()))
                    key.fileobj.sendall(b"GOT 129\n")

        # Their last segments are far enough apart, whichever interval each starts in.
        for seat, room in enumerate(rooms):
            ready.register(room, selectors.EVENT_READ, seat)
            room.sendall(f"PLAY longest {10 * (256 - seat)}\n".encode())
        play_until(lambda: all(shown))
        for room in rooms[128:]:
            room.sendall(b"RESUME 0\n")

        def went_on():
            return sorted(at for room in shown[128:] for segment, at in room if segment == 0)

        play_until(lambda: len(went_on()) >= 4)
    gaps = [later - earlier for earlier, later in zip(went_on(), went_on()[1:])]
    assert all(INTERVAL / 2 < gap < 1.5 * INTERVAL for gap in gaps), gaps
    for seat, room in enumerate(shown[:128]):
        first = 10 * (256 - seat)
        assert len(room) >= 4 and [segment for segment, _ in room] == list(range(first, first + len(room)))


def a_room_that_stops_reading(port):
    with watched_server(port, 20 << 20) as (_, watch), connect(port) as stuck:
        stuck.sendall(b"PLAY heavy\n")
        stuck.recv(1)

        # The other room has basic versions until the stuck one has been late four times.
        assert watch("slides") == [88, 88, 88, 96, 96]
        with contextlib.suppress(ConnectionResetError):
            while stuck.recv(1 << 20):
                pass
            raise AssertionError("what was queued for the stuck room was still sent")


def how_a_connection_ends(port):
    """After an ordinary close, the system would go on sending bytes that no budget counts."""

    def ending(receipt):
        with connect(port) as room:
            room.sendall(b"PLAY slides 4\n")
            received = 0
            while received < 8_128:
                chunk = room.recv(8_128)
                assert chunk, "the server hung up early"
                received += len(chunk)
            room.sendall(receipt)
            try:
                return "closed" if room.recv(1) == b"" else "sent more"
            except ConnectionResetError:
                return "reset"

    receipts = [b"GOT 8128\n", b"GOT 8127\n", b"GOT 8129\n", b"x" * 600 + b"\n"]
    receipts += [b"PAUSE\nGOT 8128\n" + line for line in [b"RESUME\n", b"RESUME 5\n", b"PAUSE 1\n"]]
    with watched_server(port, 100_000), concurrent.futures.ThreadPoolExecutor(len(receipts)) as pool:
        endings = list(pool.map(ending, receipts))
    assert endings == ["closed", "reset", "reset", "reset"] + ["closed", "reset", "reset"], endings


def a_teacher_at_the_keyboard(port):
    """The first jump leaves the room with a loan that the server has forgotten."""
    command = [sys.executable, demo_room.__file__, f"127.0.0.1:{port}", "ramp"]
    pipes = dict(stdin=subprocess.PIPE, stdout=subprocess.PIPE, stderr=subprocess.PIPE)
    with watched_server(port, 11_024), subprocess.Popen(command, text=True, bufsize=1, **pipes) as room:

        def answer(typed):
            room.stdin.write(typed)
            return room.stdout.readline()

        assert answer("RESUME 0\n").startswith("ramp 0: ")  # This is typed before the class starts.
        assert answer("").startswith("ramp 0: ")
        room.stdin.write("paws\nRESUME 3\npause\n")
        paused_at = time.monotonic()
        time.sleep(1.5 * INTERVAL)
        assert answer("RESUME\n").startswith("ramp 1: ")
        assert time.monotonic() - paused_at > 1.5 * INTERVAL
        assert answer("").startswith("ramp 2: score 80, 12000 bytes")
        assert room.wait(10) == 0
        assert room.stderr.read().count("from 0 to 2") == 2


LISTED = [
    ("full", 2, 256 * 4_128),
    ("heavy", 9, 1_128),
    ("largest", 3, 1_128),
    ("longest", 20_000, 50_128),
    ("ramp", 3, 1_128),
    ("slides", 5, 4_128),
    ("vowels", 6, 30_128),
]


def rooms_that_ask_for_the_list(port):
    """Each has to wait for its last lines. A reset in place of a normal close would raise an error."""

    def answer(after):
        with connect(port) as room, room.makefile("rb") as stream:
            room.sendall(b"LIST\n")
            after(room)
            return stream.read().decode()

    habits = [lambda _: None, lambda room: room.shutdown(socket.SHUT_WR), lambda room: room.sendall(b"GOT 1\n")]
    with watched_server(port, 2_048), concurrent.futures.ThreadPoolExecutor(len(habits)) as pool:
        answers = list(pool.map(answer, habits))
    lines = [f"LESSON {name} {segments} {limit}" for name, segments, limit in LISTED] + ["END"]
    assert answers == ["".join(f"{line:127}\n" for line in lines)] * len(habits), answers


def rooms_that_give_up_on_the_list(port):
    address = ("127.0.0.1", port)
    with watched_server(port, 1_000_000, "sixty", open_files=1_024):
        for _ in range(600):
            with connect(port) as room:
                room.sendall(b"LIST\n")
        last = time.monotonic()
        time.sleep(INTERVAL / 2)
        assert next(play(address, "unit00")).segment == 0

        time.sleep(max(last + 3 * INTERVAL - time.monotonic(), 0))
        asked = time.monotonic()
        assert len(list(demo_room.list_lessons(address))) == 60
        assert time.monotonic() - asked < 1.5 * INTERVAL


def a_teacher_who_names_no_lesson(port):
    """A list that the server doesn't finish mustn't pass for a whole one."""
    command = [sys.executable, demo_room.__file__, f"127.0.0.1:{port}"]
    with watched_server(port, 2_048):
        printed = subprocess.check_output(command, text=True).splitlines()
    assert printed == [f"{name}: {count} segments, least limit {limit}" for name, count, limit in LISTED]

    with socket.create_server(("127.0.0.1", port)) as stand_in:
        with subprocess.Popen(command, stdout=subprocess.PIPE, stderr=subprocess.PIPE) as room:
            with stand_in.accept()[0] as connection:
                connection.recv(5, socket.MSG_WAITALL)
                connection.sendall(b"LESSON ramp 3 1128".ljust(127) + b"\n")
            assert room.wait(10) == 1 and b"hung up" in room.stderr.read()


def a_server_that_is_held_up(port):
    with watched_server(port, 100_000) as (process, _):
        times = []
        for shown in play(("127.0.0.1", port), "slides", 2):
            times.append(time.monotonic())
            if shown.segment == 2:
                process.send_signal(signal.SIGSTOP)
                time.sleep(2.5 * INTERVAL)
                process.send_signal(signal.SIGCONT)
    assert times[2] - times[1] > INTERVAL / 2, "it caught up in a burst"


def receipts_that_arrive_while_it_is_held_up(port):
    with watched_server(port, 1_024 + 256 * 4_128) as (process, _), contextlib.ExitStack() as stack:
        # A silent room uses up the time for waiting, so that a room that's late is cut off at once.
        with connect(port) as silent:
            silent.sendall(b"PLAY full\n")
            silent.recv(1)
            began = time.monotonic()
            with contextlib.suppress(ConnectionResetError):
                while silent.recv(1 << 20):
                    pass
            assert time.monotonic() - began > 2.5 * INTERVAL, "it wasn't waited for"

        rooms = [stack.enter_context(connect(port)) for _ in range(256)]
        for room in rooms:
            room.sendall(b"PLAY slides 3\n")

        def gets_a_segment(room):
            with contextlib.suppress(ConnectionResetError), room.makefile("rb") as stream:
                return len(stream.read(4_128)) == 4_128
            return False

        assert gets_a_segment(rooms[0])
        next_start = time.monotonic() + INTERVAL
        assert all(gets_a_segment(room) for room in rooms[1:])
        process.send_signal(signal.SIGSTOP)
        for room in rooms:
            room.sendall(b"GOT 4128\n")
        time.sleep(max(next_start + INTERVAL / 20 - time.monotonic(), 0))
        process.send_signal(signal.SIGCONT)
        cut_off = sum(not gets_a_segment(room) for room in rooms)
    assert cut_off == 0, f"{cut_off} rooms were cut off, though their receipts came in time"


write_lesson("lessons/vowels", [SCENES[kind] for kind in "sssmms"])
write_lesson("lessons/slides", [SCENES["s"]] * 5)
write_lesson("lessons/ramp", [[(1_000, 90)]] * 2 + [[(1_000, 30), (12_000, 80)]])
write_lesson("lessons/longest", [[(1, 50)]] * 19_999 + [[(50_000, 50)]])
write_lesson("lessons/full", [[(256 * 4_128 - 128, 50)]] * 2)
write_lesson("lessons/heavy", [[(1_000, 10), (16 << 20, 90)]] * 9)
write_lesson("lessons/largest", [[(1_000, 90)]] * 2 + [[(1_000, 10), (64 << 20, 99)]])
for unit in range(60):
    write_lesson(f"sixty/unit{unit:02}", [[(1_000, 50)]] * 40)

checks = [
    the_most_rooms,
    the_most_rooms_with_limits,
    the_largest_version,
    the_most_rooms_waiting_in_the_longest_lesson,
    a_room_that_stops_reading,
    how_a_connection_ends,
    a_teacher_at_the_keyboard,
    rooms_that_ask_for_the_list,
    rooms_that_give_up_on_the_list,
    a_teacher_who_names_no_lesson,
    a_server_that_is_held_up,
    receipts_that_arrive_while_it_is_held_up,
]
with concurrent.futures.ProcessPoolExecutor(len(checks), multiprocessing.get_context("fork")) as pool:
    runs = [pool.submit(check, built.PORT + i) for i, check in enumerate(checks)]
    for run in runs:
        run.result()
