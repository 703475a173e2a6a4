#!/usr/bin/env python3
"""Checks that the built server lists and plays a lesson that's as large as README.md allows, and no larger."""
import hashlib
import os
import socket
import subprocess


def write_manifest(name, segments, versions, file_name, indent):
    """Lays it out as json.dump would with this indent, but in far less time."""
    folder = os.path.join("lessons", name)
    os.makedirs(folder)

    def block(brackets, items, depth):
        inner, outer = ("\n" + " " * indent * level if indent else "" for level in (depth + 1, depth))
        return brackets[0] + inner + ("," + inner).join(items) + outer + brackets[1]

    def version(number):
        contents = b"x" * (number + 1)
        file = f"{number:02}{file_name}"
        with open(os.path.join(folder, file), "wb") as stream:
            stream.write(contents)
        fields = [
            f'"file": "{file}"',
            f'"bytes": {len(contents)}',
            f'"score": {1_000_001 - versions + number}',
            f'"sha256": "{hashlib.sha256(contents).hexdigest()}"',
        ]
        return block("{}", fields, 3)

    segment = block("[]", [version(number) for number in range(versions)], 2)
    fields = ['"segment_ms": 2000', '"segments": ' + block("[]", [segment] * segments, 1)]
    with open(os.path.join(folder, "lesson.json"), "w") as stream:
        stream.write(block("{}", fields, 0))


def first_line(lesson):
    with socket.create_connection(("127.0.0.1", int(os.environ["PORT"])), timeout=60) as room:
        room.sendall(f"PLAY {lesson} 19999\n".encode())
        return room.makefile("rb").read(128).decode()


def listed():
    with socket.create_connection(("127.0.0.1", int(os.environ["PORT"])), timeout=60) as room:
        room.sendall(b"LIST\n")
        return [line.decode().strip() for line in room.makefile("rb")]


write_manifest("compact", 20_000, 16, ".m4s", 0)
write_manifest("indented", 20_000, 16, "-low.m4s", 4)
write_manifest("widest", 20_000, 16, "x" * 253, 8)  # A file's name can't be longer.
write_manifest("more_segments", 20_001, 1, ".m4s", 0)
write_manifest("more_versions", 1, 17, ".m4s", 0)

command = [os.environ["PROGRAM"], "--listen", f"127.0.0.1:{os.environ['PORT']}", "--lessons", "lessons"]
with subprocess.Popen([*command, "--budget", "2048"], stdout=subprocess.PIPE) as server:
    try:
        assert server.stdout.readline().startswith(b"listening on")
        largest = ["compact", "indented", "widest"]
        assert listed() == [f"LESSON {lesson} 20000 129" for lesson in largest] + ["END"]
        for lesson in largest:
            line = first_line(lesson)
            assert line.startswith("DUE 19999 20000 15 1000000 0 16 "), (lesson, line)
        for lesson in ["more_segments", "more_versions"]:
            assert first_line(lesson).startswith("REFUSED no_such_lesson"), lesson
    finally:
        server.kill()
