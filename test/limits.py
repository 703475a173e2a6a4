#!/usr/bin/env python3
"""Checks that the built server lists and plays a lesson that's as large as README.md allows, and no larger."""
import hashlib
import os
import sys

sys.dont_write_bytecode = True
from built import first_line, listed, server


def write_manifest(name, segments, versions, file_name, indent):
    """Lays it out as json.dump would with this indent, but in far less time."""
    folder = os.path.join("lessons", name)
    os.makedirs(folder)

    def block(brackets, items, depth):
        inner, outer = ("\n" + " " * indent * level if indent else "" for level in (depth + 1, depth))
        return brackets[0] + inner + ("," + inner).join(items) + outer + brackets[1]

    def version(number):
        contents = b"x" * (number + 1)
        file = f"{number:02}{file_name}"
        with open(os.path.join(folder, file), "wb") as stream:
            stream.write(contents)
        fields = [
            f'"file": "{file}"',
            f'"bytes": {len(contents)}',
            f'"score": {1_000_001 - versions + number}',
            f'"sha256": "{hashlib.sha256(contents).hexdigest()}"',
        ]
        return block("{}", fields, 3)

    segment = block("[]", [version(number) for number in range(versions)], 2)
    fields = ['"segment_ms": 2000', '"segments": ' + block("[]", [segment] * segments, 1)]
    with open(os.path.join(folder, "lesson.json"), "w") as stream:
        stream.write(block("{}", fields, 0))


write_manifest("compact", 20_000, 16, ".m4s", 0)
write_manifest("indented", 20_000, 16, "-low.m4s", 4)
write_manifest("widest", 20_000, 16, "x" * 253, 8)  # A file's name can't be longer.
write_manifest("more_segments", 20_001, 1, ".m4s", 0)
write_manifest("more_versions", 1, 17, ".m4s", 0)

with server("lessons", 2_048):
    largest = [b"compact", b"indented", b"widest"]
    assert listed() == [b"LESSON %s 20000 129" % lesson for lesson in largest] + [b"END"]
    for lesson in largest:
        line = first_line(b"PLAY %s 19999" % lesson)
        assert line.startswith(b"DUE 19999 20000 15 1000000 0 16 "), (lesson, line)
    for lesson in [b"more_segments", b"more_versions"]:
        assert first_line(b"PLAY %s 19999" % lesson) == b"REFUSED no_such_lesson", lesson
