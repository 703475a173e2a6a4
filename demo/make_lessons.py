#!/usr/bin/env python3
"""make_lessons.py FOLDER: writes three made-up lessons, with random bytes in place of video."""
import hashlib
import json
import os
import sys

# Each kind of scene has these versions, as a size in bytes and a score.
SCENES = {
    "s": [(4_000, 88), (8_000, 96)],  # a still slide
    "t": [(15_000, 55), (30_000, 74), (60_000, 88)],  # the teacher at the board
    "m": [(30_000, 32), (60_000, 55), (110_000, 76), (180_000, 91)],  # a speaker's mouth
}
LESSONS = {"vowels": "sssmmssm", "grammar": "ssssttss", "dialogue": "tsstmtss"}


def write_lesson(folder, scenes, segment_ms=2000):
    """Writes a lesson that has a segment for each scene. Versions of one size share a file."""
    os.makedirs(folder, exist_ok=True)
    files = {}
    for size in {size for scene in scenes for size, _ in scene}:
        contents = os.urandom(size)
        name = f"{size}.bin"
        files[size] = {"file": name, "bytes": size, "sha256": hashlib.sha256(contents).hexdigest()}
        with open(os.path.join(folder, name), "wb") as file:
            file.write(contents)

    segments = [[{**files[size], "score": score} for size, score in scene] for scene in scenes]
    with open(os.path.join(folder, "lesson.json"), "w") as file:
        json.dump({"segment_ms": segment_ms, "segments": segments}, file)


if __name__ == "__main__":
    if len(sys.argv) != 2:
        sys.exit(__doc__)
    for name, script in LESSONS.items():
        write_lesson(os.path.join(sys.argv[1], name), [SCENES[kind] for kind in script])
