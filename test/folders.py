#!/usr/bin/env python3
"""Checks how the built server treats lessons' folders on a real disk: renamed, linked or oddly named."""
import os
import shutil
import sys

sys.dont_write_bytecode = True
from built import first_line, listed, server
from make_lessons import write_lesson

BUDGET = 1_000_000
FLAT = [[(1_000, 50)]] * 40
FIRST_SEGMENT = b"DUE 0 40 0 50 0 1000 "


def a_folder_that_is_renamed():
    write_lesson("renamed/flat", FLAT)
    with server("renamed", BUDGET):
        os.rename("renamed/flat", "renamed/new")
        assert listed() == [b"LESSON flat 40 1128", b"END"]
        assert first_line(b"PLAY new") == b"REFUSED no_such_lesson"
        assert first_line(b"PLAY flat") == b"DAMAGED 0"


def links_stay_inside_their_folders():
    write_lesson("linked/flat", FLAT)
    write_lesson("outside", FLAT)
    os.symlink("flat", "linked/twin")
    os.symlink("../outside", "linked/away")
    shutil.copytree("linked/flat", "linked/leak")
    os.remove("linked/leak/1000.bin")
    os.symlink("../flat/1000.bin", "linked/leak/1000.bin")
    with open("linked.log", "w") as log, server("linked", BUDGET, log=log):
        assert first_line(b"PLAY away") == first_line(b"PLAY leak") == b"REFUSED no_such_lesson"
        assert listed() == [b"LESSON flat 40 1128", b"LESSON twin 40 1128", b"END"]
        assert first_line(b"PLAY twin").startswith(FIRST_SEGMENT)

    with open("linked.log") as log:
        left_out = sorted(line for line in log if "left out the lesson" in line)
    assert len(left_out) == 2 and "away" in left_out[0] and "leak" in left_out[1], left_out


def a_name_that_is_not_utf8():
    on_disk, in_list = b"caf\xe9", b"caf\xf4\x8f\xbb\xa9"
    write_lesson("odd/cafz", FLAT)
    shutil.copytree("odd/cafz", os.fsdecode(b"odd/" + on_disk))
    with server("odd", BUDGET):
        assert listed() == [b"LESSON cafz 40 1128", b"LESSON %s 40 1128" % in_list, b"END"]
        assert first_line(b"PLAY " + in_list).startswith(FIRST_SEGMENT)
        assert first_line(b"PLAY " + on_disk) == b"REFUSED bad_request"


a_folder_that_is_renamed()
links_stay_inside_their_folders()
if sys.platform != "darwin":  # Its disks refuse such a name.
    a_name_that_is_not_utf8()
