#!/usr/bin/env python3
"""Checks that no request or scene is enough work to hold up the classes. slow/load.py has the longer checks."""
import os
import sys

sys.dont_write_bytecode = True
import crowd

if not os.path.exists("/proc/self/io"):
    with open(os.environ["SKIP_FILE"], "w") as reason:
        reason.write("there's no /proc to measure the server's work with")
    sys.exit()

crowd.every_request_is_little_work()

mixes = [(1, 1 << 40), (12, 1 << 40), (1, 3_000_000, True), (12, 3_000_000)]
wasteful = [mix for mix in mixes if not crowd.reading_keeps_in_step_with_sending(*mix)]
assert not wasteful, wasteful
