#!/usr/bin/env python3
"""Checks that no room's requests hold up the classes that are playing. slow/load.py has the longer checks."""
import sys

sys.dont_write_bytecode = True
import crowd

crowd.every_request_is_little_work()
