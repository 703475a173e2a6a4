#!/usr/bin/env python3
"""Puts the built server under loads that take minutes, and four idle cores.

Run it in an empty folder, with the built server's path in PROGRAM and a free port in PORT."""
import os
import sys

sys.dont_write_bytecode = True
sys.path.insert(0, os.path.join(os.path.dirname(os.path.abspath(__file__)), "..", "test"))
import crowd

crowd.classes_keep_their_pace([crowd.bursts_of_play], intervals=30)
crowd.classes_keep_their_pace([crowd.streams_of_requests, crowd.streams_of_controls], intervals=30)
crowd.classes_keep_their_pace([crowd.volleys_of_requests], intervals=30)
crowd.a_very_large_scene(36, 250_000_000, longest_wait=3)
crowd.a_very_large_scene(160, 1_200_000_000)
crowd.a_very_large_scene(160, 1_200_000_000, "PLAY big 0 7000000")
