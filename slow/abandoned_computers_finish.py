#!/usr/bin/env python3
"""Waits for the computers of 9,000 abandoned games to take all their turns, with nobody there."""
import pathlib
import sys
import time

sys.path.append(str(pathlib.Path(__file__).parent.parent / "test"))
from abandoned_computers import NAMES, play_behind_abandoned_games
from harness import Client, running_server

with running_server():
    play_behind_abandoned_games()

    # A name is freed at its third missed turn, which only comes once its computers have played.
    deadline = time.monotonic() + 45 * 60
    for name in NAMES:
        client = Client()
        while client.ask(name, "\n").startswith("No: that name is taken."):
            assert time.monotonic() < deadline, name
            time.sleep(5)
        client.drop()
