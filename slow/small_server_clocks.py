#!/usr/bin/env python3
"""Waits out the real clocks of 12,000 abandoned games, and of one beside them, in seven minutes.

Give it the memory limit, such as 32M.
"""
import pathlib
import sys
import time

sys.path.append(str(pathlib.Path(__file__).parent.parent / "test"))
from harness import Client, abandon, running_server, start_game

NAMES = [f"p{number}" for number in range(12_000)]

with running_server(STET_MEMORY=sys.argv[1]):
    (ann, bob), (_, key) = start_game("ann", "bob")
    ann.ask("pass", "Waiting for bob.")
    passed_at = time.monotonic()
    for name in NAMES:
        abandon(name, "new 4 easy easy easy")
    abandoned_at = time.monotonic()
    assert Client().ask("cy", "\n").startswith("Hello, cy.")

    ann.socket.settimeout(125)
    assert ann.read_until("Your turn").startswith("bob ran out of time.\n")
    assert 119 < time.monotonic() - passed_at < 123
    assert ann.ask("pass", "\n") == "ann passes.\n"
    assert Client().ask(f"back {key}", "\n") == "Welcome back, bob.\n"

    time.sleep(abandoned_at + 3 * 120 + 30 - time.monotonic())
    for name in NAMES:
        client = Client()
        assert client.ask(name, "\n").startswith(f"Hello, {name}.")
        client.drop()
