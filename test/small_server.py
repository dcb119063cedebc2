#!/usr/bin/env python3
"""Abandons 12,000 games on a server with little memory, beside a game that has to go on."""
import os
import subprocess

from harness import COMMAND, Client, abandon, running_server, start_game

for memory in ["48M", "32M"]:
    with running_server(STET_MEMORY=memory):
        (ann, bob), (_, key) = start_game("ann", "bob")
        ann.ask("pass", "Waiting for bob.")
        for number in range(12_000):
            abandon(f"p{number}", "new 4 easy easy easy")

        assert Client().ask("cy", "\n").startswith("Hello, cy.")
        returned = Client()
        assert returned.ask(f"back {key}", "No: ", "Round ").startswith("Welcome back, bob.")
        assert returned.ask("pass", "\n") == "bob passes.\n"
        assert ann.read_until("\n") == "bob passes.\n"

too_small = os.environ | {"STET_MEMORY": "31M"}
refusal = subprocess.run(COMMAND, env=too_small, capture_output=True, timeout=10)
assert refusal.returncode == 2 and b"needs at least 32M of memory" in refusal.stderr, refusal
