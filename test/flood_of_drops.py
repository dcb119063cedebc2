#!/usr/bin/env python3
"""Drops 12,000 players on a server with little memory, where others must still get in and play."""
from harness import Client, abandon, running_server, start_game

for memory in ["48M", "32M"]:
    with running_server(STET_MEMORY=memory):
        (ann, bob), (_, key) = start_game("ann", "bob")
        ann.ask("pass", "Waiting for bob.")
        for number in range(12_000):
            abandon(f"p{number}", "new 4 easy easy easy")

        assert Client().ask("cy", "\n").startswith("Hello, cy.")
        returned = Client()
        assert returned.ask(f"back {key}", "No: ", "Round ").startswith("Welcome back, bob.")
        assert returned.ask("pass", "\n") == "bob passes.\n"
        assert ann.read_until("\n") == "bob passes.\n"
