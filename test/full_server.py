#!/usr/bin/env python3
"""Fills the built server's connections, and checks who can still get in."""
from harness import Client, running_server, start_game

FULL = "The server is full. Try again later.\n"
NO_SEAT = "No: no seat is held for that key. What's your name?\n"


def come_back_past_strangers():
    (ann, bob), keys = start_game("ann", "bob")
    ann.drop()
    strangers = []
    for number in range(1, 230):
        strangers.append(Client())
        assert strangers[-1].ask(f"s{number}", "\n").startswith("Hello")
    last = Client()
    assert last.ask("s230", "\n") == FULL and last.lines.read() == ""

    ann = Client()
    assert ann.ask("back aaaaaaaaaaaa", "\n") == NO_SEAT
    assert ann.ask(f"back {keys[0]}", "No: ", "Your turn").startswith("Welcome back, ann.\n")
    assert Client().ask(f"back {keys[1]}", "\n") == "Welcome back, bob.\n"
    assert bob.lines.read() == "Your seat has moved to another connection. Goodbye.\n"


with running_server(STET_MEMORY="256M"):
    come_back_past_strangers()
