#!/usr/bin/env python3
"""Fills the built server's connections, and checks who can still get in."""
import random

from harness import Client, key_in, running_server, start_game

FULL = "The server is full. Try again later.\n"
NO_SEAT = "No: no seat is held for that key. What's your name?\n"


def fill_with_strangers(count):
    """They give names, and stay for as long as the caller keeps the list."""
    strangers = []
    for number in range(1, count + 1):
        strangers.append(Client())
        assert strangers[-1].ask(f"s{number}", "\n").startswith("Hello")
    return strangers


def come_back_past_strangers():
    (ann, bob), keys = start_game("ann", "bob")
    ann.drop()
    strangers = fill_with_strangers(229)
    last = Client()
    assert last.ask("s230", "\n") == FULL and last.lines.read() == ""

    ann = Client()
    assert ann.ask("back aaaaaaaaaaaa", "\n") == NO_SEAT
    assert ann.ask(f"back {keys[0]}", "No: ", "Your turn").startswith("Welcome back, ann.\n")
    assert Client().ask(f"back {keys[1]}", "\n") == "Welcome back, bob.\n"
    assert bob.lines.read() == "Your seat has moved to another connection. Goodbye.\n"


def see_a_result_past_strangers():
    (ann, bob), (key, _) = start_game("ann", "bob")
    ann.drop()
    bob.ask("leave", "You've left the game.")
    strangers = fill_with_strangers(27)

    caller = Client()
    assert caller.ask(f"back {key}".upper(), "name?") == (
        "The game is over.\n"
        "  ann: 0 for grass + 0 for patches - 0 in fines = 0\n"
        "ann wins!\n"
        "What's your name?\n"
    )
    for client, line, answer in [
        (caller, "ann", FULL),
        (Client(), "quit", "Goodbye.\n"),
        (bob, "quit", "Goodbye.\n"),
    ]:
        assert client.ask(line, "\n") == answer and client.lines.read() == ""
    assert Client().ask("ann", "\n").startswith("Hello, ann.")


def count_free_connections():
    """Holds callers at the name prompt until one is turned away, and then lets them all go."""
    callers = []
    while (caller := Client()).greeting != FULL:
        assert caller.ask("back aaaaaaaaaaaa", "\n") == NO_SEAT  # A silent one could be evicted.
        callers.append(caller)
    for each in [*callers, caller]:
        each.drop()
    return len(callers)


def come_and_go(rng):
    """Whoever comes and goes, a name is refused just when it would take a kept connection."""
    room = count_free_connections()
    kept = (room + 9) // 10
    connected, keys, refusals = {}, {}, 0
    for step in range(8 * room):
        habit = rng.choices(["arrive", "drop", "return"], [4, 1, 1])[0] if connected else "arrive"
        if habit == "drop" or len(connected) == room:
            connected.pop(rng.choice(list(connected))).drop()
        elif habit == "return":
            name, caller = rng.choice(list(keys)), Client()
            assert caller.ask(name, "\n").startswith("No: that name is taken.")
            assert caller.ask("", "\n").startswith("No: a name is 1 to 12")
            assert caller.ask(f"back {keys[name]}", "\n") == f"Welcome back, {name}.\n"
            if name in connected:
                connected[name].drop()
            connected[name] = caller
        elif room - len(connected) > kept:
            name, caller = f"p{step}", Client()
            keys[name] = key_in(caller.ask(f"{name}\nnew 2 easy", "Your turn"))
            connected[name] = caller
        else:
            caller = Client()
            assert caller.ask("late", "\n") == FULL, f"got in past {len(connected)} of {room}"
            caller.drop()
            refusals += 1
    assert refusals > 0 and count_free_connections() == room - len(connected)


with running_server(STET_MEMORY="256M"):
    come_back_past_strangers()
with running_server(STET_MEMORY="32M"):
    see_a_result_past_strangers()
for megabytes in [32, 39, 40, 41, 100]:
    with running_server(STET_MEMORY=f"{megabytes}M"):
        come_and_go(random.Random(megabytes))
