#!/usr/bin/env python3
"""Times a computer on the built server, behind 9,000 abandoned games of hard ones."""
import time

from harness import Client, abandon, running_server, start_game

NAMES = [f"p{number}" for number in range(9_000)]


def get_the_turn_within_a_second(client, line):
    start = time.monotonic()
    heard = client.ask(line, "Your turn")
    assert (seconds := time.monotonic() - start) < 1, seconds
    return heard


def play_behind_abandoned_games():
    (ann, bob), (key, _) = start_game("ann", "bob")
    for name in NAMES:
        abandon(name, "new 4 hard hard hard", "pass")
    bob.ask("leave easy", "You've left the game.")
    for _ in range(3):
        assert "\neasy-1 " in get_the_turn_within_a_second(ann, "pass")

    ann.send("pass")
    ann.drop()
    time.sleep(2)
    assert "Round 5 of 24." in get_the_turn_within_a_second(Client(), f"back {key}")


if __name__ == "__main__":
    with running_server():
        play_behind_abandoned_games()
