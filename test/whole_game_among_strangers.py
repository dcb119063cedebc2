#!/usr/bin/env python3
"""Whatever strangers leave behind, at any memory limit, a game beside it is played to its end.

Give it a number to draw other limits and other games.
"""
import random
import sys

from harness import Client, abandon, key_in, running_server, start_game

ROUNDS = 24
VISITS_EACH_ROUND = 800
rng = random.Random(int(sys.argv[1]) if sys.argv[1:] else 1)


def leave_computers(name):
    computers = rng.randint(1, 3)
    abandon(name, f"new {computers + 1}" + " easy" * computers, *rng.choice([[], ["pass"]]))


def leave_a_rival(name):
    (first, second), _ = start_game(f"{name}a", f"{name}b")
    first.drop()
    second.ask(rng.choice(["board", "leave", "leave easy"]), "\n")
    second.drop()


def leave_a_waiting_game(name):
    client = Client()
    client.ask(f"{name}\nnew 3 hard", "Others can type")
    client.drop()


for megabytes in [32, rng.randint(33, 55)]:
    print(f"at {megabytes}M")
    with running_server(STET_MEMORY=f"{megabytes}M"):
        ann = Client()
        key = key_in(ann.ask("ann\nnew 2 easy", "Your turn"))
        for turn in range(ROUNDS):
            habits = [leave_computers, leave_a_rival, leave_a_waiting_game]
            for i, habit in enumerate(rng.choices(habits, [6, 3, 1], k=VISITS_EACH_ROUND)):
                habit(f"r{turn}v{i}")

            ann, earlier = Client(), ann
            assert ann.ask(f"back {key}", "No: ", "Your turn").startswith("Welcome back, ann.")
            earlier.drop()
            news = ann.ask("pass", "Your turn", "To play again")
            assert news.startswith("ann passes.") and "\neasy-1 " in news, news
        assert "The game is over." in news, news
