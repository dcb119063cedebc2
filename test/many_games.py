#!/usr/bin/env python3
"""Plays many whole games at once on the built server, beside a client that never reads."""
import random
import re

from harness import Client, in_thread, running_server, time_limit

GAMES = 50
GOATS = ["ab", "cd", "ef", "gh"]


def arrive(name):
    client = Client(timeout=None)
    client.ask(f"{name}\r", "To play the computer")  # This is how telnet ends a line.
    return client


def random_move(rng, seat):
    goat = rng.choice(GOATS[seat])
    square = f"{rng.choice('abcdefghijkl')}{rng.randint(1, 12)}"
    return rng.choice([
        f"stake {goat} {square}",
        f"stake {goat} {square}",
        f"rope {goat} {rng.randint(2, 12) / 2}",
        f"fence {square} {rng.choice(['across', 'down'])}",
    ])


def play(seat, name, client):
    """Plays to the end, and checks the final total against what each turn said was earned."""
    rng, heard = random.Random(name), ""
    while "To play again" not in heard:
        heard += client.read_until("Your turn", "No: ", "To play again")
        client.send(random_move(rng, seat))

    assert len(re.findall(rf"^{name} (?:moves|sets|puts) ", heard, re.M)) == 12
    meal = rf"\b[{GOATS[seat].upper()}][a-z]+ (?:trims|EATS THE FLOWERS at) \w+ \(([-+]\d+)\)"
    earned = re.findall(meal, heard) + re.findall(rf"\b{name} \+(\d+)", heard)
    total = re.search(rf"^  {name}: .* = (-?\d+)$", heard, re.M)[1]
    assert earned and sum(map(int, earned)) == int(total), heard
    client.close()
    return heard[heard.index("The game is over."):]


def run_game(number):
    names = [f"g{number}p{seat}" for seat in range(4)]
    players = [arrive(name) for name in names]
    request = "new 4"
    for player in players:
        reply = player.ask(request, "Game ")
        request = f"join {reply.split()[1]}"

    playing = [in_thread(play, seat, names[seat], players[seat]) for seat in range(4)]
    endings = {each.result() for each in playing}
    assert len(endings) == 1, endings


with running_server() as server, time_limit(server, 100):
    deaf = arrive("deaf")
    deaf.send("\n".join(["rules"] * 20_000))
    for game in [in_thread(run_game, number) for number in range(GAMES)]:
        game.result()
    deaf.close()
