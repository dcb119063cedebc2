#!/usr/bin/env python3
"""Plays many whole games at once on the built server, beside a client that never reads."""
import asyncio
import os
import random
import re
import subprocess

PORT = int(os.environ["PORT"])
GAMES = 50
GOATS = ["ab", "cd", "ef", "gh"]


async def read_until(reader, *markers):
    """Returns the lines up to and including the first that has one of the markers."""
    lines = []
    while not lines or not any(marker in lines[-1] for marker in markers):
        line = (await reader.readline()).decode("ascii")
        assert line, f"the server hung up after {lines[-3:]}"
        assert len(line) <= 81, line
        lines.append(line)
    return "".join(lines)


async def arrive(name):
    reader, writer = await asyncio.open_connection("127.0.0.1", PORT)
    writer.write(f"{name}\r\n".encode())
    await read_until(reader, "To play the computer")
    return reader, writer


def random_move(rng, seat):
    goat = rng.choice(GOATS[seat])
    square = f"{rng.choice('abcdefghijkl')}{rng.randint(1, 12)}"
    return rng.choice([
        f"stake {goat} {square}",
        f"stake {goat} {square}",
        f"rope {goat} {rng.randint(2, 12) / 2}",
        f"fence {square} {rng.choice(['across', 'down'])}",
    ])


async def play(seat, name, reader, writer):
    """Plays to the end, and checks the final total against what each turn said was earned."""
    rng, heard = random.Random(name), ""
    while "To play again" not in heard:
        heard += await read_until(reader, "Your turn", "No: ", "To play again")
        writer.write(f"{random_move(rng, seat)}\n".encode())

    assert len(re.findall(rf"^{name} (?:moves|sets|puts) ", heard, re.M)) == 12
    meal = rf"\b[{GOATS[seat].upper()}][a-z]+ (?:trims|EATS THE FLOWERS at) \w+ \(([-+]\d+)\)"
    earned = re.findall(meal, heard) + re.findall(rf"\b{name} \+(\d+)", heard)
    total = re.search(rf"^  {name}: .* = (-?\d+)$", heard, re.M)[1]
    assert earned and sum(map(int, earned)) == int(total), heard
    writer.close()
    return heard[heard.index("The game is over."):]


async def run_game(number):
    names = [f"g{number}p{seat}" for seat in range(4)]
    players = [await arrive(name) for name in names]
    request = "new 4\n"
    for reader, writer in players:
        writer.write(request.encode())
        reply = await read_until(reader, "Game ")
        request = f"join {reply.split()[1]}\n"

    endings = await asyncio.gather(*(play(s, names[s], *players[s]) for s in range(4)))
    assert len(set(endings)) == 1, endings


async def main():
    _, deaf = await arrive("deaf")
    deaf.write(b"rules\n" * 20_000)
    await asyncio.wait_for(asyncio.gather(*map(run_game, range(GAMES))), 100)
    deaf.transport.abort()


command = [os.environ["PROGRAM"], "--listen", f"127.0.0.1:{PORT}"]
server = subprocess.Popen(command, stdout=subprocess.PIPE)
try:
    assert server.stdout.readline().startswith(b"listening on")
    asyncio.run(main())
    server.terminate()
    assert server.wait(10) == 0
finally:
    server.kill()
