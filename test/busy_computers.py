#!/usr/bin/env python3
"""Times the built server's computers when it's quiet, and its answers when it's full of them."""
import asyncio
import os
import re
import subprocess
import time

PORT = int(os.environ["PORT"])
GAMES = 100


class Client:
    @classmethod
    async def arrive(cls, name):
        client = cls()
        client.reader, client.writer = await asyncio.open_connection("127.0.0.1", PORT)
        await client.ask(name, "To play the computer")
        return client

    async def read_until(self, *markers):
        """Returns the lines up to and including the first that has one of the markers."""
        lines = []
        while not lines or not any(marker in lines[-1] for marker in markers):
            line = (await self.reader.readline()).decode("ascii")
            assert line, f"the server hung up after {lines[-3:]}"
            assert len(line) <= 81 and not line.startswith("No: "), line
            lines.append(line)
        return "".join(lines)

    async def ask(self, text, *markers):
        self.writer.write(f"{text}\n".encode())
        return await self.read_until(*markers)

    async def time(self, text, *markers):
        """Returns how many seconds the answer takes."""
        start = time.monotonic()
        await self.ask(text, *markers)
        return time.monotonic() - start


async def slowest_quiet_move():
    """Long ropes take the most thinking, so three people let theirs all the way out."""
    people = [await Client.arrive(f"long{seat}") for seat in range(3)]
    await people[0].ask("new 4", "Others can type")
    for person in people[1:]:
        await person.ask("join 1", "Others can type")
    await people[0].ask("add hard", "begins")
    times = []
    for goats in ["ace", "bdf"]:
        for person, goat in zip(people, goats):
            await person.read_until("Your turn")
            if person is people[-1]:
                times.append(await person.time(f"rope {goat} 6", "Round "))
            else:
                await person.ask(f"rope {goat} 6", "Round ")
    for person in people:
        await person.ask("quit", "Goodbye")
    return max(times)


async def slowest_handover():
    """Four people let all their ropes out, and then three hand over, each on their own turn."""
    people = [await Client.arrive(f"going{seat}") for seat in range(4)]
    opened = await people[0].ask("new 4", "Others can type")
    for person in people[1:]:
        await person.ask(f"join {opened.split()[-1]}", "Others can type", "begins")
    for goats in ["aceg", "bdfh"]:
        for person, goat in zip(people, goats):
            await person.read_until("Your turn")
            await person.ask(f"rope {goat} 6", "Round ")
    await people[0].read_until("Your turn")
    times = []
    for seat in range(3):
        start = time.monotonic()
        assert await people[seat].ask("leave hard", "left") == "You've left the game.\n"
        heard = await people[seat + 1].read_until("Your turn")
        times.append(time.monotonic() - start)
        name = f"hard-{seat + 1}"
        assert f"going{seat} has left, and {name} takes over.\n{name} " in heard, heard
    for person in people:
        await person.ask("quit", "Goodbye")
    return max(times)


async def play_three_computers(number):
    client = await Client.arrive(f"p{number}")
    heard = await client.ask("new 4 hard hard hard", "Your turn")
    for _ in range(12):
        heard += await client.ask("pass", "Your turn", "To play again")
    assert "The game is over." in heard and "ran out of time" not in heard, heard
    assert heard.count("Coins Panels") == 13 and "Waiting for" not in heard, heard
    movers = re.findall(r"^(\S+) (?:passes|moves|sets|puts)\b", heard, re.M)
    assert movers == [f"p{number}", "hard-1", "hard-2", "hard-3"] * 12, movers
    client.writer.close()


async def slowest_answer(load):
    """Two people play each other, game after game, until the load is done."""
    ann, bob = await Client.arrive("ann"), await Client.arrive("bob")
    times = []
    while not load.done():
        opened = await ann.ask("new 2", "Others can type")
        await bob.ask(f"join {opened.split()[-1]}", "Round ")
        await ann.read_until("Round ")
        for mover, other in [(ann, bob), (bob, ann)] * 24:
            times.append(await mover.time("pass", "Round ", "To play again"))
            await other.read_until("Round ", "To play again")
            await asyncio.sleep(0.02)
    return max(times)


async def main():
    quiet = await slowest_quiet_move()
    assert quiet < 1, quiet
    handover = await slowest_handover()
    assert handover < 1, handover

    start = time.monotonic()
    load = asyncio.gather(*map(play_three_computers, range(GAMES)))
    answer, _ = await asyncio.gather(slowest_answer(load), load)
    assert answer < 0.25, answer
    print(f"slowest quiet move {quiet:.3f} s, slowest handover {handover:.3f} s, "
          f"slowest busy answer {answer:.3f} s, {GAMES} games in {time.monotonic() - start:.0f} s")


command = [os.environ["PROGRAM"], "--listen", f"127.0.0.1:{PORT}"]
server = subprocess.Popen(command, stdout=subprocess.PIPE)
try:
    assert server.stdout.readline().startswith(b"listening on")
    asyncio.run(asyncio.wait_for(main(), 300))
    server.terminate()
    assert server.wait(10) == 0
finally:
    server.kill()
