#!/usr/bin/env python3
"""Times the built server's computers when it's quiet, and its answers when it's full of them."""
import re
import time

from harness import Client, in_thread, running_server, time_limit

GAMES = 100


class Person(Client):
    """A client who has a name, and is never refused."""

    def __init__(self, name):
        super().__init__(timeout=None)
        self.ask(name, "To play the computer")

    def read_until(self, *markers):
        heard = super().read_until("No: ", *markers)
        assert "No: " not in heard, heard
        return heard

    def time(self, text, *markers):
        """Returns how many seconds the answer takes."""
        start = time.monotonic()
        self.ask(text, *markers)
        return time.monotonic() - start


def slowest_quiet_move():
    """Long ropes take the most thinking, so three people let theirs all the way out."""
    people = [Person(f"long{seat}") for seat in range(3)]
    people[0].ask("new 4", "Others can type")
    for person in people[1:]:
        person.ask("join 1", "Others can type")
    people[0].ask("add hard", "begins")
    times = []
    for goats in ["ace", "bdf"]:
        for person, goat in zip(people, goats):
            person.read_until("Your turn")
            if person is people[-1]:
                times.append(person.time(f"rope {goat} 6", "Round "))
            else:
                person.ask(f"rope {goat} 6", "Round ")
    for person in people:
        person.ask("quit", "Goodbye")
    return max(times)


def slowest_handover():
    """Four people let all their ropes out, and then three hand over, each on their own turn."""
    people = [Person(f"going{seat}") for seat in range(4)]
    opened = people[0].ask("new 4", "Others can type")
    for person in people[1:]:
        person.ask(f"join {opened.split()[-1]}", "Others can type", "begins")
    for goats in ["aceg", "bdfh"]:
        for person, goat in zip(people, goats):
            person.read_until("Your turn")
            person.ask(f"rope {goat} 6", "Round ")
    people[0].read_until("Your turn")
    times = []
    for seat in range(3):
        start = time.monotonic()
        assert people[seat].ask("leave hard", "left") == "You've left the game.\n"
        heard = people[seat + 1].read_until("Your turn")
        times.append(time.monotonic() - start)
        name = f"hard-{seat + 1}"
        assert f"going{seat} has left, and {name} takes over.\n{name} " in heard, heard
    for person in people:
        person.ask("quit", "Goodbye")
    return max(times)


def play_three_computers(number):
    client = Person(f"p{number}")
    heard = client.ask("new 4 hard hard hard", "Your turn")
    for _ in range(12):
        heard += client.ask("pass", "Your turn", "To play again")
    assert "The game is over." in heard and "ran out of time" not in heard, heard
    assert heard.count("Coins Panels") == 13 and "Waiting for" not in heard, heard
    movers = re.findall(r"^(\S+) (?:passes|moves|sets|puts)\b", heard, re.M)
    assert movers == [f"p{number}", "hard-1", "hard-2", "hard-3"] * 12, movers
    client.close()


def slowest_answer(load):
    """Two people play each other, game after game, until the load is done."""
    ann, bob = Person("ann"), Person("bob")
    times = []
    while not all(game.done() for game in load):
        opened = ann.ask("new 2", "Others can type")
        bob.ask(f"join {opened.split()[-1]}", "Round ")
        ann.read_until("Round ")
        for mover, other in [(ann, bob), (bob, ann)] * 24:
            times.append(mover.time("pass", "Round ", "To play again"))
            other.read_until("Round ", "To play again")
            time.sleep(0.02)
    return max(times)


with running_server() as server, time_limit(server, 300):
    quiet = slowest_quiet_move()
    assert quiet < 1, quiet
    handover = slowest_handover()
    assert handover < 1, handover

    start = time.monotonic()
    load = [in_thread(play_three_computers, number) for number in range(GAMES)]
    answer = slowest_answer(load)
    for game in load:
        game.result()
    assert answer < 0.25, answer
    print(f"slowest quiet move {quiet:.3f} s, slowest handover {handover:.3f} s, "
          f"slowest busy answer {answer:.3f} s, {GAMES} games in {time.monotonic() - start:.0f} s")
