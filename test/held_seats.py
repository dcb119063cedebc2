#!/usr/bin/env python3
"""Cuts off as many players as the built server holds seats for, and then one more."""
import os
import re
import socket
import subprocess

PORT = int(os.environ["PORT"])
MAX_CUT_OFF = 10_000


class Client:
    def __init__(self):
        self.socket = socket.create_connection(("127.0.0.1", PORT), 30)
        self.lines = self.socket.makefile(encoding="ascii")
        self.read_until("What's your name?")

    def read_until(self, *markers):
        """Returns the lines up to and including the first that has one of the markers."""
        heard = ""
        for line in self.lines:
            heard += line
            if any(marker in line for marker in markers):
                return heard
        raise AssertionError(f"the server hung up after {heard[-200:]}")

    def ask(self, text, *markers):
        self.socket.sendall(f"{text}\n".encode())
        return self.read_until(*markers)

    def drop(self):
        """Returns once the server has seen the connection end."""
        self.socket.shutdown(socket.SHUT_WR)
        self.lines.read()
        self.lines.close()
        self.socket.close()


def start_game(number):
    """Returns the two players of a new game, and their keys."""
    first, second = Client(), Client()
    first.ask(f"a{number}\nnew 2", f"join {number}")
    joined = second.ask(f"b{number}\njoin {number}", "Round 1")
    openings = [first.read_until("Round 1"), joined]
    return [first, second], [re.search(r"back (\w{12})\n", text)[1] for text in openings]


def main():
    keys, games = [], MAX_CUT_OFF // 2
    for number in range(1, games + 1):
        players, pair = start_game(number)
        keys += pair
        for player in players:
            player.drop()
    assert len(set(keys)) == MAX_CUT_OFF

    # There's no room for one more, so this drop gives up the seat.
    (leaver, rival), (lost_key, _) = start_game(games + 1)
    leaver.drop()
    assert "has left" in rival.read_until("wins!")
    assert "no seat is held" in Client().ask(f"back {lost_key}", "No: ", "Round ")

    # The last to be cut off still has a seat, and coming back makes room for another.
    returned = Client()
    welcome = returned.ask(f"BACK {keys[-1].upper()}", "No: ", "Round ")
    assert welcome.startswith(f"Welcome back, b{games}.") and "who is cut off" in welcome
    (dropper, rival), _ = start_game(games + 2)
    dropper.drop()
    assert rival.ask("board", "wins!", "Round ").endswith("who is cut off.\n")


command = [os.environ["PROGRAM"], "--listen", f"127.0.0.1:{PORT}"]
server = subprocess.Popen(command, stdout=subprocess.PIPE)
try:
    assert server.stdout.readline().startswith(b"listening on")
    main()
    server.terminate()
    assert server.wait(10) == 0
finally:
    server.kill()
