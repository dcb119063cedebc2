"""Starts the built server for a script, and talks to it.

A Client waits for each answer, so those that play at once each need a thread.
"""
import concurrent.futures
import contextlib
import os
import re
import socket
import subprocess
import tempfile
import threading

PORT = int(os.environ["PORT"])
COMMAND = [os.environ["PROGRAM"], "--listen", f"127.0.0.1:{PORT}"]


@contextlib.contextmanager
def running_server(**settings):
    """Gives the process. Afterwards it has to shut down cleanly, with no panic in its log."""
    with tempfile.TemporaryFile() as log:
        server = subprocess.Popen(
            COMMAND, stdout=subprocess.PIPE, stderr=log, env=os.environ | settings
        )
        try:
            assert server.stdout.readline().startswith(b"listening on")
            yield server
            server.terminate()
            assert server.wait(10) == 0
        finally:
            server.kill()
            server.wait()
            log.seek(0)
            for line in log:
                assert b"panic" not in line, line


@contextlib.contextmanager
def time_limit(server, seconds):
    """Kills the server if the block takes too long, which fails every client that's waiting."""
    timer = threading.Timer(seconds, server.kill)
    timer.start()
    try:
        yield
    finally:
        assert timer.is_alive(), f"it took over {seconds} seconds"
        timer.cancel()


def in_thread(function, *arguments):
    """Starts the call, and returns its future. Ask for the result, or a failure goes unnoticed."""
    pool = concurrent.futures.ThreadPoolExecutor(1)
    future = pool.submit(function, *arguments)
    pool.shutdown(wait=False)
    return future


class Client:
    def __init__(self, timeout=30):
        self.socket = socket.create_connection(("127.0.0.1", PORT), timeout)
        self.lines = self.socket.makefile(encoding="ascii", newline="\n")
        self.greeting = self.lines.readline()

    def read_until(self, *markers):
        """Returns the lines up to and including the first that has one of the markers."""
        heard = ""
        for line in self.lines:
            assert len(line) <= 81, line
            heard += line
            if any(marker in line for marker in markers):
                return heard
        raise AssertionError(f"the server hung up after {heard[-200:]}")

    def send(self, text):
        self.socket.sendall(f"{text}\n".encode())

    def ask(self, text, *markers):
        self.send(text)
        return self.read_until(*markers)

    def drop(self):
        """Returns once the server has seen the connection end."""
        self.socket.shutdown(socket.SHUT_WR)
        self.lines.read()
        self.close()

    def close(self):
        self.lines.close()
        self.socket.close()


def key_in(opening):
    return re.search(r"back (\w{12})\n", opening)[1]


def start_game(first_name, second_name):
    """Returns the two players of a new game, and their keys."""
    first, second = Client(), Client()
    number = first.ask(f"{first_name}\nnew 2", "Others can type").split()[-1]
    joined = second.ask(f"{second_name}\njoin {number}", "Round 1")
    return [first, second], [key_in(first.read_until("Round 1")), key_in(joined)]


def abandon(name, *lines):
    """Gives a name, types the lines, and drops. Returns the key of the game that they began."""
    client = Client()
    key = key_in(client.ask("\n".join([name, *lines]), "Round 1"))
    client.drop()
    return key
