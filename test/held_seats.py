#!/usr/bin/env python3
"""Cuts off as many players as the built server holds seats for, and then one more."""
from harness import Client, running_server, start_game


def main(held_seats):
    keys, games = [], held_seats // 2
    for number in range(1, games + 1):
        players, pair = start_game(f"a{number}", f"b{number}")
        keys += pair
        for player in players:
            player.drop()
    assert len(set(keys)) == held_seats

    # There's no room for one more, so this drop gives up the seat.
    (leaver, rival), (lost_key, _) = start_game("leaver", "rival1")
    leaver.drop()
    assert "has left" in rival.read_until("wins!")
    assert "no seat is held" in Client().ask(f"back {lost_key}", "No: ", "Round ")

    # The last to be cut off still has a seat, and coming back makes room for another.
    returned = Client()
    welcome = returned.ask(f"BACK {keys[-1].upper()}", "No: ", "Round ")
    assert welcome.startswith(f"Welcome back, b{games}.") and "who is cut off" in welcome
    (dropper, rival), _ = start_game("dropper", "rival2")
    dropper.drop()
    assert rival.ask("board", "wins!", "Round ").endswith("who is cut off.\n")


with running_server():
    main(10_000)
for memory, held_seats in [("256M", 10_000), ("32M", 1_250)]:
    with running_server(STET_MEMORY=memory):
        main(held_seats)
