#!/usr/bin/env python3
"""Fills the built server with the most games that it keeps with nobody connected, and one more."""
import time

from harness import (
    KEPT, MAX_PLAYERS, Player, back_line_in, key_gets, start_and_abandon, with_server,
)

SEAT = "is back."


def keep_games_of_people():
    kept = [start_and_abandon(f"room{number}") for number in range(KEPT)]
    assert not any(key_gets(SEAT, line) for line in start_and_abandon("extra"))
    assert all(key_gets(SEAT, lines[number % MAX_PLAYERS]) for number, lines in enumerate(kept))


def abandon_to_computers(room):
    """Hangs up as the turn of the first of five computers begins. Returns the line for coming back."""
    invitations = [f"invite c{seat}" for seat in range(1, MAX_PLAYERS)]
    turn = ["stuff 1 3 5 7", "buy pony"] + ["shake"] * 4
    player = Player("\n".join([f"join p0 {room}", *invitations, "start", *turn]))
    back_line = back_line_in(player.read_until("and type: "))
    player.read_until("--- c1 picks up the pig")
    player.hang_up()
    return back_line


def keep_games_of_computers():
    """In each game, one computer names a toy and four wager, all within a few checks of the time."""
    bystander = Player("join zed attic")
    bystander.read_until("invite NAME")
    kept = [abandon_to_computers(f"room{number}") for number in range(KEPT)]
    assert not key_gets(SEAT, abandon_to_computers("extra"))

    slowest, end = 0, time.monotonic() + 10
    while (asked := time.monotonic()) < end:
        bystander.send("look")
        bystander.read_until("invite NAME")
        slowest = max(slowest, time.monotonic() - asked)
        time.sleep(0.01)
    print(f"The slowest look took {slowest * 1000:.0f} ms.")
    assert slowest < 1

    for back_line in kept:
        player = Player(back_line)
        assert player.read_until("c1 wants the ", "Waiting for").startswith("c1 wants the ")
        player.hang_up()


if __name__ == "__main__":
    with_server(keep_games_of_people)
    with_server(keep_games_of_computers)
