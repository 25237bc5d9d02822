#!/usr/bin/env python3
"""Newcomers fill the built server, which has few file descriptors, while players try to return."""
import sys

sys.dont_write_bytecode = True
from kept import Player, with_server

FULL = "! The server is full. Try again later.\n"


def join(name, room):
    """Returns the player, or none if the server was too full for them and hung up."""
    player = Player(f"join {name} {room}")
    reply = player.read_until("type: back ", "! ")
    if reply == FULL:
        assert player.lines.read() == ""
        return player.hang_up()
    player.back_line = reply.split("type: ")[1].strip()
    return player


def come_back(back_line):
    player = Player(back_line)
    player.back_line = back_line
    reply = player.read_until(" is back.", "! ")
    assert reply.endswith(" is back.\n"), reply
    return player


def return_after_a_newcomer():
    """There are 160 places."""
    ann, bo, cy = [join(name, "parlor") for name in ["ann", "bo", "cy"]]
    ann.send("start")
    cy.read_until("starts the game.")
    others = [join("p", f"room{number}") for number in range(141)]
    assert all(others) and not join("late", "attic")

    cy.hang_up()
    others.append(join("new", "attic"))
    assert others[-1]
    cy = come_back(cy.back_line)
    others.append(come_back(ann.back_line))
    assert ann.read_until("! ") == "! You've come back on another connection.\n"

    bo.send("join again")
    assert bo.read_until("! ") == "! You already have a seat.\n"


if __name__ == "__main__":
    with_server(return_after_a_newcomer, descriptors=256)
