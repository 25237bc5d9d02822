#!/usr/bin/env python3
"""Newcomers fill the built server, which has few file descriptors, while players try to return."""
import random
from concurrent.futures import ThreadPoolExecutor

from harness import Player, back_line_in, with_server

FULL = "! The server is full. Try again later.\n"


def admitted(line, answer):
    """Sends a line on a new connection. Returns none if the server is too full, and hangs up."""
    player = Player(line)
    player.answer = player.read_until(answer, "! ")
    if player.answer == FULL:
        assert player.lines.read() == ""
        player.hang_up()
        return None
    assert answer in player.answer, player.answer
    return player


def join(name, room):
    if player := admitted(f"join {name} {room}", "type: back "):
        player.back_line = back_line_in(player.answer)
    return player


def come_back(back_line):
    if player := admitted(back_line, " is back."):
        player.back_line = back_line
    return player


def ask_for_help():
    return admitted("help", "  quit ")


def return_after_a_newcomer():
    """There are 160 places."""
    ann, bo, cy = [join(name, "parlor") for name in ["ann", "bo", "cy"]]
    ann.send("start")
    cy.read_until("starts the game.")
    others = [join("p", f"room{number}") for number in range(141)]
    assert all(others) and not join("late", "attic")

    cy.hang_up()
    others.append(join("new", "attic"))
    assert others[-1]
    cy = come_back(cy.back_line)
    assert cy and come_back(ann.back_line)
    assert ann.read_until("! ") == "! You've come back on another connection.\n"

    bo.send("join again")
    assert bo.read_until("! ") == "! You already have a seat.\n"


def arrive_all_at_once():
    """Of 160 places, 140 are in use. 12 newcomers and 8 who return call at the same time."""
    seated = [join("p", f"room{number}") for number in range(140)]
    with ThreadPoolExecutor(20) as pool:
        newcomers = pool.map(join, ["p"] * 12, [f"new{number}" for number in range(12)])
        returned = pool.map(come_back, [player.back_line for player in seated[:8]])
        newcomers, returned = list(newcomers), list(returned)
    assert all(returned) and sum(map(bool, newcomers)) <= 4


def come_and_go_at_random():
    """Counts the places by filling them. Then the number in use wanders about the last fifth."""
    unseated = list(iter(ask_for_help, None))
    places = len(unseated)
    while unseated:
        unseated.pop().hang_up()

    rng = random.Random(places)
    seated = [join("p", f"first{number}") for number in range(places * 4 // 5)]
    for step in range(600):
        in_use = len(seated) + len(unseated) + 1  # with the next caller
        is_filling = step // 100 % 2 == 0
        likeliest = "help" if is_filling else "hang up"
        action = rng.choice(["join", "back", "help", "hang up", likeliest])
        if action == "join":
            player = join("p", f"room{step}")
            assert bool(player) == (in_use * 10 <= places * 9), f"join at {in_use} of {places}"
            seated += [player] if player else []
        elif action == "back":
            player = come_back(seated[0].back_line)
            assert bool(player) == (in_use <= places), f"back at {in_use} of {places}"
            if player:
                seated.pop(0).hang_up()
                seated.append(player)
        elif action == "help":
            unseated += [player] if (player := ask_for_help()) else []
        elif in_use > places * 4 // 5:
            (unseated or seated).pop().hang_up()


if __name__ == "__main__":
    with_server(return_after_a_newcomer, descriptors=256)
    with_server(arrive_all_at_once, descriptors=256)
    for descriptors in [64, 100, 177, 256]:
        with_server(come_and_go_at_random, descriptors)
