#!/usr/bin/env python3
"""A full table with the longest names stuffs the pig, and then all of them keep looking at once."""
import time
from concurrent.futures import ThreadPoolExecutor

from harness import Player, with_server

NAMES = [letter * 16 for letter in "abcdef"]
FULL_PURSE = "1 1 1 3 3 3 5 5 5 7 7 7 9 9 9"
LOOKS = 2000


def keep_looking(name, player):
    expected = [f"{other}'s purse: {FULL_PURSE}\n" for other in NAMES if other != name]
    player.send("\n".join(["look"] * LOOKS))
    for _ in range(LOOKS):
        player.read_until("Round 1 of 3. Marbles: ")
        assert [next(player.lines) for _ in expected] == expected
        assert player.read_until("purse") == "Your purse: 3 3 5 5 5 7 7 7 9 9 9\n"


def look_at_a_full_table():
    players = []
    for name in NAMES:
        players.append(Player(f"join {name}"))
        players[-1].read_until("sits down")
    players[0].send("start")
    for player in players:
        player.read_until("> Pick your secret coins")
        player.send("stuff 1 1 1 3")
    for player in players:
        player.read_until("picks up the pig")

    began = time.monotonic()
    with ThreadPoolExecutor(len(NAMES)) as pool:
        list(pool.map(keep_looking, NAMES, players))
    print(f"{LOOKS * len(NAMES)} looks took {time.monotonic() - began:.2f} s.")


if __name__ == "__main__":
    with_server(look_at_a_full_table)
