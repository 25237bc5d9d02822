#!/usr/bin/env python3
"""Ends the most games whose results the built server keeps, and one more, all in the same room."""
import time

from harness import Player, back_line_in, key_gets, with_server

RESULTS, PLAYERS = 1000, 3
GAME_OVER = "=== The game is over ==="


def end_with_one_player_left():
    """All but the last shaker hang up before the last shakes. Returns their `back` lines."""
    players, back_lines = [], []
    for seat in range(PLAYERS):
        players.append(Player(f"join p{seat}"))
        back_lines.append(back_line_in(players[-1].read_until("type: back ")))
    players[0].send("start")
    for number in range(3):
        for player in players:
            player.read_until("> Pick your secret coins")
            player.send("stuff 3 5 7 9")
        for turn in range(PLAYERS):
            seat = (number + turn) % PLAYERS
            shaker, others = players[seat], players[:seat] + players[seat + 1 :]
            shaker.read_until("> Name a toy")
            shaker.send("buy whistle")  # No coins in this pig can pay for it.
            for player in others:
                player.read_until("> Will it be paid?")
                player.send("pass")
            shaker.read_until("> Type: shake")
            if (number, turn) == (2, PLAYERS - 1):
                for player in others:
                    player.hang_up()
            shaker.send("\n".join(["shake"] * 4))
    shaker.read_until(GAME_OVER)
    shaker.hang_up()
    return back_lines[:seat] + back_lines[seat + 1 :]


def keep_results():
    oldest, *latest = [end_with_one_player_left() for _ in range(RESULTS + 1)]
    assert not any(key_gets(GAME_OVER, line) for line in oldest)
    began = time.monotonic()
    assert all(key_gets(GAME_OVER, line) for lines in latest for line in lines)
    print(f"{RESULTS * (PLAYERS - 1)} results took {time.monotonic() - began:.2f} s.")


if __name__ == "__main__":
    with_server(keep_results)
