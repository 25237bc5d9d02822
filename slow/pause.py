#!/usr/bin/env python3
"""Stops the built server for 100 seconds, while it keeps the most games that it can with nobody
connected. Four players of each game send their keys meanwhile.

This takes two minutes, so the gate doesn't run it:  PROGRAM=tmp/main PORT=9000 slow/pause.py
"""
import os, signal, sys, time

sys.path.append(os.path.join(os.path.dirname(__file__), "..", "test"))
from harness import KEPT, Player, running_server, start_and_abandon

RETURNING = 4  # in each game, as the system queues about 4,000 new connections at most


def come_back_during_a_pause(server):
    games = [start_and_abandon(f"room{number}") for number in range(KEPT)]
    time.sleep(1)
    server.send_signal(signal.SIGSTOP)
    resume_at = time.monotonic() + 100
    time.sleep(5)
    players = [(seat, Player(lines[seat])) for lines in games for seat in range(RETURNING)]
    time.sleep(resume_at - time.monotonic())
    server.send_signal(signal.SIGCONT)

    replies = [player.read_until(f"p{seat} is back.", "! ") for seat, player in players]
    refused = sum(reply.startswith("!") for reply in replies)
    took = time.monotonic() - resume_at
    print(f"{len(players)} answers took {took:.2f} s.")
    assert refused == 0, f"{refused} keys were refused"
    assert took < 1, "that's too near the 3 seconds that the server allows for catching up"
    for _, player in players:
        player.read_until("p5 has left")
    took = time.monotonic() - resume_at
    print(f"The other holds had ended after {took:.2f} s.")
    assert took < 6


if __name__ == "__main__":
    with running_server() as server:
        come_back_during_a_pause(server)
