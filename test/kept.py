#!/usr/bin/env python3
"""Fills the built server with the most games that it keeps with nobody connected, and one more."""
import os, signal, socket, subprocess

PORT = int(os.environ["PORT"])
KEPT, PLAYERS = 1000, 6


class Player:
    def __init__(self, line):
        self.socket = socket.create_connection(("127.0.0.1", PORT), 30)
        self.lines = self.socket.makefile()
        self.send(line)

    def send(self, line):
        self.socket.sendall(f"{line}\n".encode())

    def read_until(self, *texts):
        return next(line for line in self.lines if any(text in line for text in texts))

    def hang_up(self):
        """Returns once the server has closed its side too."""
        self.socket.shutdown(socket.SHUT_WR)
        self.lines.read()
        self.lines.close()
        self.socket.close()


def start_and_abandon(room):
    """Returns each player's line for coming back."""
    players = [Player(f"join p{seat} {room}") for seat in range(PLAYERS)]
    for player in players:
        player.read_until("sits down")
    players[0].send("start")
    back_lines = [player.read_until("and type: ").split("type: ")[1].strip() for player in players]
    for player in players:
        player.hang_up()
    return back_lines


def opens_a_seat(back_line):
    player = Player(back_line)
    reply = player.read_until("is back.", "! No seat has that key.")
    player.hang_up()
    return "is back." in reply


def main():
    command = [os.environ["PROGRAM"], "--listen", f"127.0.0.1:{PORT}"]
    server = subprocess.Popen(command, stdout=subprocess.PIPE)
    try:
        assert server.stdout.readline().startswith(b"listening on")
        kept = [start_and_abandon(f"room{number}") for number in range(KEPT)]
        assert not any(map(opens_a_seat, start_and_abandon("extra")))
        assert all(opens_a_seat(lines[number % PLAYERS]) for number, lines in enumerate(kept))
        server.send_signal(signal.SIGTERM)
        assert server.wait(10) == 0
    finally:
        server.kill()


if __name__ == "__main__":
    main()
