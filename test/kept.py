#!/usr/bin/env python3
"""Fills the built server with the most games that it keeps with nobody connected, and one more."""
import contextlib, os, resource, signal, socket, subprocess, time

PORT = int(os.environ["PORT"])
KEPT, PLAYERS = 1000, 6


class Player:
    def __init__(self, line):
        self.socket = socket.create_connection(("127.0.0.1", PORT), 30)
        self.lines = self.socket.makefile()
        self.send(line)

    def send(self, line):
        self.socket.sendall(f"{line}\n".encode())

    def read_until(self, *texts):
        return next(line for line in self.lines if any(text in line for text in texts))

    def hang_up(self):
        """Returns once the server has closed its side too."""
        self.socket.shutdown(socket.SHUT_WR)
        self.lines.read()
        self.lines.close()
        self.socket.close()


def start_and_abandon(room):
    """Returns each player's line for coming back."""
    players = [Player(f"join p{seat} {room}") for seat in range(PLAYERS)]
    for player in players:
        player.read_until("sits down")
    players[0].send("start")
    back_lines = [player.read_until("and type: ").split("type: ")[1].strip() for player in players]
    for player in players:
        player.hang_up()
    return back_lines


def opens_a_seat(back_line):
    player = Player(back_line)
    reply = player.read_until("is back.", "! No seat has that key.")
    player.hang_up()
    return "is back." in reply


def keep_games_of_people():
    kept = [start_and_abandon(f"room{number}") for number in range(KEPT)]
    assert not any(map(opens_a_seat, start_and_abandon("extra")))
    assert all(opens_a_seat(lines[number % PLAYERS]) for number, lines in enumerate(kept))


def abandon_to_computers(room):
    """Hangs up as the turn of the first of five computers begins. Returns the line for coming back."""
    invitations = [f"invite c{seat}" for seat in range(1, PLAYERS)]
    turn = ["stuff 1 3 5 7", "buy pony"] + ["shake"] * 4
    player = Player("\n".join([f"join p0 {room}", *invitations, "start", *turn]))
    back_line = player.read_until("and type: ").split("type: ")[1].strip()
    player.read_until("--- c1 picks up the pig")
    player.hang_up()
    return back_line


def keep_games_of_computers():
    """In each game, one computer names a toy and four wager, all within a few checks of the time."""
    bystander = Player("join zed attic")
    bystander.read_until("invite NAME")
    kept = [abandon_to_computers(f"room{number}") for number in range(KEPT)]
    assert not opens_a_seat(abandon_to_computers("extra"))

    slowest, end = 0, time.monotonic() + 10
    while (asked := time.monotonic()) < end:
        bystander.send("look")
        bystander.read_until("invite NAME")
        slowest = max(slowest, time.monotonic() - asked)
        time.sleep(0.01)
    print(f"The slowest look took {slowest * 1000:.0f} ms.")
    assert slowest < 1

    for back_line in kept:
        player = Player(back_line)
        assert player.read_until("c1 wants the ", "Waiting for").startswith("c1 wants the ")
        player.hang_up()


@contextlib.contextmanager
def running_server(descriptors=None):
    def limit_descriptors():
        if descriptors:
            resource.setrlimit(resource.RLIMIT_NOFILE, (descriptors, descriptors))

    command = [os.environ["PROGRAM"], "--listen", f"127.0.0.1:{PORT}"]
    server = subprocess.Popen(command, stdout=subprocess.PIPE, preexec_fn=limit_descriptors)
    try:
        assert server.stdout.readline().startswith(b"listening on")
        yield server
        server.send_signal(signal.SIGTERM)
        assert server.wait(10) == 0
    finally:
        server.kill()


def with_server(check, descriptors=None):
    with running_server(descriptors):
        check()


if __name__ == "__main__":
    with_server(keep_games_of_people)
    with_server(keep_games_of_computers)
