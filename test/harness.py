"""What the scripts in test/ and slow/ share: running the built server, and talking to it.

It has no #! line, so that `stet test --scripts` doesn't take it for a test.
"""
import contextlib, os, resource, signal, socket, subprocess

PORT = int(os.environ["PORT"])
KEPT = 1000  # games with nobody connected
MAX_PLAYERS = 6


@contextlib.contextmanager
def running_server(descriptors=None):
    def limit_descriptors():
        if descriptors:
            resource.setrlimit(resource.RLIMIT_NOFILE, (descriptors, descriptors))

    command = [os.environ["PROGRAM"], "--listen", f"127.0.0.1:{PORT}"]
    server = subprocess.Popen(command, stdout=subprocess.PIPE, preexec_fn=limit_descriptors)
    try:
        assert server.stdout.readline().startswith(b"listening on")
        yield server
        server.send_signal(signal.SIGTERM)
        assert server.wait(10) == 0
    finally:
        server.kill()


def with_server(check, descriptors=None):
    with running_server(descriptors):
        check()


class Player:
    def __init__(self, line):
        self.socket = socket.create_connection(("127.0.0.1", PORT), 30)
        self.lines = self.socket.makefile()
        self.send(line)

    def send(self, line):
        self.socket.sendall(f"{line}\n".encode())

    def read_until(self, *texts):
        return next(line for line in self.lines if any(text in line for text in texts))

    def hang_up(self):
        """Returns once the server has closed its side too."""
        self.socket.shutdown(socket.SHUT_WR)
        self.lines.read()
        self.lines.close()
        self.socket.close()


def back_line_in(line):
    """Cuts `back ROOM KEY` out of the line that offers it."""
    return line.split("type: ")[1].strip()


def key_gets(answer, back_line):
    """Tries a key on a new connection, and hangs up. Returns false if it's refused instead."""
    player = Player(back_line)
    reply = player.read_until(answer, "! No seat has that key.")
    player.hang_up()
    return answer in reply


def start_and_abandon(room):
    """Starts a game at a full table, and hangs up. Returns each player's line for coming back."""
    players = [Player(f"join p{seat} {room}") for seat in range(MAX_PLAYERS)]
    for player in players:
        player.read_until("sits down")
    players[0].send("start")
    back_lines = [back_line_in(player.read_until("and type: ")) for player in players]
    for player in players:
        player.hang_up()
    return back_lines
