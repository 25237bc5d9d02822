#!/usr/bin/env python3
"""Bots play whole games on the built server, many at once, and audit all that they're told."""
import asyncio, itertools, os, random, re, signal, subprocess
from collections import Counter
from fractions import Fraction

PORT = int(os.environ["PORT"])
ROOMS = 40


def numbers(text):
    return [int(word) for word in re.findall(r"\d+", text)]


def can_pay(coins, price):
    sizes = range(1, len(coins) + 1)
    return any(sum(some) == price for n in sizes for some in itertools.combinations(coins, n))


async def play(room, seat, players):
    """Answers each prompt at random, and returns the lines of one game."""
    reader, writer = await asyncio.open_connection("127.0.0.1", PORT)
    rng = random.Random(f"{room} {seat}")
    writer.write(f"join p{seat} {room}\n".encode())
    lines, shelf = [], []
    while not (lines and re.search(r"(wins|the win)!$", lines[-1])):
        line = (await reader.readline()).decode()
        assert line and not line.startswith("!"), f"{room} p{seat} got {line!r}"
        lines.append(line.rstrip("\n"))
        reply = None
        if line.startswith(f"p{seat} sits down") and line.count(",") == players - 1:
            reply = "start"
        elif line.startswith("Your purse"):
            reply = "stuff " + " ".join(map(str, rng.sample(numbers(line), 4)))
        elif line.startswith("  toy "):
            shelf = []
        elif toy := re.match(r"  ([a-z]+) +\d", line):
            shelf.append(toy[1])
        elif line.startswith("> Name a toy"):
            reply = f"buy {rng.choice(shelf)}"
        elif marbles := re.search(r"You have (\d+) marble", line):
            slips = rng.randint(0, min(3, int(marbles[1]) // 10))
            reply = f"bet {rng.choice(['yes', 'no'])} {slips}" if slips else "pass"
        elif line.startswith("> Type: shake"):
            reply = "shake"
        if reply:
            writer.write(f"{reply}\r\n".encode())
    return lines, writer


def audit_round(text, players):
    """Replays a round from the coins that were revealed at its end."""
    stuffings = re.findall(r"^  p\d put in (.*)$", text, re.M)
    pig = Counter(numbers(" ".join(stuffings)))
    turns = text.split("\n--- ")[1:]
    assert len(turns) == len(stuffings) == players
    for turn in turns:
        assert f"with {sum(pig.values())} coins in it" in turn
        price = int(re.search(r"which costs (\d+)", turn)[1])
        fallen = numbers(" ".join(re.findall(r"Out falls a (\d)", turn)))
        assert not Counter(fallen) - pig and not can_pay(fallen[:-1], price)

        handfuls = Counter(itertools.combinations(sorted(pig.elements()), 4))
        wins = sum(ways for handful, ways in handfuls.items() if can_pay(handful, price))
        shown = numbers(re.search(r"The true odds were (.*?)\.", turn)[1])
        odds = Fraction(shown[0], 100) if len(shown) == 1 else Fraction(*shown[1:])
        assert odds == Fraction(wins, sum(handfuls.values())), turn

        sale = re.search(r"SOLD! p\d pays (.*) for", turn)
        assert bool(sale) == can_pay(fallen, price), turn
        if sale:
            paid = numbers(sale[1])
            assert sum(paid) == price and not Counter(paid) - Counter(fallen)
            pig -= Counter(paid)
        else:
            assert len(fallen) == 4 and "CRACK!" in turn


async def run_room(number):
    players = 3 + number % 4
    ended = await asyncio.gather(*(play(f"room{number}", seat, players) for seat in range(players)))
    for _, writer in ended:
        writer.close()
    return "\n".join(ended[0][0]), players


async def run_rooms():
    return await asyncio.wait_for(asyncio.gather(*map(run_room, range(ROOMS))), 120)


def main():
    command = [os.environ["PROGRAM"], "--listen", f"127.0.0.1:{PORT}"]
    server = subprocess.Popen(command, stdout=subprocess.PIPE)
    try:
        assert server.stdout.readline().startswith(b"listening on")
        for transcript, players in asyncio.run(run_rooms()):
            rounds = transcript.split("=== Round")[1:]
            assert len(rounds) == 3
            for text in rounds:
                audit_round(text, players)
        server.send_signal(signal.SIGTERM)
        assert server.wait(10) == 0
    finally:
        server.kill()


if __name__ == "__main__":
    main()
