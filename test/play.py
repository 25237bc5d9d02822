#!/usr/bin/env python3
"""Bots play whole games on the built server, many at once, and audit all that they're told."""
import asyncio, itertools, random, re
from collections import Counter
from fractions import Fraction

from harness import PORT, with_server

ROOMS = 40


def numbers(text):
    return [int(word) for word in re.findall(r"\d+", text)]


def can_pay(coins, price):
    sizes = range(1, len(coins) + 1)
    return any(sum(some) == price for n in sizes for some in itertools.combinations(coins, n))


async def play(room, seat, players):
    """Answers each prompt at random, and returns the lines of one game."""
    reader, writer = await asyncio.open_connection("127.0.0.1", PORT)
    rng = random.Random(f"{room} {seat}")
    writer.write(f"join p{seat} {room}\n".encode())
    lines, shelf = [], []
    while not (lines and re.search(r"(wins|the win)!$", lines[-1])):
        line = (await reader.readline()).decode()
        assert line and not line.startswith("!"), f"{room} p{seat} got {line!r}"
        lines.append(line.rstrip("\n"))
        reply = None
        if line.startswith(f"p{seat} sits down") and line.count(",") == players - 1:
            reply = "start"
        elif line.startswith("Your purse"):
            reply = "stuff " + " ".join(map(str, rng.sample(numbers(line), 4)))
        elif line.startswith("  toy "):
            shelf = []
        elif toy := re.match(r"  ([a-z]+) +\d", line):
            shelf.append(toy[1])
        elif line.startswith("> Name a toy"):
            reply = f"buy {rng.choice(shelf)}"
        elif marbles := re.search(r"You have (\d+) marble", line):
            slips = rng.randint(0, min(3, int(marbles[1]) // 10))
            reply = f"bet {rng.choice(['yes', 'no'])} {slips}" if slips else "pass"
        elif line.startswith("> Type: shake"):
            reply = "shake"
        if reply:
            writer.write(f"{reply}\r\n".encode())
    return lines, writer


def audit_round(text, players):
    """Replays a round from the coins that were revealed at its end."""
    stuffings = re.findall(r"^  p\d put in (.*)$", text, re.M)
    pig = Counter(numbers(" ".join(stuffings)))
    turns = text.split("\n--- ")[1:]
    assert len(turns) == len(stuffings) == players
    for turn in turns:
        assert f"with {sum(pig.values())} coins in it" in turn
        price = int(re.search(r"which costs (\d+)", turn)[1])
        fallen = numbers(" ".join(re.findall(r"Out falls a (\d)", turn)))
        assert not Counter(fallen) - pig and not can_pay(fallen[:-1], price)

        handfuls = Counter(itertools.combinations(sorted(pig.elements()), 4))
        wins = sum(ways for handful, ways in handfuls.items() if can_pay(handful, price))
        shown = numbers(re.search(r"The true odds were (.*?)\.", turn)[1])
        odds = Fraction(shown[0], 100) if len(shown) == 1 else Fraction(*shown[1:])
        assert odds == Fraction(wins, sum(handfuls.values())), turn

        sale = re.search(r"SOLD! p\d pays (.*) for", turn)
        assert bool(sale) == can_pay(fallen, price), turn
        if sale:
            paid = numbers(sale[1])
            assert sum(paid) == price and not Counter(paid) - Counter(fallen)
            pig -= Counter(paid)
        else:
            assert len(fallen) == 4 and "CRACK!" in turn


def audit_marbles(transcript, players):
    """Follows the turns and everyone's marbles through a game, and checks who wins."""
    shelf = re.findall(r"^  ([a-z]+) +\d+ +(\d+)  (\d)0%$", transcript, re.M)
    terms = {toy: (int(prize), int(guess)) for toy, prize, guess in shelf}
    seated = re.findall(r"Seated: (.*)\.", transcript)[-1].split(", ")  # in the order they arrived
    marbles = {name: 50 for name in seated}
    for number, turn in enumerate(transcript.split("\n--- ")[1:]):
        shaker = seated[(number // players + number) % players]
        assert turn.startswith(f"{shaker} picks up the pig"), turn
        prize, guess = terms[re.search(r"wants the (\w+)", turn)[1]]
        was_sold = "SOLD!" in turn
        if was_sold:
            assert f"and wins {prize} marbles" in turn
            marbles[shaker] += prize
        for name, side, slips in re.findall(r"(p\d) bets (yes|no) x(\d)", turn):
            cost = guess if side == "yes" else 10 - guess
            gain = int(slips) * ((10 if (side == "yes") == was_sold else 0) - cost)
            assert f"  {name} {'wins' if gain > 0 else 'loses'} {abs(gain)}." in turn
            marbles[name] += gain
        scores = ", ".join(f"{name} {count}" for name, count in marbles.items())
        assert f"Marbles: {scores}." in turn, turn

    for name, count in marbles.items():
        assert re.search(rf"^  {name}: {count} marbles? ", transcript, re.M)
    winners = [name for name, count in marbles.items() if count == max(marbles.values())]
    assert re.findall(r"p\d", transcript.splitlines()[-1]) == winners


def audit_secrets(transcripts):
    """Everyone hears the same, apart from their own prompts, purse and coins."""
    shelf = r"  toy |  [a-z]+ +\d+ +\d+  \d0%$"
    private = re.compile(rf"> |Your purse|You put in|A slip costs|If you're cut off|{shelf}")
    games = [text.split("starts the game.")[1] for text in transcripts]
    public = [[line for line in game.splitlines() if not private.match(line)] for game in games]
    assert all(lines == public[0] for lines in public)

    for bot, game in enumerate(games):
        purse = Counter([1, 3, 5, 7, 9] * 3)
        for text in game.split("=== Round")[1:]:
            own = re.search(rf"^  p{bot} put in (.*)$", text, re.M)[1]
            assert set(re.findall(r"You put in (.*?)\.", text)) == {own}
            assert [Counter(numbers(it)) for it in re.findall(r"Your purse.*", text)] == [purse]
            purse -= Counter(numbers(own))


async def run_room(number):
    players = 3 + number % 4
    ended = await asyncio.gather(*(play(f"room{number}", seat, players) for seat in range(players)))
    for _, writer in ended:
        writer.close()
    return ["\n".join(lines) for lines, _ in ended]


async def run_rooms():
    return await asyncio.wait_for(asyncio.gather(*map(run_room, range(ROOMS))), 120)


def play_and_audit():
    for transcripts in asyncio.run(run_rooms()):
        transcript, players = transcripts[0], len(transcripts)
        rounds = transcript.split("=== Round")[1:]
        assert len(rounds) == 3
        for text in rounds:
            audit_round(text, players)
        audit_marbles(transcript, players)
        audit_secrets(transcripts)


if __name__ == "__main__":
    with_server(play_and_audit)
