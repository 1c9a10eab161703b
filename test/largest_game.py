#!/usr/bin/env python3
"""Plays the largest game and match on the built server, which starts with no data and logs its mail.

The host first corrects the settings. Six people then join and play ten rounds, and the server is
killed halfway through each game. Their final points have to match a count that's kept here. They
then ask for a rematch, whose host has corrected it.
"""
import json
import os
import re
import subprocess
import tempfile
import time
import urllib.request
import uuid

URL = os.environ["URL"]
SEATS, ROUNDS, OPENING = 6, 10, "272511"


def eventually(attempt):
    for _ in range(600):
        try:
            if result := attempt():
                return result
        except OSError:
            pass
        time.sleep(0.1)
    raise TimeoutError("the server didn't get there within a minute")


class Server:
    def __init__(self, folder):
        self.folder = folder
        self.log = os.path.join(folder, "log")

    def start(self):
        with open(self.log, "a") as log:
            self.process = subprocess.Popen(
                [os.environ["PROGRAM"]],
                cwd=self.folder,
                env=dict(os.environ, SMTP="log", DATA="data"),
                stdout=log,
                stderr=log,
            )
        eventually(lambda: urllib.request.urlopen(f"{URL}/healthz"))

    def kill(self):
        self.process.kill()
        self.process.wait()

    def mailed_codes(self):
        with open(self.log) as log:
            return re.findall(r"mail: +(\w{4}-\w{4}-\w{4})", log.read())


class Player:
    def __init__(self, server, name):
        self.browser = urllib.request.build_opener(urllib.request.HTTPCookieProcessor())
        details = dict(name=name, email=f"{name}@example.com", password="a long password")
        earlier = len(server.mailed_codes())
        self.call("account/join", **details)
        [code] = eventually(lambda: server.mailed_codes()[earlier:])
        self.call("account/join", code=code, **details)

    def call(self, export, **arguments):
        headers = {
            "Content-Type": "application/json",
            "Origin": URL,
            "Idempotency-Key": str(uuid.uuid4()),
        }
        body = json.dumps(arguments).encode()
        request = urllib.request.Request(f"{URL}/_calls/{export}", body, headers)
        with self.browser.open(request) as reply:
            return json.loads(reply.read() or "null")


def begin_game(players, game_format):
    host = players[0]
    setup = dict(title="Largest", opening=list(map(int, OPENING)), rounds=ROUNDS, pace="steady")
    game = host.call("lobby/host", chosen=dict(setup, format="one_game"))
    hosted = host.call("games/one", id=game)
    corrected = dict(setup, title="🎲" * 60, format=game_format)
    host.call("lobby/change_settings", id=game, setup_seen=hosted["setup"], chosen=corrected)
    for guest in players[1:]:
        guest.call("lobby/take_seat", code=hosted["code"], setup_seen=corrected)
    seated = [player["id"] for player in host.call("games/one", id=game)["players"]]
    host.call("moves/begin", id=game, player_ids=seated)
    return game


def play_game(server, players, game, lead):
    line, claims, points = OPENING, [], [0] * SEATS
    for round_index in range(ROUNDS):
        for place in range(SEATS):
            seat, turn = (lead + round_index + place) % SEATS, len(claims)
            count, digit = divmod((turn * 37 + 32 + lead) % 100, 10)
            pair = dict(count=count, digit=digit)
            players[seat].call("moves/write", id=game, games_seen=lead, turns_seen=turn, pair=pair)
            line += f"{count}{digit}"
            claims.append((seat, count, digit))
        for seat, count, digit in claims:
            points[seat] += line.count(str(digit)) == count
        if round_index == ROUNDS // 2:
            server.kill()
            server.start()
    return points


def join_rematch(players, game):
    host = players[-1]
    seat = host.call("rematch/ask", id=game)
    again = host.call("games/mine")[0]
    corrected = dict(again["setup"], pace="brisk")
    host.call("lobby/change_settings", id=again["id"], setup_seen=again["setup"], chosen=corrected)
    for guest in players[:-1]:
        answer = guest.call("rematch/ask", id=game)
        assert again["code"] in str(answer), f"{answer} isn't the invitation"
        assert again["id"] not in [listed["id"] for listed in guest.call("games/mine")]
        guest.call("lobby/take_seat", code=again["code"], setup_seen=corrected)
        assert guest.call("rematch/ask", id=game) == seat


def play(server):
    players = [Player(server, f"player{seat}") for seat in range(SEATS)]
    for game_format, game_count in [("one_game", 1), ("whole_match", SEATS)]:
        game = begin_game(players, game_format)
        by_game = [play_game(server, players, game, lead) for lead in range(game_count)]
        expected = [(sum(points), max(points)) for points in zip(*by_game)]
        newest = [player.call("games/finished")[0] for player in players]
        scored = [(past["points"], past["best_score"]) for past in newest]
        assert scored == expected and any(by_game[0]), f"the server scored {scored}, and not {expected}"
        join_rematch(players, game)


with tempfile.TemporaryDirectory() as folder:
    server = Server(folder)
    try:
        server.start()
        play(server)
    finally:
        server.kill()
