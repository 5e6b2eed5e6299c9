# Starts the built server and calls it, for the scripts in this folder.
# The program's path is in PROGRAM, and a free port is in PORT.
import http.client
import json
import os
import socket
import subprocess
import time
from decimal import Decimal
from urllib.parse import quote

PORT = int(os.environ["PORT"])
PASSWORD = "a long password"

# The server's limits.
MAX_HOTELS = 20
MAX_ROOMS = 200
MAX_ROUNDS = 20
MAX_GAMES = 200  # for each trainer
MAX_PAGE_SIZE = 200

# The longest names, in characters that take twelve bytes each in a request.
NAMES = [f"{at:02}" + "\U0001f3e8" * 78 for at in range(MAX_HOTELS)]


def start(**settings):
    env = {**os.environ, **settings}
    server = subprocess.Popen([os.environ["PROGRAM"]], env=env, stderr=open("server.log", "a"))
    while server.poll() is None:
        try:
            socket.create_connection(("127.0.0.1", PORT)).close()
            return server
        except ConnectionRefusedError:
            time.sleep(0.05)
    raise AssertionError("the server didn't start")


class Server:
    """Runs the server, with an admin, until the `with` block ends."""

    def __init__(self, **settings):
        self.settings = settings

    def __enter__(self):
        self.process = start(ADMIN_NAME="admin", ADMIN_PASSWORD=PASSWORD, **self.settings)
        return self

    def __exit__(self, *_):
        self.kill()

    def kill(self):
        self.process.kill()
        self.process.wait()

    def kill_and_restart(self, **settings):
        self.kill()
        self.process = start(**{**self.settings, **settings})


class Refused(Exception):
    def __init__(self, method, path, status, text):
        super().__init__(method, path, status, text)
        self.status, self.text = status, text


def send(token, method, path, body=None):
    """Returns the reply's bytes, or raises Refused."""
    headers = {"Content-Type": "application/json"}
    if token:
        headers["Authorization"] = f"Bearer {token}"
    connection = http.client.HTTPConnection("127.0.0.1", PORT, timeout=30)
    connection.request(method, path, None if body is None else json.dumps(body), headers)
    response = connection.getresponse()
    text = response.read()
    connection.close()
    if response.status >= 300:
        raise Refused(method, path, response.status, text)
    return text


def call(token, method, path, body=None):
    text = send(token, method, path, body)
    return json.loads(text, parse_float=Decimal) if text else None


def sign_up(name):
    return call(None, "POST", "/join", {"name": name, "password": PASSWORD})["token"]


def log_in(name):
    return call(None, "POST", "/login", {"name": name, "password": PASSWORD})["token"]


def sign_up_trainer(admin, name):
    trainer = sign_up(name)
    call(admin, "PUT", f"/trainers/{name}")
    return trainer


def make_game(trainer, hotels, **setup):
    """Makes a game, has each player open the hotel that's beside them, and returns its path."""
    game = call(trainer, "POST", "/games", {"title": "May", **setup})
    for player, name in hotels:
        call(player, "POST", "/hotels", {"code": game["code"], "name": name})
    return f"/games/{game['id']}"


def flat(price, overbook=0):
    """Returns a plan that's the same for every night."""
    return {"prices": [price] * 7, "overbook": [overbook] * 7}


def play_game(trainer, players, plan_of, rounds, **setup):
    """Plays a game with the most rooms to its end, and returns its path.

    In every round, each player seals `plan_of(hotel, round)`.
    """
    path = make_game(trainer, zip(players, NAMES), rooms=MAX_ROOMS, rounds=rounds, **setup)
    call(trainer, "POST", f"{path}/start")
    for round in range(1, rounds + 1):
        for hotel, player in enumerate(players):
            call(player, "PUT", f"{path}/rounds/{round}/plan", plan_of(hotel, round))
        call(trainer, "POST", f"{path}/rounds/{round}/close")
    return path


def game_ids(member):
    ids, cursor = [], ""
    while cursor is not None:
        page = call(member, "GET", f"/games?limit={MAX_PAGE_SIZE}&from={quote(cursor)}")
        ids += [game["id"] for game in page["games"]]
        cursor = page["next"]
    return ids


def wait_until(deadline, has_happened):
    """`deadline` is a time on the monotonic clock."""
    while not has_happened():
        assert time.monotonic() < deadline, f"not in time: {has_happened.__name__}"
        time.sleep(0.05)
