#!/usr/bin/env python3
# Deletes a player who is in 12,002 games, through the built server, while another class plays.
import time

from client import HOTELS, NAMES, Server, call, log_in, make_game, sign_up, sign_up_trainer
from client import wait_until


def fill_with_rematches(trainer, players):
    """Gives the trainer 200 games with these players, and returns the path of the first rematch."""
    path = make_game(trainer, zip(players, NAMES), rooms=1, rounds=1)
    call(trainer, "POST", f"{path}/start")
    call(trainer, "POST", f"{path}/rounds/1/close")
    ids = [call(trainer, "POST", f"{path}/rematch")["id"] for _ in range(199)]
    return f"/games/{ids[0]}"


def hotel_names(trainer, path):
    return [hotel["name"] for hotel in call(trainer, "GET", path)["hotels"]]


with Server() as server:
    admin = log_in("admin")
    uma = sign_up_trainer(admin, "uma")
    ann, bob, cy = map(sign_up, ["ann", "bob", "cy"])
    lobby, started = [make_game(uma, [(bob, "Birch"), (ann, "Alder")]) for _ in range(2)]
    call(uma, "POST", f"{started}/start")
    call(bob, "PUT", f"{started}/rounds/1/plan", {"prices": [77] * 7})

    players = [bob] + [sign_up(f"player{at}") for at in range(1, HOTELS)]
    trainers = [sign_up_trainer(admin, f"trainer{at}") for at in range(60)]
    rematches = [(trainer, fill_with_rematches(trainer, players)) for trainer in trainers]

    call(bob, "DELETE", "/me")
    deadline = time.monotonic() + 60

    def birch_has_left_the_lobby():
        call(ann, "PUT", f"{started}/rounds/1/plan", {"prices": [99] * 7})
        return hotel_names(uma, lobby) == ["Alder"]

    wait_until(deadline, birch_has_left_the_lobby)
    assert all(hotel_names(*rematch) == NAMES[1:] for rematch in rematches)
    call(cy, "POST", "/hotels", {"code": call(uma, "GET", lobby)["code"], "name": "Birch"})

    call(uma, "POST", f"{started}/rounds/1/close")
    closed = call(uma, "GET", f"{started}/rounds/1")["hotels"]
    assert [hotel["prices"] for hotel in closed] == [[99] * 7, [150] * 7]

    # The next player's cleanup has to be done with memory full. These games take about 130 MB.
    call(players[1], "DELETE", "/me")
    deadline = time.monotonic() + 60
    server.kill_and_restart(STET_MEMORY="168M")

    def next_player_has_left():
        return hotel_names(*rematches[0]) == NAMES[2:]

    wait_until(deadline, next_player_has_left)
