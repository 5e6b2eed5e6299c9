#!/usr/bin/env python3
# Fills the built server's memory with the largest games, and has a trainer delete her account to
# make room. slow/full_memory.py does that with more memory, and with a restart.
import time

from client import MAX_GAMES, MAX_HOTELS, MAX_ROOMS, MAX_ROUNDS, Refused, Server, call, flat
from client import game_ids, log_in, make_game, play_game, sign_up, sign_up_trainer, wait_until


def play_largest(trainer, players):
    play_game(trainer, players, lambda *_: flat(20, overbook=MAX_ROOMS), MAX_ROUNDS)


def play_until_full(trainer, players):
    """Plays up to the limit on games, unless five in a row are refused for want of memory."""
    refusals = 0
    for _ in range(MAX_GAMES):
        try:
            play_largest(trainer, players)
            refusals = 0
        except Refused as refused:
            assert refused.status == 507 or b"low on memory" in refused.text, refused
            refusals += 1
            if refusals == 5:
                return
            time.sleep(0.2)


def make_room(memory, restart):
    with Server(STET_MEMORY=memory) as server:
        admin = log_in("admin")
        uma, tess, tom = [sign_up_trainer(admin, name) for name in ["uma", "tess", "tom"]]
        players = [sign_up(f"player{at}") for at in range(MAX_HOTELS)]
        hotels = [(sign_up("ann"), "Alder"), (sign_up("bob"), "Birch")]
        small = make_game(uma, hotels, rooms=2, rounds=2)
        call(uma, "POST", f"{small}/start")

        play_largest(tom, players)  # so that he has a game even if tess fills memory alone
        play_until_full(tess, players)
        play_until_full(tom, players)
        toms = game_ids(tom)
        assert len(toms) < MAX_GAMES, "memory isn't full"

        # A game that was refused part way may lack some of its players.
        kept = [[id for id in game_ids(player) if id in toms] for player in players]
        call(tess, "DELETE", "/me")
        deadline = time.monotonic() + 60
        if restart:
            server.kill_and_restart()

        def only_toms_games_are_left():
            return all(game_ids(player) == ids for player, ids in zip(players, kept))

        wait_until(deadline, only_toms_games_are_left)
        assert game_ids(tom) == toms
        call(uma, "POST", f"{small}/rounds/1/close")
        play_largest(tom, players)


if __name__ == "__main__":
    make_room("256M", restart=False)
