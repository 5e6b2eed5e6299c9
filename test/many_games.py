#!/usr/bin/env python3
# Deletes players who are in more games than the deletion itself takes them out of, through the
# built server.
import time

from client import MAX_GAMES, MAX_HOTELS, NAMES, Server, call, flat, log_in, make_game, play_game
from client import sign_up, sign_up_trainer, wait_until

GAMES_LEFT_AT_ONCE = 400


def hotel_names(trainer, path):
    return [hotel["name"] for hotel in call(trainer, "GET", path)["hotels"]]


def leave_the_newest_games_at_once():
    """The player is in a finished game, and then in one more lobby than they leave at once."""
    admin = log_in("admin")
    trainers = [admin, sign_up_trainer(admin, "tess"), sign_up_trainer(admin, "tom")]
    player = sign_up("leaver")
    finished = play_game(admin, [trainers[1], player], lambda *_: flat(20), rounds=1)
    lobbies = []
    for at in range(GAMES_LEFT_AT_ONCE + 1):
        trainer = trainers[at % len(trainers)]
        lobbies.append((trainer, make_game(trainer, [(player, "Alder")])))

    call(player, "DELETE", "/me")
    rematch = call(admin, "POST", f"{finished}/rematch")
    assert [hotel["name"] for hotel in rematch["hotels"]] == NAMES[:1]
    assert not any(hotel_names(*lobby) for lobby in lobbies[1:])

    def oldest_lobby_is_empty():
        return not hotel_names(*lobbies[0])

    wait_until(time.monotonic() + 30, oldest_lobby_is_empty)


def fill_with_rematches(trainer, players):
    """Uses up all of the trainer's games on these players, and returns the first rematch's path."""
    path = make_game(trainer, zip(players, NAMES), rooms=1, rounds=1)
    call(trainer, "POST", f"{path}/start")
    call(trainer, "POST", f"{path}/rounds/1/close")
    ids = [call(trainer, "POST", f"{path}/rematch")["id"] for _ in range(MAX_GAMES - 1)]
    return f"/games/{ids[0]}"


def leave_thousands_of_games(server):
    """Bob is in 12,002 games, and another class plays while he's taken out of them."""
    admin = log_in("admin")
    uma = sign_up_trainer(admin, "uma")
    ann, bob, cy = map(sign_up, ["ann", "bob", "cy"])
    lobby, started = [make_game(uma, [(bob, "Birch"), (ann, "Alder")]) for _ in range(2)]
    call(uma, "POST", f"{started}/start")
    call(bob, "PUT", f"{started}/rounds/1/plan", flat(77))

    players = [bob] + [sign_up(f"player{at}") for at in range(1, MAX_HOTELS)]
    trainers = [sign_up_trainer(admin, f"trainer{at}") for at in range(60)]
    rematches = [(trainer, fill_with_rematches(trainer, players)) for trainer in trainers]

    call(bob, "DELETE", "/me")
    deadline = time.monotonic() + 60

    def birch_has_left_the_lobby():
        call(ann, "PUT", f"{started}/rounds/1/plan", flat(99))
        return hotel_names(uma, lobby) == ["Alder"]

    wait_until(deadline, birch_has_left_the_lobby)
    assert all(hotel_names(*rematch) == NAMES[1:] for rematch in rematches)
    call(cy, "POST", "/hotels", {"code": call(uma, "GET", lobby)["code"], "name": "Birch"})

    call(uma, "POST", f"{started}/rounds/1/close")
    closed = call(uma, "GET", f"{started}/rounds/1")["hotels"]
    assert [hotel["prices"] for hotel in closed] == [[99] * 7, [150] * 7]

    # The next player's cleanup has to be done with memory full. These games take about 130 MB.
    call(players[1], "DELETE", "/me")
    deadline = time.monotonic() + 60
    server.kill_and_restart(STET_MEMORY="168M")

    def next_player_has_left():
        return hotel_names(*rematches[0]) == NAMES[2:]

    wait_until(deadline, next_player_has_left)


if __name__ == "__main__":
    with Server(DATA="hundreds"):
        leave_the_newest_games_at_once()
    with Server(DATA="thousands") as server:
        leave_thousands_of_games(server)
