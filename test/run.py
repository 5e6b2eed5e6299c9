#!/usr/bin/env python3
# Plays, replays and rematches the largest games that the limits allow through the built server, and
# kills it part way.
import json
import time
from concurrent.futures import ThreadPoolExecutor
from decimal import Decimal

from client import HOTELS, NAMES, ROOMS, Server, call, log_in, send, sign_up

COMPENSATION = 100_000
NIGHTS = ["monday", "tuesday", "wednesday", "thursday", "friday", "saturday", "sunday"]


def filling_price(hotel, round):
    return 20 + hotel + round + 0.25


def play(trainer, players, rounds, overbook, price=filling_price):
    """Plays a game, by default at prices that fill every hotel, and returns its path."""
    setup = {"title": "Largest", "rooms": ROOMS, "rounds": rounds, "compensation": COMPENSATION}
    game = call(trainer, "POST", "/games", {**setup, "seed": 1})
    path = f"/games/{game['id']}"
    for at, player in enumerate(players):
        call(player, "POST", "/hotels", {"code": game["code"], "name": NAMES[at]})
    call(trainer, "POST", f"{path}/start")

    for round in range(1, rounds + 1):
        for at, player in enumerate(players):
            plan = {"prices": [price(at, round)] * 7, "overbook": [overbook] * 7}
            call(player, "PUT", f"{path}/rounds/{round}/plan", plan)
        call(trainer, "POST", f"{path}/rounds/{round}/close")
    return path


def audit(trainer, path, rounds):
    """Works out each hotel's earnings and guests from the rounds' results, and checks the report."""
    books, guests, outcomes = {}, set(), {}
    for round in range(1, rounds + 1):
        for hotel in call(trainer, "GET", f"{path}/rounds/{round}")["hotels"]:
            standing = books.setdefault(hotel["name"], {})
            for booking in hotel["books"]["booked"]:
                assert booking["guest"] not in guests, booking
                assert booking["price"] == booking["nights"] * hotel["prices"][0], booking
                guests.add(booking["guest"])
                standing[booking["guest"]] = booking
            for booking in hotel["books"]["canceled"]:
                assert standing.pop(booking["guest"]) == booking
                outcomes[booking["guest"]] = "canceled"

    report = call(trainer, "GET", f"{path}/report")
    assert len(report["hotels"]) == HOTELS
    for hotel in report["hotels"]:
        standing, accounts = books[hotel["name"]], hotel["accounts"]
        for guest in accounts["turned_away"]:
            assert standing.pop(guest["booking"]["guest"]) == guest["booking"]
            assert guest["cost"] == COMPENSATION * guest["booking"]["nights"]
            outcomes[guest["booking"]["guest"]] = "turned_away"
        outcomes.update(dict.fromkeys(standing, "stayed"))
        for lost in hotel["lost_bookings"]:
            assert lost["sold_outcome"] == outcomes[lost["sold"]["guest"]], lost
        income = sum(booking["price"] for booking in standing.values())
        costs = sum(guest["cost"] for guest in accounts["turned_away"])
        assert accounts["room_income"] == income and accounts["earnings"] == income - costs
        assert max(accounts["rooms_filled"]) <= ROOMS
    return report


def other_price(hotel, round):
    return 60 - hotel + (round - 1) % 10


def most_changes(rounds, overbook):
    """Returns 200 changes, which between them put every hotel on `other_price` in every round."""
    numbers = [[*range(first, rounds + 1, 10)] or [1] for first in range(1, 11)]
    return [
        {
            "hotel": name,
            "nights": NIGHTS,
            "rounds": some,
            "price": other_price(at, some[0]),
            "min_stay": 1,
            "overbook": overbook,
        }
        for at, name in enumerate(NAMES)
        for some in numbers
    ]


def audit_replay(replay, real, expected):
    """Checks a replay against the real game's report, and that of a game with the changed plans."""
    was = {hotel["name"]: hotel for hotel in real["hotels"]}
    for hotel, line in zip(replay["hotels"], expected["hotels"], strict=True):
        before, guests = was[line["name"]], hotel["guests"]
        assert hotel == {
            **line,
            "real_rank": before["rank"],
            "real_earnings": before["accounts"]["earnings"],
            "difference": line["accounts"]["earnings"] - before["accounts"]["earnings"],
            "guests": guests,
        }
        assert guests and sum(guest["difference"] for guest in guests) == hotel["difference"]
        order = [(-guest["difference"], *map(int, guest["guest"].split("-"))) for guest in guests]
        assert order == sorted(set(order))


def replay_together(trainer, players, path, changes):
    """Has every player ask for a replay at once, while another class plays. Returns that replay."""
    game = call(trainer, "POST", "/games", {"title": "Meanwhile", "rooms": ROOMS, "rounds": 20})
    other = f"/games/{game['id']}"
    for at in range(2):
        call(players[at], "POST", "/hotels", {"code": game["code"], "name": NAMES[at]})
    call(trainer, "POST", f"{other}/start")

    with ThreadPoolExecutor(HOTELS) as pool:
        body = {"changes": changes}
        asked = [pool.submit(send, player, "POST", f"{path}/replay", body) for player in players]
        for round in range(1, 21):
            call(players[0], "PUT", f"{other}/rounds/{round}/plan", {"prices": [100] * 7})
            call(trainer, "POST", f"{other}/rounds/{round}/close")
        (text,) = {reply.result() for reply in asked}
    return json.loads(text, parse_float=Decimal)


def fill_with_rematches(trainer, players, path):
    """Asks for rematches, twenty at once, until the trainer has 200 games. Then deletes them."""
    room = 200 - len(call(trainer, "GET", "/games?limit=200")["games"])
    with ThreadPoolExecutor(HOTELS) as pool:
        made = list(pool.map(lambda _: call(trainer, "POST", f"{path}/rematch"), range(room)))
    assert b"too many games" in send(trainer, "POST", f"{path}/rematch", None, refusal=409)

    for field in ["id", "code", "seed"]:
        assert len({game[field] for game in made}) == room
    assert all([hotel["name"] for hotel in game["hotels"]] == NAMES for game in made)
    for at, player in enumerate(players):
        seen = call(player, "GET", f"/games/{made[-1]['id']}")
        assert [hotel["name"] for hotel in seen["hotels"] if hotel["is_yours"]] == [NAMES[at]]
    for game in made:
        call(trainer, "DELETE", f"/games/{game['id']}")


def leave_many_games(trainers, player):
    """Deletes a player who is in more games than the deletion's own change takes them out of."""
    finished = play(trainers[0], [trainers[1], player], rounds=1, overbook=0)
    games = []
    for at in range(401):
        trainer = trainers[at % len(trainers)]
        game = call(trainer, "POST", "/games", {"title": "Lobby"})
        call(player, "POST", "/hotels", {"code": game["code"], "name": "Alder"})
        games.append((trainer, "GET", f"/games/{game['id']}"))

    call(player, "DELETE", "/me")
    rematch = call(trainers[0], "POST", f"{finished}/rematch")
    assert [hotel["name"] for hotel in rematch["hotels"]] == NAMES[:1]
    assert not any(call(*game)["hotels"] for game in games[1:])
    deadline = time.monotonic() + 30
    while call(*games[0])["hotels"]:
        assert time.monotonic() < deadline
        time.sleep(0.05)


def main():
    with Server() as server:
        admin = log_in("admin")
        trainer = sign_up("trainer")
        players = [sign_up(f"player{at}") for at in range(HOTELS)]
        for name in ["trainer", "player0", "player1"]:
            call(admin, "PUT", f"/trainers/{name}")

        # One round has the largest crowd. No overbooking makes the most refusals, and full
        # overbooking the most bookings.
        for rounds, overbook in [(1, 0), (1, 200), (20, 0), (20, 200)]:
            path = play(trainer, players, rounds, overbook)
            report = audit(trainer, path, rounds)
            turned_away = any(hotel["accounts"]["turned_away"] for hotel in report["hotels"])
            assert turned_away == (overbook > 0)

            replay = replay_together(trainer, players, path, most_changes(rounds, 200 - overbook))
            second = play(trainer, players, rounds, 200 - overbook, other_price)
            audit_replay(replay, report, call(trainer, "GET", f"{second}/report"))

        server.kill_and_restart()
        assert call(players[0], "GET", f"{path}/report") == report
        fill_with_rematches(trainer, players, path)
        assert call(players[0], "GET", f"{path}/report") == report
        call(trainer, "DELETE", path)
        leave_many_games([admin, *players[:2]], sign_up("leaver"))

        server.process.terminate()
        assert server.process.wait(30) == 0


if __name__ == "__main__":
    main()
