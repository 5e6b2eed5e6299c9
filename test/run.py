#!/usr/bin/env python3
# Plays, replays and rematches the largest games that the limits allow through the built server, and
# kills it part way.
import json
from concurrent.futures import ThreadPoolExecutor
from decimal import Decimal
from itertools import product

from client import MAX_GAMES, MAX_HOTELS, MAX_ROOMS, MAX_ROUNDS, NAMES, Refused, Server, call, flat
from client import game_ids, log_in, make_game, play_game, send, sign_up, sign_up_trainer

COMPENSATION = 100_000
NIGHTS = ["monday", "tuesday", "wednesday", "thursday", "friday", "saturday", "sunday"]


def filling_price(hotel, round):
    """A price that's low enough to fill every hotel."""
    return 20 + hotel + round + 0.25


def play_at(price, trainer, players, rounds, overbook):
    def plan_of(hotel, round):
        return flat(price(hotel, round), overbook)

    return play_game(trainer, players, plan_of, rounds, compensation=COMPENSATION, seed=1)


def audit(trainer, path, rounds):
    """Works out each hotel's earnings and guests from the rounds, and checks the report."""
    books, guests, outcomes = {}, set(), {}
    for round in range(1, rounds + 1):
        for hotel in call(trainer, "GET", f"{path}/rounds/{round}")["hotels"]:
            standing = books.setdefault(hotel["name"], {})
            for booking in hotel["books"]["booked"]:
                assert booking["guest"] not in guests, booking
                assert booking["price"] == booking["nights"] * hotel["prices"][0], booking
                guests.add(booking["guest"])
                standing[booking["guest"]] = booking
            for booking in hotel["books"]["canceled"]:
                assert standing.pop(booking["guest"]) == booking
                outcomes[booking["guest"]] = "canceled"

    report = call(trainer, "GET", f"{path}/report")
    assert len(report["hotels"]) == MAX_HOTELS
    for hotel in report["hotels"]:
        standing, accounts = books[hotel["name"]], hotel["accounts"]
        for guest in accounts["turned_away"]:
            assert standing.pop(guest["booking"]["guest"]) == guest["booking"]
            assert guest["cost"] == COMPENSATION * guest["booking"]["nights"]
            outcomes[guest["booking"]["guest"]] = "turned_away"
        outcomes.update(dict.fromkeys(standing, "stayed"))
        for lost in hotel["lost_bookings"]:
            assert lost["sold_outcome"] == outcomes[lost["sold"]["guest"]], lost
        income = sum(booking["price"] for booking in standing.values())
        costs = sum(guest["cost"] for guest in accounts["turned_away"])
        assert accounts["room_income"] == income and accounts["earnings"] == income - costs
        assert max(accounts["rooms_filled"]) <= MAX_ROOMS
    return report


def other_price(hotel, round):
    return 60 - hotel + (round - 1) % 10


def most_changes(rounds, overbook):
    """Returns as many changes as a replay takes. They put every hotel on `other_price`."""
    numbers = [[*range(first, rounds + 1, 10)] or [1] for first in range(1, 11)]
    return [
        {
            "hotel": name,
            "nights": NIGHTS,
            "rounds": some,
            "price": other_price(at, some[0]),
            "min_stay": 1,
            "overbook": overbook,
        }
        for at, name in enumerate(NAMES)
        for some in numbers
    ]


def audit_replay(replay, real, expected):
    """Checks a replay against the real game's report, and that of a game with the changed plans."""
    was = {hotel["name"]: hotel for hotel in real["hotels"]}
    for hotel, line in zip(replay["hotels"], expected["hotels"], strict=True):
        before, guests = was[line["name"]], hotel["guests"]
        assert hotel == {
            **line,
            "real_rank": before["rank"],
            "real_earnings": before["accounts"]["earnings"],
            "difference": line["accounts"]["earnings"] - before["accounts"]["earnings"],
            "guests": guests,
        }
        assert guests and sum(guest["difference"] for guest in guests) == hotel["difference"]
        order = [(-guest["difference"], *map(int, guest["guest"].split("-"))) for guest in guests]
        assert order == sorted(set(order))


def replay_together(trainer, players, path, changes):
    """Has every player ask for a replay at once, while another class plays. Returns that replay."""
    other = make_game(trainer, zip(players[:2], NAMES), rooms=MAX_ROOMS, rounds=MAX_ROUNDS)
    call(trainer, "POST", f"{other}/start")

    with ThreadPoolExecutor(MAX_HOTELS) as pool:
        body = {"changes": changes}
        asked = [pool.submit(send, player, "POST", f"{path}/replay", body) for player in players]
        for round in range(1, MAX_ROUNDS + 1):
            call(players[0], "PUT", f"{other}/rounds/{round}/plan", flat(100))
            call(trainer, "POST", f"{other}/rounds/{round}/close")
        (text,) = {reply.result() for reply in asked}
    return json.loads(text, parse_float=Decimal)


def audit_rematches(trainer, players, path):
    """Asks for rematches, twenty at once, until the trainer may have no more. Then deletes them."""
    room = MAX_GAMES - len(game_ids(trainer))
    with ThreadPoolExecutor(MAX_HOTELS) as pool:
        made = list(pool.map(lambda _: call(trainer, "POST", f"{path}/rematch"), range(room)))
    try:
        call(trainer, "POST", f"{path}/rematch")
    except Refused as refused:
        assert refused.status == 409 and b"too many games" in refused.text, refused
    else:
        raise AssertionError("a rematch was made past the limit")

    for field in ["id", "code", "seed"]:
        assert len({game[field] for game in made}) == room
    assert all([hotel["name"] for hotel in game["hotels"]] == NAMES for game in made)
    for at, player in enumerate(players):
        seen = call(player, "GET", f"/games/{made[-1]['id']}")
        assert [hotel["name"] for hotel in seen["hotels"] if hotel["is_yours"]] == [NAMES[at]]
    for game in made:
        call(trainer, "DELETE", f"/games/{game['id']}")


def main():
    with Server() as server:
        trainer = sign_up_trainer(log_in("admin"), "trainer")
        players = [sign_up(f"player{at}") for at in range(MAX_HOTELS)]

        # One round has the largest crowd. No overbooking makes the most refusals, and full
        # overbooking the most bookings.
        for rounds, overbook in product([1, MAX_ROUNDS], [0, MAX_ROOMS]):
            path = play_at(filling_price, trainer, players, rounds, overbook)
            report = audit(trainer, path, rounds)
            turned_away = any(hotel["accounts"]["turned_away"] for hotel in report["hotels"])
            assert turned_away == (overbook > 0)

            other_overbook = MAX_ROOMS - overbook
            replay = replay_together(trainer, players, path, most_changes(rounds, other_overbook))
            second = play_at(other_price, trainer, players, rounds, other_overbook)
            audit_replay(replay, report, call(trainer, "GET", f"{second}/report"))

        server.kill_and_restart()
        assert call(players[0], "GET", f"{path}/report") == report
        audit_rematches(trainer, players, path)
        assert call(players[0], "GET", f"{path}/report") == report
        call(trainer, "DELETE", path)

        server.process.terminate()
        assert server.process.wait(30) == 0


if __name__ == "__main__":
    main()
