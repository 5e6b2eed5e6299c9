# Rival Hotels

An HTTP service for a training game. Each player manages a hotel in the same town, and sells the
seven nights of a festival week. In each round they seal prices, minimum stays and how far they'll
overbook. The trainer closes the round, and a seeded crowd compares whole stays, books and sometimes
cancels. The final report shows earnings, guests turned away, and long bookings lost to cheap ones.

## Run it

    stet build
    tmp/main

It listens on `HOST` and `PORT` (127.0.0.1:8080), and saves its data in the folder `DATA` (data/).
This plays a game of one round:

```sh
api() { curl -s -X "$2" "127.0.0.1:8080$3" -H "Authorization: Bearer $1" ${4:+--json "$4"}; echo; }
field() { python3 -c "import json, sys; print(json.load(sys.stdin)['$1'])"; }
join() { curl -s 127.0.0.1:8080/join -d "name=$1&password=a+long+password" | field token; }

tess=$(join tess) ann=$(join ann) bo=$(join bo)
game=/games/$(api $tess POST /games '{"title": "May", "rooms": 5, "rounds": 1, "seed": 3}' | field id)
code=$(api $tess GET $game | field code)
api $ann POST /hotels '{"code": "'$code'", "name": "Alder"}'
api $bo POST /hotels '{"code": "'$code'", "name": "Birch"}'
api $tess POST $game/start

api $ann PUT $game/rounds/1/plan '{"prices": [140, 130, 140, 160, 210, 290, 140],
  "min_stays": [1, 1, 1, 1, 1, 2, 1], "overbook": [0, 0, 0, 0, 1, 1, 0]}'
api $bo PUT $game/rounds/1/plan '{"prices": [99, 99, 99, 99, 99, 99, 99]}'
api $tess POST $game/rounds/1/close

api $ann GET $game/rounds/1
api $ann GET $game/report
```

## Routes

| Route | Who | What it does |
|-|-|-|
| `POST /join`, `POST /login` | anyone | Takes `name` and `password`, and returns a bearer `token` |
| `POST /logout`, `DELETE /me` | a member | Ends the session, or deletes the account |
| `POST /games` | a member, who becomes its trainer | Takes `title`, and optionally `rooms` (20), `rounds` (6), `compensation` (200) and `seed` |
| `GET /games` | a member | Lists their games, newest first. Takes `limit`, and `from` with the last page's `next` |
| `GET /games/:id` | trainer, players | Shows the stage, the hotels and the week's events. The trainer also gets the `code`, the `seed` and who has sealed |
| `DELETE /games/:id` | trainer | Deletes the game |
| `POST /hotels` | a member with the code | Takes `code` and `name`, and opens a hotel before the game starts |
| `POST /games/:id/start` | trainer | Opens round 1 |
| `PUT /games/:id/rounds/:round/plan` | a player | Seals or replaces their plan for the open round. `GET` reads it back |
| `POST /games/:id/rounds/:round/close` | trainer | Closes that round, and opens the next |
| `GET /games/:id/rounds/:round` | trainer, players | Shows a closed round's prices and minimum stays. Until the game ends, a player gets only their own hotel's `books` |
| `GET /games/:id/report` | trainer, players | Shows the final report |
| `GET /healthz` | anyone | Says whether the server is ready |

A plan's `prices`, `min_stays` and `overbook` each have seven values, from Monday to Sunday. Only
`prices` is required. An error is `{"error": code, "message": text}`, and someone else's game is a
404. A write that repeats an `idempotency-key` header gets its first response.

A game has 2 to 20 hotels, 1 to 200 rooms in each, and 1 to 20 rounds. A price is 0.01 to 100,000,
overbooking is at most 200 rooms a night, and a trainer may keep 200 games.

## How the game works

- **The crowd** depends only on the seed, the round and the game's size. About five travelers come
  for each room in town. Early rounds bring mostly one-night stays, and later ones more long stays.
- **Booking.** Each traveler has a budget for their whole stay, and would pay some extra for hotels
  that they like. They book the best offer that they can afford, among the hotels that have every
  night free and whose minimum stay they meet on every night. The seed settles ties.
- **Cancellations** are free, and come at the end of a closing. About one traveler in six cancels,
  mostly at the last closing, when the room can't be sold again.
- **The festival.** Guests check in by night of arrival, and then in the order that they booked. One
  who finds no room pays nothing, and the hotel pays them `compensation` for each night booked.
- **A lost booking** is a stay of two nights or more that would have gone to a hotel, if it had had
  one more room on one night, while a booking that was worth less held that night. Each cheap
  booking is blamed at most once, and a traveler who would have canceled doesn't count.

## What's proved, and what's only tested

Proved:
- Each booking that a closing makes is for its traveler's whole stay at one hotel, at the sum of that
  hotel's sealed prices, within their budget and the minimum stay. Nobody books twice. That
  travelers do book, and take the best offer, is only tested, against a slow version.
- A closing sells no night beyond the hotel's rooms plus its overbooking.
- A closing uses no clock and no randomness beyond the seed, and uses each plan that it's handed.
  That it's handed each player's last plan, whatever the order of sealing, is only tested.
- No route edits or removes a saved closing while its game exists, so a saved booking keeps its
  stay and its price.
- Every guest who hasn't canceled either stays or is turned away. No night has more guests than
  rooms, and a guest is only turned away if one of their nights is full.
- In the report, earnings are the agreed prices of the guests who stayed, minus the listed costs,
  and each cost is the compensation times the guest's nights. Writing it as JSON is only tested.

Checked by the compiler: routes can look inside a saved row only through src/access.stet, and only
the closing route can have it open other players' plans.

Checked on every write: only its player changes a plan, and seals it only while its round is open.
Only the trainer moves a game on, one stage at a time, and its setup never changes.

Only tested: what each caller is shown, the make-up of the crowd, the order of check-in, ranks,
refusals, lost bookings, races and crashes. test/run.py plays and audits the largest games through
the built server, where a closing or a report took under 0.1 s.
