# Rival Hotels

Rival Hotels is an HTTP service for a game that trains hotel revenue managers. Each player manages a
hotel in the same town, and sells the seven nights of a festival week. In each round they seal their
prices, their minimum stays and how far they'll overbook. The trainer then closes the round, and a
crowd of travelers compares whole stays, books and sometimes cancels. The final report shows what
each hotel earned, whom it turned away, and the long bookings that it lost by selling one night too
cheaply.

## Play a game

Build the server and start it. On a real server, give the admin a password of your own.

```sh
stet build
ADMIN_NAME=admin ADMIN_PASSWORD='a long password' tmp/main
```

Then run this in another terminal. It needs bash, curl and Python.

```sh
api() { curl -s -X "$2" "127.0.0.1:8080$3" -H "Authorization: Bearer $1" ${4:+--json "$4"}; echo; }
field() { python3 -c "import json, sys; print(json.load(sys.stdin)['$1'])"; }
token() { curl -s "127.0.0.1:8080/$1" -d "name=$2&password=a+long+password" | field token; }

# The admin appoints Tess. She makes a game of one round, and Ann and Bo join it by its code.
admin=$(token login admin) tess=$(token join tess) ann=$(token join ann) bo=$(token join bo)
api $admin PUT /trainers/tess
game=/games/$(api $tess POST /games '{"title": "May", "rooms": 5, "rounds": 1}' | field id)
code=$(api $tess GET $game | field code)
api $ann POST /hotels '{"code": "'$code'", "name": "Alder"}'
api $bo POST /hotels '{"code": "'$code'", "name": "Birch"}'
api $tess POST $game/start

# Each player seals a plan for Monday to Sunday, and Tess closes the round.
api $ann PUT $game/rounds/1/plan '{"prices": [140, 130, 140, 160, 210, 290, 140],
  "min_stays": [1, 1, 1, 1, 1, 2, 1], "overbook": [0, 0, 0, 0, 1, 1, 0]}'
api $bo PUT $game/rounds/1/plan '{"prices": [99, 99, 99, 99, 99, 99, 99]}'
api $tess POST $game/rounds/1/close

# Ann reads the results, Bo replays the game with a dearer Saturday, and Tess sets up a rematch.
api $ann GET $game/rounds/1
api $ann GET $game/report
api $bo POST $game/replay '{"changes": [{"nights": ["saturday"], "price": 290}]}'
api $tess POST $game/rematch
```

Each answer is JSON. The figures differ from one game to the next, since each draws its own crowd.

## How the game works

Anyone may sign up and play, but only the admin and the members whom they appoint can make a game.
Others get 403 `not_appointed`. Whoever makes a game is its trainer, and may keep 200 of them. A
game has 2 to 20 hotels, 1 to 200 rooms in each, and 1 to 20 rounds.

- **A plan** has `prices`, `min_stays` and `overbook`, each with seven values, from Monday to
  Sunday. Only `prices` is required, and a price is 0.01 to 100,000. A plan stays in force until its
  player seals another. A hotel's first is 150 a night, with no minimum stay and no overbooking. A
  player can't tell whether a rival has sealed one.
- **A night's `overbook`** is at most the game's `rooms`. A plan or a replay's change with more gets
  400 `bad_request`, and the player's earlier plan stands. A plan that was saved before there was
  this limit stays in force until it's replaced, and in replays too.
- **The crowd** depends only on the game's seed, its size and the round. Over the whole game, about
  five travelers come for each room in town. That's rounded up in each round, so the smallest games
  get ten: two hotels of one room have a traveler in each of 20 rounds. Early rounds bring mostly
  one-night stays, and later ones more long stays.
- **Booking.** Each traveler has a budget for their whole stay, and would pay some extra for hotels
  that they like. They book the best offer that they can afford, among the hotels that have every
  night free and whose minimum stay they meet on every night. The seed settles ties.
- **Cancellations** are free, and come at the end of a closing. About one traveler in six cancels,
  mostly at the last closing, when the room can't be sold again.
- **The festival.** Guests check in by night of arrival, and then in the order that they booked. One
  who finds no room pays nothing, and the hotel pays them `compensation` for each night booked.
- **A lost booking** is a stay of two nights or more that would have gone to a hotel, if it had had
  one more room on one night, while a booking that was worth less held that night. Each cheap
  booking is blamed at most once, and a traveler who would have canceled doesn't count. Its
  `sold_outcome` says what became of the booking that's blamed: `"stayed"`, `"canceled"` or
  `"turned_away"`. The hotel was only paid for the first kind, but `shortfall` compares the two
  agreed prices, whatever happened later. In an overbooked hotel, the lost booking's own guest
  might have been turned away too.

**Leave `seed` out, or reuse one that the server drew.** A player can find a small number or a date
from their own bookings, and then knows who will come and who will cancel. A former player can also
use replays to learn the crowd of a seed that's used again, even while that game is being played.
So don't reuse a seed if anyone in the class has played it, or could ask someone who has.

## Routes

| Route | Who | What it does |
|-|-|-|
| `POST /join`, `POST /login` | anyone | Takes `name` and `password`, and returns a bearer `token` |
| `POST /logout`, `DELETE /me` | a member | Ends the session, or deletes the account |
| `PUT /trainers/:name`, `DELETE /trainers/:name` | the admin | Appoints a member, or withdraws that. Names match as at login |
| `POST /games` | the admin or an appointed member, who becomes its trainer | Takes `title`, and optionally `rooms` (20), `rounds` (6), `compensation` (200) and `seed` |
| `GET /games` | a member | Lists their games, newest first. Takes `limit`, and `from` with the last page's `next` |
| `GET /games/:id` | trainer, players | Shows the stage, the hotels and the week's events. The trainer also gets the `code`, the `seed` and who has sealed |
| `DELETE /games/:id` | trainer | Deletes the game |
| `POST /hotels` | a member with the code | Takes `code` and `name`, and opens a hotel before the game starts |
| `POST /games/:id/start` | trainer | Opens round 1 |
| `PUT /games/:id/rounds/:round/plan` | a player | Seals or replaces their plan for the open round. `GET` reads it back |
| `POST /games/:id/rounds/:round/close` | trainer | Closes that round, and opens the next |
| `GET /games/:id/rounds/:round` | trainer, players | Shows a closed round's prices and minimum stays. Until the game ends, a player gets only their own hotel's `books` |
| `GET /games/:id/report` | trainer, players | Shows the final report |
| `POST /games/:id/replay` | trainer, players | Takes `changes`, and shows what a finished game would have been with them. It saves nothing |
| `POST /games/:id/rematch` | trainer, if they may still make games | Makes a new game with a finished one's setup and hotels, and a fresh crowd |
| `GET /healthz` | anyone | Says whether the server is ready |

An error is `{"error": code, "message": text}`, and someone else's game is a 404. A write to a game
that repeats an `idempotency-key` header gets its first response.

From ten minutes after logging in, `DELETE /me` needs the `password`. One that's sent always has to
be right, or else it gets 403 `bad_password` and counts as a wrong guess. An empty one is none.

## Replays

A replay plays a finished game again from round 1, with the same travelers and some choices changed.
**Rivals don't react:** every hotel follows the plans that it really had, apart from the changes.
Until the game finishes, a replay gets 409 `not_finished`.

The body is `{"changes": [...]}`, with up to 200 changes in up to 1 MiB. A change has at least one
of `price`, `min_stay` and `overbook`, each a single value. It may also have:

| Field | Example | If it's left out |
|-|-|-|
| `nights` | `["friday", "saturday"]` | All seven |
| `rounds` | `[1, 2]` | Every round |
| `hotel` | `"Alder"`, exactly as the game shows it. Anyone may change any hotel | The caller's own, so the trainer must give it |

A change sets only the values that it gives, and doesn't carry into other rounds. Where two set the
same value, the later wins.

The answer is the replayed game's final report. Each hotel also has its `real_rank` and
`real_earnings`, the `difference` (replayed earnings minus real), and the `guests` who explain it.
A traveler is worth their price to a hotel if they stayed there, minus their compensation if it
turned them away, and otherwise nothing. `guests` lists those whose worth differs, from the greatest
gain to the greatest loss, and then by round and number. Each has that `difference`, and `was` and
`now` say what came of them in the real game and the replay: `"stayed"` or `"turned_away"` at this
hotel, `"rival"` if they booked another, or `"unbooked"`.

## Rematches

A rematch ignores any body, and answers 201 with a new game in the lobby. It has the finished game's
trainer, `title`, `rooms`, `rounds` and `compensation`, its own `id` and `code`, and a newly drawn
`seed`. The hotels are already open, under the same names and players, except for those whose player
has deleted their account. No plan or booking carries over. The players find it in `GET /games`, a
newcomer joins with the new code, and the trainer starts it as usual.

A player who asks gets 403 `not_trainer`, and until the game finishes its trainer gets 409
`not_finished`. **A rematch is a new game,** so it counts toward the trainer's 200, and a trainer
who is no longer appointed gets 403 `not_appointed`. Each request makes another, unless it repeats
an `idempotency-key`. Deleting either game leaves the other as it was.

## Looking after a server

The server listens on `HOST` and `PORT` (127.0.0.1:8080), and saves its data in the folder `DATA`
(data/).

**The admin** logs in like any member, and has no view of anyone else's game. Once the admin exists,
the server can start without `ADMIN_NAME` and `ADMIN_PASSWORD`. Nothing checks whose a name is, even
an email address, so ask people for theirs before you appoint them.

**To replace a lost admin,** restart the server with a new password and an `ADMIN_NAME` that no
member has and no admin has had. Any other name does nothing: it doesn't reset a password, promote a
member or bring back an admin who deleted their account. Appointments and games stay as they are.
The old account stays an admin too, so this doesn't shut out someone who has stolen its password.
Deleting that account does: log in as it, and send `DELETE /me`. That also deletes its games.
Appointments stay, so withdraw any that the thief made.

**Memory.** Games stay in memory until their trainer deletes them, or deletes their own account.
The largest takes nearly 3 MB, so one trainer's 200 can take nearly 600 MB, and so can the admin's.
Withdrawing an appointment frees none of that. The server's limit is `STET_MEMORY`, as in
`STET_MEMORY=2G`, or else the container's or the machine's. Keep the games under half of it, since
at three quarters nobody can seal a plan or close a round.

## What's proved, and what's only tested

`stet prove --thorough` checks the proofs, and `stet test --thorough --scripts` runs the tests.

A proof holds for every input, but doesn't promise an answer, since a request can still panic or
find memory full. The proofs trust the store's library, and don't cover signing in or JSON. It's
mostly only tested that a route hands the proved code the right caller, game and body, and sends
back its answer. What "no route" does is proved of every route.

- **Bookings.** It's proved that a traveler books a whole stay at one hotel, at its sealed prices,
  and takes the best deal that they can still get. No closing sells below a minimum stay, or beyond
  a hotel's rooms and overbooking. No route changes a closed round while its game exists, so a guest
  keeps their price. The make-up of the crowd, and which hotel wins a tie, are only tested.
- **Fair play.** It's proved that a closing depends only on the setup, the earlier closings and each
  hotel's last plan, so sealing first gains nothing. While a game exists, no route lets anyone else
  change a player's plan in it, or saves a new one that overbooks by more than the rooms. That the
  order of joining changes nothing is proved for the first two players, and only tested for more.
- **The report.** It's proved that each hotel is listed once, that its earnings are its room income
  minus the listed costs, and that it only turns a guest away when it's full. Each lost booking was
  really lost, its `sold_outcome` is true, and none is left out while there's a cheaper sale that
  isn't blamed yet. That last part is only tested for a hotel that just tied for the best deal.
- **Secrets.** It's proved that no reply to a GET shows someone else's plan before its round closes,
  or a cancellation before it happens. Nor does one show a player the seed, the code, or a rival's
  `books` before the game ends. It's only tested which games `GET /games` lists, that replies to
  writes keep plans and the seed secret, and that a later round's sales don't give a cancellation
  away. Nothing covers how long a reply takes, or a seed that's guessed or used again.
- **Rights.** It's proved that no route makes a game for anyone but the admin or an appointed
  member, or lets anyone but the admin appoint one. Being either gives no view of anyone else's
  game, and no power over it. Who becomes the admin, and that appointing and withdrawing take
  effect, are only tested.
- **Replays and rematches.** It's proved that only those in a finished game get its replay, that
  this gives what a real game with those plans would, and that a hotel's `guests` add up to its
  `difference`. The compiler checks that it saves nothing. It's also proved that a rematch has just
  the remaining players' hotels, and changes no other game. The details of a replay's `guests`, the
  order of its ties, and that a rematch has a fresh seed and plays like any game are only tested.
- **Deleting an account.** It's proved that a password which has been read has to be right, and that
  the cleanup doesn't stop early, and takes no game, hotel or plan but the member's own and those in
  the games that they ran. Reading the password, the ten minutes, and that the cleanup runs and ends
  within a minute are only tested.

The limit of 200 games isn't proved, but is checked on every write. Joining by the code, hotels'
names, races and crashes are only tested. The scripts in test/ also play and audit the largest games
through the built server, and delete accounts with memory full and from 12,002 games.
slow/full_memory.py has the cases that take minutes, and is run by hand.
