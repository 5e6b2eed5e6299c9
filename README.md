# Rival Hotels

An HTTP service for a training game. Each player manages a hotel in the same town, and sells the
seven nights of a festival week. In each round they seal prices, minimum stays and how far they'll
overbook. The trainer closes the round, and a seeded crowd compares whole stays, books and sometimes
cancels. The final report shows earnings, guests turned away, and long bookings lost to cheap ones.

## Run it

    stet build
    ADMIN_NAME=admin ADMIN_PASSWORD='a long password' tmp/main

It listens on `HOST` and `PORT` (127.0.0.1:8080), and saves its data in the folder `DATA` (data/).
On a real server, give the admin a password of your own. This plays a game of one round, replays it
with a dearer Saturday, and then sets up a rematch:

```sh
api() { curl -s -X "$2" "127.0.0.1:8080$3" -H "Authorization: Bearer $1" ${4:+--json "$4"}; echo; }
field() { python3 -c "import json, sys; print(json.load(sys.stdin)['$1'])"; }
token() { curl -s "127.0.0.1:8080/$1" -d "name=$2&password=a+long+password" | field token; }

admin=$(token login admin) tess=$(token join tess) ann=$(token join ann) bo=$(token join bo)
api $admin PUT /trainers/tess
game=/games/$(api $tess POST /games '{"title": "May", "rooms": 5, "rounds": 1}' | field id)
code=$(api $tess GET $game | field code)
api $ann POST /hotels '{"code": "'$code'", "name": "Alder"}'
api $bo POST /hotels '{"code": "'$code'", "name": "Birch"}'
api $tess POST $game/start

api $ann PUT $game/rounds/1/plan '{"prices": [140, 130, 140, 160, 210, 290, 140],
  "min_stays": [1, 1, 1, 1, 1, 2, 1], "overbook": [0, 0, 0, 0, 1, 1, 0]}'
api $bo PUT $game/rounds/1/plan '{"prices": [99, 99, 99, 99, 99, 99, 99]}'
api $tess POST $game/rounds/1/close

api $ann GET $game/rounds/1
api $ann GET $game/report
api $bo POST $game/replay '{"changes": [{"nights": ["saturday"], "price": 290}]}'
api $tess POST $game/rematch
```

## The admin

Anyone may sign up and play, but only the admin and the members whom they appoint can make a game.
Others get 403 `not_appointed`. The admin logs in like any member, and has no view of anyone else's
game. Once the admin exists, the server can start without `ADMIN_NAME` and `ADMIN_PASSWORD`.
Nothing checks whose a name is, even an email address, so ask people for theirs before you appoint.

**To replace a lost admin,** restart the server with a new password and an `ADMIN_NAME` that no
member has and no admin has had. Any other name does nothing: it doesn't reset a password, promote a
member or bring back an admin who deleted their account. Appointments and games stay as they are.
The old account stays an admin too, so this doesn't shut out someone who has stolen its password.
Deleting that account does: log in as it, and send `DELETE /me`. That also deletes its games.
Appointments stay, so withdraw any that the thief made.

**Memory.** Games stay in memory until their trainer deletes them, or deletes their own account.
The largest takes nearly 3 MB, so one trainer's 200 can take nearly 600 MB, and so can the admin's.
Withdrawing an appointment frees none of that. The server's limit is `STET_MEMORY`, as in
`STET_MEMORY=2G`, or else the container's or the machine's. Keep the games under half of it, since
at three quarters nobody can seal a plan or close a round.

## Routes

| Route | Who | What it does |
|-|-|-|
| `POST /join`, `POST /login` | anyone | Takes `name` and `password`, and returns a bearer `token` |
| `POST /logout`, `DELETE /me` | a member | Ends the session, or deletes the account |
| `PUT /trainers/:name`, `DELETE /trainers/:name` | the admin | Appoints a member, or withdraws that. Names match as at login |
| `POST /games` | the admin or an appointed member, who becomes its trainer | Takes `title`, and optionally `rooms` (20), `rounds` (6), `compensation` (200) and `seed` |
| `GET /games` | a member | Lists their games, newest first. Takes `limit`, and `from` with the last page's `next` |
| `GET /games/:id` | trainer, players | Shows the stage, the hotels and the week's events. The trainer also gets the `code`, the `seed` and who has sealed |
| `DELETE /games/:id` | trainer | Deletes the game |
| `POST /hotels` | a member with the code | Takes `code` and `name`, and opens a hotel before the game starts |
| `POST /games/:id/start` | trainer | Opens round 1 |
| `PUT /games/:id/rounds/:round/plan` | a player | Seals or replaces their plan for the open round. `GET` reads it back |
| `POST /games/:id/rounds/:round/close` | trainer | Closes that round, and opens the next |
| `GET /games/:id/rounds/:round` | trainer, players | Shows a closed round's prices and minimum stays. Until the game ends, a player gets only their own hotel's `books` |
| `GET /games/:id/report` | trainer, players | Shows the final report |
| `POST /games/:id/replay` | trainer, players | Takes `changes`, and shows what a finished game would have been with them. It saves nothing |
| `POST /games/:id/rematch` | trainer, if they may still make games | Makes a new game with a finished one's setup and hotels, and a fresh crowd |
| `GET /healthz` | anyone | Says whether the server is ready |

A plan's `prices`, `min_stays` and `overbook` each have seven values, from Monday to Sunday. Only
`prices` is required. An error is `{"error": code, "message": text}`, and someone else's game is a
404. A write to a game that repeats an `idempotency-key` header gets its first response.

From ten minutes after logging in, `DELETE /me` needs the `password`. One that's sent always has to
be right, or else it gets 403 `bad_password` and counts as a wrong guess. An empty one is none.

Leave `seed` out, or reuse one that the server drew. A player can find a small number or a date
from their own bookings, and then knows who will come and who will cancel. A former player can also
use replays to learn the crowd of a seed that's used again, even while that game is being played.
So don't reuse a seed if anyone in the class has played it, or could ask someone who has.

A game has 2 to 20 hotels, 1 to 200 rooms in each, and 1 to 20 rounds. A price is 0.01 to 100,000,
and a trainer may keep 200 games.

**A night's `overbook` is at most the game's `rooms`.** A plan or a replay's change with more gets
400 `bad_request`, and the player's earlier plan stands. A plan that was saved before there was this
limit stays in force until it's replaced, and in replays too.

## How the game works

- **A plan** stays in force until its player seals another. A hotel's first is 150 a night, with no
  minimum stay and no overbooking. A player can't tell whether a rival has sealed one.
- **The crowd** depends only on the seed, the round and the game's size. About five travelers come
  for each room in town. Early rounds bring mostly one-night stays, and later ones more long stays.
- **Booking.** Each traveler has a budget for their whole stay, and would pay some extra for hotels
  that they like. They book the best offer that they can afford, among the hotels that have every
  night free and whose minimum stay they meet on every night. The seed settles ties.
- **Cancellations** are free, and come at the end of a closing. About one traveler in six cancels,
  mostly at the last closing, when the room can't be sold again.
- **The festival.** Guests check in by night of arrival, and then in the order that they booked. One
  who finds no room pays nothing, and the hotel pays them `compensation` for each night booked.
- **A lost booking** is a stay of two nights or more that would have gone to a hotel, if it had had
  one more room on one night, while a booking that was worth less held that night. Each cheap
  booking is blamed at most once, and a traveler who would have canceled doesn't count. Its
  `sold_outcome` says what became of the booking that's blamed: `"stayed"`, `"canceled"` or
  `"turned_away"`. The hotel was only paid for the first kind, but `shortfall` compares the two
  agreed prices, whatever happened later.

## Replays

A replay plays a finished game again from round 1, with the same travelers and some choices changed.
**Rivals don't react:** every hotel follows the plans that it really had, apart from the changes.
Until the game finishes, a replay gets 409 `not_finished`.

The body is `{"changes": [...]}`, with up to 200 changes in up to 1 MiB. A change has at least one
of `price`, `min_stay` and `overbook`, each a single value. It may also have:

| Field | Example | If it's left out |
|-|-|-|
| `nights` | `["friday", "saturday"]` | All seven |
| `rounds` | `[1, 2]` | Every round |
| `hotel` | `"Alder"`, exactly as the game shows it. Anyone may change any hotel | The caller's own, so the trainer must give it |

A change sets only the values that it gives, and doesn't carry into other rounds. Where two set the
same value, the later wins.

The answer is the replayed game's final report. Each hotel also has its `real_rank` and
`real_earnings`, the `difference` (replayed earnings minus real), and the `guests` who explain it.
A traveler is worth their price to a hotel if they stayed there, minus their compensation if it
turned them away, and otherwise nothing. `guests` lists those whose worth differs, from the greatest
gain to the greatest loss, and then by round and number. Each has that `difference`, and `was` and
`now` say what came of them in the real game and the replay: `"stayed"` or `"turned_away"` at this
hotel, `"rival"` if they booked another, or `"unbooked"`.

## Rematches

A rematch takes no body, and answers 201 with a new game in the lobby. That has the finished game's
trainer, `title`, `rooms`, `rounds` and `compensation`, its own `id` and `code`, and a newly drawn
`seed`. The hotels are already open, under the same names and players, except for those whose player
has deleted their account. No plan or booking carries over. The players find it in `GET /games`, a
newcomer joins with the new code, and the trainer starts it as usual.

A player who asks gets 403 `not_trainer`, and until the game finishes its trainer gets 409
`not_finished`. **A rematch is a new game,** so it counts toward the trainer's 200, and a trainer
who is no longer appointed gets 403 `not_appointed`. Each request makes another, unless it repeats
an `idempotency-key`. Deleting either game leaves the other as it was.

## What's proved, and what's only tested

All of the proofs have these limits:
- They don't promise an answer. A request can still panic, or be refused because memory is full.
- They trust the store's library, and don't cover signing in, or reading and writing JSON.
- It's mostly only tested that a route hands the proved code the right caller, game and body, and
  sends back its answer. That gap doesn't affect the rules below that begin "No route".

**Appointments** (src/state.stet, src/access.stet, src/privacy.stet). Proved:
- No route makes a game for anyone but the admin or a member who is appointed at that moment.
- No route lets anyone but the admin change an appointment, except to remove a deleted account's.
- No reply to a GET depends on whether its caller is the admin, or on who's appointed. Whoever
  doesn't take part in a game is refused every GET of it.
- No route lets the admin or another trainer delete someone else's game, move it on, or change
  another player's hotel or plan in it.

The "No route" rules are also checked on every write. Only tested: who becomes the admin, that
appointing and withdrawing take effect on the member who's named, and that an appointment goes with
its account.

**Sealing and closing** (src/play.stet, src/state.stet). Proved:
- Any player can seal while the round is open, unless they overbook by more than their rooms. That
  replaces their plan for that round, and changes nothing else, so the game doesn't know who sealed
  first. The server's log does, but no closing reads it.
- The trainer can close the open round. What's saved depends only on the setup, the earlier
  closings and each hotel's last plan. A hotel that sealed nothing keeps the plan that it had.
- No route saves a closing with any other plans, ends a round without its closing, or edits or
  removes a closing while its game exists. So a saved booking keeps its stay and its price.
- No route lets anyone but its player change a plan while its game exists, or seal one outside its
  round. Only the trainer moves a game on, one stage at a time, and its setup never changes.
- No route saves a new plan that overbooks a night by more than the game's rooms.

The last three are also checked on every write. The limit of 200 games is checked on every write,
but isn't proved.

**Joining** (src/game.stet). It's proved that joining keeps a game's hotels in order of name, with
no ties. Its first two players make the same game whichever joins first, unless one is refused in
both orders. Only tested: that the order of more players' joining changes nothing, that joining
takes the game's code, and that a player gets just one hotel.

**Booking** (src/market.stet, src/closing.stet). Proved:
- Each booking is for its traveler's whole stay at one hotel, at the sum of that hotel's sealed
  prices, within their budget and the minimum stay. Nobody books twice.
- Every traveler considers every hotel. Whoever can book when their turn comes does, and no hotel
  that they could book was a better deal. Which hotel wins a tie is only tested.
- A closing sells no night beyond the hotel's rooms plus its overbooking.
- A booking is canceled in the round in which its traveler cancels, and stands until then.
- Each refusal that's counted happened, for the reason given, and is counted once. None is left out
  where the traveler could afford the hotel, and it was a better deal than what they got.

**The report** (src/festival.stet, src/report.stet). Proved:
- It covers all of the game's rounds, and has each hotel exactly once, with its own accounts,
  refusals and lost bookings, in order of earnings.
- Every guest who hasn't canceled either stays or is turned away. No night has more guests than
  rooms, and a guest is only turned away if the hotel is full of guests who were due to check in
  before them. A hotel that isn't overbooked turns nobody away.
- Earnings are the agreed prices of the guests who stayed, minus the listed costs. The list has just
  the guests who were turned away, and each cost is the compensation times that guest's nights.

**Lost bookings** (src/lost.stet, src/closing.stet, src/report.stet). Proved:
- Each is a long stay that wouldn't have been canceled, and is listed once for its hotel. When its
  traveler shopped they had no better deal, that hotel was one room short on that night alone, and
  the booking that's blamed had a room there on that night.
- The blamed booking was worth less, was the cheapest one not yet blamed, and isn't blamed again.
- Such a stay is only left out if every cheaper booking on the night is blamed in an earlier round,
  or for a stay that's worth at least as much. For a hotel that just tied for the best deal,
  that's only tested.
- Its `sold_outcome` is `"canceled"` just when that booking was canceled in one of the game's rounds,
  and `"turned_away"` just when it's among the hotel's guests who were turned away. If it's
  `"stayed"`, its price is in the room income. That's proved of bookings, and it's only tested that
  a `guest` such as "2-17" names the same one in every reply.

**Replays** (src/changes.stet, src/replay.stet, src/guests.stet, src/replies.stet). Proved:
- Once its body has been read, a replay is answered just when the game has finished, the caller
  takes part in it, and each change is for a hotel and rounds that it has, and overbooks by no more
  than its rooms.
- In each round, each value in a hotel's plan is that of the last change that sets it there, or else
  the one that was really in force.
- Each round closes as it would in a real game with that setup in which those plans were sealed, and
  each hotel's line is the one that that game's report would have, in order of earnings.
- `real_rank` and `real_earnings` are the real report's, and a hotel's `guests` add up to its
  `difference`, to the cent.
- The list that's worked out for `guests` has just the travelers whose worth differs, each with that
  difference, in order of gain. It's only tested that the answer has that list unchanged.

The compiler checks that a replay saves nothing. Also only tested: `was` and `now`, that a guest is
listed once, the order of hotels or guests that tie, and that a replay with no changes gives the
real report.

**Rematches** (src/rematch.stet, src/state.stet). Proved:
- Only a finished game's trainer gets a rematch, and only if they're the admin or are appointed.
  Nothing else is asked of them, but the store can still refuse it, as it does past 200 games.
- It's an ordinary game in the lobby, with the same trainer, title, rooms, rounds and compensation.
  It has just the hotels whose players still have accounts, with the same names, players and order.
- Making it changes no other game, and no plan or closing.
- No route makes a game that already has hotels, unless they're just the remaining ones of one of
  its trainer's finished games. That's also checked on every write.

Only tested: which refusal is given, that the code and the seed are fresh, that the new id has no
plans or closings, and that a rematch gives the same results as a game that's set up by hand.

**Deleting an account** (src/accounts.stet, src/state.stet). Proved:
- No route removes an account unless the password that it read was found right, or it read none.
  Reading the password from the body, and the ten minutes, are only tested.
- The cleanup afterward only stops when the member runs no game, plays in none and has no
  appointment.
- It takes no game but those that they ran, and from the others just their own hotel and plans.
- No change deletes more than one game, or takes a member out of more than 400. That's also checked
  on every write.

Only tested: that the cleanup runs and reaches its end, within a minute, even after a kill or with
memory full. test/full_memory.py deletes a trainer whose games fill memory, and test/many_games.py a
player who is in 12,002 games. Each cleanup took one or two seconds. slow/full_memory.py has the
cases that take minutes, and is run by hand.

**Secrets** (src/privacy.stet). It's proved that no reply to a GET, not even a refusal, depends on:
- Someone else's plan for a round, until a closing has opened it. The trainer can tell whether
  there is one, but not what's in it.
- The seed or the code, unless the caller is the trainer. Players still see what the seed's crowds
  did in closed rounds. For `GET /games`, the proof covers what each game shows, but not which games
  are listed.
- A cancellation that's still to come. It's only tested that this can't show through a later
  round's sales.

It's also proved that a round's results have a hotel's `books` only for its player and the trainer,
until the game ends, and that they hold that hotel's own plan, bookings, cancellations and refusals,
and nothing of a rival's (src/results.stet).

A replay has its own proofs. An outsider always gets 404, and until the game finishes those in it
always get the same refusal. After that, a replay depends only on that game and its closings, and
not on its code, any other game, the caller's role or who's appointed. It depends on the seed only
through the crowds that it draws, but any game with that seed and size has those crowds too.

**None of this protects a seed that's easy to guess, or is used again.** A player can then find out
who will come and who will cancel. These proofs cover just the routes that privacy.stet lists, and
say nothing of how long a reply takes. That replies to writes keep plans and the seed secret is only
tested, by playing the server twice with different secrets.

Checked by the compiler: routes can look inside a saved row only through src/access.stet, and a GET
or a replay can read a game only through a reply that src/main.stet lists. Only a closing can open
other players' sealed plans, and only a closing or a replay can draw a crowd. Only those two and the
final report get to know who will cancel.

Also only tested: the make-up of the crowd, the default seed, hotels' names, races and crashes.

test/run.py plays and audits the largest games through the built server, where a closing or a
report took under 0.1 s. It also has all twenty players replay each of them at once, while another
class plays. One such replay took about 0.05 s. Twenty took under 0.5 s on four cores, and about
100 MB while they ran. It then asks for rematches of the largest until the trainer has 200 games.
One took about 0.001 s.
