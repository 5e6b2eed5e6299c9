# Reviews

## 2027-01-09, of 057c0df

One bug, seen through the built server. None was found in bookings, money, secrets or rematches.

### Bug: when memory is full, deleting a trainer's account doesn't delete their games

**Input.** Start with `STET_MEMORY=1G`. The admin appoints tess, tom and uma. uma starts a small
game for ann and bob. tess plays 200 of the largest games (20 hotels, 200 rooms, 20 rounds, and every
plan has prices of 20 and `overbook` 200). tom plays the same until ann's seal in uma's game gets
507, which takes about 100. To make room, tess sends `DELETE /me`, and gets 204.

**Right answer.** Her games go, and the other classes can play again. NOTES.md says "Deleting a
trainer's account deletes their games, a moment later", and README.md gives that as one of the two
ways to free memory.

**What it did.** Three minutes later her 200 games were all still there, and ann's seal and uma's
closing still got 507. Nobody could delete those games now, since their trainer had gone. Every two
seconds the log said `jobs: members.clean_up_removed is stuck at row …: it ran out of memory`. In a
second run they also outlasted a restart with the same limit. They went only when another member
deleted their account, or after a restart with a higher limit.

It's quicker to see with `STET_MEMORY=256M`: one trainer plays such games until the first 507 (about
62), and then deletes her account. Her games were still there after three minutes, though a restart
cleared them. With memory under half full, as README.md advises, 200 games went within seconds.

### For the owner to decide

README.md or NOTES.md allows each of these, but each could hurt a user.
- **A reused seed lets a former player win.** ann tried 400 plans in replays of her old game, and
  sealed the best in a new game with the same seed. She earned the 18,020.00 that the replay had
  shown, against a rival's 10,950.00 at the default prices. Nothing warns the trainer at the time.
- **A small seed is easy to find.** With the seed 2027, another trainer's account and one player's
  round 1 bookings found it in ten seconds, by making games with each seed from 0.
- **Nobody can leave a lobby, or be put out of one.** A trainer put bob in 197 rematches, which filled
  his `GET /games`. His only way out is to delete his account. A trainer can't drop an absent player
  or an intruder from a rematch either.
- **A new admin can't shut out an old one.** The old account still appointed a trainer, and the new
  admin's withdrawal of it got 409. Deleting it takes its password, or its recent session.
- **A lost booking's own guest might have found no bed.** In random games, many of them heavily
  overbooked, about one in seven would have been turned away at check-in if it had replaced the
  blamed sale. It's listed with a `shortfall` all the same.
- **Some names that read the same can share a game:** "IŞIK" and "Işık", "İPEK" and "ipek", and
  "Alder" with a full-width A. The first two pairs differ only in Turkish case.

### What was tried, and held

- 400 random games, with ties, odd names and extreme seeds, audited by a separate model: prices,
  limits, check-in, earnings, ranks and lost bookings. Each one's replay matched a second real game,
  including `guests`, `was` and `now`, and its rematch matched a game that was set up by hand.
- Odd numbers, nulls, repeated fields, paths, cursors, codes and members' names, and 1 MiB replays.
- A stranger, the admin and no token on each route of a game. Repeated and reused idempotency keys,
  and two players filling memory with them while another class played.
- 25 players racing for 20 hotels, seals racing two closings, and `kill -9` in the middle of that.
  A journal cut short and a second server on the same data were refused, and a linked folder worked.
- The largest game under six kinds of plan, 400 replays of it at once, and 200 such games with a
  restart. README.md's example, and its steps for replacing an admin.

### What's called proved

In a scratch copy, `stet prove` still passed with all four of these slips: withdrawing an appointment
appoints instead, a deleted account keeps its appointment, a replay's `guests` are in the wrong
order, and a rematch copies the trainer's newest game and not the one that was asked for. The
program has none of them, but README.md could be read as saying that the proofs rule them out.

## 2027-01-09, of 79545be

A second review of the same code, which looked where the first didn't. It found two small bugs, both
seen through the built server, and **an ordinary class would meet neither.** The bug above is still
open, and matters more.

### Bug: a deleted player who was in very many games never leaves the older ones

**Input.** uma makes two games, in each of which bob opens Birch and ann opens Alder. One stays in
the lobby. She starts the other, and bob seals a price of 77 in it. Then 60 other trainers each play
a game of one room and one round with bob and 19 others, and ask for 199 rematches of it. Their
hotels have the longest names: two digits and 78 of U+1F3E8. bob, who is now in 12,002 games, sends
`DELETE /me` and gets 204. `STET_MEMORY` isn't set, and the server is using about 150 MB.

**Right answer.** Birch leaves uma's lobby, and closes round 1 of her other game at 150. NOTES.md
says that this is done "at once in the player's 400 newest games, and soon after in others".

**What it did.** After two minutes and a restart, Birch was still in the lobby. A newcomer's "Birch"
got 409 `name_taken`, and that game started with ann as its only player. The other closed with bob's
77. The log kept saying `members.clean_up_removed is stuck at row …: a change can write at most
67108864 bytes`, and meanwhile a seal took up to 0.8 s. With 50 trainers, all was as it should be.

### Bug: with two very odd names, who joined first decides the winner

**Input.** A game has `rooms` 2, `rounds` 2 and `seed` 4, and nobody seals anything. ann opens
`"\u1fb3 \u0301"` and bob opens `"\u03b1\u03b9 \u0301"`: Greek ᾳ or αι, a space, and a loose accent.
Play it twice, with ann joining first and then with bob.

**Right answer.** The same report both times, or `name_taken` for the second name. NOTES.md says
"The same seed, setup, names and plans give the same game, whoever joined first."

**What it did.** Both names got 201. Each time, whoever joined second earned 1500.00, and the other
1050.00. No natural pair of names was found that does this.

### For the owner to decide

README.md or NOTES.md allows each of these, but each could hurt a user. The games here have four
hotels, 20 rooms, 6 rounds and the seed 1.
- **One player can spoil a game for everyone.** One hotel sealed prices of 0.01 and `overbook` 200.
  It lost 148,598.61, and its three rivals each earned 0.00, where they'd have had 11,400.00 or more.
- **With a `compensation` of 0, that wins.** A hotel at 100 a night with `overbook` 200 turned away
  245 guests and came first with 13,600.00. Its rivals had the prices of README.md's example, and
  earned at most 1,610.00.
- **A trainer can't see who runs a hotel,** and anyone with the code can open several under new
  accounts. Twenty such accounts filled a lobby, and a real player got `town_is_full`.
- **A wrong password deletes an account,** in the first ten minutes after logging in. `DELETE /me`
  ignores the password then, even if one is sent, and a trainer's games go with the account.
- **No password can be changed or reset.** A trainer who forgets theirs can't close or delete their
  games once their sessions end, and nobody else can either.
- **A rematch ignores a body.** `{"seed": 4, "rooms": 3}` got 201, and a game with the old 20 rooms.
- **Tiny games are more crowded than README.md says.** Two hotels of one room, over 20 rounds, get
  ten travelers for each room and not about five. With 20 rooms it was 4.9 to 5.1.

### What was tried, and held

- Data saved by three older builds (691f5a6, d1d8f4a and c3e2160), each stopped by `kill -9` and by
  SIGTERM. Games at every stage, some with names that are refused today, read the same apart from
  `sold_outcome`, and could be finished, replayed and rematched. Sessions and keys still worked.
- 53 kills and shutdowns, some while the journal was being rewritten, as three classes played and
  retried by idempotency key. No accepted plan or closing was lost, and no game was made twice. A
  journal that couldn't grow gave 507, and the server carried on once it could.
- With memory full: logging in, withdrawing an appointment, a player's leaving, and a restart, after
  which deleting a game worked. Under half full, a trainer's account took all of its largest games
  with it, at limits from 256M to 8G, and with the CPU busy. Nine kinds of plan kept a game under 3 MB.
- Up to 300 replays of the largest game at a time, for 15 s, also with 256M or on one core. Some got
  503, but another class's seals, closings, reports and logins all worked, each within 0.3 s.
- 60 sign-ups and logins at once from one address, a trainer's login while someone guessed her
  password, appointing members with odd names, and paging through 12,000 games.
- 4,784 pairs of names that differ only in case or in how a letter is composed, which all got
  `name_taken`. Over 1,000 seeds, no hotel gained from its place in the list.
