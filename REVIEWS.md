# Reviews

## 2027-01-09, of 057c0df

One bug, seen through the built server. None was found in bookings, money, secrets or rematches.

### Bug: when memory is full, deleting a trainer's account doesn't delete their games

**Input.** Start with `STET_MEMORY=1G`. The admin appoints tess, tom and uma. uma starts a small
game for ann and bob. tess plays 200 of the largest games (20 hotels, 200 rooms, 20 rounds, and every
plan has prices of 20 and `overbook` 200). tom plays the same until ann's seal in uma's game gets
507, which takes about 100. To make room, tess sends `DELETE /me`, and gets 204.

**Right answer.** Her games go, and the other classes can play again. NOTES.md says "Deleting a
trainer's account deletes their games, a moment later", and README.md gives that as one of the two
ways to free memory.

**What it did.** Three minutes later her 200 games were all still there, and ann's seal and uma's
closing still got 507. Nobody could delete those games now, since their trainer had gone. Every two
seconds the log said `jobs: members.clean_up_removed is stuck at row …: it ran out of memory`. In a
second run they also outlasted a restart with the same limit. They went only when another member
deleted their account, or after a restart with a higher limit.

It's quicker to see with `STET_MEMORY=256M`: one trainer plays such games until the first 507 (about
62), and then deletes her account. Her games were still there after three minutes, though a restart
cleared them. With memory under half full, as README.md advises, 200 games went within seconds.

### For the owner to decide

README.md or NOTES.md allows each of these, but each could hurt a user.
- **A reused seed lets a former player win.** ann tried 400 plans in replays of her old game, and
  sealed the best in a new game with the same seed. She earned the 18,020.00 that the replay had
  shown, against a rival's 10,950.00 at the default prices. Nothing warns the trainer at the time.
- **A small seed is easy to find.** With the seed 2027, another trainer's account and one player's
  round 1 bookings found it in ten seconds, by making games with each seed from 0.
- **Nobody can leave a lobby, or be put out of one.** A trainer put bob in 197 rematches, which filled
  his `GET /games`. His only way out is to delete his account. A trainer can't drop an absent player
  or an intruder from a rematch either.
- **A new admin can't shut out an old one.** The old account still appointed a trainer, and the new
  admin's withdrawal of it got 409. Deleting it takes its password, or its recent session.
- **A lost booking's own guest might have found no bed.** In random games, many of them heavily
  overbooked, about one in seven would have been turned away at check-in if it had replaced the
  blamed sale. It's listed with a `shortfall` all the same.
- **Some names that read the same can share a game:** "IŞIK" and "Işık", "İPEK" and "ipek", and
  "Alder" with a full-width A. The first two pairs differ only in Turkish case.

### What was tried, and held

- 400 random games, with ties, odd names and extreme seeds, audited by a separate model: prices,
  limits, check-in, earnings, ranks and lost bookings. Each one's replay matched a second real game,
  including `guests`, `was` and `now`, and its rematch matched a game that was set up by hand.
- Odd numbers, nulls, repeated fields, paths, cursors, codes and members' names, and 1 MiB replays.
- A stranger, the admin and no token on each route of a game. Repeated and reused idempotency keys,
  and two players filling memory with them while another class played.
- 25 players racing for 20 hotels, seals racing two closings, and `kill -9` in the middle of that.
  A journal cut short and a second server on the same data were refused, and a linked folder worked.
- The largest game under six kinds of plan, 400 replays of it at once, and 200 such games with a
  restart. README.md's example, and its steps for replacing an admin.

### What's called proved

In a scratch copy, `stet prove` still passed with all four of these slips: withdrawing an appointment
appoints instead, a deleted account keeps its appointment, a replay's `guests` are in the wrong
order, and a rematch copies the trainer's newest game and not the one that was asked for. The
program has none of them, but README.md could be read as saying that the proofs rule them out.
