# Notes

## Open questions about the spec
None.

## Rules that must always hold
1. A traveler gets every night of their stay at one hotel, or nothing. They pay the price that they
   agreed to, whatever the hotel charges later.
2. The same seed, setup, names and last plans give the same game. It doesn't matter who joined or
   sealed first, what they had sealed before, or whether the game is a rematch.
3. Nobody else sees my plan before the round closes, and nobody else can change it.
4. I'm never shown the seed, or a cancellation before it happens.
5. My hotel never sells below my minimum stay, or beyond its rooms plus the overbooking that I
   allowed. No new plan, and no change in a replay, overbooks a night by more than its rooms.
6. A round closes once, and its results never change. Nor does a replay or a rematch change anything
   in the finished game, its report or its replays.
7. My final earnings are my room income minus the listed costs of overbooking, to the cent, and I
   never pay for turning a guest away while I had a room for them.
8. The report has every hotel once, and each lost booking in it is one that I really lost. Its
   `sold_outcome` is `"canceled"` just when a round lists that guest as canceled, and
   `"turned_away"` just when my accounts list them as turned away.
9. A replay's report is exactly what a real game with that setup and those plans would give, and
   each hotel's `guests` add up to its `difference`, to the cent.
10. A replay saves nothing, and shows nothing of a game that hasn't finished. Only that game's
    trainer and players get one.
11. A rematch starts with just the finished game's remaining players, each with their own hotel.
12. Nobody makes a game unless they're the admin or are appointed at that moment, and only the admin
    changes who's appointed. An admin keeps those rights until they delete their own account.
13. Being the admin, or appointed, gives me no view of anyone else's game, plan or seed, and no
    power over them.
14. Soon after an account is deleted, its appointment and its games are gone and it plays in no
    others, however many there are and however full memory is. Nothing of anyone else's goes too.
15. A request with a wrong password never deletes an account.

## Other rules that a user would notice

**Trainers**
- Whoever made a game can run it, read it and delete it, even if they aren't appointed now.
- Appointing or withdrawing any admin gets 409.
- A trainer can't play in their own game, because they know the seed.

**Names**
- Hotel names in a game must differ by more than case, spacing or invisible characters, and a new
  name or title has to show something. A blank, such as Braille's U+2800, counts as a space. Letters
  that only look alike, such as a Latin and a Greek B, count as different.

**Rounds**
- A round doesn't close by itself when the last plan is in, since the last player to seal would then
  decide when the others stop revising.
- A plan is replaced whole, so leaving out `min_stays` or `overbook` resets it.
- Lowering the overbooking cancels no booking. It only stops further sales of that night.

**The report**
- `refused` counts the travelers who preferred that hotel to what they got, and could afford it. If
  both the minimum stay and a full night stood in the way, it counts as the minimum stay. Unlike a
  guest who is turned away, they cost the hotel nothing.
- Several hotels can each list the same traveler as a lost booking. A `shortfall` compares two
  bookings alone, so their sum is not a promise of what better prices would have earned.
- Hotels with equal earnings share a rank, and earnings can be negative.

**Replays and rematches**
- In a replay's change, `null` gets 400. It doesn't count as leaving the field out.
- A change that overbooks by too much is refused even if a later change replaces it.
- A guest who cancels does so in the replay too, so they're never among a hotel's `guests`.
- Players aren't asked before they're put in a rematch. As in any game, they can only leave it by
  deleting their account.
- A rematch copies its title and names as they are, even old ones that would be refused today.

**The order of refusals**
- Making a game: `not_appointed` comes before any 400 for its setup.
- Sealing a plan: any other fault in the plan gets its 400 first. Then come 404, `not_player`,
  `round_not_open`, and the 400 for overbooking by too much.
- A replay: 404, `not_finished`, and then any 400 for its body.
- A rematch: 404, `not_trainer`, `not_finished`, `not_appointed`, and the 409 for a trainer who
  already has 200 games.

**Deleting an account**
- A trainer's games go one by one, within a minute.
- A player's hotel is taken out of a game that hasn't started. In one that has, the hotel goes on
  under the plan of its last closed round. That's done at once in the player's 400 newest games, and
  within a minute in others.
- A `password` of `null` counts as none. One that isn't text, such as a number, gets 403
  `bad_password`, but isn't counted as a guess.
- When memory is full, someone who plays in hundreds of games can get 503 or 507. Nothing is deleted
  then. The games that they run don't count toward that.
