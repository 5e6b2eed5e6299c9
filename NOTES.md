# Notes

## Open questions about the spec
None.

## Rules that must always hold
1. A traveler gets every night of their stay at one hotel, or nothing.
2. A guest pays the price that they agreed to, whatever the hotel charges later.
3. Sealing my plan earlier or later changes nothing. Only my last plan before the closing counts.
4. Nobody else sees my plan before the round closes, and nobody else can change it.
5. My hotel never sells beyond its rooms plus the overbooking that I allowed, or below my minimum
   stay.
6. My final earnings are my room income minus the listed costs of overbooking, to the cent, and I
   never pay for turning a guest away while I had a room for them.
7. A round closes once, and its results never change.
8. I'm never shown the seed, or a cancellation before it happens.
9. The report has every hotel once, and each lost booking in it is one that I really lost.
10. Nobody makes a game unless they're the admin or are appointed at that moment, and only the admin
    changes who's appointed. An appointment goes with its account.
11. Being the admin, or appointed, gives me no view of anyone else's game, plan or seed, and no
    power over them.
12. A lost booking's `sold_outcome` agrees with my books: it's `"canceled"` just when a round lists
    that guest as canceled, and `"turned_away"` just when my accounts list them as turned away.
13. An admin keeps their rights until they delete their own account, even if a new admin is added.
14. A replay's report is exactly what a real game with that setup and those plans would give.
15. A replay saves nothing, changes nothing, and shows nothing of a game that hasn't finished. Only
    that game's trainer and players get one.
16. In a replay, a hotel's `guests` add up to its `difference`, to the cent.
17. A rematch changes nothing in the finished game, its report or its replays.
18. A rematch starts with just the finished game's remaining players, each with their own hotel.
19. A rematch plays exactly like any other game with its setup, seed, names and plans.
20. Soon after an account is deleted, its games are gone and it plays in no others, however many
    there are and however full memory is. Nothing of anyone else's goes with it.
21. A request with a wrong password never deletes an account.
22. No new plan, and no change in a replay, overbooks a night by more than the hotel's rooms.

## Other rules that a user would notice
- Being appointed only matters for making a game, which includes a rematch. Whoever made one can run
  it, read it and delete it, even if their appointment has been withdrawn or they never had one.
- A member who isn't appointed gets `not_appointed` even for a game whose setup is impossible.
- Appointing or withdrawing any admin gets 409. Appointments outlast the admin who made them.
- Only the trainer who made a game closes its rounds. A round doesn't close by itself when the last
  plan is in, since the last player to seal would then decide when the others stop revising.
- The report counts both the guests who had a booking and found no room, and the travelers whose
  booking was refused. Only the first kind costs money.
- A guest who is turned away pays nothing, and the hotel pays them the game's compensation for each
  night that they had booked.
- A stay is long from two nights. A night was sold too cheaply if the whole booking that held it was
  worth less than the stay that it kept out, even if its guest later canceled or was turned away.
- A minimum stay binds everyone who stays that night, and not just those who arrive on it.
- A trainer may choose any seed, even one that's easy to guess.
- A hotel that seals nothing keeps its last plan. Its first is 150 a night, with no minimum stay and
  no overbooking.
- A plan is replaced whole, so leaving out `min_stays` or `overbook` resets it.
- A plan that overbooks by too much gets its 400 after any 404, `not_player` or `round_not_open`.
  Any other fault in a plan gets its 400 first.
- A replay's change that overbooks by too much is refused even if a later change replaces it.
- Lowering the overbooking cancels no booking. It only stops further sales of that night.
- A trainer can't play in their own game, because they know the seed. They can use it again for
  another class.
- A player can't tell whether a rival has sealed a plan, and the trainer can't read one before its
  round closes.
- Hotel names in a game must differ by more than case, spacing or invisible characters, and a new
  name or title has to show something. A blank, such as Braille's U+2800, counts as a space. Letters
  that only look alike, such as a Latin and a Greek B, count as different.
- The same seed, setup, names and plans give the same game, whoever joined first.
- `refused` counts the travelers who preferred that hotel to what they got, and could afford it. If
  both the minimum stay and a full night stood in the way, it counts as the minimum stay.
- Several hotels can each list the same traveler as a lost booking. A `shortfall` compares two
  bookings alone, so their sum is not a promise of what better prices would have earned.
- Hotels with equal earnings share a rank, and earnings can be negative.
- Deleting a trainer's account deletes their games one by one, within a minute. Deleting a player's
  takes their hotel out of a game that hasn't started. In one that has, the hotel goes on under the
  plan of its last closed round. That's done at once in the player's 400 newest games, and within a
  minute in others.
- To `DELETE /me`, a `password` of `null` counts as none. One that isn't text, such as a number,
  gets 403 `bad_password`, but isn't counted as a guess.
- When memory is full, `DELETE /me` can get 503 or 507 from someone who plays in hundreds of games.
  Nothing is deleted then. The games that they run don't count toward that.
- A replay's 404 comes before its 409, and both come before any 400 for its body.
- In a replay's change, `null` gets 400. It doesn't count as leaving the field out.
- A guest who cancels does so in the replay too, so they're never among a hotel's `guests`. If the
  compensation is 0, being turned away is worth the same as not coming.
- A game can be replayed while another with the same seed is being played.
- A rematch's refusals come in this order: 404, `not_trainer`, `not_finished`, `not_appointed`, and
  the 409 for a trainer who already has 200 games.
- Players aren't asked before they're put in a rematch. As in any game, they can only leave it by
  deleting their account.
- A rematch copies its title and names as they are, even old ones that would be refused today.
