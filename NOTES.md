# Notes

## Open questions about the spec
SPEC.md is a brief, so these were decided without the owner.

- **Who closes a round?** The trainer who made the game. A round doesn't close by itself when the
  last plan is in, since the last player to seal would then decide when the others stop revising.
- **Who are the "guests turned away"?** The report gives both meanings: guests who had a booking
  and found no room, and travelers whose booking was refused. Only the first kind costs money.
- **What does overbooking cost?** A guest who is turned away pays nothing, and the hotel pays them
  the game's compensation for each night that they had booked.
- **When is a stay "long", and a night sold "too cheaply"?** A stay is long from two nights. A night
  was too cheap if the whole booking that held it was worth less than the stay that it kept out.
- **Does a minimum stay apply to arrivals, or to everyone who stays that night?** To everyone, so
  that it can protect a busy night.
- **Should a trainer be allowed a seed that's easy to guess?** For now, yes, and README.md warns
  against it. With this program, one hotel's first-round bookings give away a seed such as 20270109
  in about two seconds, and with it who will come and cancel. The alternative is to accept no seed,
  and let a trainer replay one of their own games, whose seed is random.
- **Should a sale that was later canceled be blamed for a lost booking?** For now, yes, since it
  did keep that stay out. The report doesn't mark it, and its `shortfall` is as if the guest had
  paid. That's about one lost booking in seven. The report could mark those, or leave them out.
- **May anyone who signs up be a trainer?** For now, yes, so a stranger can stop every class. All
  games are kept in memory for good. The largest takes 2.5 MB, so one trainer's 200 take 500 MB, and
  an address may open 600 accounts an hour. Once memory is full, nobody can seal or close a round.
  Until that's decided, keep the server on the chain's own network. The alternative is for an admin
  to name the trainers. Keeping closings on disk would only put off the limit.

## Rules that must always hold
1. A traveler gets every night of their stay at one hotel, or nothing.
2. A guest pays the price that they agreed to, whatever the hotel charges later.
3. Sealing my plan earlier or later changes nothing. Only my last plan before the closing counts.
4. Nobody else sees my plan before the round closes, and nobody else can change it.
5. My hotel never sells beyond its rooms plus the overbooking that I allowed, or below my minimum
   stay.
6. My final earnings are my room income minus the listed costs of overbooking, to the cent, and I
   never pay for turning a guest away while I had a room for them.
7. A round closes once, and its results never change.
8. I'm never shown the seed, or a cancellation before it happens.
9. The report has every hotel once, and each lost booking in it is one that I really lost.

## Other rules that a user would notice
- A hotel that seals nothing keeps its last plan. Its first is 150 a night, with no minimum stay and
  no overbooking.
- A plan is replaced whole, so leaving out `min_stays` or `overbook` resets it.
- Lowering the overbooking cancels no booking. It only stops further sales of that night.
- A trainer can't play in their own game, because they know the seed. They can use it again for
  another class.
- A player can't tell whether a rival has sealed a plan, and the trainer can't read one before its
  round closes.
- Hotel names in a game must differ by more than case, spacing or invisible characters. Letters that
  only look alike, such as a Latin and a Greek B, count as different.
- The same seed, setup, names and plans give the same game, whoever joined first.
- `refused` counts the travelers who preferred that hotel to what they got, and could afford it. If
  both the minimum stay and a full night stood in the way, it counts as the minimum stay.
- Several hotels can each list the same traveler as a lost booking. A `shortfall` compares two
  bookings alone, so their sum is not a promise of what better prices would have earned.
- Hotels with equal earnings share a rank, and earnings can be negative.
- Deleting a trainer's account deletes their games, a moment later. Deleting a player's takes their
  hotel out of a game that hasn't started. In one that has, the hotel goes on under the plan of its
  last closed round. That's done at once in the player's 400 newest games, and soon after in others.
