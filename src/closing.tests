import sim
import ./game { Seed }

const setup = Setup { rooms: 10, rounds: 3, compensation: 200, seed: 7 }
const cheap = Plan { prices: [10; 7] }

test "a hotel that seals nothing keeps its last plan, or else the house plan" {
  first = close(setup, 1, [], [cheap, none])
  expect first.plans == [cheap, house_plan]
  expect close(setup, 2, [first], [none, none]).plans == [cheap, house_plan]
}

test "a booking holds its rooms until the end of the round in which it's canceled" {
  // One hotel sells out of Saturdays at once, and then only has those that come back.
  busy = Setup { ..setup, rooms: 100 }
  sealed: List<Plan?> = [cheap, Plan { prices: [100_000; 7] }]
  var closings = List<Closing>(), free = 100
  for round in 1..=3 {
    closings.push(close(busy, round, closings, sealed))
    expect free > 0 and closings[round - 1].bookings.count(it => it.stay.covers(5)) == free

    everyone = closings.flat_map(closing => closing.bookings)
    free = everyone.count(it => it.stay.covers(5) and it.cancels_in == round)
    expect standing(closings).count(it => it.stay.covers(5)) == 100 - free
  }
}

test "a refusal is counted against its hotel and its cause" {
  (one_round, unaffordable) = (Setup { ..setup, rounds: 1 }, Plan { prices: [100_000; 7] })
  fussy = close(one_round, 1, [], [Plan { ..cheap, min_stays: [7; 7] }, unaffordable])
  expect fussy.refused == [Refused { min_stay: fussy.travelers }, Refused {}]

  full = close(one_round, 1, [], [unaffordable, cheap])
  expect full.refused == [Refused {}, Refused { sold_out: full.travelers - full.bookings.size }]
}

// privacy.stet proves that no reply shows a coming cancellation. This is the other way that one
// could get out: by making a difference to a later round.
test "a coming cancellation changes nothing that a later round shows" (seed: Seed) {
  (game, sealed) = (Setup { ..setup, seed }, List.filled(2, some(cheap)))
  first = close(game, 1, [], sealed)

  var other = copy first
  for edit booking in other.bookings {
    if booking.cancels_in != 1 { booking.cancels_in = sim.one_of([none, some(2), some(3)]) }
  }

  expect close(game, 2, [first], sealed).as_known_after(2)
    == close(game, 2, [other], sealed).as_known_after(2)
}
