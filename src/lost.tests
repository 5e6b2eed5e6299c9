import ./closing { Closing }
import ./crowd { Liking }
import ./game { Rooms, Seed, Setup }
import ./plan { house_plan }
import ./week { Length, Stay }

fn wants(arrival: Night, nights: Length) -> Traveler {
  likings: List<Liking> = [Liking { hotel: 0, premium: 0 }]
  Traveler { stay: Stay { arrival, nights }, budget: 10_000, likings, cancels_in: none }
}

// Returns the lost traveler, the night and the traveler who got it, for a town with one hotel.
fn losses_to(
  travelers: [Traveler],
  rooms: Rooms = 1,
  plan: Plan = house_plan,
) -> List<(Size, Night, Size)> {
  sales = market.sell(1, rooms, [plan], [], travelers)
  found = find(1, [plan], travelers, sales.denials, sales.bookings, [])
  found.map(loss => (loss.wanted.traveler, loss.night, loss.sold.traveler))
}

test "a cheap Saturday loses the long stay that needed it" {
  expect losses_to([wants(5, 1), wants(3, 4)]) == [(1, 5, 0)]
}

test "one room is blamed for just the best stay that it kept out" {
  expect losses_to([wants(5, 1), wants(4, 2), wants(3, 4)]) == [(2, 5, 0)]
  expect losses_to([wants(2, 2), wants(0, 3), wants(3, 4)]) == [(2, 3, 0)]
}

test "the cheapest booking on the night is the one that's blamed" {
  expect losses_to([wants(5, 2), wants(5, 1), wants(2, 4)], rooms: 2) == [(2, 5, 1)]
}

test "it's no loss if the night earned as much, or the stay had another obstacle" {
  expect losses_to([wants(5, 2), wants(4, 2)]) == []
  expect losses_to([wants(5, 1), wants(4, 1), wants(3, 4)]) == []
  expect losses_to([wants(5, 1), Traveler { ..wants(3, 4), budget: 599 }]) == []
  expect losses_to([wants(5, 1), Traveler { ..wants(3, 4), cancels_in: 1 }]) == []

  fussy = Plan { ..house_plan, min_stays: [1, 1, 1, 5, 1, 1, 1] }
  expect losses_to([wants(5, 1), wants(3, 4)], plan: fussy) == []
}

test "a hotel that only tied loses the stay if it would have won the tie" {
  (plans, first) = ([house_plan, house_plan], each(0, 1))
  var undecided = wants(3, 4)
  undecided.likings = [Liking { hotel: first, premium: 0 }, Liking { hotel: 1 - first, premium: 0 }]
  travelers = [wants(5, 1), undecided]

  sales = market.sell(1, 1, plans, [], travelers)
  expect sales.bookings.map(it => it.hotel) == [0, 1]
  found = find(1, plans, travelers, sales.denials, sales.bookings, [])
  expect found.map(loss => loss.wanted.hotel) == if first == 0 { [0] } else { [] }
}

// This goes back to the moment that each lost traveler shopped, and lets them shop again without
// the booking that was blamed.
test "without the cheap booking, the lost traveler would have booked that hotel" (seed: Seed) {
  setup = Setup { rooms: 5, rounds: 3, compensation: 0, seed }
  var closings = List<Closing>()
  for round in 1..=3 {
    // The first hotel lowers its overbooking, which may leave it over its limit.
    sealed: List<Plan?> = [Plan { prices: [70; 7], overbook: [6 - 2 * round; 7] }, house_plan]
    closed = closing.close(setup, round, closings, sealed)
    travelers = crowd.for_round(setup, 2, round)
    for Loss { wanted, sold, .. } in closed.lost {
      before =
        closing.standing(closings) + closed.bookings.filter(it => it.traveler < wanted.traveler)
      expect before.has(sold)

      again = market.sell(round, 5, closed.plans, before.filter(it => it != sold), [
        travelers[wanted.traveler],
      ])
      expect again.bookings == [Booking { ..wanted, traveler: 0 }]
    }

    closings.push(closed)
  }

  blamed = closings.flat_map(closed => closed.lost).map(loss => guest_id(loss.sold))
  expect Set.of(blamed).size == blamed.size
}
