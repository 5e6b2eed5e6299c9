import ./game { Round }
import ./week { Stay }

fn booked(round: Round, number: Size, price: Money) -> Booking {
  stay = Stay { arrival: 4, nights: 2 }
  Booking { round, traveler: number - 1, hotel: 0, stay, price, cancels_in: none }
}

// Compares two games in which nobody booked a rival.
fn lines(compensation: Compensation, was: CheckIns, now: CheckIns) -> List<Text> {
  (booked_then, booked_now) =
    (guest_stays(was.stayed + was.turned_away), guest_stays(now.stayed + now.turned_away))
  compare(
    compensation,
    Arrivals { here: was, booked: booked_then },
    Arrivals { here: now, booked: booked_now },
  ).map(it => "{it.guest} {it.was} {it.now} {it.difference}")
}

test "guests who gain the same are in order of round and then of number" {
  stayed = [(10, 1), (2, 10), (2, 9), (1, 11)].map(((round, number)) => booked(round, number, 5))
  expect lines(200, CheckIns {}, CheckIns { stayed }).map(it => copy it.cut(' ').0)
    == ["1-11", "2-9", "2-10", "10-1"]
}

test "a guest who is turned away from both games isn't listed, even at another price" {
  was = CheckIns { turned_away: [booked(1, 1, 100)] }
  expect lines(200, was, CheckIns { turned_away: [booked(1, 1, 300)] }).is_empty()
}

test "with no compensation, being turned away is worth the same as not coming" {
  was = CheckIns { turned_away: [booked(1, 1, 100)] }
  expect lines(0, was, CheckIns {}).is_empty()
  expect lines(0.01, was, CheckIns {}) == ["1-1 turned_away unbooked 0.02"]
}
