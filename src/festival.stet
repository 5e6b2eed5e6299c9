// The festival week itself, when the guests arrive and a hotel finds out who it has room for.
import ./booking { Booking, Occupancy, add_stay, booked_before, is_in_booking_order, rooms_taken }
import ./game { Rooms }
import ./week { night_count }

pub data CheckIns { stayed: List<Booking> = [], turned_away: List<Booking> = [] }

// Whether `a` checks in before `b`.
pub spec fn is_ahead(a: Booking, b: Booking) -> Bool {
  a.stay.arrival < b.stay.arrival or (a.stay.arrival == b.stay.arrival and booked_before(a, b))
}

// Guests check in by night of arrival, and then in the order of `bookings`. So a guest who has a
// room keeps it, and one who finds none is turned away for their whole stay.
pub fn check_in(hotel: Size, rooms: Rooms, bookings: [Booking]) -> CheckIns {
  // Each of the hotel's guests either stays or is turned away, and nobody else does.
  claim every guest: Booking {
    result.stayed.count(it => it == guest) + result.turned_away.count(it => it == guest)
      == if guest.hotel == hotel { bookings.count(it => it == guest) } else { 0 }
  }

  claim every night in 0..night_count { rooms_taken(result.stayed, hotel, night) <= rooms }

  claim every guest in result.turned_away {
    any night in guest.stay.arrival..guest.stay.arrival + guest.stay.nights {
      rooms_taken(result.stayed, hotel, night) == rooms
    }
  }

  // Nobody is turned away for the sake of a guest who arrives later, or who booked later.
  claim if is_in_booking_order(bookings) {
    every guest in result.turned_away {
      rooms_taken(result.stayed.filter(it => is_ahead(it, guest)), hotel, guest.stay.arrival)
        == rooms
    }
  }

  // A hotel that isn't overbooked turns nobody away.
  claim if every night in 0..night_count { rooms_taken(bookings, hotel, night) <= rooms } {
    result.turned_away.is_empty()
  }

  arrivals = bookings.filter(it => it.hotel == hotel).sorted_by(it => it.stay.arrival)
  prove if is_in_booking_order(bookings) {
    every i in 0..arrivals.size {
      every j in i + 1..arrivals.size { is_ahead(arrivals[i], arrivals[j]) }
    }
  }

  var taken: Occupancy = [0; night_count], done = CheckIns {}
  for at, arrival in arrivals {
    invariant every night in 0..night_count {
      taken[night] == rooms_taken(done.stayed, hotel, night) and taken[night] <= rooms
    }

    invariant every night in 0..night_count {
      taken[night] <= rooms_taken(arrivals[..at], hotel, night)
    }

    invariant every guest: Booking {
      done.stayed.count(it => it == guest) + done.turned_away.count(it => it == guest)
        == arrivals[..at].count(it => it == guest)
    }

    invariant every guest in done.stayed + done.turned_away { arrivals[..at].has(guest) }
    invariant if is_in_booking_order(bookings) {
      every guest in done.turned_away {
        rooms_taken(done.stayed.filter(it => is_ahead(it, guest)), hotel, guest.stay.arrival)
          == rooms
      }
    }

    invariant if every night in 0..night_count { rooms_taken(bookings, hotel, night) <= rooms } {
      done.turned_away.is_empty()
    }

    prove every guest in done.stayed { guest.stay.arrival <= arrival.stay.arrival }
    prove every night in arrival.stay.arrival..night_count {
      taken[night] <= taken[arrival.stay.arrival]
    }

    prove if is_in_booking_order(bookings) {
      done.stayed.filter(it => is_ahead(it, arrival)) == done.stayed
    }

    prove every night in 0..night_count {
      rooms_taken(arrivals[..at + 1], hotel, night) <= rooms_taken(bookings, hotel, night)
    }

    stay = arrival.stay
    if taken[stay.arrival..stay.departure()].all(count => count < rooms) {
      add_stay(edit taken, stay)
      done.stayed.push(arrival)
    } else {
      done.turned_away.push(arrival)
    }
  }

  done
}
