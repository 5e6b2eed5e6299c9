// The festival week itself, when the guests arrive and a hotel finds out who it has room for.
import ./booking { Booking, Occupancy, add_stay, rooms_taken }
import ./game { Rooms }
import ./week { night_count }

pub data CheckIns { stayed: List<Booking> = [], turned_away: List<Booking> = [] }

// Guests check in by night of arrival, and then in the order of `bookings`. So a guest who has a
// room keeps it, and one who finds none is turned away for their whole stay.
pub fn check_in(hotel: Size, rooms: Rooms, bookings: [Booking]) -> CheckIns {
  // Each of the hotel's guests either stays or is turned away, and nobody else does.
  claim every guest: Booking {
    result.stayed.count(it => it == guest) + result.turned_away.count(it => it == guest)
      == if guest.hotel == hotel { bookings.count(it => it == guest) } else { 0 }
  }

  claim every night in 0..night_count { rooms_taken(result.stayed, hotel, night) <= rooms }

  claim every guest in result.turned_away {
    any night in guest.stay.arrival..guest.stay.arrival + guest.stay.nights {
      rooms_taken(result.stayed, hotel, night) == rooms
    }
  }

  arrivals = bookings.filter(it => it.hotel == hotel).sorted_by(it => it.stay.arrival)
  var taken: Occupancy = [0; night_count], done = CheckIns {}
  for at, arrival in arrivals {
    invariant every night in 0..night_count {
      taken[night] == rooms_taken(done.stayed, hotel, night) and taken[night] <= rooms
    }

    invariant every guest: Booking {
      done.stayed.count(it => it == guest) + done.turned_away.count(it => it == guest)
        == arrivals[..at].count(it => it == guest)
    }

    stay = arrival.stay
    if taken[stay.arrival..stay.departure()].all(count => count < rooms) {
      add_stay(edit taken, stay)
      done.stayed.push(arrival)
    } else {
      done.turned_away.push(arrival)
    }
  }

  done
}
