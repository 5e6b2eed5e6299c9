// A traveler's whole stay at one hotel, and the rooms that bookings take up.
import ./game { Round }
import ./money { Money }
import ./week { Stay, night_count }

// A booking is never edited. It knows from the start whether its guest will cancel, so a round's
// results only get it through `as_known_after`. The report and a replay get it whole, since they
// wait until the game has finished.
pub data Booking {
  round: Round,
  traveler: Size,  // a position in that round's crowd
  hotel: Size,
  stay: Stay,
  price: Money,  // for the whole stay
  cancels_in: Round?,
}

pub fn Booking.stands_after(self, round: Int) -> Bool {
  claim result == not (@cancels_in is some(last) and last <= round)

  if @cancels_in is some(last) { last > round } else { true }
}

// Returns the booking without a cancellation that's still to come after this round.
pub fn Booking.as_known_after(self, round: Int) -> Booking {
  claim result == Booking { ..self, cancels_in: result.cancels_in }
  claim result.cancels_in
    == if @cancels_in is some(last) and last <= round { @cancels_in } else { none }

  if @stands_after(round) { Booking { ..self, cancels_in: none } } else { self }
}

pub spec fn booked_before(a: Booking, b: Booking) -> Bool {
  a.round < b.round or (a.round == b.round and a.traveler < b.traveler)
}

pub spec fn is_in_booking_order(bookings: [Booking]) -> Bool {
  every i in 0..bookings.size {
    every j in i + 1..bookings.size { booked_before(bookings[i], bookings[j]) }
  }
}

pub spec fn Booking.holds(self, hotel: Int, night: Int) -> Bool {
  @hotel == hotel and @stay.arrival <= night < @stay.arrival + @stay.nights
}

// How many of a hotel's rooms these bookings take on one night.
pub spec fn rooms_taken(bookings: [Booking], hotel: Int, night: Int) -> Int {
  bookings.count(it => it.holds(hotel, night))
}

// A count of one hotel's rooms for each night.
pub type Occupancy = [Int; night_count]

pub fn add_stay(edit taken: Occupancy, stay: Stay) {
  claim every night in 0..night_count {
    taken[night] == (old taken)[night] + if stay.covers(night) { 1 } else { 0 }
  }

  for night in stay.arrival..stay.departure() { taken[night] += 1 }
}

pub fn occupancy(bookings: [Booking], hotel: Size) -> Occupancy {
  claim every night in 0..night_count { result[night] == rooms_taken(bookings, hotel, night) }

  var taken: Occupancy = [0; night_count]
  for booking in bookings {
    if booking.hotel == hotel { add_stay(edit taken, booking.stay) }
  }

  taken
}
