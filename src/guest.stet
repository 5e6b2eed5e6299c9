// Who a guest is, and how a reply names them and shows their booking.
import json { Json }
import ./booking { Booking }
import ./game { Round }
import ./money { Money }
import ./week { Day, Length, Stay }

// A round, and a position in its crowd. No two travelers in a game share this.
pub data GuestId { round: Round, traveler: Size }

pub fn guest_id(booking: Booking) -> GuestId {
  GuestId { round: booking.round, traveler: booking.traveler }
}

// What every reply calls this guest, as in "2-17".
pub fn GuestId.label(self) -> Text { "{@round}-{@traveler + 1}" }

// A guest and the stay that they want, which are the same in a replay as in the real game.
pub data GuestStay { id: GuestId, stay: Stay }

pub fn guest_stay(booking: Booking) -> GuestStay {
  GuestStay { id: guest_id(booking), stay: booking.stay }
}

pub fn guest_stays(bookings: [Booking]) -> Set<GuestStay> { Set.of(bookings.map(guest_stay)) }

pub data BookingView is Json { guest: Text, arrival: Day, nights: Length, price: Money }

pub fn booking_view(booking: Booking) -> BookingView {
  claim result.guest == "{booking.round}-{booking.traveler + 1}"
  claim Int(result.arrival) == booking.stay.arrival and result.nights == booking.stay.nights
  claim result.price == booking.price

  BookingView {
    guest: guest_id(booking).label(),
    arrival: Day.all[booking.stay.arrival],
    nights: booking.stay.nights,
    price: booking.price,
  }
}
