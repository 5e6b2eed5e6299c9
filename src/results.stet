// What a player or the trainer is shown of a round that has closed.
import json { Json }
import ./access { Viewer }
import ./booking { Booking, Occupancy, occupancy }
import ./closing { Closing, Refused, standing }
import ./game { Round }
import ./money { Money, Rate }
import ./plan { Overbooking }
import ./week { Day, Length, night_count }

pub data BookingView is Json { guest: Text, arrival: Day, nights: Length, price: Money }

// A guest is known by their round and their place in its crowd, as in "2-17".
pub fn booking_view(booking: Booking) -> BookingView {
  claim result.guest == "{booking.round}-{booking.traveler + 1}"
  claim Int(result.arrival) == booking.stay.arrival and result.nights == booking.stay.nights
  claim result.price == booking.price

  Booking { round, traveler, stay, price, .. } = booking
  BookingView {
    guest: "{round}-{traveler + 1}",
    arrival: Day.all[stay.arrival],
    nights: stay.nights,
    price,
  }
}

// What only a hotel's player and the trainer know, until the game ends.
data Books {
  overbook: [Overbooking; night_count],
  rooms_booked: Occupancy,  // This and the value cover all the bookings that still stand.
  booked_value: Money,
  refused: Refused,
  booked: List<BookingView>,
  canceled: List<BookingView>,
}

data HotelResults {
  name: Text,
  prices: [Rate; night_count],
  min_stays: [Length; night_count],
  books: Books?,
}

pub data Results is Json { round: Round, travelers: Size, hotels: List<HotelResults> }

// `closings` ends with the round to show.
pub fn view(viewer: Viewer, closings: [Closing]) -> Results {
  // Of a rival's hotel, a player gets only its prices and minimum stays until the game ends.
  claim every hotel, shown in result.hotels {
    plan = closings[closings.size - 1].plans[hotel]
    shown.prices == plan.prices
      and shown.min_stays == plan.min_stays
      and (shown.books is not none) == viewer.may_see_books(hotel)
  }

  round = closings.size
  last = closings[round - 1]
  left = standing(closings)
  canceled = closings.flat_map(closing => closing.bookings.filter(it => it.cancels_in == round))

  var hotels = List<HotelResults>()
  for hotel, plan in last.plans {
    books = if not viewer.may_see_books(hotel) {
      none
    } else {
      some(Books {
        overbook: plan.overbook,
        rooms_booked: occupancy(left, hotel),
        booked_value: left.filter(it => it.hotel == hotel).sum(it => it.price),
        refused: last.refused[hotel],
        booked: last.bookings.filter(it => it.hotel == hotel).map(booking_view),
        canceled: canceled.filter(it => it.hotel == hotel).map(booking_view),
      })
    }

    name = viewer.game.hotels[hotel].name
    hotels.push(HotelResults { name, prices: plan.prices, min_stays: plan.min_stays, books })
  }

  Results { round, travelers: last.travelers, hotels }
}
