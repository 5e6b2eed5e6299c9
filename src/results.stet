// What a player or the trainer is shown of a round that has closed.
import json { Json }
import ./access { Viewer }
import ./booking { Booking, Occupancy, occupancy, rooms_taken }
import ./closing { Closing, Refused, standing }
import ./game { Round }
import ./guest { BookingView, booking_view }
import ./money { Money, Rate }
import ./plan { Overbooking }
import ./week { Length, night_count }

// What only a hotel's player and the trainer know, until the game ends.
data Books {
  overbook: [Overbooking; night_count],
  rooms_booked: Occupancy,  // This and the value cover all the bookings that still stand.
  booked_value: Money,
  refused: Refused,
  booked: List<BookingView>,
  canceled: List<BookingView>,
}

// `shown` is this hotel's part of `bookings`, in order.
spec fn shows_only(shown: [BookingView], hotel: Int, bookings: [Booking]) -> Bool {
  own = bookings.filter(it => it.hotel == hotel)
  shown.size == own.size and every at, booking in own { shown[at] == booking_view(booking) }
}

// The books have this hotel's own figures for the last of `closings`, and nothing of a rival's.
spec fn Books.are_of(self, hotel: Int, closings: [Closing]) -> Bool {
  round = closings.size
  last = closings.last() else return false
  left = standing(closings)
  canceled = closings.flat_map(closing => closing.bookings.filter(it => it.cancels_in == round))
  last.plans.get(hotel)?.overbook == @overbook
    and last.refused.get(hotel) == @refused
    and @booked_value == left.sum(it => if it.hotel == hotel { it.price } else { 0 })
    and shows_only(@booked, hotel, last.bookings)
    and shows_only(@canceled, hotel, canceled)
    and every night in 0..night_count { @rooms_booked[night] == rooms_taken(left, hotel, night) }
}

data HotelResults {
  name: Text,
  prices: [Rate; night_count],
  min_stays: [Length; night_count],
  books: Books?,
}

pub data Results is Json { round: Round, travelers: Size, hotels: List<HotelResults> }

// `closings` ends with the round to show.
pub fn view(viewer: Viewer, closings: [Closing]) -> Results {
  // Of a rival's hotel, a player gets only its prices and minimum stays until the game ends.
  claim every hotel, shown in result.hotels {
    plan = closings[closings.size - 1].plans[hotel]
    shown.prices == plan.prices
      and shown.min_stays == plan.min_stays
      and (shown.books is not none) == viewer.may_see_books(hotel)
  }

  claim result.round == closings.size
  claim result.hotels.size == closings[closings.size - 1].plans.size
  claim every hotel, shown in result.hotels {
    shown.name == viewer.game.hotels[hotel].name
      and if shown.books is some(books) { books.are_of(hotel, closings) }
  }

  round = closings.size
  last = closings[round - 1]
  left = standing(closings)
  canceled = closings.flat_map(closing => closing.bookings.filter(it => it.cancels_in == round))

  var hotels = List<HotelResults>()
  for hotel, plan in last.plans {
    books = if not viewer.may_see_books(hotel) {
      none
    } else {
      some(Books {
        overbook: plan.overbook,
        rooms_booked: occupancy(left, hotel),
        booked_value: left.filter(it => it.hotel == hotel).sum(it => it.price),
        refused: last.refused[hotel],
        booked: last.bookings.filter(it => it.hotel == hotel).map(booking_view),
        canceled: canceled.filter(it => it.hotel == hotel).map(booking_view),
      })
    }

    name = viewer.game.hotels[hotel].name
    hotels.push(HotelResults { name, prices: plan.prices, min_stays: plan.min_stays, books })
  }

  Results { round, travelers: last.travelers, hotels }
}
