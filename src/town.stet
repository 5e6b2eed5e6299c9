// The town as one traveler finds it. This is how claims say what a traveler could have booked, and
// what they'd prefer. None of it runs, and it shares no code with the market that it judges.
import ./booking { Booking, rooms_taken }
import ./crowd { Liking, Traveler }
import ./money { Money }
import ./plan { Plan }
import ./week { Stay, night_count }

// `held` has the bookings that take up rooms.
pub spec data Town { rooms: Int, plans: [Plan], held: [Booking] }

// The town when the traveler at this position in the crowd shops. `sold` has the round's bookings.
pub spec fn Town.at_turn(self, sold: [Booking], traveler: Int) -> Town {
  Town { ..self, held: @held + sold.filter(it => it.traveler < traveler) }
}

// This is negative if the hotel has lowered its overbooking below what it has sold.
pub spec fn Town.rooms_left(self, hotel: Int, night: Int) -> Int {
  @rooms + @plans[hotel].overbook[night] - rooms_taken(@held, hotel, night)
}

pub spec fn Town.price(self, hotel: Int, stay: Stay) -> Money {
  @plans[hotel].prices[stay.arrival..stay.arrival + stay.nights].sum()
}

// What a traveler compares: the price of the stay, minus the extra that they'd pay for that hotel.
pub spec fn Town.cost(self, liking: Liking, stay: Stay) -> Money {
  @price(liking.hotel, stay) - liking.premium
}

pub spec fn Town.is_affordable(self, hotel: Int, traveler: Traveler) -> Bool {
  0 <= hotel < @plans.size and @price(hotel, traveler.stay) <= traveler.budget
}

// The traveler can afford the hotel, and meets its minimum stays.
pub spec fn Town.suits(self, hotel: Int, traveler: Traveler) -> Bool {
  stay = traveler.stay
  @is_affordable(hotel, traveler) and every night in stay.arrival..stay.arrival + stay.nights {
    stay.nights >= @plans[hotel].min_stays[night]
  }
}

pub spec fn Town.can_book(self, hotel: Int, traveler: Traveler) -> Bool {
  stay = traveler.stay
  @suits(hotel, traveler)
    and every night in stay.arrival..stay.arrival + stay.nights { @rooms_left(hotel, night) > 0 }
}

// One more room on this night is all that the traveler needs to book the hotel.
pub spec fn Town.is_one_room_short(self, hotel: Int, traveler: Traveler, full_night: Int) -> Bool {
  stay = traveler.stay
  @suits(hotel, traveler)
    and stay.arrival <= full_night < stay.arrival + stay.nights
    and @rooms_left(hotel, full_night) == 0
    and every night in stay.arrival..stay.arrival + stay.nights {
      night == full_night or @rooms_left(hotel, night) > 0
    }
}

// No hotel that the traveler can book is a better deal than this one, given what they like.
pub spec fn Town.has_none_better(self, hotel: Int, traveler: Traveler) -> Bool {
  0 <= hotel < @plans.size and any liking in traveler.likings {
    liking.hotel == hotel and every other in traveler.likings {
      if @can_book(other.hotel, traveler) {
        @cost(liking, traveler.stay) <= @cost(other, traveler.stay)
      }
    }
  }
}

// The traveler can afford this hotel, and it's a better deal than any that they can book.
pub spec fn Town.is_missed(self, liking: Liking, traveler: Traveler) -> Bool {
  @is_affordable(liking.hotel, traveler) and every other in traveler.likings {
    if @can_book(other.hotel, traveler) {
      @cost(liking, traveler.stay) < @cost(other, traveler.stay)
    }
  }
}

// No room comes free while a crowd shops.
pub proof fn Town.never_frees_a_room(
  self,
  sold: [Booking],
  first: Int,
  later: Int,
  hotel: Int,
  night: Int,
) {
  require 0 <= hotel < @plans.size, 0 <= night < night_count
  claim if first <= later {
    @at_turn(sold, later).rooms_left(hotel, night) <= @at_turn(sold, first).rooms_left(hotel, night)
  }
}
