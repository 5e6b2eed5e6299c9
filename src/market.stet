// How a crowd books. Travelers shop one after another, and each takes the best offer that's still
// there for their whole stay. Hotels are known by their positions in `plans`.
import ./booking { Booking, Occupancy, add_stay, occupancy, rooms_taken }
import ./crowd { Traveler }
import ./game { Rooms, Round }
import ./money { Money }
import ./plan { Plan }
import ./week { Night, Stay, night_count }

// `one_room_short` means that one more room on that night was all that the stay needed.
pub type Obstacle = min_stay | one_room_short(Night) | sold_out

// A traveler would have booked this hotel, but it couldn't take them.
pub data Denial { traveler: Size, hotel: Size, obstacle: Obstacle }

pub data Sales { bookings: List<Booking> = [], denials: List<Denial> = [] }

// Returns the hotels that the traveler can afford, best first.
fn shortlist(traveler: Traveler, plans: [Plan]) -> List<Size> {
  claim every hotel in result {
    hotel < plans.size and plans[hotel].quote(traveler.stay) <= traveler.budget
  }

  traveler.likings
    .sorted_by(liking => plans[liking.hotel].quote(traveler.stay) - liking.premium)
    .map(liking => liking.hotel)
    .filter(hotel => plans[hotel].quote(traveler.stay) <= traveler.budget)
}

fn obstacle_to(stay: Stay, plan: Plan, rooms: Rooms, taken: Occupancy) -> Obstacle? {
  claim (result is none) == every night in stay.arrival..stay.arrival + stay.nights {
    stay.nights >= plan.min_stays[night] and taken[night] < rooms + plan.overbook[night]
  }

  if not plan.is_long_enough(stay) { return :min_stay }

  var found: Obstacle? = none
  for night in stay.arrival..stay.departure() {
    limit = rooms + plan.overbook[night]
    if taken[night] < limit { continue }
    if found is not none or taken[night] > limit { return :sold_out }
    found = :one_room_short(night)
  }

  found
}

// Returns the best hotel that can take the traveler, and records each better one that couldn't.
fn choose(
  traveler: Traveler,
  at: Size,
  rooms: Rooms,
  plans: [Plan],
  taken: [Occupancy],
  edit denials: List<Denial>,
) -> Size? {
  claim if result is some(hotel) {
    hotel < plans.size
      and hotel < taken.size
      and plans[hotel].quote(traveler.stay) <= traveler.budget
      and obstacle_to(traveler.stay, plans[hotel], rooms, taken[hotel]) is none
  }

  for hotel in shortlist(traveler, plans) {
    obstacle = obstacle_to(traveler.stay, plans[hotel], rooms, taken[hotel]) else return hotel
    denials.push(Denial { traveler: at, hotel, obstacle })
  }

  none
}

// The booking is for all that its traveler wanted, at the hotel's sealed prices, and on terms that
// both of them accept. It's canceled just when its traveler cancels.
pub spec fn is_fair_deal(booking: Booking, plans: [Plan], crowd: [Traveler]) -> Bool {
  if booking.hotel >= plans.size or booking.traveler >= crowd.size { return false }
  (plan, traveler, stay) = (plans[booking.hotel], crowd[booking.traveler], booking.stay)
  stay == traveler.stay
    and booking.cancels_in == traveler.cancels_in
    and booking.price == plan.prices[stay.arrival..stay.arrival + stay.nights].sum()
    and booking.price <= traveler.budget
    and every night in stay.arrival..stay.arrival + stay.nights {
      stay.nights >= plan.min_stays[night]
    }
}

// `standing` has the bookings from earlier rounds that haven't been canceled.
pub fn sell(
  round: Round,
  rooms: Rooms,
  plans: [Plan],
  standing: [Booking],
  crowd: [Traveler],
) -> Sales {
  claim every booking in result.bookings {
    booking.round == round and is_fair_deal(booking, plans, crowd)
  }

  // Nobody books twice.
  claim every i in 1..result.bookings.size {
    result.bookings[i - 1].traveler < result.bookings[i].traveler
  }

  // A hotel that's over its limit, because it has lowered it, sells nothing more for that night.
  claim every hotel in 0..plans.size {
    every night in 0..night_count {
      sold = rooms_taken(result.bookings, hotel, night)
      sold == 0
        or rooms_taken(standing, hotel, night) + sold <= rooms + plans[hotel].overbook[night]
    }
  }

  var taken = List.filled_by(plans.size, hotel => occupancy(standing, hotel)), sales = Sales {}
  for at, traveler in crowd {
    invariant every hotel in 0..plans.size {
      every night in 0..night_count {
        sold = rooms_taken(sales.bookings, hotel, night)
        taken[hotel][night] == rooms_taken(standing, hotel, night) + sold
          and (sold == 0 or taken[hotel][night] <= rooms + plans[hotel].overbook[night])
      }
    }

    hotel = choose(traveler, at, rooms, plans, taken, edit sales.denials) else continue
    Traveler { stay, cancels_in, .. } = traveler
    price = plans[hotel].quote(stay)
    sales.bookings.push(Booking { round, traveler: at, hotel, stay, price, cancels_in })
    add_stay(edit taken[hotel], stay)
  }

  sales
}
