// How a crowd books. Travelers shop one after another, and each takes the best offer that's still
// there for their whole stay. Hotels are known by their positions in `plans`.
import ./booking { Booking, Occupancy, add_stay, occupancy, rooms_taken }
import ./crowd { Liking, Traveler }
import ./game { Rooms, Round }
import ./money { Money }
import ./plan { Plan }
import ./town { Town }
import ./week { Night, Stay, night_count }

// `one_room_short` means that one more room on that night was all that the stay needed.
pub type Obstacle = min_stay | one_room_short(Night) | sold_out

// A traveler would have booked this hotel, but it couldn't take them.
pub data Denial { traveler: Size, hotel: Size, obstacle: Obstacle }

pub data Sales { bookings: List<Booking> = [], denials: List<Denial> = [] }

// Returns the hotels that the traveler can afford, best first.
fn shortlist(traveler: Traveler, plans: [Plan], town: ProofOnly<Town>) -> List<Liking> {
  proved require town.plans == plans
  claim every it in result {
    traveler.likings.has(it) and town.is_affordable(it.hotel, traveler)
  }

  claim every it in traveler.likings {
    if town.is_affordable(it.hotel, traveler) { result.has(it) }
  }

  claim every hotel: Size {
    result.count(it => it.hotel == hotel) <= traveler.likings.count(it => it.hotel == hotel)
  }

  claim every i in 0..result.size {
    every j in i..result.size {
      town.cost(result[i], traveler.stay) <= town.cost(result[j], traveler.stay)
    }
  }

  traveler.likings
    .sorted_by(liking => plans[liking.hotel].quote(traveler.stay) - liking.premium)
    .filter(liking => plans[liking.hotel].quote(traveler.stay) <= traveler.budget)
}

fn obstacle_to(stay: Stay, plan: Plan, rooms: Rooms, taken: Occupancy) -> Obstacle? {
  claim (result is none) == every night in stay.arrival..stay.arrival + stay.nights {
    stay.nights >= plan.min_stays[night] and taken[night] < rooms + plan.overbook[night]
  }

  claim (result is some(:min_stay)) == not plan.is_long_enough(stay)
  claim every full_night: Night {
    (result == some(:one_room_short(full_night)))
      == (plan.is_long_enough(stay)
        and stay.covers(full_night)
        and taken[full_night] == rooms + plan.overbook[full_night]
        and every night in stay.arrival..stay.arrival + stay.nights {
          night == full_night or taken[night] < rooms + plan.overbook[night]
        })
  }

  if not plan.is_long_enough(stay) { return :min_stay }

  var found: Obstacle? = none
  for night in stay.arrival..stay.departure() {
    limit = rooms + plan.overbook[night]
    if taken[night] < limit { continue }
    if found is not none or taken[night] > limit { return :sold_out }
    found = :one_room_short(night)
  }

  found
}

// The traveler could afford the hotel and had no better deal, and this is what stood in the way.
pub spec fn is_real_denial(denial: Denial, town: Town, traveler: Traveler) -> Bool {
  hotel = denial.hotel
  town.is_affordable(hotel, traveler)
    and town.has_none_better(hotel, traveler)
    and not town.can_book(hotel, traveler)
    and (denial.obstacle is :min_stay) == not town.suits(hotel, traveler)
    and every night in 0..night_count {
      (denial.obstacle is :one_room_short(full) and full == night)
        == town.is_one_room_short(hotel, traveler, night)
    }
}

// Each hotel that the traveler missed out on has a denial.
pub spec fn has_each_denial(denials: [Denial], town: Town, at: Int, traveler: Traveler) -> Bool {
  every liking in traveler.likings {
    if town.is_missed(liking, traveler) {
      any it in denials { it.traveler == at and it.hotel == liking.hotel }
    }
  }
}

pub spec fn tries(denials: [Denial], traveler: Int, hotel: Int) -> Int {
  denials.count(it => it.traveler == traveler and it.hotel == hotel)
}

// Returns the best hotel that can take the traveler, and records each better one that couldn't.
fn choose(
  traveler: Traveler,
  at: Size,
  rooms: Rooms,
  plans: [Plan],
  taken: [Occupancy],
  edit denials: List<Denial>,
  town: ProofOnly<Town>,
) -> Size? {
  proved require town.rooms == rooms and town.plans == plans and taken.size == plans.size
  proved require every hotel in 0..plans.size {
    every night in 0..night_count { taken[hotel][night] == rooms_taken(town.held, hotel, night) }
  }

  claim match result {
    some(hotel) => town.can_book(hotel, traveler) and town.has_none_better(hotel, traveler)
    none => every liking in traveler.likings { not town.can_book(liking.hotel, traveler) }
  }

  claim (old denials).is_prefix_of(denials)
  claim every i in (old denials).size..denials.size {
    denials[i].traveler == at and is_real_denial(denials[i], town, traveler)
  }

  claim has_each_denial(denials, town, at, traveler)

  claim every i: Size {
    every h: Size {
      tries(denials, i, h)
        <= tries(old denials, i, h)
          + if i == at { traveler.likings.count(it => it.hotel == h) } else { 0 }
    }
  }

  best_first = shortlist(traveler, plans, town)
  for tried, Liking { hotel, .. } in best_first {
    invariant every i in 0..tried { not town.can_book(best_first[i].hotel, traveler) }

    invariant (old denials).is_prefix_of(denials) and denials.size == (old denials).size + tried
    invariant every i in 0..tried {
      denials[(old denials).size + i].traveler == at
        and denials[(old denials).size + i].hotel == best_first[i].hotel
    }

    invariant every i: Size {
      every h: Size {
        tries(denials, i, h)
          == tries(old denials, i, h)
            + if i == at { best_first[..tried].count(it => it.hotel == h) } else { 0 }
      }
    }

    prove town.has_none_better(hotel, traveler)

    obstacle = obstacle_to(traveler.stay, plans[hotel], rooms, taken[hotel]) else return hotel
    denials.push(Denial { traveler: at, hotel, obstacle })
  }

  none
}

// The booking is for all that its traveler wanted, at the hotel's sealed prices, and on terms that
// both of them accept. It's canceled just when its traveler cancels.
pub spec fn is_fair_deal(booking: Booking, plans: [Plan], crowd: [Traveler]) -> Bool {
  if booking.hotel >= plans.size or booking.traveler >= crowd.size { return false }
  (plan, traveler, stay) = (plans[booking.hotel], crowd[booking.traveler], booking.stay)
  stay == traveler.stay
    and booking.cancels_in == traveler.cancels_in
    and booking.price == plan.prices[stay.arrival..stay.arrival + stay.nights].sum()
    and booking.price <= traveler.budget
    and every night in stay.arrival..stay.arrival + stay.nights {
      stay.nights >= plan.min_stays[night]
    }
}

// `standing` has the bookings from earlier rounds that haven't been canceled.
pub fn sell(
  round: Round,
  rooms: Rooms,
  plans: [Plan],
  standing: [Booking],
  crowd: [Traveler],
) -> Sales {
  claim every booking in result.bookings {
    booking.round == round and is_fair_deal(booking, plans, crowd)
  }

  // Nobody books twice.
  claim every i in 1..result.bookings.size {
    result.bookings[i - 1].traveler < result.bookings[i].traveler
  }

  // A hotel that's over its limit, because it has lowered it, sells nothing more for that night.
  claim every hotel in 0..plans.size {
    every night in 0..night_count {
      sold = rooms_taken(result.bookings, hotel, night)
      sold == 0
        or rooms_taken(standing, hotel, night) + sold <= rooms + plans[hotel].overbook[night]
    }
  }

  spec town = Town { rooms, plans, held: standing }

  // Whoever books gets the best deal that's left when their turn comes.
  claim every booking in result.bookings {
    then = town.at_turn(result.bookings, booking.traveler)
    traveler = crowd[booking.traveler]
    then.can_book(booking.hotel, traveler) and then.has_none_better(booking.hotel, traveler)
  }

  // Whoever could book, does.
  claim every at, traveler in crowd {
    then = town.at_turn(result.bookings, at)
    result.bookings.any(it => it.traveler == at)
      or every liking in traveler.likings { not then.can_book(liking.hotel, traveler) }
  }

  claim every denial in result.denials {
    denial.traveler < crowd.size
      and is_real_denial(
        denial,
        town.at_turn(result.bookings, denial.traveler),
        crowd[denial.traveler],
      )
  }

  claim every at, traveler in crowd {
    has_each_denial(result.denials, town.at_turn(result.bookings, at), at, traveler)
  }

  // A traveler tries each hotel that they consider at most once.
  claim every at, traveler in crowd {
    every hotel: Size {
      tries(result.denials, at, hotel) <= traveler.likings.count(it => it.hotel == hotel)
    }
  }

  var taken = List.filled_by(plans.size, hotel => occupancy(standing, hotel)), sales = Sales {}
  for at, traveler in crowd {
    invariant every hotel in 0..plans.size {
      every night in 0..night_count {
        sold = rooms_taken(sales.bookings, hotel, night)
        taken[hotel][night] == rooms_taken(standing, hotel, night) + sold
          and (sold == 0 or taken[hotel][night] <= rooms + plans[hotel].overbook[night])
      }
    }

    invariant every booking in sales.bookings { booking.traveler < at }

    invariant every denial in sales.denials {
      denial.traveler < at
        and is_real_denial(
          denial,
          town.at_turn(sales.bookings, denial.traveler),
          crowd[denial.traveler],
        )
    }

    spec before = sales.bookings
    hotel = choose(
      traveler,
      at,
      rooms,
      plans,
      taken,
      edit sales.denials,
      proof_only(town.at_turn(before, at)),
    ) else continue
    Traveler { stay, cancels_in, .. } = traveler
    price = plans[hotel].quote(stay)
    sales.bookings.push(Booking { round, traveler: at, hotel, stay, price, cancels_in })
    add_stay(edit taken[hotel], stay)
    prove every i in 0..=at { town.at_turn(sales.bookings, i) == town.at_turn(before, i) }
  }

  sales
}
