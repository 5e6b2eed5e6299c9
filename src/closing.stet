// What happens when a round closes: the plans are opened, the crowd books, and then the guests who
// are due to cancel do so.
import ./booking { Booking, is_in_booking_order, rooms_taken }
import ./crowd { Traveler }
import ./game { Round, Setup }
import ./lost { Loss, NearMiss }
import ./market { Denial }
import ./plan { Plan, house_plan }
import ./town { Town }
import ./week { night_count }

// How many travelers would have booked a hotel, but for each of these.
pub data Refused { sold_out: Size = 0, min_stay: Size = 0 }

pub spec fn Refused.counts(self, hotel: Int, denials: [Denial]) -> Bool {
  @min_stay == denials.count(it => it.hotel == hotel and it.obstacle is :min_stay)
    and @sold_out == denials.count(it => it.hotel == hotel and it.obstacle is not :min_stay)
}

// All that happened in one round. `plans` and `refused` have an item for each hotel.
pub data Closing {
  plans: List<Plan>,
  travelers: Size,
  bookings: List<Booking>,
  refused: List<Refused>,
  lost: List<Loss> = [],
}

pub spec fn Closing.is_of_round(self, round: Int) -> Bool {
  is_in_booking_order(@bookings) and every booking in @bookings { booking.round == round }
}

// Returns what may be known of a closing after this round. Its losses are kept for the final
// report, since they tell who would have canceled.
pub fn Closing.as_known_after(self, round: Int) -> Closing {
  bookings = @bookings.map(booking => booking.as_known_after(round))
  Closing { plans: @plans, travelers: @travelers, bookings, refused: @refused }
}

// Returns the bookings that are left after these rounds, oldest first.
pub fn standing(closings: [Closing]) -> List<Booking> {
  claim every booking: Booking {
    is_canceled = booking.cancels_in is some(last) and last <= closings.size
    made = closings.sum(closing => closing.bookings.count(it => it == booking))
    result.count(it => it == booking) == if is_canceled { 0 } else { made }
  }

  spec are_in_order = every at, closed in closings { closed.is_of_round(at + 1) }
  claim if are_in_order { is_in_booking_order(result) }

  var left = List<Booking>()
  for at, closed in closings {
    invariant if are_in_order {
      is_in_booking_order(left) and every it in left { it.round <= at }
    }

    invariant every booking: Booking {
      made = closings[..at].sum(closing => closing.bookings.count(it => it == booking))
      left.count(it => it == booking) == if booking.stands_after(closings.size) { made } else { 0 }
    }

    left += closed.bookings.filter(it => it.stands_after(closings.size))
  }

  left
}

// A hotel that sealed nothing keeps its last plan.
fn plans_in_force(earlier: [Closing], sealed: [Plan?]) -> List<Plan> {
  List.filled_by(sealed.size, hotel => {
    sealed[hotel] else if earlier.last() is some(last) { last.plans[hotel] } else { house_plan }
  })
}

fn count_refused(hotel_count: Size, denials: [Denial]) -> List<Refused> {
  claim result.size == hotel_count
  claim every hotel, refused in result { refused.counts(hotel, denials) }

  var counts = List.filled(hotel_count, Refused {})
  for denial in denials {
    edit refused = counts[denial.hotel]
    match denial.obstacle {
      :min_stay => refused.min_stay += 1
      :one_room_short(_) | :sold_out => refused.sold_out += 1
    }
  }

  counts
}

// When the traveler shopped, they had no better deal than this hotel, it was one room short on that
// night, and the booking that's blamed had one of those rooms.
pub spec fn was_kept_out(loss: Loss, town: Town, sold: [Booking], shoppers: [Traveler]) -> Bool {
  Booking { traveler, hotel, .. } = loss.wanted
  then = town.at_turn(sold, traveler)
  traveler < shoppers.size
    and then.has_none_better(hotel, shoppers[traveler])
    and then.is_one_room_short(hotel, shoppers[traveler], loss.night)
    and then.held.has(loss.sold)
    and loss.sold.holds(hotel, loss.night)
}

// With one more room on that night, the hotel would have been the traveler's best deal outright.
pub spec fn was_a_room_away(
  miss: NearMiss,
  town: Town,
  sold: [Booking],
  shoppers: [Traveler],
) -> Bool {
  Booking { traveler, hotel, .. } = miss.wanted
  then = town.at_turn(sold, traveler)
  traveler < shoppers.size
    and then.is_one_room_short(hotel, shoppers[traveler], miss.night)
    and any liking in shoppers[traveler].likings {
      liking.hotel == hotel and then.is_missed(liking, shoppers[traveler])
    }
}

// Closes the round after `earlier`. `sealed` has each hotel's plan, if it sealed one. Nothing else
// goes in, so neither the clock nor the order of sealing can affect what comes out.
pub fn close(setup: Setup, round: Round, earlier: [Closing], sealed: [Plan?]) -> Closing
    uses nothing {
  require earlier.size == round - 1
  claim result.plans.size == sealed.size
  claim every hotel in 0..sealed.size {
    match sealed[hotel] {
      some(plan) => result.plans[hotel] == plan
      none if round == 1 => result.plans[hotel] == house_plan
      none => hotel < earlier[round - 2].plans.size
        and result.plans[hotel] == earlier[round - 2].plans[hotel]
    }
  }

  claim result.is_of_round(round)
  claim every booking in result.bookings {
    market.is_fair_deal(booking, result.plans, crowd.for_round(setup, sealed.size, round))
  }

  claim every i in 1..result.bookings.size {
    result.bookings[i - 1].traveler < result.bookings[i].traveler
  }

  claim every hotel in 0..sealed.size {
    every night in 0..night_count {
      sold = rooms_taken(result.bookings, hotel, night)
      limit = setup.rooms + result.plans[hotel].overbook[night]
      sold == 0 or rooms_taken(standing(earlier), hotel, night) + sold <= limit
    }
  }

  // So all that `market.sell` claims holds of a closing, in the town that earlier rounds left.
  spec shoppers = crowd.for_round(setup, sealed.size, round)
  claim result.travelers == shoppers.size
  claim result.refused.size == sealed.size
  claim if market.sell(round, setup.rooms, result.plans, standing(earlier), shoppers) returns made {
    result.bookings == made.bookings
      and every hotel, refused in result.refused { refused.counts(hotel, made.denials) }
  }

  // Each loss is real, and is listed once.
  spec town = Town { rooms: setup.rooms, plans: result.plans, held: standing(earlier) }
  claim every loss in result.lost {
    lost.is_long_sale(loss.wanted, round, result.plans, shoppers)
      and was_kept_out(loss, town, result.bookings, shoppers)
  }

  claim every miss: NearMiss { result.lost.count(it => it.miss() == miss) <= 1 }

  // The right bookings are blamed, and no loss is left out.
  spec all_held = standing(earlier) + result.bookings
  spec blamed_before = earlier.flat_map(closing => closing.lost)
  claim lost.blames_rightly(result.lost, all_held, blamed_before)
  claim every miss: NearMiss {
    if lost.is_long_sale(miss.wanted, round, result.plans, shoppers)
        and was_a_room_away(miss, town, result.bookings, shoppers) {
      miss.is_accounted_for(result.lost, all_held, blamed_before)
    }
  }

  plans = plans_in_force(earlier, sealed)
  travelers = crowd.for_round(setup, sealed.size, round)
  held = standing(earlier)
  sales = market.sell(round, setup.rooms, plans, held, travelers)
  refused = count_refused(plans.size, sales.denials)
  lost_before = earlier.flat_map(closing => closing.lost)
  losses = lost.find(round, plans, travelers, sales.denials, held + sales.bookings, lost_before)

  spec opening = Town { rooms: setup.rooms, plans, held: standing(earlier) }
  prove every loss in losses { was_kept_out(loss, opening, sales.bookings, travelers) } by {
    at = loss.wanted.traveler
    prove market.is_real_denial(
      loss.miss().denial(),
      opening.at_turn(sales.bookings, at),
      travelers[at],
    )
    opening.never_frees_a_room(
      sales.bookings, at, loss.sold.traveler, loss.wanted.hotel, loss.night,
    )
  }

  prove every one: Denial { sales.denials.count(it => it == one) <= 1 } by {
    prove sales.denials.count(it => it == one)
      <= market.tries(sales.denials, one.traveler, one.hotel)
    cases one.traveler < travelers.size
  }

  Closing { plans, travelers: travelers.size, bookings: sales.bookings, refused, lost: losses }
}
