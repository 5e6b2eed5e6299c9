// The final report, which shows every hotel's results to everyone in the game.
import json { Json }
import ./booking { Booking, Occupancy, occupancy, rooms_taken }
import ./closing { Closing, Refused, standing }
import ./festival { CheckIns }
import ./game { Game, Hotel, Rooms }
import ./guest { BookingView, booking_view }
import ./lost { Loss }
import ./money { Compensation, Money, Rate }
import ./week { Day, night_count }

// The guest pays nothing, and the hotel pays them `cost`.
pub data TurnedAway { booking: BookingView, cost: Money }

pub data Accounts {
  earnings: Money,
  room_income: Money,
  overbooking_cost: Money,
  guests_stayed: Size,
  rooms_filled: Occupancy,
  turned_away: List<TurnedAway>,
}

// What became of a booking. The hotel was only paid for one whose guest stayed.
type Outcome = stayed | canceled | turned_away

// The hotel lost `wanted` because it had let `sold` have `night`, for `night_sold_at`.
data LostBooking {
  wanted: BookingView,
  night: Day,
  night_sold_at: Rate,
  sold: BookingView,
  sold_outcome: Outcome,
  shortfall: Money,  // between the two agreed prices, whatever became of `sold`
}

pub data HotelReport is Json {
  rank: Int,
  name: Text,
  accounts: Accounts,
  refused: Refused,
  lost_bookings: List<LostBooking>,  // the largest shortfall first
}

// The hotels are in order of earnings. Those that earned the same share a rank.
pub data Report is Json { hotels: List<HotelReport> }

fn settle(compensation: Compensation, hotel: Size, guests: CheckIns) -> Accounts {
  claim result.earnings == result.room_income - result.turned_away.sum(it => it.cost)
  claim result.overbooking_cost == result.turned_away.sum(it => it.cost)
  claim every guest in result.turned_away { guest.cost == compensation * guest.booking.nights }

  claim result.room_income == guests.stayed.sum(it => it.price)
  claim result.overbooking_cost == guests.turned_away.sum(it => compensation * it.stay.nights)
  claim result.guests_stayed == guests.stayed.size
  claim every night in 0..night_count {
    result.rooms_filled[night] == rooms_taken(guests.stayed, hotel, night)
  }

  // The guests who are listed are those who found no room, and each is paid for their own nights.
  claim result.turned_away.size == guests.turned_away.size
  claim every at, guest in guests.turned_away {
    result.turned_away[at].booking == booking_view(guest)
      and result.turned_away[at].cost == compensation * guest.stay.nights
  }

  turned_away = guests.turned_away.map(booking => {
    TurnedAway { booking: booking_view(booking), cost: compensation * booking.stay.nights }
  })

  room_income = guests.stayed.sum(it => it.price)
  overbooking_cost = turned_away.sum(it => it.cost)
  Accounts {
    earnings: room_income - overbooking_cost,
    room_income,
    overbooking_cost,
    guests_stayed: guests.stayed.size,
    rooms_filled: occupancy(guests.stayed, hotel),
    turned_away,
  }
}

// A round's books list a booking as canceled if its `cancels_in` is that round, as results.stet
// claims. The room income is that of the guests who stayed, as `settle` claims.
spec fn Outcome.is_true_of(
  self,
  sold: Booking,
  hotel: Int,
  guests: CheckIns,
  closings: [Closing],
) -> Bool {
  is_own_sale = sold.hotel == hotel and any closed in closings { closed.bookings.has(sold) }
  (self is :canceled) == (sold.cancels_in is some(round) and 1 <= round <= closings.size)
    and (self is :turned_away) == guests.turned_away.has(sold)
    and if is_own_sale and self is :stayed { guests.stayed.has(sold) }
}

// Nobody both cancels and is turned away, and a guest of this hotel who does neither stays.
spec fn has_one_fate(sold: Booking, hotel: Int, guests: CheckIns, closings: [Closing]) -> Bool {
  if not sold.stands_after(closings.size) { return not guests.turned_away.has(sold) }
  if sold.hotel == hotel and any closed in closings { closed.bookings.has(sold) } {
    guests.stayed.has(sold) or guests.turned_away.has(sold)
  }
}

proof fn check_in_gives_one_fate(sold: Booking, hotel: Size, rooms: Rooms, closings: [Closing]) {
  claim has_one_fate(sold, hotel, festival.check_in(hotel, rooms, standing(closings)), closings)
}

fn outcome_of(sold: Booking, rounds: Size, turned_away: Set<Booking>) -> Outcome {
  if not sold.stands_after(rounds) { return :canceled }
  if turned_away.has(sold) { :turned_away } else { :stayed }
}

// The night's price is the one that was in force when the cheap booking was made.
fn lost_booking(loss: Loss, sold_outcome: Outcome, closings: [Closing]) -> LostBooking {
  claim result.wanted == booking_view(loss.wanted) and result.sold == booking_view(loss.sold)
  claim Int(result.night) == loss.night and result.sold_outcome == sold_outcome
  claim result.night_sold_at
    == closings[loss.sold.round - 1].plans[loss.sold.hotel].prices[loss.night]
  claim result.shortfall == loss.wanted.price - loss.sold.price

  LostBooking {
    wanted: booking_view(loss.wanted),
    night: Day.all[loss.night],
    night_sold_at: closings[loss.sold.round - 1].plans[loss.sold.hotel].prices[loss.night],
    sold: booking_view(loss.sold),
    sold_outcome,
    shortfall: loss.shortfall(),
  }
}

// Returns a hotel's losses from every round, the largest shortfall first.
fn losses_of(hotel: Size, closings: [Closing]) -> List<Loss> {
  claim is_permutation(
    result,
    closings.flat_map(closing => closing.lost.filter(it => it.wanted.hotel == hotel)),
  )
  claim result.sorted((a, b) => a.wanted.price - a.sold.price > b.wanted.price - b.sold.price)

  closings
    .flat_map(closing => closing.lost.filter(it => it.wanted.hotel == hotel))
    .sorted_by(loss => -loss.shortfall().units)
}

fn lost_bookings(hotel: Size, guests: CheckIns, closings: [Closing]) -> List<LostBooking> {
  proved require every sold: Booking { has_one_fate(sold, hotel, guests, closings) }
  spec losses = losses_of(hotel, closings)
  claim result.size == losses.size
  claim every at, loss in losses {
    shown = result[at]
    shown == lost_booking(loss, shown.sold_outcome, closings)
      and shown.sold_outcome.is_true_of(loss.sold, hotel, guests, closings)
  }

  turned_away = Set.of(guests.turned_away)
  losses_of(hotel, closings).map(loss => {
    lost_booking(loss, outcome_of(loss.sold, closings.size, turned_away), closings)
  })
}

// Returns a line for each hotel, in the game's order. It isn't given the seed, so it can't show it.
pub fn lines(
  hotels: [Hotel],
  rooms: Rooms,
  compensation: Compensation,
  closings: [Closing],
) -> List<HotelReport> {
  claim result.size == hotels.size
  claim every hotel, line in result {
    line.name == hotels[hotel].name
      and line.accounts
        == settle(compensation, hotel, festival.check_in(hotel, rooms, standing(closings)))
      and line.rank == 1 + result.count(other => other.accounts.earnings > line.accounts.earnings)
      and line.refused.sold_out == closings.sum(closing => closing.refused[hotel].sold_out)
      and line.refused.min_stay == closings.sum(closing => closing.refused[hotel].min_stay)
  }

  claim every hotel, line in result {
    losses = losses_of(hotel, closings)
    line.lost_bookings.size == losses.size and every at, loss in losses {
      shown = line.lost_bookings[at]
      shown == lost_booking(loss, shown.sold_outcome, closings)
    }
  }

  // A blamed sale's outcome agrees with the rounds' books, and with the guests in the accounts.
  claim every hotel, line in result {
    checked = festival.check_in(hotel, rooms, standing(closings))
    every at, loss in losses_of(hotel, closings) {
      line.lost_bookings[at].sold_outcome.is_true_of(loss.sold, hotel, checked, closings)
    }
  }

  bookings = standing(closings)
  guests = List.filled_by(hotels.size, hotel => festival.check_in(hotel, rooms, bookings))
  prove every hotel in 0..hotels.size {
    every sold: Booking { has_one_fate(sold, hotel, guests[hotel], closings) }
  } by {
    check_in_gives_one_fate(sold, hotel, rooms, closings)
  }

  accounts = List.filled_by(hotels.size, hotel => settle(compensation, hotel, guests[hotel]))
  List.filled_by(accounts.size, hotel => HotelReport {
    rank: 1 + accounts.count(other => other.earnings > accounts[hotel].earnings),
    name: hotels[hotel].name,
    accounts: accounts[hotel],
    refused: Refused {
      sold_out: closings.sum(closing => closing.refused[hotel].sold_out),
      min_stay: closings.sum(closing => closing.refused[hotel].min_stay),
    },
    lost_bookings: lost_bookings(hotel, guests[hotel], closings),
  })
}

pub fn of(game: Game, closings: [Closing]) -> Report {
  // Each hotel has exactly one line, and the best comes first.
  claim result.hotels.size == game.hotels.size
  claim is_permutation(
    result.hotels,
    lines(game.hotels, game.setup.rooms, game.setup.compensation, closings),
  )
  claim result.hotels.sorted((a, b) => a.rank < b.rank)

  claim every hotel in result.hotels {
    Accounts { earnings, room_income, turned_away, .. } = hotel.accounts
    earnings == room_income - turned_away.sum(it => it.cost)
  }

  Report {
    hotels: lines(game.hotels, game.setup.rooms, game.setup.compensation, closings)
      .sorted_by(it => it.rank),
  }
}
