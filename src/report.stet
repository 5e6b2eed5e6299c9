// The final report, which shows every hotel's results to everyone in the game.
import json { Json }
import ./booking { Booking, Occupancy, occupancy, rooms_taken }
import ./closing { Closing, Refused, standing }
import ./festival
import ./game { Game, Hotel, Rooms }
import ./lost { Loss }
import ./money { Compensation, Money, Rate }
import ./results { BookingView, booking_view }
import ./week { Day, night_count }

// The guest pays nothing, and the hotel pays them `cost`.
data TurnedAway { booking: BookingView, cost: Money }

data Accounts {
  earnings: Money,
  room_income: Money,
  overbooking_cost: Money,
  guests_stayed: Size,
  rooms_filled: Occupancy,
  turned_away: List<TurnedAway>,
}

// The hotel lost `wanted` because it had let `sold` have `night`, for `night_sold_at`.
data LostBooking {
  wanted: BookingView,
  night: Day,
  night_sold_at: Rate,
  sold: BookingView,
  shortfall: Money,
}

data HotelReport {
  rank: Int,
  name: Text,
  accounts: Accounts,
  refused: Refused,
  lost_bookings: List<LostBooking>,  // the largest shortfall first
}

// The hotels are in order of earnings. Those that earned the same share a rank.
pub data Report is Json { hotels: List<HotelReport> }

fn settle(rooms: Rooms, compensation: Compensation, hotel: Size, bookings: [Booking]) -> Accounts {
  claim result.earnings == result.room_income - result.turned_away.sum(it => it.cost)
  claim result.overbooking_cost == result.turned_away.sum(it => it.cost)
  claim every guest in result.turned_away { guest.cost == compensation * guest.booking.nights }

  spec checked = festival.check_in(hotel, rooms, bookings)
  claim result.room_income == checked.stayed.sum(it => it.price)
  claim result.guests_stayed == checked.stayed.size
  claim every night in 0..night_count {
    result.rooms_filled[night] == rooms_taken(checked.stayed, hotel, night)
  }

  // The guests who are listed are those who found no room, and each is paid for their own nights.
  claim result.turned_away.size == checked.turned_away.size
  claim every at, guest in checked.turned_away {
    result.turned_away[at].booking == booking_view(guest)
      and result.turned_away[at].cost == compensation * guest.stay.nights
  }

  guests = festival.check_in(hotel, rooms, bookings)
  turned_away = guests.turned_away.map(booking => {
    TurnedAway { booking: booking_view(booking), cost: compensation * booking.stay.nights }
  })

  room_income = guests.stayed.sum(it => it.price)
  overbooking_cost = turned_away.sum(it => it.cost)
  Accounts {
    earnings: room_income - overbooking_cost,
    room_income,
    overbooking_cost,
    guests_stayed: guests.stayed.size,
    rooms_filled: occupancy(guests.stayed, hotel),
    turned_away,
  }
}

// The night's price is the one that was in force when the cheap booking was made.
fn lost_booking(loss: Loss, closings: [Closing]) -> LostBooking {
  claim result.wanted == booking_view(loss.wanted) and result.sold == booking_view(loss.sold)
  claim Int(result.night) == loss.night
  claim result.night_sold_at
    == closings[loss.sold.round - 1].plans[loss.sold.hotel].prices[loss.night]
  claim result.shortfall == loss.wanted.price - loss.sold.price

  LostBooking {
    wanted: booking_view(loss.wanted),
    night: Day.all[loss.night],
    night_sold_at: closings[loss.sold.round - 1].plans[loss.sold.hotel].prices[loss.night],
    sold: booking_view(loss.sold),
    shortfall: loss.shortfall(),
  }
}

// Returns a hotel's losses from every round, the largest shortfall first.
fn losses_of(hotel: Size, closings: [Closing]) -> List<Loss> {
  claim is_permutation(
    result,
    closings.flat_map(closing => closing.lost.filter(it => it.wanted.hotel == hotel)),
  )
  claim result.sorted((a, b) => a.wanted.price - a.sold.price > b.wanted.price - b.sold.price)

  closings
    .flat_map(closing => closing.lost.filter(it => it.wanted.hotel == hotel))
    .sorted_by(loss => -loss.shortfall().units)
}

// Returns a line for each hotel, in the game's order. It isn't given the seed, so it can't show it.
fn lines(
  hotels: [Hotel],
  rooms: Rooms,
  compensation: Compensation,
  closings: [Closing],
) -> List<HotelReport> {
  claim result.size == hotels.size
  claim every hotel, line in result {
    line.name == hotels[hotel].name
      and line.accounts == settle(rooms, compensation, hotel, standing(closings))
      and line.rank == 1 + result.count(other => other.accounts.earnings > line.accounts.earnings)
      and line.refused.sold_out == closings.sum(closing => closing.refused[hotel].sold_out)
      and line.refused.min_stay == closings.sum(closing => closing.refused[hotel].min_stay)
  }

  claim every hotel, line in result {
    losses = losses_of(hotel, closings)
    line.lost_bookings.size == losses.size
      and every at, loss in losses { line.lost_bookings[at] == lost_booking(loss, closings) }
  }

  bookings = standing(closings)
  accounts = List.filled_by(hotels.size, hotel => settle(rooms, compensation, hotel, bookings))
  List.filled_by(accounts.size, hotel => HotelReport {
    rank: 1 + accounts.count(other => other.earnings > accounts[hotel].earnings),
    name: hotels[hotel].name,
    accounts: accounts[hotel],
    refused: Refused {
      sold_out: closings.sum(closing => closing.refused[hotel].sold_out),
      min_stay: closings.sum(closing => closing.refused[hotel].min_stay),
    },
    lost_bookings: losses_of(hotel, closings).map(loss => lost_booking(loss, closings)),
  })
}

pub fn of(game: Game, closings: [Closing]) -> Report {
  // Each hotel has exactly one line, and the best comes first.
  claim result.hotels.size == game.hotels.size
  claim is_permutation(
    result.hotels,
    lines(game.hotels, game.setup.rooms, game.setup.compensation, closings),
  )
  claim result.hotels.sorted((a, b) => a.rank < b.rank)

  claim every hotel in result.hotels {
    Accounts { earnings, room_income, turned_away, .. } = hotel.accounts
    earnings == room_income - turned_away.sum(it => it.cost)
  }

  Report {
    hotels: lines(game.hotels, game.setup.rooms, game.setup.compensation, closings)
      .sorted_by(it => it.rank),
  }
}
