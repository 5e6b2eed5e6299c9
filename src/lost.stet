// Finds the long bookings that a hotel lost by selling one busy night too cheaply.
import ./booking { Booking }
import ./crowd { Traveler }
import ./game { Round }
import ./market { Denial }
import ./money { Money }
import ./plan { Plan }
import ./week { Night }

const long_stay_nights = 2

// `wanted` is the booking that would have been made, if `sold` hadn't had a room on `night`.
pub data Loss { wanted: Booking, night: Night, sold: Booking }

data NearMiss { wanted: Booking, night: Night }

// Returns the long stays that a hotel would have won but for one full night, dearest first. A
// traveler who would have canceled is no loss.
fn near_misses(
  round: Round,
  plans: [Plan],
  crowd: [Traveler],
  denials: [Denial],
) -> List<NearMiss> {
  var misses = List<NearMiss>()
  for Denial { traveler, hotel, obstacle } in denials {
    :one_room_short(night) = obstacle else continue
    Traveler { stay, cancels_in, .. } = crowd[traveler]
    if stay.nights < long_stay_nights or cancels_in is not none { continue }

    price = plans[hotel].quote(stay)
    misses.push(NearMiss {
      wanted: Booking { round, traveler, hotel, stay, price, cancels_in },
      night,
    })
  }

  misses.sort_by_int(miss => -miss.wanted.price.units)
  misses
}

// Returns who had the rooms, by hotel and night, with the cheapest booking last.
fn holders_by_night(held: [Booking]) -> Map<(Size, Int), List<Booking>> {
  var holders = Map<(Size, Int), List<Booking>>()
  for booking in held.sorted_by(it => -it.price.units) {
    for night in booking.stay.arrival..booking.stay.departure() {
      holders.get_or_insert((booking.hotel, night), []).push(booking)
    }
  }

  holders
}

// Pairs each near miss with the cheapest booking that held its night, if that was worth less. One
// room could only have gone to one of them, so a booking is blamed at most once in a game.
//
// `held` has the bookings that stood when the crowd had finished. A night that's full stays so
// until then, so those are also the ones that held it when a traveler was refused.
pub fn find(
  round: Round,
  plans: [Plan],
  crowd: [Traveler],
  denials: [Denial],
  held: [Booking],
  earlier: [Loss],
) -> List<Loss> {
  claim every loss in result { loss.sold.price < loss.wanted.price }

  var holders = holders_by_night(held), losses = List<Loss>()
  var blamed = Set.of(earlier.map(loss => loss.sold.guest()))
  for NearMiss { wanted, night } in near_misses(round, plans, crowd, denials) {
    edit cheapest_last = holders.get((wanted.hotel, night)) else panic("a full night has bookings")
    while cheapest_last.last() is some(sold) and blamed.has(sold.guest()) {
      _ = cheapest_last.pop()
    }

    sold = cheapest_last.last() else continue
    if sold.price >= wanted.price { continue }
    blamed.add(sold.guest())
    losses.push(Loss { wanted, night, sold })
  }

  losses
}

pub fn Loss.shortfall(self) -> Money { @wanted.price - @sold.price }
