// Finds the long bookings that a hotel lost by selling one busy night too cheaply.
import ./booking { Booking }
import ./crowd { Traveler }
import ./game { Round }
import ./guest { guest_id }
import ./holders { Holders }
import ./market { Denial }
import ./money { Money }
import ./plan { Plan }
import ./week { Night }

const long_stay_nights = 2

// `wanted` is the booking that would have been made, if `sold` hadn't had a room on `night`.
pub data Loss { wanted: Booking, night: Night, sold: Booking }

pub data NearMiss { wanted: Booking, night: Night }

pub spec fn Loss.miss(self) -> NearMiss { NearMiss { wanted: @wanted, night: @night } }

// The booking is for a long stay that its traveler wouldn't have canceled, at the sealed prices.
pub spec fn is_long_sale(wanted: Booking, round: Int, plans: [Plan], crowd: [Traveler]) -> Bool {
  wanted.round == round
    and wanted.traveler < crowd.size
    and wanted.hotel < plans.size
    and wanted.stay == crowd[wanted.traveler].stay
    and wanted.stay.nights >= 2
    and wanted.cancels_in is none
    and crowd[wanted.traveler].cancels_in is none
    and wanted.price
      == plans[wanted.hotel].prices[
        wanted.stay.arrival..wanted.stay.arrival + wanted.stay.nights
      ].sum()
}

pub spec fn NearMiss.denial(self) -> Denial {
  Denial { traveler: @wanted.traveler, hotel: @wanted.hotel, obstacle: :one_room_short(@night) }
}

// Returns the long stays that a hotel would have won but for one full night, dearest first. A
// traveler who would have canceled is no loss.
fn near_misses(
  round: Round,
  plans: [Plan],
  crowd: [Traveler],
  denials: [Denial],
) -> List<NearMiss> {
  claim every miss: NearMiss {
    result.count(it => it == miss)
      == if is_long_sale(miss.wanted, round, plans, crowd) {
        denials.count(it => it == miss.denial())
      } else {
        0
      }
  }

  claim result.sorted((a, b) => a.wanted.price > b.wanted.price)

  var misses = List<NearMiss>()
  for Denial { traveler, hotel, obstacle } in denials {
    :one_room_short(night) = obstacle else continue
    Traveler { stay, cancels_in, .. } = crowd[traveler]
    if stay.nights < long_stay_nights or cancels_in is not none { continue }

    price = plans[hotel].quote(stay)
    misses.push(NearMiss {
      wanted: Booking { round, traveler, hotel, stay, price, cancels_in },
      night,
    })
  }

  misses.sort_by_int(miss => -miss.wanted.price.units)
  misses
}

pub spec fn is_blamed(booking: Booking, losses: [Loss]) -> Bool {
  any loss in losses {
    loss.sold.round == booking.round and loss.sold.traveler == booking.traveler
  }
}

// Every booking that held the missed night for less than `price` is blamed for one of `losses`.
pub spec fn NearMiss.has_none_to_blame(
  self,
  price: Money,
  held: [Booking],
  losses: [Loss],
) -> Bool {
  every it in held {
    if it.holds(@wanted.hotel, @night) and it.price < price { is_blamed(it, losses) }
  }
}

// Each loss blames the cheapest booking on its night that wasn't blamed before it, and that
// booking was worth less than the stay that it kept out.
pub spec fn blames_rightly(losses: [Loss], held: [Booking], earlier: [Loss]) -> Bool {
  every at, loss in losses {
    held.has(loss.sold)
      and loss.sold.holds(loss.wanted.hotel, loss.night)
      and loss.sold.price < loss.wanted.price
      and not is_blamed(loss.sold, earlier + losses[..at])
      and loss.miss().has_none_to_blame(loss.sold.price, held, earlier + losses[..at])
  }
}

// A near miss is one of `losses`, unless every cheaper booking on its night is already blamed in
// an earlier round, or for a stay that's worth at least as much.
pub spec fn NearMiss.is_accounted_for(
  self,
  losses: [Loss],
  held: [Booking],
  earlier: [Loss],
) -> Bool {
  dearer = losses.filter(it => it.wanted.price >= @wanted.price)
  losses.any(it => it.miss() == self) or @has_none_to_blame(@wanted.price, held, earlier + dearer)
}

// Pairs each near miss with the cheapest booking that held its night, if that was worth less. One
// room could only have gone to one of them, so a booking is blamed at most once in a game.
//
// `held` has the bookings that stood when the crowd had finished. A night that's full stays so
// until then, so those are also the ones that held it when a traveler was refused.
pub fn find(
  round: Round,
  plans: [Plan],
  crowd: [Traveler],
  denials: [Denial],
  held: [Booking],
  earlier: [Loss],
) -> List<Loss> {
  claim every loss in result {
    is_long_sale(loss.wanted, round, plans, crowd) and denials.has(loss.miss().denial())
  }

  claim every miss: NearMiss {
    result.count(it => it.miss() == miss) <= denials.count(it => it == miss.denial())
  }

  claim blames_rightly(result, held, earlier)
  claim every miss: NearMiss {
    if is_long_sale(miss.wanted, round, plans, crowd) and denials.has(miss.denial()) {
      miss.is_accounted_for(result, held, earlier)
    }
  }

  var holders = Holders(held, Set.of(earlier.map(loss => guest_id(loss.sold))))
  var losses = List<Loss>()
  misses = near_misses(round, plans, crowd, denials)
  for at, miss in misses {
    invariant holders.held == held
    invariant every it: Booking {
      holders.blamed.has(guest_id(it)) == is_blamed(it, earlier + losses)
    }

    invariant every loss in losses { misses[..at].has(loss.miss()) }
    invariant every one: NearMiss {
      losses.count(it => it.miss() == one) <= misses[..at].count(it => it == one)
    }

    invariant blames_rightly(losses, held, earlier)
    invariant every done in misses[..at] { done.is_accounted_for(losses, held, earlier) }

    prove every loss in losses { loss.wanted.price >= miss.wanted.price }
    prove losses.filter(it => it.wanted.price >= miss.wanted.price) == losses
    NearMiss { wanted, night } = miss
    sold = holders.cheapest(wanted.hotel, night) else continue
    if sold.price >= wanted.price { continue }
    holders.blame(sold)
    losses.push(Loss { wanted, night, sold })
  }

  losses
}

pub fn Loss.shortfall(self) -> Money { @wanted.price - @sold.price }
