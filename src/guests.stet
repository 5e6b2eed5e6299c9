// The travelers who explain why a hotel earned more or less in a replay than it really did.
import json { Json }
import ./booking { Booking }
import ./festival { CheckIns }
import ./game { Round }
import ./money { Compensation, Money }
import ./results
import ./week { Day, Length, Stay }

// What came of a traveler, as one hotel sees it.
pub type Fate = stayed | turned_away | rival | unbooked

pub data Guest is Json {
  guest: Text,
  arrival: Day,
  nights: Length,
  difference: Money,  // their worth to the hotel in the replay, minus their real one
  was: Fate,
  now: Fate,
}

// A traveler is the same in both games, and so is the stay that they want.
pub data Visitor { round: Round, traveler: Size, stay: Stay }

fn visitor_of(booking: Booking) -> Visitor {
  Visitor { round: booking.round, traveler: booking.traveler, stay: booking.stay }
}

pub fn visitors_in(bookings: [Booking]) -> Set<Visitor> { Set.of(bookings.map(visitor_of)) }

// What a traveler is worth to the hotel that has these guests.
spec fn Visitor.worth(self, guests: CheckIns, compensation: Compensation) -> Money {
  guests.stayed.sum(it => if @made(it) { it.price } else { 0 })
    - guests.turned_away.sum(it => if @made(it) { compensation * it.stay.nights } else { 0 })
}

spec fn Visitor.made(self, booking: Booking) -> Bool {
  booking.round == @round and booking.traveler == @traveler and booking.stay == @stay
}

spec fn total_worth(guests: CheckIns, compensation: Compensation) -> Money {
  guests.stayed.sum(it => it.price) - guests.turned_away.sum(it => compensation * it.stay.nights)
}

type Gains = Map<Visitor, Money>
type Sign = Int where it == 1 or it == -1

spec fn signed(sign: Sign, amount: Money) -> Money {
  if sign == 1 { amount } else { -amount }
}

spec fn has_added(
  before: Gains,
  after: Gains,
  sign: Sign,
  guests: CheckIns,
  compensation: Compensation,
) -> Bool {
  after.values().sum() == before.values().sum() + signed(sign, total_worth(guests, compensation))
    and every visitor: Visitor {
      (after.get(visitor) else 0)
        == (before.get(visitor) else 0) + signed(sign, visitor.worth(guests, compensation))
    }
}

// Adds each guest's worth to their gain, or with a `sign` of -1 takes it off.
fn add_worths(edit gains: Gains, sign: Sign, guests: CheckIns, compensation: Compensation) {
  claim has_added(old gains, gains, sign, guests, compensation)

  for at, booking in guests.stayed {
    invariant has_added(
      old gains,
      gains,
      sign,
      CheckIns { stayed: guests.stayed[..at] },
      compensation,
    )

    gains.get_or_insert(visitor_of(booking), 0) += booking.price * sign
  }

  for at, booking in guests.turned_away {
    invariant has_added(
      old gains,
      gains,
      sign,
      CheckIns { ..guests, turned_away: guests.turned_away[..at] },
      compensation,
    )

    gains.get_or_insert(visitor_of(booking), 0) -= compensation * booking.stay.nights * sign
  }
}

// Returns how much more each of a hotel's guests is worth to it in the replay. That may be 0.
fn differences(compensation: Compensation, was: CheckIns, now: CheckIns) -> Gains {
  claim result.values().sum() == total_worth(now, compensation) - total_worth(was, compensation)
  claim every visitor: Visitor {
    (result.get(visitor) else 0)
      == visitor.worth(now, compensation) - visitor.worth(was, compensation)
  }

  var gains: Gains = Map()
  add_worths(edit gains, 1, now, compensation)
  add_worths(edit gains, -1, was, compensation)
  gains
}

// One game as one hotel saw it. `booked` has everyone in town whose booking wasn't canceled.
pub data Arrivals { here: CheckIns, booked: read Set<Visitor> }

// Whoever cancels does so in both games and is worth nothing in either, so has no need of a fate.
fn Arrivals.fates_of(self, visitors: [Visitor]) -> List<Fate> {
  (stayed, turned_away) = (visitors_in(@here.stayed), visitors_in(@here.turned_away))
  visitors.map(visitor => {
    if stayed.has(visitor) { return :stayed }
    if turned_away.has(visitor) { return :turned_away }
    if @booked.has(visitor) { :rival } else { :unbooked }
  })
}

// Returns the gains that aren't 0, the greatest first, and then in the order that travelers shop.
fn in_order(gains: Gains) -> List<MapEntry<Visitor, Money>> {
  claim result.sum(it => it.value) == gains.values().sum()
  claim every it in result { it.value != 0 and gains.get(it.key) == it.value }
  claim every visitor, gain in gains {
    gain == 0 or any it in result { it.key == visitor }
  }

  claim result.sorted((a, b) => a.value > b.value)

  changed = gains.entry_list().filter(it => it.value != 0)
  changed.sorted_by(it => (-it.value.units, it.key.round, it.key.traveler))
}

spec fn Guest.shows(
  self,
  visitor: Visitor,
  compensation: Compensation,
  was: CheckIns,
  now: CheckIns,
) -> Bool {
  @guest == results.guest_name(visitor.round, visitor.traveler)
    and Int(@arrival) == visitor.stay.arrival
    and @nights == visitor.stay.nights
    and @difference == visitor.worth(now, compensation) - visitor.worth(was, compensation)
}

// Returns those whose worth to a hotel differs between the two games, the greatest gain first.
pub fn compare(compensation: Compensation, was: Arrivals, now: Arrivals) -> List<Guest> {
  claim result.sum(it => it.difference)
    == total_worth(now.here, compensation) - total_worth(was.here, compensation)
  claim result.sorted((a, b) => a.difference > b.difference)
  claim every guest in result {
    guest.difference != 0
      and any visitor: Visitor { guest.shows(visitor, compensation, was.here, now.here) }
  }

  claim every visitor: Visitor {
    visitor.worth(now.here, compensation) == visitor.worth(was.here, compensation)
      or any guest in result { guest.shows(visitor, compensation, was.here, now.here) }
  }

  changed = in_order(differences(compensation, was.here, now.here))
  visitors = changed.map(it => it.key)
  (real_fates, replayed_fates) = (was.fates_of(visitors), now.fates_of(visitors))
  listed = List.filled_by(changed.size, at => {
    Visitor { round, traveler, stay } = visitors[at]
    Guest {
      guest: results.guest_name(round, traveler),
      arrival: Day.all[stay.arrival],
      nights: stay.nights,
      difference: changed[at].value,
      was: real_fates[at],
      now: replayed_fates[at],
    }
  })

  prove every at, guest in listed {
    guest.shows(changed[at].key, compensation, was.here, now.here)
  }

  listed
}
