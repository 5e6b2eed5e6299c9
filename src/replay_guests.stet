// The travelers who explain why a hotel earned more or less in a replay than it really did.
import json { Json }
import ./booking { Booking }
import ./festival { CheckIns }
import ./guest { GuestStay, guest_stay, guest_stays }
import ./money { Compensation, Money }
import ./week { Day, Length }

// What came of a traveler, as one hotel sees it.
pub type Fate = stayed | turned_away | rival | unbooked

// One of the `guests` in a replay's answer.
pub data GuestDifference is Json {
  guest: Text,
  arrival: Day,
  nights: Length,
  difference: Money,  // their worth to the hotel in the replay, minus their real one
  was: Fate,
  now: Fate,
}

// What a traveler is worth to the hotel that has these guests.
spec fn worth(guest: GuestStay, guests: CheckIns, compensation: Compensation) -> Money {
  guests.stayed.sum(it => if made(guest, it) { it.price } else { 0 })
    - guests.turned_away.sum(it => if made(guest, it) { compensation * it.stay.nights } else { 0 })
}

// Whether this guest made this booking.
spec fn made(guest: GuestStay, booking: Booking) -> Bool {
  booking.round == guest.id.round
    and booking.traveler == guest.id.traveler
    and booking.stay == guest.stay
}

spec fn total_worth(guests: CheckIns, compensation: Compensation) -> Money {
  guests.stayed.sum(it => it.price) - guests.turned_away.sum(it => compensation * it.stay.nights)
}

type Gains = Map<GuestStay, Money>
type Sign = Int where it == 1 or it == -1

spec fn signed(sign: Sign, amount: Money) -> Money {
  if sign == 1 { amount } else { -amount }
}

spec fn has_added(
  before: Gains,
  after: Gains,
  sign: Sign,
  guests: CheckIns,
  compensation: Compensation,
) -> Bool {
  after.values().sum() == before.values().sum() + signed(sign, total_worth(guests, compensation))
    and every guest: GuestStay {
      (after.get(guest) else 0)
        == (before.get(guest) else 0) + signed(sign, worth(guest, guests, compensation))
    }
}

// Adds each guest's worth to their gain, or with a `sign` of -1 takes it off.
fn add_worths(edit gains: Gains, sign: Sign, guests: CheckIns, compensation: Compensation) {
  claim has_added(old gains, gains, sign, guests, compensation)

  for at, booking in guests.stayed {
    invariant has_added(
      old gains,
      gains,
      sign,
      CheckIns { stayed: guests.stayed[..at] },
      compensation,
    )

    gains.get_or_insert(guest_stay(booking), 0) += booking.price * sign
  }

  for at, booking in guests.turned_away {
    invariant has_added(
      old gains,
      gains,
      sign,
      CheckIns { ..guests, turned_away: guests.turned_away[..at] },
      compensation,
    )

    gains.get_or_insert(guest_stay(booking), 0) -= compensation * booking.stay.nights * sign
  }
}

// Returns how much more each of a hotel's guests is worth to it in the replay. That may be 0.
fn differences(compensation: Compensation, was: CheckIns, now: CheckIns) -> Gains {
  claim result.values().sum() == total_worth(now, compensation) - total_worth(was, compensation)
  claim every guest: GuestStay {
    (result.get(guest) else 0) == worth(guest, now, compensation) - worth(guest, was, compensation)
  }

  var gains: Gains = Map()
  add_worths(edit gains, 1, now, compensation)
  add_worths(edit gains, -1, was, compensation)
  gains
}

// One game as one hotel saw it. `booked` has everyone in town whose booking wasn't canceled.
pub data Arrivals { here: CheckIns, booked: read Set<GuestStay> }

// Whoever cancels does so in both games and is worth nothing in either, so has no need of a fate.
fn Arrivals.fates_of(self, guests: [GuestStay]) -> List<Fate> {
  (stayed, turned_away) = (guest_stays(@here.stayed), guest_stays(@here.turned_away))
  guests.map(guest => {
    if stayed.has(guest) { return :stayed }
    if turned_away.has(guest) { return :turned_away }
    if @booked.has(guest) { :rival } else { :unbooked }
  })
}

// Returns the gains that aren't 0, the greatest first, and then in the order that travelers shop.
fn in_order(gains: Gains) -> List<MapEntry<GuestStay, Money>> {
  claim result.sum(it => it.value) == gains.values().sum()
  claim every it in result { it.value != 0 and gains.get(it.key) == it.value }
  claim every guest, gain in gains {
    gain == 0 or any it in result { it.key == guest }
  }

  claim result.sorted((a, b) => a.value > b.value)

  changed = gains.entry_list().filter(it => it.value != 0)
  changed.sorted_by(it => (-it.value.units, it.key.id.round, it.key.id.traveler))
}

spec fn GuestDifference.shows(
  self,
  guest: GuestStay,
  compensation: Compensation,
  was: CheckIns,
  now: CheckIns,
) -> Bool {
  @guest == guest.id.label()
    and Int(@arrival) == guest.stay.arrival
    and @nights == guest.stay.nights
    and @difference == worth(guest, now, compensation) - worth(guest, was, compensation)
}

// Returns those whose worth to a hotel differs between the two games, the greatest gain first.
pub fn compare(compensation: Compensation, was: Arrivals, now: Arrivals) -> List<GuestDifference> {
  claim result.sum(it => it.difference)
    == total_worth(now.here, compensation) - total_worth(was.here, compensation)
  claim result.sorted((a, b) => a.difference > b.difference)
  claim every line in result {
    line.difference != 0
      and any guest: GuestStay { line.shows(guest, compensation, was.here, now.here) }
  }

  claim every guest: GuestStay {
    worth(guest, now.here, compensation) == worth(guest, was.here, compensation)
      or any line in result { line.shows(guest, compensation, was.here, now.here) }
  }

  changed = in_order(differences(compensation, was.here, now.here))
  guests = changed.map(it => it.key)
  (real_fates, replayed_fates) = (was.fates_of(guests), now.fates_of(guests))
  listed = List.filled_by(changed.size, at => {
    GuestStay { id, stay } = guests[at]
    GuestDifference {
      guest: id.label(),
      arrival: Day.all[stay.arrival],
      nights: stay.nights,
      difference: changed[at].value,
      was: real_fates[at],
      now: replayed_fates[at],
    }
  })

  prove every at, line in listed {
    line.shows(changed[at].key, compensation, was.here, now.here)
  }

  listed
}
