// The travelers who explain why a hotel earned more or less in a replay than it really did.
import json { Json }
import ./booking { Booking }
import ./festival { CheckIns }
import ./game { Round }
import ./money { Compensation, Money }
import ./results
import ./week { Day, Length, Stay }

// What came of a traveler, as one hotel sees it.
pub type Fate = stayed | turned_away | rival | unbooked

pub data Guest is Json {
  guest: Text,
  arrival: Day,
  nights: Length,
  difference: Money,  // their worth to the hotel in the replay, minus their real one
  was: Fate,
  now: Fate,
}

// A traveler is the same in both games, and so is the stay that they want.
pub data Visitor { round: Round, traveler: Size, stay: Stay }

fn visitor_of(booking: Booking) -> Visitor {
  Visitor { round: booking.round, traveler: booking.traveler, stay: booking.stay }
}

pub fn visitors_in(bookings: [Booking]) -> Set<Visitor> { Set.of(bookings.map(visitor_of)) }

// Returns how much more each of a hotel's guests is worth to it in the replay. That may be 0.
fn differences(compensation: Compensation, was: CheckIns, now: CheckIns) -> Map<Visitor, Money> {
  var gains = Map<Visitor, Money>()
  for it in now.stayed { gains.get_or_insert(visitor_of(it), 0) += it.price }
  for it in was.stayed { gains.get_or_insert(visitor_of(it), 0) -= it.price }
  for it in now.turned_away {
    gains.get_or_insert(visitor_of(it), 0) -= compensation * it.stay.nights
  }

  for it in was.turned_away {
    gains.get_or_insert(visitor_of(it), 0) += compensation * it.stay.nights
  }

  gains
}

// One game as one hotel saw it. `booked` has everyone in town whose booking wasn't canceled.
pub data Arrivals { here: CheckIns, booked: read Set<Visitor> }

// Whoever cancels does so in both games and is worth nothing in either, so has no need of a fate.
fn Arrivals.fates_of(self, visitors: [Visitor]) -> List<Fate> {
  (stayed, turned_away) = (visitors_in(@here.stayed), visitors_in(@here.turned_away))
  visitors.map(visitor => {
    if stayed.has(visitor) { return :stayed }
    if turned_away.has(visitor) { return :turned_away }
    if @booked.has(visitor) { :rival } else { :unbooked }
  })
}

// Returns those whose worth to a hotel differs between the two games, the greatest gain first.
pub fn compare(compensation: Compensation, was: Arrivals, now: Arrivals) -> List<Guest> {
  changed = differences(compensation, was.here, now.here)
    .entry_list()
    .filter(it => it.value != 0)
    .sorted_by(it => (-it.value.units, it.key.round, it.key.traveler))

  visitors = changed.map(it => it.key)
  (real_fates, replayed_fates) = (was.fates_of(visitors), now.fates_of(visitors))
  List.filled_by(changed.size, at => {
    Visitor { round, traveler, stay } = visitors[at]
    Guest {
      guest: results.guest_name(round, traveler),
      arrival: Day.all[stay.arrival],
      nights: stay.nights,
      difference: changed[at].value,
      was: real_fates[at],
      now: replayed_fates[at],
    }
  })
}
