// The choices that a replay makes differently, and the plans that come of them.
import error
import json { Json }
import ./game { Hotel, Rooms, Round }
import ./money { Rate }
import ./plan { Overbooking, Plan, require_within_rooms }
import ./week { Day, Length, Night, night_count }

type Nights = List<Day> where not it.is_empty(), "can't be empty"
type Rounds = List<Round> where not it.is_empty(), "can't be empty"

// Sets the values that it gives. Without `nights` or `rounds` it's for all of them, and without
// `hotel` it's for the caller's own.
pub data Change {
  price: Rate? = none,
  min_stay: Length? = none,
  overbook: Overbooking? = none,
  nights: Nights? = none,
  rounds: Rounds? = none,
  hotel: Text? = none,
}
  where price is not none or min_stay is not none or overbook is not none,
    "needs a price, a min_stay or an overbook"

pub Change is Json { null_is_none = false }

type ChangeList = List<Change> where it.size <= 200, "can have at most 200 changes"

pub data Changes is Json { changes: ChangeList }

// Returns the position of the hotel that this is for. `own` is that of the caller's.
fn Change.hotel_in(self, hotels: [Hotel], own: Size?) -> Size {
  name = @hotel else return error.check_field("hotel", own, "is needed, since you have none")
  error.check_field("hotel", hotels.find_where(it => it.name == name), "isn't in this game")
}

spec fn Change.is_for(self, at: Int, hotels: [Hotel], own: Size?) -> Bool {
  if @hotel is some(name) {
    hotels.find_where(it => it.name == name) is some(first) and first == at
  } else {
    own is some(mine) and mine == at
  }
}

pub spec fn Change.fits(
  self,
  hotels: [Hotel],
  rooms: Rooms,
  round_count: Round,
  own: Size?,
) -> Bool {
  has_hotel = if @hotel is some(name) { hotels.any(it => it.name == name) } else { own is not none }

  has_hotel
    and (@overbook else 0) <= rooms
    and if @rounds is some(rounds) {
      every round in rounds { round <= round_count }
    }
}

// Returns each hotel's changes, in the order that they were given.
pub fn by_hotel(
  changes: [Change],
  hotels: [Hotel],
  rooms: Rooms,
  round_count: Round,
  own: Size?,
) -> List<List<Change>> {
  claim succeeds == every change in changes { change.fits(hotels, rooms, round_count, own) }
  claim if succeeds {
    result.size == hotels.size
      and every at, found in result { found == changes.filter(it => it.is_for(at, hotels, own)) }
  }

  var grouped = List.filled(hotels.size, List<Change>())
  for change in changes {
    if change.rounds is some(rounds) and rounds.any(round => round > round_count) {
      fail error.bad_request("a change names a round that this game doesn't have")
    }

    if change.overbook is some(count) { require_within_rooms(count, rooms) }
    grouped[change.hotel_in(hotels, own)].push(change)
  }

  grouped
}

spec fn Change.covers(self, round: Round, night: Night) -> Bool {
  (@rounds?.has(round) else true) and (@nights?.has(Day.all[night]) else true)
}

// Each of the night's values is that of the last change that sets it, or else the real one.
spec fn has_last_values(
  plan: Plan,
  night: Night,
  changes: [Change],
  round: Round,
  real: Plan,
) -> Bool {
  prices = changes.filter(it => it.covers(round, night) and it.price is not none)
  min_stays = changes.filter(it => it.covers(round, night) and it.min_stay is not none)
  overbooks = changes.filter(it => it.covers(round, night) and it.overbook is not none)
  plan.prices[night] == (prices.last()?.price else real.prices[night])
    and plan.min_stays[night] == (min_stays.last()?.min_stay else real.min_stays[night])
    and plan.overbook[night] == (overbooks.last()?.overbook else real.overbook[night])
}

// Returns the plan that a hotel's changes make of the one that it really had in this round.
pub fn applied(changes: [Change], round: Round, real: Plan) -> Plan {
  claim every night: Night { has_last_values(result, night, changes, round, real) }

  var plan = real
  for at, change in changes {
    if change.rounds is some(rounds) and not rounds.has(round) { continue }
    for night in 0..night_count {
      invariant every n: Night {
        has_last_values(plan, n, changes[..at + Int(n < night)], round, real)
      }

      if change.nights is some(nights) and not nights.has(Day.all[night]) { continue }
      if change.price is some(price) { plan.prices[night] = price }
      if change.min_stay is some(min_stay) { plan.min_stays[night] = min_stay }
      if change.overbook is some(overbook) { plan.overbook[night] = overbook }
    }
  }

  plan
}
