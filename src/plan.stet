// What a player seals for a round. A plan has no time in it, so nothing can favor an early one.
import error
import json { Json }
import ./game { Rooms }
import ./money { Money, Rate }
import ./week { Length, Stay, night_count }

// How many bookings a hotel will take for one night beyond its rooms. The limit depends on the
// game, and a plan that was saved before there was one may be over it.
pub type Overbooking = Int where it >= 0

pub fn require_within_rooms(overbook: Overbooking, rooms: Rooms) {
  if overbook > rooms {
    fail error.bad_request("a night's overbook can be at most {rooms}, the hotel's number of rooms")
  }
}

// Each field has a value for each night of the week.
pub data Plan is Json {
  prices: [Rate; night_count],
  min_stays: [Length; night_count] = [1; night_count],
  overbook: [Overbooking; night_count] = [0; night_count],
}

// A hotel follows this until its player seals a plan.
pub const house_plan = Plan { prices: [150; night_count] }

// The price of a whole stay.
pub fn Plan.quote(self, stay: Stay) -> Money {
  claim result == @prices[stay.arrival..stay.arrival + stay.nights].sum()

  var total: Money = 0
  for night in stay.arrival..stay.departure() { total += @prices[night] }
  total
}

// A night's minimum applies to everyone who stays that night, and not just to those who arrive.
pub fn Plan.is_long_enough(self, stay: Stay) -> Bool {
  claim result
    == every night in stay.arrival..stay.arrival + stay.nights { stay.nights >= @min_stays[night] }

  @min_stays[stay.arrival..stay.departure()].all(minimum => stay.nights >= minimum)
}

test "a quote adds up the nights of the stay" {
  plan = Plan { prices: [1, 2, 4, 8, 16, 32, 64.01] }
  expect plan.quote(Stay { arrival: 1, nights: 3 }) == 14
  expect plan.quote(Stay { arrival: 0, nights: 7 }) == 127.01
}

test "a minimum stay applies to every stay that includes its night" {
  plan = Plan { ..house_plan, min_stays: [1, 1, 1, 1, 1, 3, 1] }
  expect not plan.is_long_enough(Stay { arrival: 4, nights: 2 })
  expect plan.is_long_enough(Stay { arrival: 4, nights: 3 })
  expect plan.is_long_enough(Stay { arrival: 4, nights: 1 })
}
