// A finished game that's played again with other choices, and how that compares with the real one.
import format { Flat }
import json { Json }
import ./changes { Change }
import ./closing { Closing, standing }
import ./festival
import ./game { Game, Setup }
import ./guests { Arrivals, Guest }
import ./money { Money }
import ./report { HotelReport }

data HotelReplay {
  replayed: Flat<HotelReport>,
  real_rank: Int,
  real_earnings: Money,
  difference: Money,  // the replayed earnings minus the real ones
  guests: List<Guest>,
}

// The hotels are in order of their replayed earnings, as in a final report.
pub data Replay is Json { hotels: List<HotelReplay> }

// Closes every round again, as a real game does. `by_hotel` has each hotel's changes. Every hotel
// seals a plan in every round, so that a change can't carry into the next.
fn play_again(setup: Setup, real: [Closing], by_hotel: [List<Change>]) -> List<Closing> {
  var replayed = List<Closing>()
  for at, closed in real {
    sealed = List.filled_by(closed.plans.size, hotel => {
      some(changes.applied(by_hotel[hotel], at + 1, closed.plans[hotel]))
    })

    replayed.push(closing.close(setup, at + 1, replayed, sealed))
  }

  replayed
}

// Returns a line for each hotel, in the game's order.
fn compare(game: Game, real: [Closing], replayed: [Closing]) -> List<HotelReplay> {
  Setup { rooms, compensation, .. } = game.setup
  was = report.lines(game.hotels, rooms, compensation, real)
  now = report.lines(game.hotels, rooms, compensation, replayed)
  (held, held_now) = (standing(real), standing(replayed))
  (booked, booked_now) = (guests.visitors_in(held), guests.visitors_in(held_now))
  List.filled_by(game.hotels.size, hotel => HotelReplay {
    replayed: Flat(now[hotel]),
    real_rank: was[hotel].rank,
    real_earnings: was[hotel].accounts.earnings,
    difference: now[hotel].accounts.earnings - was[hotel].accounts.earnings,
    guests: guests.compare(
      compensation,
      Arrivals { here: festival.check_in(hotel, rooms, held), booked },
      Arrivals { here: festival.check_in(hotel, rooms, held_now), booked: booked_now },
    ),
  })
}

pub fn of(game: Game, real: [Closing], by_hotel: [List<Change>]) -> Replay {
  replayed = play_again(game.setup, real, by_hotel)
  Replay { hotels: compare(game, real, replayed).sorted_by(it => it.replayed.value.rank) }
}
