// A finished game that's played again with other choices, and how that compares with the real one.
import format { Flat }
import json { Json }
import ./changes { Change }
import ./closing { Closing, standing }
import ./crowd
import ./festival
import ./game { Hotel, Rooms, Round, Seed, Setup }
import ./guest { guest_stays }
import ./money { Compensation, Money }
import ./plan { Plan }
import ./replay_guests { Arrivals, GuestDifference }
import ./report { HotelReport }

data HotelReplay {
  replayed: Flat<HotelReport>,
  real_rank: Int,
  real_earnings: Money,
  difference: Money,  // the replayed earnings minus the real ones
  guests: List<GuestDifference>,
}

// The hotels are in order of their replayed earnings, as in a final report.
pub data Replay is Json { hotels: List<HotelReplay> }

// `by_hotel` has each hotel's changes. Every hotel seals a plan in every round, so that a change
// can't carry into the next.
fn sealed_in(round: Round, real: [Plan], by_hotel: [List<Change>]) -> List<Plan?> {
  List.filled_by(real.size, hotel => some(changes.applied(by_hotel[hotel], round, real[hotel])))
}

fn play_again(setup: Setup, real: [Closing], by_hotel: [List<Change>]) -> List<Closing> {
  // Each round closes just as `play.close` claims that a real one does.
  claim result.size == real.size
  claim every at, closed in result {
    closed
      == closing.close(setup, at + 1, result[..at], sealed_in(at + 1, real[at].plans, by_hotel))
  }

  claim every at, closed in result {
    closed.plans.size == real[at].plans.size and every hotel, plan in closed.plans {
      plan == changes.applied(by_hotel[hotel], at + 1, real[at].plans[hotel])
    }
  }

  var replayed = List<Closing>()
  for at, closed in real {
    sealed = sealed_in(at + 1, closed.plans, by_hotel)
    replayed.push(closing.close(setup, at + 1, replayed, sealed))
  }

  replayed
}

// The real figures are those of the hotel with the same name.
spec fn HotelReplay.compares_with(self, real: [HotelReport]) -> Bool {
  now = @replayed.value
  @difference == now.accounts.earnings - @real_earnings and any was in real {
    was.name == now.name and @real_rank == was.rank and @real_earnings == was.accounts.earnings
  }
}

// Returns a line for each hotel, in the game's order. It isn't given the seed, so it can't show it.
fn compare(
  hotels: [Hotel],
  rooms: Rooms,
  compensation: Compensation,
  real: [Closing],
  replayed: [Closing],
) -> List<HotelReplay> {
  claim result.map(it => it.replayed.value) == report.lines(hotels, rooms, compensation, replayed)
  claim every line in result {
    line.compares_with(report.lines(hotels, rooms, compensation, real))
  }

  claim every line in result { line.guests.sum(it => it.difference) == line.difference }

  was = report.lines(hotels, rooms, compensation, real)
  now = report.lines(hotels, rooms, compensation, replayed)
  (held, held_now) = (standing(real), standing(replayed))
  (booked, booked_now) = (guest_stays(held), guest_stays(held_now))
  List.filled_by(hotels.size, hotel => HotelReplay {
    replayed: Flat(now[hotel]),
    real_rank: was[hotel].rank,
    real_earnings: was[hotel].accounts.earnings,
    difference: now[hotel].accounts.earnings - was[hotel].accounts.earnings,
    guests: replay_guests.compare(
      compensation,
      Arrivals { here: festival.check_in(hotel, rooms, held), booked },
      Arrivals { here: festival.check_in(hotel, rooms, held_now), booked: booked_now },
    ),
  })
}

pub fn of(hotels: [Hotel], setup: Setup, real: [Closing], by_hotel: [List<Change>]) -> Replay {
  // As in a final report, each hotel has exactly one line, and the best comes first.
  claim is_permutation(
    result.hotels.map(it => it.replayed.value),
    report.lines(hotels, setup.rooms, setup.compensation, play_again(setup, real, by_hotel)),
  )
  claim result.hotels.sorted((a, b) => a.replayed.value.rank < b.replayed.value.rank)

  claim every line in result.hotels {
    line.compares_with(report.lines(hotels, setup.rooms, setup.compensation, real))
  }

  claim every line in result.hotels { line.guests.sum(it => it.difference) == line.difference }

  replayed = play_again(setup, real, by_hotel)
  lines = compare(hotels, setup.rooms, setup.compensation, real, replayed)
  Replay { hotels: lines.sorted_by(it => it.replayed.value.rank) }
}

proof fn same_crowd_closes_alike(
  setup: Setup,
  seed: Seed,
  round: Round,
  earlier: [Closing],
  sealed: [Plan?],
) {
  spec other = Setup { ..setup, seed }

  require earlier.size == round - 1
  require crowd.for_round(setup, sealed.size, round) == crowd.for_round(other, sealed.size, round)

  claim if closing.close(setup, round, earlier, sealed) returns first {
    if closing.close(other, round, earlier, sealed) returns second { first == second }
  }
}

// Proves that a replay shows nothing of the seed but the travelers that it draws. Nothing calls it.
pub fn seed_only_gives_the_crowds(
  hotels: [Hotel],
  setup: Setup,
  seed: Seed,
  real: [Closing],
  by_hotel: [List<Change>],
) -> Bool {
  claim result

  other = Setup { ..setup, seed }
  (first, second) = (play_again(setup, real, by_hotel), play_again(other, real, by_hotel))
  for at, closed in real {
    // The two replays agree so far, so the same crowd finds the same town in both.
    invariant first[..at] == second[..at]

    (round, sealed) = (at + 1, sealed_in(at + 1, closed.plans, by_hotel))
    if crowd.for_round(setup, sealed.size, round) != crowd.for_round(other, sealed.size, round) {
      return true
    }

    // The lemma only covers calls that return, so these are made here.
    earlier = first[..at]
    ends =
      (closing.close(setup, round, earlier, sealed), closing.close(other, round, earlier, sealed))
    proof same_crowd_closes_alike(setup, seed, round, earlier, sealed)
    if ends.0 != ends.1 { return false }
  }

  prove first == second
  of(hotels, setup, real, by_hotel) == of(hotels, other, real, by_hotel)
}
