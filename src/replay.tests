// Checks replays of random games against a slow model, which is written from the rules alone.
import sim
import ./crowd
import ./game { Game, Round, Seed }
import ./plan { Plan }
import ./replay_guests { Fate }
import ./week { Day }

const names: List<Text> = ["Alder", "Birch", "Cedar"]

// There are few prices, so that hotels and guests often tie.
fn draw_price() -> Money { sim.one_of<Money>([60, 99.99, 150, 290]) }

// Like a plan that was saved before there was a limit, this may overbook by more than the rooms.
fn draw_plan() -> Plan {
  var plan = Plan { prices: [draw_price(); 7], overbook: [Sim.below(3); 7] }
  plan.prices[5] = draw_price()
  plan.min_stays[Sim.below(7)] = 1 + Sim.below(3)
  plan
}

fn maybe<T>(take value: T) -> T? {
  if Sim.below(2) == 0 { value } else { none }
}

fn draw_change(setup: Setup) -> Change {
  (rounds, overbook) = (setup.rounds, Sim.below(setup.rooms + 1))
  (price, min_stay) = (maybe(draw_price()), maybe(1 + Sim.below(3)))
  Change {
    price,
    min_stay,
    overbook: if price is none and min_stay is none { overbook } else { maybe(overbook) },
    nights: maybe(List.filled_by(1 + Sim.below(4), _ => sim.one_of(Day.all))),
    rounds: if Sim.below(2) == 0 { none } else { [1 + Sim.below(rounds), 1 + Sim.below(rounds)] },
    hotel: maybe(sim.one_of(names)),
  }
}

// The caller manages Birch.
fn model_plan(listed: [Change], name: Str, round: Round, real: Plan) -> Plan {
  var plan = real
  for night, day in Day.all {
    here = listed.filter(it => {
      (it.hotel else "Birch") == name
        and (it.rounds?.has(round) else true)
        and (it.nights?.has(day) else true)
    })

    plan.prices[night] = here.filter_map(it => it.price).last() else real.prices[night]
    plan.min_stays[night] = here.filter_map(it => it.min_stay).last() else real.min_stays[night]
    plan.overbook[night] = here.filter_map(it => it.overbook).last() else real.overbook[night]
  }

  plan
}

// Returns what came of one traveler at a hotel, and what they were worth to it.
fn model_fate(game: Game, closings: [Closing], name: Str, round: Round, at: Size) -> (Fate, Money) {
  booking =
    closings[round - 1].bookings.first_where(it => it.traveler == at) else return (:unbooked, 0)
  if names[booking.hotel] != name { return (:rival, 0) }
  if booking.cancels_in is not none { return (:unbooked, 0) }

  line = report.of(game, closings).hotels.first_where(it => it.name == name) else panic("no line")
  if line.accounts.turned_away.any(it => it.booking.guest == "{round}-{at + 1}") {
    return (:turned_away, -game.setup.compensation * booking.stay.nights)
  }

  (:stayed, booking.price)
}

fn model_guests(game: Game, real: [Closing], other: [Closing], name: Str) -> List<GuestDifference> {
  var listed = List<GuestDifference>()
  for round in 1..=game.setup.rounds {
    for at, traveler in crowd.for_round(game.setup, names.size, round) {
      (was, real_worth) = model_fate(game, real, name, round, at)
      (now, worth) = model_fate(game, other, name, round, at)
      if worth == real_worth { continue }
      (arrival, nights) = (Day.all[traveler.stay.arrival], traveler.stay.nights)
      listed.push(GuestDifference {
        guest: "{round}-{at + 1}",
        arrival,
        nights,
        difference: worth - real_worth,
        was,
        now,
      })
    }
  }

  listed.sorted_by(it => -it.difference)
}

test "a replay is a second game with the changed plans, compared traveler by traveler" (
  seed: Seed,
) {
  compensation = sim.one_of<Money>([0, 200.50])
  setup = Setup { rooms: 1 + Sim.below(3), rounds: 1 + Sim.below(4), compensation, seed }
  hotels = names.map(name => Hotel { name, manager: none })
  game = Game { title: "May", trainer: "tess", code: "CODE", setup, stage: :finished, hotels }
  listed = List.filled_by(Sim.below(6), _ => draw_change(setup))

  var real = List<Closing>(), other = List<Closing>()
  for round in 1..=setup.rounds {
    real.push(closing.close(setup, round, real, names.map(_ => maybe(draw_plan()))))
    sealed = List.filled_by(
      names.size,
      at => some(model_plan(listed, names[at], round, real[round - 1].plans[at])),
    )
    other.push(closing.close(setup, round, other, sealed))
  }

  shown =
    of(hotels, setup, real, changes.by_hotel(listed, hotels, setup.rooms, setup.rounds, 1)).hotels
  expect shown.map(it => it.replayed.value) == report.of(game, other).hotels
  for was in report.of(game, real).hotels {
    line = shown.first_where(it => it.replayed.value.name == was.name) else panic("no line")
    expect line.real_rank == was.rank and line.real_earnings == was.accounts.earnings
    expect line.difference == line.replayed.value.accounts.earnings - was.accounts.earnings
    expect line.guests == model_guests(game, real, other, was.name)
    expect line.guests.sum(it => it.difference) == line.difference
  }
}
