import sim
import ./game { Round, Seed, Setup }
import ./plan { Plan }
import ./week { Length, Night, Stay }

fn booked(
  hotel: Size,
  arrival: Night,
  nights: Length,
  price: Money,
  cancels_in: Round? = none,
) -> Booking {
  Booking { round: 1, traveler: 0, hotel, stay: Stay { arrival, nights }, price, cancels_in }
}

// The report of a one-round game between three hotels that have one room each.
fn report_of(take bookings: List<Booking>) -> Report {
  setup = Setup { rooms: 1, rounds: 1, compensation: 200.50, seed: 0 }
  hotels = ["Alder", "Birch", "Cedar"].map(name => Hotel { name, manager: none })
  game = Game { title: "May", trainer: "tess", code: "CODE", setup, stage: :finished, hotels }
  refused = List.filled(3, Refused {})
  of(game, [Closing { plans: [], travelers: bookings.size, bookings, refused }])
}

fn Report.accounts_of(self, name: Str) -> Accounts {
  (@hotels.first_where(hotel => hotel.name == name) else panic("no such hotel")).accounts
}

test "a guest who is turned away pays nothing, and is paid for each night" {
  alder = report_of([booked(0, 5, 1, 100.01), booked(0, 5, 2, 900)]).accounts_of("Alder")
  expect alder.room_income == 100.01 and alder.overbooking_cost == 401 and alder.earnings == -300.99
  expect alder.turned_away.map(it => (it.booking.price, it.cost)) == [(900, 401)]
  expect alder.rooms_filled == [0, 0, 0, 0, 0, 1, 0]
}

test "a guest who has checked in isn't moved out for one who booked earlier" {
  alder = report_of([booked(0, 5, 1, 100), booked(0, 4, 2, 900)]).accounts_of("Alder")
  expect alder.room_income == 900 and alder.overbooking_cost == 200.50
}

test "a room is free again on the day that its guest leaves" {
  expect report_of([booked(0, 2, 1, 100), booked(0, 0, 2, 50)]).accounts_of("Alder").earnings == 150
}

test "a cancellation earns nothing, and makes room for an overbooked guest" {
  alder =
    report_of([booked(0, 5, 1, 900, cancels_in: 1), booked(0, 5, 1, 100)]).accounts_of("Alder")
  expect alder.earnings == 100 and alder.turned_away.is_empty()
}

test "hotels are ranked by earnings, and a tie shares a rank" {
  report = report_of([booked(1, 0, 1, 100), booked(2, 0, 1, 100)])
  expect report.hotels.map(it => "{it.rank} {it.name}") == ["1 Birch", "1 Cedar", "3 Alder"]
}

test "each night, a hotel turns away no more guests than it overbooked" (seed: Seed) {
  setup = Setup { rooms: 4, rounds: 3, compensation: 200, seed }
  most_overbooked = [0, 1, 3]
  var closings = List<Closing>()
  for round in 1..=3 {
    sealed = List.filled_by(3, hotel => {
      overbook = Sim.below(most_overbooked[hotel] + 1)
      some(Plan { prices: [Money.units(1 + Sim.below(20_000)); 7], overbook: [overbook; 7] })
    })

    closings.push(closing.close(setup, round, closings, sealed))
  }

  for hotel, most in most_overbooked {
    guests = festival.check_in(hotel, setup.rooms, standing(closings))
    turned_away = settle(setup.compensation, hotel, guests).turned_away
    for day in Day.all {
      expect turned_away.count(guest => guest.booking.arrival == day) <= most
    }
  }
}
