import sim
import ./crowd { Liking }
import ./game { Seed, Setup }
import ./plan { house_plan }
import ./week { Length }

// A traveler who likes two hotels equally, and looks at the first one first.
fn wants(arrival: Night, nights: Length, budget: Money = 10_000) -> Traveler {
  likings: List<Liking> = [Liking { hotel: 0, premium: 0 }, Liking { hotel: 1, premium: 0 }]
  Traveler { stay: Stay { arrival, nights }, budget, likings, cancels_in: none }
}

fn hotels_booked(plans: [Plan], crowd: [Traveler]) -> List<Int> {
  sell(1, 1, plans, [], crowd).bookings.map(booking => booking.hotel)
}

const dear = Plan { prices: [200; 7] }

test "a traveler compares whole stays, and not single nights" {
  cheap_start = Plan { prices: [10, 400, 150, 150, 150, 150, 150] }
  expect hotels_booked([cheap_start, dear], [wants(0, 1)]) == [0]
  expect hotels_booked([cheap_start, dear], [wants(0, 2)]) == [1]
}

test "a traveler pays up to their budget, and more for a hotel that they like" {
  expect hotels_booked([house_plan, dear], [wants(0, 2, budget: 300)]) == [0]
  expect hotels_booked([house_plan, dear], [wants(0, 2, budget: 299.99)]) == []

  var fan = wants(0, 1)
  fan.likings[1].premium = 50.01
  expect hotels_booked([house_plan, dear], [fan]) == [1]
}

test "a tie goes to the hotel that the traveler looked at first" {
  var other_way = wants(0, 1)
  other_way.likings.reverse()
  expect hotels_booked([dear, dear], [other_way, wants(3, 1)]) == [1, 0]
}

test "a stay isn't split, even if each night is free somewhere" {
  sales = sell(1, 1, [house_plan, dear], [], [wants(0, 1), wants(1, 2), wants(1, 1), wants(0, 2)])
  expect sales.bookings.map(booking => booking.traveler) == [0, 1, 2]
  expect sales.denials[1..] == [
    Denial { traveler: 3, hotel: 0, obstacle: :sold_out },
    Denial { traveler: 3, hotel: 1, obstacle: :one_room_short(1) },
  ]
}

test "overbooking sells extra rooms, and lowering it stops the sale" {
  bold = Plan { ..house_plan, overbook: [1; 7] }
  crowd = List.filled(3, wants(0, 1))
  expect hotels_booked([bold, dear], crowd) == [0, 0, 1]

  standing = sell(1, 1, [bold, dear], [], crowd[..2]).bookings
  expect sell(2, 1, [house_plan, dear], standing, crowd).bookings.map(it => it.hotel) == [1]
}

// A slow version of the README's rules, which recounts every room for every traveler. It returns
// the traveler, hotel and price of each booking.
fn slow_sales(
  rooms: Int,
  plans: [Plan],
  standing: [Booking],
  crowd: [Traveler],
) -> List<(Size, Size, Money)> {
  var held = List<(Int, Int)>(), sold = List<(Size, Size, Money)>()
  for booking in standing {
    for i in 0..booking.stay.nights { held.push((booking.hotel, booking.stay.arrival + i)) }
  }

  for at, traveler in crowd {
    nights = List.filled_by(traveler.stay.nights, i => traveler.stay.arrival + i)
    var best: (Money, Size, Money)? = none
    for Liking { hotel, premium } in traveler.likings {
      plan = plans[hotel]
      price: Money = nights.sum(night => plan.prices[night])
      is_offered = nights.all(night => {
        nights.size >= plan.min_stays[night]
          and held.count(room => room == (hotel, night)) < rooms + plan.overbook[night]
      })

      is_better = if best is some((cost, _, _)) { price - premium < cost } else { true }
      if is_offered and price <= traveler.budget and is_better {
        best = (price - premium, hotel, price)
      }
    }

    (_, hotel, price) = best else continue
    sold.push((at, hotel, price))
    for night in nights { held.push((hotel, night)) }
  }

  sold
}

// A plan near to what the crowd will pay, so that hotels fill up and compete.
fn draw_plan() -> Plan {
  var plan = house_plan
  for night in 0..7 {
    plan.prices[night] = Money.units(100 * (60 + Sim.below(150)))
    if Sim.below(5) == 0 { plan.min_stays[night] = 2 + Sim.below(2) }
    plan.overbook[night] = Sim.below(3)
  }

  plan
}

test "two rounds sell what the slow version does" (seed: Seed) {
  setup = Setup { rooms: 3, rounds: 2, compensation: 0, seed }
  var standing = List<Booking>()
  for round in 1..=2 {
    plans = List.filled_by(3, _ => draw_plan())
    travelers = crowd.for_round(setup, 3, round)
    sold = sell(round, 3, plans, standing, travelers).bookings
    expect sold.map(it => (it.traveler, it.hotel, it.price))
      == slow_sales(3, plans, standing, travelers)
    standing += sold
  }
}
