// The final report, and how it agrees with what the rounds showed.
import json
import sim
import server/scenarios
import ../game { Seed }
import ../main { with_server }
import ../money { Money }
import ./helpers {
  GameSetup, cheap_alder, flat, is_refused, line_of, money_at, set_up_game, sign_up_class, texts_in,
}

test "the report's earnings can be worked out from what each round showed" with scenarios {
  with_server(() => {
    (tess, ann, bo) = sign_up_class()
    game = set_up_game(tess, [ann, bo])
    var agreed = Map<Text, Money>()
    for round in 1..=3 {
      expect is_refused(ann.get("{game.path}/report"), "not_finished")
      _ = game.seal(ann, round, flat(60 + 20 * round, overbook: 8))
      _ = game.close(round)

      (seen, books) = (ann.get("{game.path}/rounds/{round}"), "hotels.0.books")
      for i in 0..seen.int_at("{books}.booked.size") {
        price = money_at(seen, "{books}.booked.{i}.price")
        expect price.units == 100 * (60 + 20 * round) * seen.int_at("{books}.booked.{i}.nights")
        agreed[seen.text_at("{books}.booked.{i}.guest")] = price
      }

      for i in 0..seen.int_at("{books}.canceled.size") {
        expect agreed.swap_remove(seen.text_at("{books}.canceled.{i}.guest")) is not none
      }

      expect money_at(seen, "{books}.booked_value") == agreed.values().sum()
    }

    report = bo.get("{game.path}/report")
    alder = line_of(report, "Alder")
    turned_away = "{alder}.accounts.turned_away"
    expect report.int_at("{turned_away}.size") > 0

    var costs: Money = 0
    for i in 0..report.int_at("{turned_away}.size") {
      guest = "{turned_away}.{i}.booking"
      expect agreed.swap_remove(report.text_at("{guest}.guest"))
        == money_at(report, "{guest}.price")
      costs += money_at(report, "{turned_away}.{i}.cost")
    }

    expect money_at(report, "{alder}.accounts.earnings") == agreed.values().sum() - costs
  })
}

test "the report shows the long bookings that an early, cheap sale kept out" with scenarios {
  with_server(() => {
    (tess, ann, bo) = sign_up_class()
    game = set_up_game(tess, [ann, bo])
    only_saturday_fills: List<Int> = [10, 10, 10, 10, 10, 0, 10]
    for round in 1..=3 {
      price = if round == 1 { 40 } else { 110 }
      plan = json.object().put("prices", List.filled(7, price)).put("overbook", only_saturday_fills)
      _ = game.seal(ann, round, plan.finish())
      _ = game.seal(bo, round, flat(100_000))
      _ = game.close(round)
    }

    report = ann.get("{game.path}/report")
    expect report.int_at("{line_of(report, "Birch")}.lost_bookings.size") == 0

    worst = "{line_of(report, "Alder")}.lost_bookings.0"
    expect report.text_at("{worst}.night") == "saturday"
    expect money_at(report, "{worst}.night_sold_at") == 40
    expect money_at(report, "{worst}.shortfall").units
      == 100
        * (110 * report.int_at("{worst}.wanted.nights") - 40 * report.int_at("{worst}.sold.nights"))
  })
}

test "the report says whether each blamed guest stayed, canceled or was turned away"
    with scenarios {
  with_server(() => {
    (tess, ann, bo) = sign_up_class()
    game = set_up_game(tess, [ann, bo], cheap_alder, :finished)
    report = ann.get("{game.path}/report")
    expect money_at(report, "{line_of(report, "Birch")}.accounts.earnings") == 1500
    expect money_at(report, "{line_of(report, "Alder")}.accounts.earnings") == 788

    fields = ["wanted.guest", "sold.guest", "shortfall", "sold_outcome"]
    expect texts_in(report, "{line_of(report, "Alder")}.lost_bookings", fields)
      == ["2-8 1-3 396.00 stayed", "2-12 2-4 297.00 turned_away", "1-6 1-1 198.00 canceled"]
    expect texts_in(report, "{line_of(report, "Birch")}.lost_bookings", fields)
      == ["1-8 1-4 600.00 stayed", "1-10 1-6 150.00 stayed"]
  })
}

test "what became of each blamed sale agrees with the rounds and the accounts" (seed: Seed)
    with scenarios {
  with_server(() => {
    (tess, ann, bo) = sign_up_class()
    game = set_up_game(tess, [ann, bo], GameSetup { rooms: 4, rounds: 3, seed })

    var canceled = List<Text>()
    for round in 1..=3 {
      for player in [ann, bo] {
        plan = json.object()
          .put("prices", List.filled(7, 40 + Sim.below(100)))
          .put("overbook", List.filled_by(7, _ => Sim.below(4)))
        _ = game.seal(player, round, plan.finish())
      }

      _ = game.close(round)
      seen = tess.get("{game.path}/rounds/{round}")
      for hotel in 0..2 {
        canceled += texts_in(seen, "hotels.{hotel}.books.canceled", ["guest"])
      }
    }

    report = ann.get("{game.path}/report")
    for line in ["hotels.0", "hotels.1"] {
      turned_away = texts_in(report, "{line}.accounts.turned_away", ["booking.guest"])
      for i, guest in texts_in(report, "{line}.lost_bookings", ["sold.guest"]) {
        outcome = report.text_at("{line}.lost_bookings.{i}.sold_outcome")
        expect (outcome == "canceled") == canceled.has(guest)
        expect (outcome == "turned_away") == turned_away.has(guest)
      }
    }
  })
}
