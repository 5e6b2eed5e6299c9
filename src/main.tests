// How a scene starts the server, and the two tests that find every route by themselves. The other
// scenes are in src/scenes/, by subject.
import json
import server/access_test { Customer }
import server/request_search
import server/scenarios
import ./scenes/helpers { GameSetup, Sealed, flat, log_in, set_up_game, sign_up, sign_up_trainer }

pub fn with_server(scenario: fn()) {
  scenarios.run(main, settings: ["ADMIN_NAME=admin", "ADMIN_PASSWORD=admin password"], scenario)
}

pub fn with_server_and_no_admin(scenario: fn()) { scenarios.run(main, scenario) }

// Gives a trainer a game that's being played, a finished one and its rematch. A leak is recognized
// by `name`, so that's in their titles and their hotels' names.
fn set_up_customer(name: Str) -> Customer {
  (trainer, spare) = (sign_up_trainer(name), log_in(name))
  players = [sign_up("{name}1"), sign_up("{name}2")]
  names: List<Text> = ["{name} 0", "{name} 1"]
  plans = [1, 2].map(round => Sealed { hotel: names[0], round, plan: flat(100, overbook: 1) })
  setup = GameSetup { title: name, rooms: 2, rounds: 2, names, plans }

  playing = set_up_game(trainer, players, setup, :open(2))
  _ = trainer.get("{playing.path}/report")

  finished = set_up_game(trainer, players, setup, :finished)
  _ = trainer.get("{finished.path}/report")
  change = `{"hotel":` + json.quote(names[1]) + `,"nights":["friday"],"rounds":[1],"price":120}`
  expect finished.replay(players[0], change + `,{"overbook":1}`).status() == 200
  _ = finished.rematch()

  Customer {
    people: [trainer, players[0], players[1]],
    staff: [log_in("admin")],
    staff_only: ["/trainers/*"],
    leavers: [(spare, spare.new_request("POST", "/logout", ""))],
  }
}

test "each route keeps games apart" with scenarios {
  set_time_limit(5m)
  access_test.run(with_server, set_up_customer, [:shared_input("POST /hotels", "code")])
}

// This fails if a generated request breaks a rule in rules.stet, causes a panic or gets a 500.
test "no sequence of requests breaks a rule" (seed: request_search.Seed) with scenarios {
  request_search.run(with_server, seed, set_up_customer)
}
