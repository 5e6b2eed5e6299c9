// These tests run the real server on a simulated network, disk and clock.
import json
import server/access_test { Customer }
import server/request_search
import server/scenarios { TestClient }
import ./scenes/helpers { log_in, open_hotel, sign_up, sign_up_trainer }

pub fn with_server(scenario: fn()) {
  scenarios.run(main, settings: ["ADMIN_NAME=admin", "ADMIN_PASSWORD=admin password"], scenario)
}

pub fn with_server_and_no_admin(scenario: fn()) { scenarios.run(main, scenario) }

// Starts a game of two rounds, and plays it until that many have closed.
fn play_small_game(title: Str, trainer: TestClient, players: [TestClient], closed: Int) {
  setup = json.object().put("title", title).put("rounds", 2).put("rooms", 2)
  made = trainer.post("/games", setup.finish())
  for at, player in players { _ = open_hotel(player, made.text_at("code"), "{title} {at}") }

  path = "/games/{made.text_at("id")}"
  _ = trainer.post("{path}/start", "")
  for round in 1..=2 {
    plan = json.object().put("prices", List.filled(7, 100)).put("overbook", List.filled(7, 1))
    _ = players[0].put("{path}/rounds/{round}/plan", plan.finish())
    if round <= closed { _ = trainer.post("{path}/rounds/{round}/close", "") }
  }

  _ = trainer.get("{path}/report")
  if closed < 2 { return }
  change = `{"hotel":"` + title + ` 1","nights":["friday"],"rounds":[1],"price":120}`
  replayed = players[0].post("{path}/replay", `{"changes":[` + change + `,{"overbook":1}]}`)
  expect replayed.status() == 200
  expect trainer.post("{path}/rematch", "").status() == 201
}

// The next two tests find each route by themselves, starting from what this does.
fn set_up_customer(name: Str) -> Customer {
  (trainer, spare) = (sign_up_trainer(name), log_in(name))
  players = [sign_up("{name}1"), sign_up("{name}2")]
  for closed in 1..=2 { play_small_game(name, trainer, players, closed) }

  Customer {
    people: [trainer, players[0], players[1]],
    staff: [log_in("admin")],
    staff_only: ["/trainers/*"],
    leavers: [(spare, spare.new_request("POST", "/logout", ""))],
  }
}

test "each route keeps games apart" with scenarios {
  set_time_limit(5m)
  access_test.run(with_server, set_up_customer, [:shared_input("POST /hotels", "code")])
}

// This fails if a generated request breaks a rule in state.stet, causes a panic or gets a 500.
test "no sequence of requests breaks a rule" (seed: request_search.Seed) with scenarios {
  request_search.run(with_server, seed, set_up_customer)
}
