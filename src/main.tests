// These tests run the real server on a simulated network, disk and clock.
import json
import sim
import tasks
import server/access_test { Customer }
import server/request_search
import server/scenarios {
  BodyType, Reply, TestClient, anonymous, as_user, day, kill, move_clock, start, stored_rows, wait,
}
import ./scenes/helpers {
  flat, game_ids, is_forbidden, is_refused, log_in, open_hotel, sign_up, sign_up_trainer, texts_in,
}

pub fn with_server(scenario: fn()) {
  scenarios.run(main, settings: ["ADMIN_NAME=admin", "ADMIN_PASSWORD=admin password"], scenario)
}

pub fn with_server_and_no_admin(scenario: fn()) { scenarios.run(main, scenario) }

// A game as its trainer, Tess, and two players see it. Ann manages Alder, and Bo manages Birch.
data Class { path: Text, code: Text, tess: TestClient, ann: TestClient, bo: TestClient }

fn class_in_lobby() -> Class {
  (tess, ann, bo) = (sign_up_trainer("tess"), sign_up("ann"), sign_up("bo"))
  made = tess.post("/games", `{"title":"May","rooms":10,"rounds":3,"seed":987654321}`)
  code = made.text_at("code")
  expect open_hotel(bo, code, "Birch").status() == 201
  expect open_hotel(ann, code.lower_ascii(), "Alder").status() == 201
  Class { path: "/games/{made.text_at("id")}", code, tess, ann, bo }
}

fn class_in_play() -> Class {
  class = class_in_lobby()
  expect class.tess.post("{class.path}/start", "").int_at("open_round") == 1
  class
}

fn Class.close(self, round: Int) -> Reply { @tess.post("{@path}/rounds/{round}/close", "") }

test "a deleted account leaves no appointment, even one that's made at that moment" with scenarios {
  with_server(() => {
    (admin, tess) = (log_in("admin"), sign_up("tess"))
    statuses = simulate(only: [], () => tasks.map_index(2, i => {
      if i == 0 { admin.put("/trainers/tess", "").status() } else { tess.delete("/me").status() }
    }))

    expect statuses[0] is 204 | 404 and statuses[1] == 204
    wait(1m)
    expect stored_rows("appointments").is_empty()
  })
}

test "a deleted account takes its hotel from a lobby, and a trainer's takes the game"
    with scenarios {
  with_server(() => {
    Class { path, tess, ann, bo, .. } = class_in_lobby()
    expect bo.delete("/me").status() == 204
    wait(1m)
    expect ann.get(path).int_at("hotels.size") == 1
    expect is_refused(tess.post("{path}/start", ""), "too_few_hotels")

    expect tess.delete("/me").status() == 204
    wait(1m)
    expect ann.get(path).status() == 404
  })
}

test "a hotel stays in a started game when its player deletes their account" with scenarios {
  with_server(() => {
    Class { path, ann, bo, .. } = class_in_play()
    expect bo.delete("/me").status() == 204
    wait(1m)
    expect ann.get(path).text_at("hotels.1.name") == "Birch"
  })
}

test "a hotel whose player has left keeps the plan of its last closed round" with scenarios {
  with_server(() => {
    class = class_in_play()
    _ = class.bo.put("{class.path}/rounds/1/plan", flat(100))
    _ = class.close(1)
    _ = class.bo.put("{class.path}/rounds/2/plan", flat(200))
    expect class.bo.delete("/me").status() == 204
    wait(1m)
    expect stored_rows("plans").is_empty()

    _ = class.close(2)
    expect class.ann.get("{class.path}/rounds/2").text_at("hotels.1.prices.0") == "100.00"
  })
}

test "a plan doesn't count in a closing that comes straight after its player has left"
    with scenarios {
  with_server(() => {
    class = class_in_play()
    round = "{class.path}/rounds/1"
    _ = class.bo.put("{round}/plan", flat(7))
    statuses = simulate(only: [], () => [class.bo.delete("/me").status(), class.close(1).status()])

    expect statuses == [204, 200]
    expect class.ann.get(round).text_at("hotels.1.prices.0") == "150.00"
  })
}

// How far each of some games has got: 0 is the lobby, and any other number is the open round.
type Progress = Int where 0 <= it <= 2
type Progresses = List<Progress> where 1 <= it.size <= 3

// Plays a game of Ann and Bo's that far, and returns its path. Bo's price is the round's number.
fn play_until(progress: Progress, tess: TestClient, ann: TestClient, bo: TestClient) -> Text {
  made = tess.post("/games", `{"title":"May","rooms":1,"rounds":2}`)
  path = "/games/{made.text_at("id")}"
  _ = open_hotel(ann, made.text_at("code"), "Alder")
  _ = open_hotel(bo, made.text_at("code"), "Birch")
  for round in 1..=progress {
    _ = tess.post(if round == 1 { "{path}/start" } else { "{path}/rounds/{round - 1}/close" }, "")
    expect bo.put("{path}/rounds/{round}/plan", flat(round)).status() == 200
  }

  path
}

test "from the moment that a player's account is deleted, every game goes on without them" (
  games: Progresses,
) with scenarios {
  with_server(() => {
    (tess, ann, bo) = (sign_up_trainer("tess"), sign_up("ann"), sign_up("bo"))
    paths = games.map(progress => play_until(progress, tess, ann, bo))
    moves = simulate(only: [], () => {
      expect bo.delete("/me").status() == 204
      tasks.map_index(games.size, i => {
        tess.post(paths[i] + if games[i] == 0 { "/start" } else { "/rounds/{games[i]}/close" }, "")
      })
    })

    for i, progress in games {
      if progress == 0 {
        expect is_refused(moves[i], "too_few_hotels")
      } else {
        price = ann.get("{paths[i]}/rounds/{progress}").text_at("hotels.1.prices.0")
        expect price == if progress == 1 { "150.00" } else { "1.00" }
      }
    }
  })
}

type Part = runs | plays | stays_out
type Parts = List<(Part, Progress)> where it.size <= 5

// Di leaves. She has a part in some games, or none, and Ann plays in them all.
test "a deleted account's games and hotels all go, and nothing else does, even after a kill" (
  games: Parts,
  is_killed: Bool,
) with scenarios {
  with_server(() => {
    (di, tess) = (sign_up_trainer("di"), sign_up_trainer("tess"))
    (ann, bo) = (sign_up("ann"), sign_up("bo"))
    paths = games.map(((part, progress)) => match part {
      :runs => play_until(progress, di, ann, bo)
      :plays => play_until(progress, tess, ann, di)
      :stays_out => play_until(progress, tess, ann, bo)
    })

    before = paths.map(path => ann.get(path).body)
    expect di.delete("/me").status() == 204
    if is_killed {
      kill()
      start([])
    }

    wait(1m)
    var plans = 0, closings = 0
    for i, (part, progress) in games {
      seen = ann.get(paths[i])
      if part is :runs {
        expect seen.status() == 404
      } else if part is :plays and progress == 0 {
        expect texts_in(seen, "hotels", ["name"]) == ["Alder"]
      } else {
        expect seen.body == before[i]
        closings += max(progress - 1, 0)
        if part is :stays_out { plans += progress }
      }
    }

    expect stored_rows("plans").size == plans and stored_rows("closings").size == closings
    expect stored_rows("appointments").size == 1
  })
}

test "a game or a hotel that's made just as its member leaves goes too" with scenarios {
  with_server(() => {
    (class, di) = (class_in_lobby(), sign_up_trainer("di"))
    statuses = simulate(only: [], () => tasks.map_index(3, i => match i {
      0 => di.delete("/me").status()
      1 => di.post("/games", `{"title":"June"}`).status()
      else => open_hotel(di, class.code, "Damson").status()
    }))

    expect statuses[0] == 204 and statuses[1..].all(status => status is 201 | 401)
    wait(1m)
    expect class.hotel_names() == ["Alder", "Birch"] and stored_rows("games").size == 1
  })
}

// Tess's game of two rooms and two rounds, with round 1 open.
fn small_class(tess: TestClient, ann: TestClient, bo: TestClient) -> Class {
  made = tess.post("/games", `{"title":"May","rooms":2,"rounds":2,"seed":4}`)
  (path, code) = ("/games/{made.text_at("id")}", made.text_at("code"))
  _ = open_hotel(ann, code, "Alder")
  _ = open_hotel(bo, code, "Birch")
  expect tess.post("{path}/start", "").status() == 200
  Class { path, code, tess, ann, bo }
}

// Ann's plan for round 1 is the only one that's ever sealed.
fn class_to_replay(closed: Int = 2) -> Class {
  class = small_class(sign_up_trainer("tess"), sign_up("ann"), sign_up("bo"))
  plan = json.object().put("prices", List.filled(7, 99)).put("overbook", List.filled(7, 1))
  expect class.ann.put("{class.path}/rounds/1/plan", plan.finish()).status() == 200
  for round in 1..=closed { expect class.close(round).status() == 200 }
  class
}

// `listed` has the changes, with commas between them.
fn Class.replay(self, caller: TestClient, listed: Str) -> Reply {
  caller.post("{@path}/replay", `{"changes":[` + listed + "]}")
}

// Returns each hotel's name, earnings and difference.
fn earned(replay: Reply) -> List<Text> {
  ["hotels.0", "hotels.1"].map(line => {
    fields = ["name", "accounts.earnings", "difference"]
    fields.map(field => replay.text_at("{line}.{field}")).join(" ")
  })
}

test "a hotel whose player has left can be changed, after a restart" with scenarios {
  with_server(() => {
    class = class_to_replay()
    expect class.bo.delete("/me").status() == 204
    kill()
    start([])
    cheaper = class.replay(class.ann, `{"hotel":"Birch","price":90}`)
    expect earned(cheaper) == ["Birch 990.00 -510.00", "Alder 390.00 -398.00"]

    // Ann's sealed plan goes with her account, but it's still the one that was in force.
    expect class.ann.delete("/me").status() == 204
    expect class.replay(class.tess, `{"hotel":"Birch","price":90}`).body == cheaper.body
  })
}

// Has Ann and Bo open their hotels in a game that Tess makes, and starts it.
fn Class.start_another(self, setup: Str) -> Class {
  class = @in_game(@tess.post("/games", setup))
  expect open_hotel(@bo, class.code, "Birch").status() == 201
  expect open_hotel(@ann, class.code, "Alder").status() == 201
  expect class.start().status() == 200
  class
}

// The same people, in the game that has just been made.
fn Class.in_game(self, made: Reply) -> Class {
  expect made.status() == 201
  Class { ..self, path: "/games/{made.text_at("id")}", code: made.text_at("code") }
}

fn Class.start(self) -> Reply { @tess.post("{@path}/start", "") }

fn Class.ask_rematch(self, caller: TestClient) -> Reply { caller.post("{@path}/rematch", "") }

fn Class.rematch(self) -> Class { @in_game(@ask_rematch(@tess)) }

fn Class.hotel_names(self) -> List<Text> { texts_in(@tess.get(@path), "hotels", ["name"]) }

// Ann's plan for round 1 is the only one that's ever sealed.
fn class_for_rematch(closed: Int = 2) -> Class {
  people = Class {
    path: "",
    code: "",
    tess: sign_up_trainer("tess"),
    ann: sign_up("ann"),
    bo: sign_up("bo"),
  }

  class = people.start_another(`{"title":"May","rooms":2,"rounds":2,"compensation":120,"seed":4}`)
  plan = json.object().put("prices", List.filled(7, 99)).put("overbook", List.filled(7, 1))
  expect class.ann.put("{class.path}/rounds/1/plan", plan.finish()).status() == 200
  for round in 1..=closed { expect class.close(round).status() == 200 }
  class
}

test "a rematch leaves out a player who has deleted their account, and frees their hotel's name"
    with scenarios {
  with_server(() => {
    (class, cy) = (class_for_rematch(), sign_up("cy"))
    expect class.bo.delete("/me").status() == 204
    next = class.rematch()
    expect next.hotel_names() == ["Alder"] and is_refused(next.start(), "too_few_hotels")
    expect open_hotel(cy, next.code, "Birch").status() == 201 and next.start().status() == 200
    expect cy.get(class.path).status() == 404
  })
}

test "someone who takes a deleted player's name doesn't get their hotel in a rematch"
    with scenarios {
  with_server(() => {
    class = class_for_rematch()
    for player in [class.ann, class.bo] { expect player.delete("/me").status() == 204 }
    other_bo = sign_up("bo")
    expect class.rematch().hotel_names().is_empty() and game_ids(other_bo).is_empty()
  })
}

test "a rematch that races a player's leaving ends up without their hotel" with scenarios {
  with_server(() => {
    class = class_for_rematch()
    replies = simulate(only: [], () => tasks.map_index(2, i => {
      if i == 0 { class.bo.delete("/me") } else { class.ask_rematch(class.tess) }
    }))

    expect replies[0].status() == 204 and class.in_game(replies[1]).hotel_names() == ["Alder"]
  })
}

// Starts a game of two rounds, and plays it until that many have closed.
fn play_small_game(title: Str, trainer: TestClient, players: [TestClient], closed: Int) {
  setup = json.object().put("title", title).put("rounds", 2).put("rooms", 2)
  made = trainer.post("/games", setup.finish())
  for at, player in players { _ = open_hotel(player, made.text_at("code"), "{title} {at}") }

  path = "/games/{made.text_at("id")}"
  _ = trainer.post("{path}/start", "")
  for round in 1..=2 {
    plan = json.object().put("prices", List.filled(7, 100)).put("overbook", List.filled(7, 1))
    _ = players[0].put("{path}/rounds/{round}/plan", plan.finish())
    if round <= closed { _ = trainer.post("{path}/rounds/{round}/close", "") }
  }

  _ = trainer.get("{path}/report")
  if closed < 2 { return }
  change = `{"hotel":"` + title + ` 1","nights":["friday"],"rounds":[1],"price":120}`
  replayed = players[0].post("{path}/replay", `{"changes":[` + change + `,{"overbook":1}]}`)
  expect replayed.status() == 200
  expect trainer.post("{path}/rematch", "").status() == 201
}

// The next two tests find each route by themselves, starting from what this does.
fn set_up_customer(name: Str) -> Customer {
  (trainer, spare) = (sign_up_trainer(name), log_in(name))
  players = [sign_up("{name}1"), sign_up("{name}2")]
  for closed in 1..=2 { play_small_game(name, trainer, players, closed) }

  Customer {
    people: [trainer, players[0], players[1]],
    staff: [log_in("admin")],
    staff_only: ["/trainers/*"],
    leavers: [(spare, spare.new_request("POST", "/logout", ""))],
  }
}

test "each route keeps games apart" with scenarios {
  set_time_limit(5m)
  access_test.run(with_server, set_up_customer, [:shared_input("POST /hotels", "code")])
}

// This fails if a generated request breaks a rule in state.stet, causes a panic or gets a 500.
test "no sequence of requests breaks a rule" (seed: request_search.Seed) with scenarios {
  request_search.run(with_server, seed, set_up_customer)
}

test "an old session needs the password to delete the account" with scenarios {
  with_server(() => {
    ann = sign_up("ann")
    wait(day)
    expect ann.delete("/me").status() == 403
    expect ann.call("DELETE", "/me", `{"password":"a wrong guess"}`).status() == 403
    expect ann.call("DELETE", "/me", `{"password":"ann password"}`).status() == 204
  })
}

fn delete_with(member: TestClient, password: Str) -> Reply {
  member.call("DELETE", "/me", json.object().put("password", password).finish())
}

test "a wrong password deletes nothing, even just after logging in" with scenarios {
  with_server(() => {
    Class { path, tess, ann, bo, .. } = class_in_play()
    expect is_forbidden(delete_with(tess, "not my password"), "bad_password")
    wait(1m)
    expect tess.get(path).status() == 200 and ann.get(path).status() == 200

    expect delete_with(tess, "tess password").status() == 204
    wait(1m)
    expect ann.get(path).status() == 404 and bo.delete("/me").status() == 204
  })
}

// Each way to send a password that isn't Ann's, or that isn't even text.
const wrong_passwords: List<(Text, BodyType)> = [
  (`{"password":"Ann password"}`, :json),
  (`{"password":"ann password "}`, :json),
  (`{"password":" "}`, :json),
  (`{"password":"\u0000"}`, :json),
  (`{"password":12345678}`, :json),
  (`{"password":false}`, :json),
  (`{"password":["ann password"]}`, :json),
  (`{"password":"bo password"}`, :form),
  (` {"password":12345678}`, :form),
  ("password=bo+password", :form),
  ("password=+", :form),
  ("password=bo+password", :text),
]

const no_passwords: List<(Text, BodyType)> = [
  ("", :json),
  (`{}`, :json),
  (`{"password":null}`, :json),
  (`{"password":""}`, :json),
  ("password=", :form),
]

test "an account is deleted just by its own password, or by none in the first ten minutes"
    with scenarios {
  age = each(0s, 599s, 601s)
  with_server(() => {
    _ = sign_up("ann")
    for (body, body_type) in wrong_passwords {
      ann = log_in("ann")
      wait(age)
      expect is_forbidden(ann.call("DELETE", "/me", body, body_type), "bad_password")
      expect ann.get("/games").status() == 200
    }

    for at, (body, body_type) in no_passwords {
      member = sign_up("member{at}")
      wait(age)
      expect member.call("DELETE", "/me", body, body_type).status()
        == if age < 10m { 204 } else { 403 }
    }

    ann = log_in("ann")
    wait(age)
    expect delete_with(ann, "ann password").status() == 204
  })
}

// Returns the status of each of eight guesses that are sent at once, and how long they all took.
fn guess_at(member: TestClient) -> (List<Int>, Int) {
  began = Clock.now()
  statuses = tasks.map_index(8, i => delete_with(member, "guess {i}").status())
  (statuses.sorted(), (Clock.now() - began).seconds())
}

test "wrong guesses are limited in a new session as they are in an old one" with scenarios {
  with_server(() => {
    ann = sign_up("ann")
    wait(1h)
    in_old_session = guess_at(ann)
    expect in_old_session.0.has(429) and guess_at(sign_up("bo")) == in_old_session
  })
}

test "in an old session, an empty password is treated just as none is" with scenarios {
  with_server(() => {
    (ann, bo) = (sign_up("ann"), sign_up("bo"))
    wait(1h)
    without = List.filled_by(20, _ => copy ann.delete("/me").body)
    wait(day)
    expect List.filled_by(20, _ => copy delete_with(bo, "").body) == without
  })
}

test "a wrong password deletes nothing after the clock has been set back" with scenarios {
  with_server(() => {
    ann = sign_up("ann")
    move_clock(-5m)
    expect is_forbidden(delete_with(ann, "a wrong guess"), "bad_password")
  })
}

test "a password that has a NUL in it still deletes its account" with scenarios {
  with_server(() => {
    joined = anonymous().post("/join", "name=ann&password=ann%00password", :form)
    ann = as_user("ann").with_login(joined)
    wait(1h)
    expect delete_with(ann, "ann\u{0}password").status() == 204
  })
}
