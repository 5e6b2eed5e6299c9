// Sealing a plan, and the limit on overbooking.
import json
import sim
import tasks
import server/scenarios { Reply }
import ../main { with_server }
import ./helpers {
  GameSetup, Sealed, flat, is_forbidden, is_refused, set_up_game, sign_up, sign_up_class, small,
  texts_in,
}

test "a player seals a plan for the open round, and may revise it" with scenarios {
  with_server(() => {
    (tess, ann, bo) = sign_up_class()
    game = set_up_game(tess, [ann, bo], stage: :lobby)
    plan = "{game.path}/rounds/1/plan"
    expect is_refused(ann.put(plan, flat(100)), "round_not_open")
    _ = game.start()

    expect ann.get(plan).status() == 404
    for price in [100, 120] { expect ann.put(plan, flat(price)).status() == 200 }
    expect ann.get(plan).text_at("prices.6") == "120.00"
    expect bo.get(plan).status() == 404
    expect tess.get(plan).status() == 403 and tess.put(plan, flat(1)).status() == 403
    expect is_refused(game.seal(ann, 2, flat(100)), "round_not_open")

    expect tess.get(game.path).text_at("hotels.0.has_sealed") == "true"
    expect tess.get(game.path).text_at("hotels.1.has_sealed") == "false"
  })
}

test "a plan is replaced whole, so what it leaves out is reset" with scenarios {
  with_server(() => {
    (tess, ann, bo) = sign_up_class()
    game = set_up_game(tess, [ann, bo], small)
    first = json.object()
      .put("prices", List.filled(7, 99))
      .put("min_stays", List.filled(7, 3))
      .put("overbook", List.filled(7, 1))
    for plan in [first.finish(), flat(99)] { expect game.seal(ann, 1, plan).status() == 200 }

    kept = ann.get("{game.path}/rounds/1/plan")
    expect kept.json_at("min_stays") == "[1,1,1,1,1,1,1]"
    expect kept.json_at("overbook") == "[0,0,0,0,0,0,0]"

    for round in 1..=2 { expect game.close(round).status() == 200 }
    expect texts_in(ann.get("{game.path}/report"), "hotels", ["name", "accounts.earnings"])
      == ["Birch 1500.00", "Alder 693.00"]
  })
}

test "an impossible plan is refused" with scenarios {
  with_server(() => {
    (tess, ann, bo) = sign_up_class()
    game = set_up_game(tess, [ann, bo])
    for body in [
      `{}`,
      `{"prices":[1,1,1,1,1,1]}`,
      `{"prices":[1,1,1,1,1,1,0]}`,
      `{"prices":[1,1,1,1,1,1,1.001]}`,
      `{"prices":[1,1,1,1,1,1,1],"min_stays":[1,1,1,1,1,1,8]}`,
      `{"prices":[1,1,1,1,1,1,1],"overbook":[0,0,0,0,0,0,-1]}`,
    ] {
      expect game.seal(ann, 1, body).status() == 400
    }
  })
}

test "a bad price is the first reason to refuse a plan, and too much overbooking is the last"
    with scenarios {
  with_server(() => {
    (tess, ann, bo) = sign_up_class()
    (game, cy) = (set_up_game(tess, [ann, bo], small), sign_up("cy"))
    for (caller, round) in [(ann, 2), (tess, 1), (cy, 1)] {
      refused = game.seal(caller, round, flat(0))
      expect refused.status() == 400 and refused.text_at("error") == "bad_request"
    }

    too_many = flat(99, overbook: 3)
    expect is_refused(game.seal(ann, 2, too_many), "round_not_open")
    expect is_forbidden(game.seal(tess, 1, too_many), "not_player")
    expect game.seal(cy, 1, too_many).status() == 404
  })
}

test "plans that are sealed at the same time all count" with scenarios {
  with_server(() => {
    (tess, ann, bo) = sign_up_class()
    game = set_up_game(tess, [ann, bo])
    (round, players) = ("{game.path}/rounds/1", [ann, bo])
    statuses = simulate(only: [], () => {
      tasks.map_index(2, i => players[i].put("{round}/plan", flat(100 + i)).status())
    })

    expect statuses == [200, 200] and game.close(1).status() == 200
    shown = tess.get(round)
    expect shown.text_at("hotels.0.prices.0") == "100.00"
      and shown.text_at("hotels.1.prices.0") == "101.00"
  })
}

const ordinary = `{"prices":[140,130,140,160,210,290,140],"min_stays":[1,1,1,1,1,2,1],`
  + `"overbook":[0,0,0,0,1,1,0]}`

// Alder has sealed nothing, and its three rivals have sealed ordinary plans.
const town_of_four = GameSetup {
  rooms: 20,
  rounds: 6,
  seed: 1,
  plans: ["Birch", "Cedar", "Elm"].map(hotel => Sealed { hotel, round: 1, plan: ordinary }),
}

// A plan that asks a cent for every night.
fn giveaway(overbook: [Int]) -> Text {
  `{"prices":[` + "0.01,".repeat(6) + `0.01],"overbook":` + json.encode(overbook) + "}"
}

fn is_over_the_limit(reply: Reply, rooms: Int) -> Bool {
  reply.status() == 400
    and reply.text_at("error") == "bad_request"
    and reply.text_at("message").contains("at most {rooms},")
}

test "a hotel can't wipe out its rivals by overbooking more than its rooms" with scenarios {
  with_server(() => {
    (tess, ann, bo) = sign_up_class()
    game = set_up_game(tess, [ann, bo, sign_up("cal"), sign_up("el")], town_of_four)
    cy = sign_up("cy")
    plan = "{game.path}/rounds/1/plan"
    expect is_over_the_limit(ann.put(plan, giveaway([200; 7])), 20)
    expect ann.put(plan, giveaway([20; 7])).status() == 200

    for sunday in [21, 201, 1_000_000] {
      too_many = giveaway([20, 20, 20, 20, 20, 20, sunday])
      expect is_over_the_limit(ann.put(plan, too_many), 20)
      expect is_refused(game.seal(ann, 2, too_many), "round_not_open")
      expect cy.put(plan, too_many).status() == 404
      expect is_forbidden(tess.put(plan, too_many), "not_player")
    }

    expect ann.get(plan).json_at("overbook") == "[20,20,20,20,20,20,20]"
    for round in 1..=6 { expect game.close(round).status() == 200 }
    report = tess.get("{game.path}/report")
    expect texts_in(report, "hotels", ["name"]) == ["Birch", "Cedar", "Elm", "Alder"]
    expect texts_in(report, "hotels", ["accounts.earnings"])
      == ["17790.00", "17340.00", "17030.00", "-19398.61"]
  })
}

test "a replay's change can't overbook by more than the rooms either" with scenarios {
  with_server(() => {
    (tess, ann, bo) = sign_up_class()
    game = set_up_game(tess, [ann, bo, sign_up("cal"), sign_up("el")], town_of_four)
    cy = sign_up("cy")
    too_many = `{"hotel":"Birch","overbook":21}`
    for round in 1..=6 {
      expect is_refused(game.replay(tess, too_many), "not_finished")
      expect game.close(round).status() == 200
    }

    most = `{"hotel":"Birch","overbook":20}`
    for listed in [too_many, "{too_many},{most}", `{"hotel":"Birch","overbook":201}`] {
      expect is_over_the_limit(game.replay(tess, listed), 20)
      expect game.replay(cy, listed).status() == 404
    }

    expect game.replay(tess, most).status() == 200

    largest = set_up_game(tess, [ann, bo], GameSetup { title: "June", rooms: 200, rounds: 6 })
    plan = "{largest.path}/rounds/1/plan"
    expect ann.put(plan, giveaway([200; 7])).status() == 200
    expect is_over_the_limit(ann.put(plan, giveaway([201; 7])), 200)
  })
}
