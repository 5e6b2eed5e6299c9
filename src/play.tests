// This starts from saved rows that a scene can't reach.
import json
import server/saved_state
import ./changes { Change }
import ./game { Hotel, Setup }
import ./replay
import ./report

// Makes one change as `user`, which has to keep the store's rules.
fn change_as(edit state: State, user: Str, make_edit: fn(edit State, Tx)) {
  var before = copy state, tx = saved_state.fake_tx(user, Moment.epoch())
  make_edit(edit state, tx)
  saved_state.run_rules(before, state, edit tx)
  expect tx.broken_rule is none
}

test "a plan that was saved over the limit stays in force, in the rounds and in a replay" {
  names: List<Text> = ["Alder", "Birch", "Cedar", "Elm"]
  hotels = names.map(name => Hotel { name, manager: name })
  setup = Setup { rooms: 20, rounds: 6, compensation: 200, seed: 1 }
  game = Game { title: "May", trainer: "tess", code: "CODE", setup, stage: :open(1), hotels }
  giveaway = Plan { prices: [0.01; 7], overbook: [200; 7] }
  ordinary = Plan {
    prices: [140, 130, 140, 160, 210, 290, 140],
    min_stays: [1, 1, 1, 1, 1, 2, 1],
    overbook: [0, 0, 0, 0, 1, 1, 0],
  }

  var saved = State {}
  saved.put_game("g", game)
  saved.plans.put(("g", 1, "Alder"), Private("Alder", giveaway))
  for rival in names[1..] {
    change_as(edit saved, rival, (state, tx) => seal(edit state, tx, "g", 1, ordinary))
  }

  for round in 1..=6 {
    change_as(edit saved, "tess", (state, tx) => close(edit state, tx, "g", round))
  }

  viewer = access.writer_for(saved, saved_state.fake_tx("Alder", Moment.epoch()), "g")
  expect access.own_plan(saved, viewer, 1) == giveaway

  closings = access.closings(saved, viewer)
  real = report.of(viewer.game, closings).hotels
  expect real.map(it => "{it.name} {it.accounts.earnings}")
    == ["Birch 0.00", "Cedar 0.00", "Elm 0.00", "Alder -148598.61"]

  listed: List<Change> = each([], [Change { price: 0.01 }])
  by_hotel = changes.by_hotel(listed, hotels, setup.rooms, setup.rounds, 0)
  replayed = json.encode(replay.of(hotels, setup, closings, by_hotel))
  expect replayed.count(`"difference":0.00,"guests":[]`) == hotels.size
}
