// These tests break each rule in `State.rules` on purpose. The routes never do, so nothing else
// would notice if a rule were weakened or removed.
import ./game { Setup, Stage }
import ./plan { house_plan }

// Returns whether the rules let `user` make this edit to `before`.
fn allows(before: State, user: Str, make_edit: fn(edit State)) -> Bool {
  var after = copy before, tx = saved_state.fake_tx(user, Moment.epoch())
  make_edit(edit after)
  saved_state.run_rules(before, after, edit tx)
  tx.broken_rule is none
}

fn new_game() -> Game {
  Game {
    title: "May",
    trainer: "tess",
    code: "CODE",
    setup: Setup { rooms: 2, rounds: 2, compensation: 200, seed: 1 },
  }
}

// Ann manages the first hotel, and Bo the second.
fn game_at(stage: Stage) -> Game {
  hotels = [Hotel { name: "Alder", manager: "ann" }, Hotel { name: "Birch", manager: "bo" }]
  Game { ..new_game(), stage, hotels: copy hotels }
}

fn allows_edit(before: Game, user: Str, make_edit: fn(edit Game)) -> Bool {
  var after = copy before
  make_edit(edit after)
  allows(state_with(before), user, state => state.put_game("g", after))
}

fn state_with(take game: Game) -> State {
  var state = State {}
  state.put_game("g", game)
  state
}

test "only its trainer makes or deletes a game" {
  for user in ["tess", "ann"] {
    expect allows(State {}, user, state => state.put_game("g", new_game())) == (user == "tess")
    expect allows(state_with(new_game()), user, state => state.games.remove("g"))
      == (user == "tess")
  }
}

test "a game's row belongs to that game" {
  expect not allows(State {}, "tess", state => state.games.put("g", Private("other", new_game())))
}

test "a game keeps its setup" {
  expect not allows_edit(game_at(:lobby), each("tess", "ann"), game => game.setup.seed = 2)
}

test "only the trainer moves a game on, by one stage" {
  expect allows_edit(game_at(:lobby), "tess", game => game.stage = :open(1))
  expect not allows_edit(game_at(:lobby), "ann", game => game.stage = :open(1))
  expect not allows_edit(game_at(:lobby), "tess", game => game.stage = :open(2))
  expect not allows_edit(game_at(:open(1)), "tess", game => game.stage = :lobby)
}

test "a player changes only their own hotel, and the town is fixed after the start" {
  expect allows_edit(game_at(:lobby), "ann", game => _ = game.hotels.remove(0))
  expect not allows_edit(game_at(:lobby), "bo", game => _ = game.hotels.remove(0))
  expect not allows_edit(game_at(:open(1)), "ann", game => _ = game.hotels.remove(0))
  expect allows_edit(game_at(:open(1)), "ann", game => game.hotels[0].manager = none)
  expect not allows_edit(game_at(:open(1)), "bo", game => game.hotels[0].manager = "bo")
}

fn seal(edit state: State, round: Int, player: Str) {
  state.plans.put(("g", round, player), Private(player, house_plan))
}

test "only its player changes a plan, while its round is open" {
  var playing = state_with(game_at(:open(1)))
  expect allows(playing, "ann", state => seal(edit state, 1, "ann"))
  expect not allows(playing, "ann", state => seal(edit state, 2, "ann"))
  expect not allows(playing, each("bo", "tess"), state => seal(edit state, 1, "ann"))
  expect not allows(playing, "cy", state => seal(edit state, 1, "cy"))

  seal(edit playing, 1, "ann")
  expect not allows(playing, each("bo", "tess"), state => state.plans.remove(("g", 1, "ann")))
  expect allows(playing, "tess", state => state.remove_game("g"))
}

fn put_closing(edit state: State, round: Int, travelers: Size) {
  closed = Closing { plans: [], travelers, bookings: [], refused: [] }
  state.closings.put(("g", round), Private("g", closed))
}

fn end_first_round(edit state: State, saved_as: Int) {
  put_closing(edit state, saved_as, 5)
  state.put_game("g", game_at(:open(2)))
}

test "a closing is saved only as its round ends" {
  playing = state_with(game_at(:open(1)))
  expect allows(playing, "tess", state => end_first_round(edit state, 1))
  expect not allows(playing, "tess", state => end_first_round(edit state, 2))
  expect not allows(playing, "tess", state => put_closing(edit state, 1, 5))
}

test "a closing never changes while its game exists" {
  var playing = State {}
  end_first_round(edit playing, 1)
  expect not allows(playing, "tess", state => put_closing(edit state, 1, 6))
  expect not allows(playing, "tess", state => state.closings.remove(("g", 1)))
  expect allows(playing, "tess", state => state.remove_game("g"))
}

test "a trainer has at most 200 games" {
  expect allows(State {}, "tess", state => for i in 0..200 { state.put_game("{i}", new_game()) })
  expect not allows(
    State {},
    "tess",
    state => for i in 0..201 { state.put_game("{i}", new_game()) },
  )
}
