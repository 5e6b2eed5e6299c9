// These tests break each rule in `State.rules` on purpose. The routes never do, so nothing else
// would notice if a rule were weakened or removed.
import ./game { Setup }

// Returns whether the rules let `user` make this edit to `before`.
fn allows(before: State, user: Str, make_edit: fn(edit State)) -> Bool {
  var after = copy before, tx = saved_state.fake_tx(user, Moment.epoch())
  make_edit(edit after)
  saved_state.run_rules(before, after, edit tx)
  tx.broken_rule is none
}

fn new_game() -> Game {
  Game {
    title: "May",
    trainer: "tess",
    setup: Setup { rooms: 2, rounds: 2, compensation: 200, seed: 1 },
  }
}

fn State.put_game(edit self, id: Str, take game: Game) { @games.put(id, Private(id, game)) }

fn state_with(take game: Game) -> State {
  var state = State {}
  state.put_game("g", game)
  state
}

test "only its trainer makes or deletes a game" {
  for user in ["tess", "ann"] {
    expect allows(State {}, user, state => state.put_game("g", new_game())) == (user == "tess")
    expect allows(state_with(new_game()), user, state => state.games.remove("g"))
      == (user == "tess")
  }
}

test "a game's row belongs to that game" {
  expect not allows(State {}, "tess", state => state.games.put("g", Private("other", new_game())))
}

test "a game keeps its setup" {
  var changed = new_game()
  changed.setup.seed = 2
  expect not allows(state_with(new_game()), "tess", state => state.put_game("g", changed))
}

test "a trainer has at most 200 games" {
  expect allows(State {}, "tess", state => for i in 0..200 { state.put_game("{i}", new_game()) })
  expect not allows(
    State {},
    "tess",
    state => for i in 0..201 { state.put_game("{i}", new_game()) },
  )
}
