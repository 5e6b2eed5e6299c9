// These tests break each rule in `State.rules` on purpose. The routes never do, so nothing else
// would notice if a rule were weakened or removed.
import server/members
import ./game { Setup, Stage }
import ./plan { house_plan }

// Returns the first rule that `user` would break by making this edit to `before`.
fn broken_rule(before: State, user: Str, make_edit: fn(edit State)) -> Text? {
  role = if user == "admin" { admin_role } else { 0 }
  var after = copy before, tx = saved_state.fake_tx(user, Moment.epoch(), role)
  make_edit(edit after)
  saved_state.run_rules(before, after, edit tx)
  tx.broken_rule.map(rule => "{rule.text()}")
}

fn allows(before: State, user: Str, make_edit: fn(edit State)) -> Bool {
  broken_rule(before, user, make_edit) is none
}

fn new_game() -> Game {
  Game {
    title: "May",
    trainer: "tess",
    code: "CODE",
    setup: Setup { rooms: 2, rounds: 2, compensation: 200, seed: 1 },
  }
}

// Ann manages the first hotel, and Bo the second.
fn game_at(stage: Stage) -> Game {
  hotels = [Hotel { name: "Alder", manager: "ann" }, Hotel { name: "Birch", manager: "bo" }]
  Game { ..new_game(), stage, hotels: copy hotels }
}

fn allows_edit(before: Game, user: Str, make_edit: fn(edit Game)) -> Bool {
  var after = copy before
  make_edit(edit after)
  allows(state_with(before), user, state => state.put_game("g", after))
}

fn state_with(take game: Game) -> State {
  var state = State {}
  state.put_game("g", game)
  state
}

fn with_tess_appointed() -> State {
  var state = State {}
  state.appointments.put("tess", Appointment {})
  state
}

test "only the admin changes a member's appointment" {
  (before, user) = (with_tess_appointed(), each("admin", "tess", "ann", ""))
  expect allows(before, user, state => state.appointments.put("ann", Appointment {}))
    == (user == "admin")

  // These changes know of no members, so Tess is one whose account has gone.
  expect allows(before, user, state => state.appointments.remove("tess"))
    == (user is "admin" | "tess")
}

test "only its trainer makes or deletes a game" {
  for user in ["tess", "ann", "admin"] {
    expect allows(with_tess_appointed(), user, state => state.put_game("g", new_game()))
      == (user == "tess")
    expect allows(state_with(new_game()), user, state => state.games.remove("g"))
      == (user == "tess")
  }
}

test "only the admin or an appointed member makes a game" {
  user = each("admin", "tess", "ann")
  broken = broken_rule(with_tess_appointed(), user, state => {
    state.put_game("g", Game { ..new_game(), trainer: user })
  })

  expect broken
    == if user == "ann" { "only the admin or an appointed member makes a game" } else { none }
}

test "a new game is in the lobby" {
  stage: Stage = each(:open(1), :finished)
  expect not allows(with_tess_appointed(), "tess", state => state.put_game("g", Game {
    ..new_game(),
    stage,
  }))
}

test "a new game has no hotels, or just the remaining ones of its trainer's finished game" {
  var tx = saved_state.fake_tx("tess", Moment.epoch())
  ann = members.add_account(edit tx, "ann", members.no_password(), database).id
  bo = members.add_account(edit tx, "bo", members.no_password(), database).id
  (alder, birch) = (Hotel { name: "Alder", manager: ann }, Hotel { name: "Birch", manager: bo })

  // Both of these players have deleted their accounts, but Di's hotel hasn't been given up yet.
  (cedar, damson) =
    (Hotel { name: "Cedar", manager: none }, Hotel { name: "Damson", manager: "di" })

  stage: Stage = each(:lobby, :open(2), :finished)
  trainer = each("tess", "tom")
  var before = with_tess_appointed()
  before.put_game("g", Game { ..new_game(), trainer, stage, hotels: [alder, birch, cedar, damson] })

  choices: List<List<Hotel>> = [
    [],
    [alder, birch],
    [alder],
    [birch, alder],
    [alder, birch, cedar],
    [alder, birch, damson],
    [alder, Hotel { ..birch, name: "Beech" }],
    [Hotel { ..alder, manager: bo }, Hotel { ..birch, manager: ann }],
  ]

  hotels = choices[each(0..choices.size)]
  var after = copy before
  after.put_game("h", Game { ..new_game(), code: "OTHER", hotels })
  saved_state.run_rules(before, after, edit tx)

  is_rematch = trainer == "tess" and stage is :finished and hotels == [alder, birch]
  expect tx.broken_rule.map(rule => "{rule.text()}")
    == if hotels.is_empty() or is_rematch {
      none
    } else {
      "a new game has no hotels, or those of a rematch"
    }
}

test "a game's row belongs to that game" {
  expect not allows(
    with_tess_appointed(),
    "tess",
    state => state.games.put("g", Private("other", new_game())),
  )
}

test "a game keeps its setup" {
  expect not allows_edit(game_at(:lobby), each("tess", "ann", "admin"), game => game.setup.seed = 2)
}

test "only the trainer moves a game on, by one stage" {
  expect allows_edit(game_at(:lobby), "tess", game => game.stage = :open(1))
  expect not allows_edit(game_at(:lobby), each("ann", "admin"), game => game.stage = :open(1))
  expect not allows_edit(game_at(:lobby), "tess", game => game.stage = :open(2))
  expect not allows_edit(game_at(:open(1)), "tess", game => game.stage = :lobby)
}

test "a player changes only their own hotel, and the town is fixed after the start" {
  expect allows_edit(game_at(:lobby), "ann", game => _ = game.hotels.remove(0))
  expect not allows_edit(game_at(:lobby), "bo", game => _ = game.hotels.remove(0))
  expect not allows_edit(game_at(:open(1)), "ann", game => _ = game.hotels.remove(0))
  expect allows_edit(game_at(:open(1)), "ann", game => game.hotels[0].manager = none)
  expect not allows_edit(game_at(:open(1)), "bo", game => game.hotels[0].manager = "bo")
}

fn seal(edit state: State, round: Int, player: Str) {
  state.plans.put(("g", round, player), Private(player, house_plan))
}

test "only its player changes a plan, while its round is open" {
  var playing = state_with(game_at(:open(1)))
  expect allows(playing, "ann", state => seal(edit state, 1, "ann"))
  expect not allows(playing, "ann", state => seal(edit state, 2, "ann"))
  expect not allows(playing, each("bo", "tess", "admin"), state => seal(edit state, 1, "ann"))
  expect not allows(playing, "cy", state => seal(edit state, 1, "cy"))

  seal(edit playing, 1, "ann")
  expect not allows(playing, each("bo", "tess"), state => state.plans.remove(("g", 1, "ann")))
  expect allows(playing, "tess", state => state.remove_game("g"))
}

test "a new plan overbooks by at most the hotel's rooms" {
  var plan = house_plan
  count = each(2, 3, 200)
  plan.overbook[each(0..7)] = count
  broken = broken_rule(state_with(game_at(:open(1))), "ann", state => {
    state.plans.put(("g", 1, "ann"), Private("ann", plan))
  })

  expect broken
    == if count <= 2 { none } else { "a new plan overbooks by at most the hotel's rooms" }
}

fn put_closing(
  edit state: State,
  round: Int,
  travelers: Size,
  plans: [Plan] = [house_plan, house_plan],
) {
  closed = Closing { plans, travelers, bookings: [], refused: [] }
  state.closings.put(("g", round), Private("g", closed))
}

fn end_first_round(edit state: State, saved_as: Int) {
  put_closing(edit state, saved_as, 5)
  state.put_game("g", game_at(:open(2)))
}

test "a closing is saved only as its round ends" {
  playing = state_with(game_at(:open(1)))
  expect allows(playing, "tess", state => end_first_round(edit state, 1))
  rule = "a closing is saved only as its round ends"
  expect broken_rule(playing, "tess", state => end_first_round(edit state, 2)) == rule
  expect broken_rule(playing, "tess", state => put_closing(edit state, 1, 5)) == rule
}

test "a round ends only with its closing" {
  expect broken_rule(
    state_with(game_at(:open(1))),
    "tess",
    state => state.put_game("g", game_at(:open(2))),
  ) == "a round ends only with its closing"
}

test "a closing has each hotel's last plan" {
  (first, second) = (Plan { prices: [1; 7] }, Plan { prices: [2; 7] })

  // Ann sealed a plan in the first round, and Bo in the second.
  var playing = state_with(game_at(:open(2)))
  playing.plans.put(("g", 1, "ann"), Private("ann", first))
  put_closing(edit playing, 1, 5, [first, house_plan])
  playing.plans.put(("g", 2, "bo"), Private("bo", second))

  plans = List.filled_by(each(1..=3), _ => each(first, second, house_plan))
  broken = broken_rule(playing, "tess", state => {
    put_closing(edit state, 2, 5, plans)
    state.put_game("g", game_at(:finished))
  })

  expect broken
    == if plans == [first, second] { none } else { "a closing has each hotel's last plan" }
}

test "a closing never changes while its game exists" {
  var playing = State {}
  end_first_round(edit playing, 1)
  rule = "a closing never changes while its game exists"
  expect broken_rule(playing, "tess", state => put_closing(edit state, 1, 6)) == rule
  expect broken_rule(playing, "tess", state => state.closings.remove(("g", 1))) == rule
  expect allows(playing, "tess", state => state.remove_game("g"))
}

test "a trainer has at most 200 games" {
  expect allows(
    with_tess_appointed(),
    "tess",
    state => for i in 0..200 { state.put_game("{i}", new_game()) },
  )
  expect not allows(
    with_tess_appointed(),
    "tess",
    state => for i in 0..201 { state.put_game("{i}", new_game()) },
  )
}

// Returns the rule that `user` would break by making this edit to each of `count` lobbies.
fn broken_by_editing(count: Int, user: Str, make_edit: fn(edit State, Str)) -> Text? {
  var before = State {}
  for i in 0..count { before.put_game("{i}", game_at(:lobby)) }
  broken_rule(before, user, state => for i in 0..count { make_edit(edit state, "{i}") })
}

test "a change deletes at most one game, and leaves at most 400" {
  rule = "a change deletes at most one game, and leaves at most 400"
  expect broken_by_editing(1, "tess", (state, id) => state.remove_game(id)) is none
  expect broken_by_editing(2, "tess", (state, id) => state.remove_game(id)) == rule

  var left = game_at(:lobby)
  left.leave("bo")
  expect broken_by_editing(400, "bo", (state, id) => state.put_game(id, left)) is none
  expect broken_by_editing(401, "bo", (state, id) => state.put_game(id, left)) == rule
}
