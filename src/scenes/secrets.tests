// What the server keeps from those in a game: sealed plans, rivals' books, the seed and the code.
import server/scenarios { TestClient, anonymous }
import server/two_worlds
import ../main { with_server }
import ./helpers { TestGame, cheap_alder, flat, open_hotel, set_up_game, sign_up_class, small }

test "a rival can't even tell whether Ann has sealed a plan" with scenarios {
  two_worlds.run(with_server, worlds => {
    (tess, ann, bo) = sign_up_class()
    game = set_up_game(tess, [ann, bo])
    plan = "{game.path}/rounds/1/plan"
    _ = worlds.secretly(owner: ann, outsiders: [bo, anonymous()], () => ann.put(plan, flat(123)))
  })
}

test "nobody else can tell what's in Ann's plan, not even the trainer" with scenarios {
  two_worlds.run(with_server, except: ["POST /games/:id/rounds/:round/close"], worlds => {
    (tess, ann, bo) = sign_up_class()
    game = set_up_game(tess, [ann, bo])
    _ = game.close(1)
    plan = "{game.path}/rounds/2/plan"
    _ = bo.put(plan, flat(100))
    _ = worlds.secretly_either(
      owner: ann,
      outsiders: [bo, tess],
      () => ann.put(plan, flat(99)),
      () => ann.put(plan, flat(101)),
    )

    for outsider in [bo, tess] {
      _ = game.replay(outsider, "")
      _ = game.ask_rematch(outsider)
    }
  })
}

test "after a closing, rivals see each other's prices but not their books" with scenarios {
  with_server(() => {
    (tess, ann, bo) = sign_up_class()
    game = set_up_game(tess, [ann, bo])
    round = "{game.path}/rounds/1"
    _ = ann.put("{round}/plan", flat(100))
    expect bo.get(round).status() == 404
    _ = game.close(1)

    rival = bo.get(round)
    expect rival.json_at("hotels.0")
      == `{"name":"Alder","prices":[` + "100.00,".repeat(6) + `100.00],"min_stays":[1,1,1,1,1,1,1]}`
    expect rival.text_at("hotels.1.prices.0") == "150.00"

    books = ann.get(round).json_at("hotels.0.books")
    expect tess.get(round).json_at("hotels.0.books") == books

    for later in 2..=3 { _ = game.close(later) }
    expect bo.get(round).json_at("hotels.0.books") == books
  })
}

test "a player can't tell which seed the trainer chose" with scenarios {
  two_worlds.run(with_server, worlds => {
    (tess, ann, bo) = sign_up_class()
    made = worlds.secretly_either(
      owner: tess,
      outsiders: [ann, bo],
      () => tess.post("/games", `{"title":"May","seed":111111}`),
      () => tess.post("/games", `{"title":"May","seed":222222}`),
    )

    game = TestGame(tess, made)
    expect open_hotel(ann, game.code, "Alder").status() == 201
    expect open_hotel(bo, game.code, "Birch").status() == 201
    expect game.start().status() == 200
    expect game.seal(ann, 1, flat(100)).status() == 200
    expect game.replay(ann, "").status() == 409
    for player in [ann, bo] { expect game.ask_rematch(player).status() == 403 }
  })
}

test "a player's replay shows neither the seed nor the code" with scenarios {
  with_server(() => {
    (tess, ann, bo) = sign_up_class()
    game = set_up_game(tess, [ann, bo], stage: :finished)
    seen = game.replay(ann, `{"price":99}`)
    expect seen.status() == 200 and not seen.contains(game.code) and not seen.contains("987654321")
  })
}

// Returns what each of these members is sent for a replay of each game.
fn replays_of(games: [TestGame], members: [TestClient]) -> List<(Int, Text)> {
  games.flat_map(game => members.map(member => {
    reply = game.replay(member, `{"hotel":"Birch","price":100}`)
    (Int(reply.status()), copy reply.body)
  }))
}

// `two_worlds` tries this route too, but takes minutes over a replay that works.
test "no replay shows what's sealed or sold in the class's next game, even with the same seed"
    with scenarios {
  with_server(() => {
    (tess, ann, bo) = sign_up_class()
    first = set_up_game(tess, [ann, bo], cheap_alder, :finished)
    next = set_up_game(tess, [ann, bo], small)
    before = replays_of([first, next], [bo, tess])
    expect before.map(it => it.0) == [200, 200, 409, 409]

    expect next.seal(ann, 1, flat(77)).status() == 200
    expect replays_of([first, next], [bo, tess]) == before
    expect next.close(1).status() == 200
    expect replays_of([first, next], [bo, tess]) == before
  })
}
