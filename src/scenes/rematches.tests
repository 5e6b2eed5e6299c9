// Giving a finished game's class a rematch.
import json
import random
import sim
import tasks
import server/scenarios { TestClient, anonymous, kill, start }
import ../game { Seed }
import ../main { with_server }
import ./helpers {
  GameSetup, TestGame, cheap_alder, flat, game_ids, is_forbidden, is_refused, line_of, log_in,
  money_at, open_hotel, set_up_game, sign_up, sign_up_class, small,
}

// Its compensation isn't the default, so a rematch has to copy that too.
const first_game = GameSetup { ..cheap_alder, compensation: 120 }

test "only its trainer gets a game's rematch, and only once it has finished" with scenarios {
  with_server(() => {
    (tess, ann, bo) = sign_up_class()
    game = set_up_game(tess, [ann, bo], first_game, :open(2))
    (cy, admin) = (sign_up("cy"), log_in("admin"))
    no_game = cy.post("/games/none/rematch", "")
    expect no_game.status() == 404
    expect is_refused(game.ask_rematch(tess), "not_finished")

    for is_finished in [false, true] {
      if is_finished { expect game.close(2).status() == 200 }
      expect is_forbidden(game.ask_rematch(ann), "not_trainer")
      for outsider in [cy, admin] {
        refused = game.ask_rematch(outsider)
        expect refused.status() == 404 and refused.body == no_game.body
      }
    }

    expect game.ask_rematch(anonymous()).status() == 401
    expect game_ids(tess).size == 1
    expect is_refused(game.rematch().ask_rematch(tess), "not_finished")
  })
}

test "a trainer whose appointment is withdrawn gets no rematch until they're appointed again"
    with scenarios {
  with_server(() => {
    (tess, ann, bo) = sign_up_class()
    game = set_up_game(tess, [ann, bo], first_game, :open(2))
    admin = log_in("admin")
    expect admin.delete("/trainers/tess").status() == 204
    expect is_refused(game.ask_rematch(tess), "not_finished")
    expect game.close(2).status() == 200
    expect is_forbidden(game.ask_rematch(tess), "not_appointed")
    expect game_ids(tess).size == 1

    expect admin.put("/trainers/tess", "").status() == 204
    expect game.ask_rematch(tess).status() == 201
  })
}

test "a rematch has the same setup and hotels, and its own id, code and seed" with scenarios {
  with_server(() => {
    (tess, ann, bo) = sign_up_class()
    game = set_up_game(tess, [ann, bo], first_game, :finished)
    (first, made) = (tess.get(game.path), game.ask_rematch(tess))
    next = TestGame(tess, made)
    expect made.body == tess.get(next.path).body
    expect ["title", "rooms", "rounds", "compensation", "stage"].map(it => made.text_at(it))
      == ["May", "2", "2", "120.00", "lobby"]
    expect next.hotel_names() == ["Alder", "Birch"]
    expect ["id", "code", "seed"].all(field => made.text_at(field) != first.text_at(field))

    expect game_ids(ann) == [made.text_at("id"), first.text_at("id")]
    seen = ann.get(next.path)
    expect seen.json_at("hotels")
      == `[{"name":"Alder","is_yours":true},{"name":"Birch","is_yours":false}]`
    expect not seen.body.contains(`"code"`) and not seen.body.contains(`"seed"`)
  })
}

test "a rematch ignores any body" with scenarios {
  with_server(() => {
    (tess, ann, bo) = sign_up_class()
    game = set_up_game(tess, [ann, bo], small, :finished)
    for body in [`{"title": "June", "rooms": 3, "seed": 4}`, `{`] {
      made = tess.post("{game.path}/rematch", body)
      expect made.status() == 201 and made.text_at("title") == "May"
      expect made.int_at("rooms") == 2 and made.int_at("seed") != 4
    }
  })
}

test "no plan or booking carries into a rematch, which can have a rematch of its own"
    with scenarios {
  with_server(() => {
    (tess, ann, bo) = sign_up_class()
    game = set_up_game(tess, [ann, bo], first_game, :finished)
    next = game.rematch()
    seed = next.start().int_at("seed")
    by_hand = set_up_game(tess, [ann, bo], GameSetup { ..first_game, seed, plans: [] })
    for round in 1..=2 {
      expect [next, by_hand].all(it => it.close(round).status() == 200)
    }

    shown = tess.get("{next.path}/rounds/1")
    for hotel in ["hotels.0", "hotels.1"] {
      expect shown.json_at("{hotel}.prices") == "[" + "150.00,".repeat(6) + "150.00]"
      expect shown.json_at("{hotel}.books.overbook") == "[0,0,0,0,0,0,0]"
    }

    report = tess.get("{next.path}/report")
    expect report.status() == 200 and report.body == tess.get("{by_hand.path}/report").body

    first = tess.get("{game.path}/report")
    expect money_at(first, "{line_of(first, "Birch")}.accounts.earnings") == 1500
    expect money_at(first, "{line_of(first, "Alder")}.accounts.earnings") == 948
    expect next.rematch().hotel_names() == ["Alder", "Birch"]
  })
}

test "a newcomer joins a rematch by its own code" with scenarios {
  with_server(() => {
    (tess, ann, bo) = sign_up_class()
    game = set_up_game(tess, [ann, bo], first_game, :finished)
    cy = sign_up("cy")
    next = game.rematch()
    expect is_refused(open_hotel(ann, next.code, "Cedar"), "already_playing")
    expect is_refused(open_hotel(cy, next.code, "birch"), "name_taken")
    expect open_hotel(cy, next.code, "Aspen").status() == 201
    expect next.hotel_names() == ["Alder", "Aspen", "Birch"] and game.hotel_names().size == 2
    expect is_refused(open_hotel(cy, game.code, "Aspen"), "already_started")
  })
}

// Dee stays, leaves before the rematch is made, or leaves from its lobby. Cy is a newcomer.
test "a rematch plays like a game that's made by hand with its seed, names and plans" (seed: Seed)
    with scenarios {
  with_server(() => {
    (tess, ann, bo) = sign_up_class()
    (cy, dee) = (sign_up("cy"), sign_up("dee"))
    var names: List<Text> = ["Alder", "birch", "Birch Inn", "Édouard", "7 Seas"]
    var rng = random.new(seed)
    rng.shuffle(edit names)

    setup = GameSetup { rooms: 3, rounds: 2, compensation: 75, names }
    first = set_up_game(tess, [ann, bo, dee], setup)
    for round in 1..=2 {
      for player in [ann, bo, dee] { _ = first.seal(player, round, flat(50)) }
      _ = first.close(round)
    }

    leaving = rng.below(3)
    if leaving == 1 { expect dee.delete("/me").status() == 204 }
    next = first.rematch()
    if leaving == 2 { expect dee.delete("/me").status() == 204 }
    expect open_hotel(cy, next.code, names[3]).status() == 201

    var players: List<TestClient> = [cy, bo, ann]
    if leaving == 0 { players.push(dee) }
    same_setup = GameSetup {
      ..setup,
      seed: tess.get(next.path).int_at("seed"),
      names: [names[3], names[1], names[0], names[2]],
    }

    by_hand = set_up_game(tess, players, same_setup, :lobby)
    games = [next, by_hand]
    for game in games { expect game.start().status() == 200 }
    for round in 1..=2 {
      for player in players {
        if rng.below(3) == 0 { continue }
        plan = json.object()
          .put("prices", List.filled_by(7, _ => 40 + rng.below(200)))
          .put("overbook", List.filled(7, rng.below(3)))
          .finish()
        for game in games { expect game.seal(player, round, plan).status() == 200 }
      }

      for game in games { expect game.close(round).status() == 200 }
      for player in players {
        shown = games.map(game => player.get("{game.path}/rounds/{round}").json_at("hotels"))
        expect shown[0] == shown[1]
      }
    }

    expect tess.get("{next.path}/report").body == tess.get("{by_hand.path}/report").body
  })
}

// Returns all that each of these members is shown of a finished game of two rounds.
fn everything_shown(game: TestGame, members: [TestClient]) -> List<Text> {
  members.flat_map(member => {
    pages = ["", "/report", "/rounds/1", "/rounds/2", "/rounds/1/plan", "/rounds/2/plan"]
    replayed = game.replay(member, `{"hotel":"Birch","price":90}`)
    expect replayed.status() == 200
    pages.map(page => copy member.get(game.path + page).body) + [copy replayed.body]
  })
}

test "making, playing and deleting a rematch changes nothing in the finished game" with scenarios {
  with_server(() => {
    (tess, ann, bo) = sign_up_class()
    game = set_up_game(tess, [ann, bo], first_game, :finished)
    before = everything_shown(game, [tess, ann, bo])
    next = game.rematch()
    expect everything_shown(game, [tess, ann, bo]) == before

    expect open_hotel(sign_up("cy"), next.code, "Aspen").status() == 201
    expect next.start().status() == 200
    expect next.seal(bo, 1, flat(77)).status() == 200
    for round in 1..=2 { expect next.close(round).status() == 200 }
    expect everything_shown(game, [tess, ann, bo]) == before

    expect tess.delete(next.path).status() == 204
    expect everything_shown(game, [tess, ann, bo]) == before
  })
}

test "a rematch outlasts the first game and a restart" with scenarios {
  with_server(() => {
    (tess, ann, bo) = sign_up_class()
    game = set_up_game(tess, [ann, bo], first_game, :finished)
    next = game.rematch()
    expect tess.delete(game.path).status() == 204
    kill()
    start([])
    expect next.hotel_names() == ["Alder", "Birch"] and next.start().status() == 200
    expect next.seal(ann, 1, flat(100)).status() == 200
  })
}

test "asking again gives another rematch, unless it repeats an idempotency key" with scenarios {
  with_server(() => {
    (tess, ann, bo) = sign_up_class()
    game = set_up_game(tess, [ann, bo], first_game, :finished)
    with_key = tess.with_header("idempotency-key", "k")
    ids = [with_key, with_key, tess].map(caller => game.ask_rematch(caller).text_at("id"))
    expect ids[0] == ids[1] and ids[1] != ids[2] and game_ids(tess).size == 3
  })
}

test "whatever fails, retrying with the same key makes just one rematch" with scenarios {
  with_server(() => {
    (tess, ann, bo) = sign_up_class()
    game = set_up_game(tess, [ann, bo], first_game, :finished)
    with_key = tess.with_header("idempotency-key", "k")
    tried = simulate(() => game.ask_rematch(with_key))

    retried = game.ask_rematch(with_key)
    if tried.end is :status(201) { expect retried.body == tried.body }
    expect TestGame(tess, retried).hotel_names() == ["Alder", "Birch"]
    expect game_ids(tess).size == 2
  })
}

test "rematches that race the last closing and a deletion are each whole, or else refused"
    with scenarios {
  with_server(() => {
    (tess, ann, bo) = sign_up_class()
    game = set_up_game(tess, [ann, bo], first_game, :open(2))
    replies = simulate(only: [], () => tasks.map_index(3, i => {
      if i > 0 { return game.ask_rematch(tess) }
      expect game.close(2).status() == 200
      tess.delete(game.path)
    }))

    expect replies[0].status() == 204
    expect game_ids(ann).size == replies.count(reply => reply.status() == 201)
    for reply in replies[1..] {
      if reply.status() == 201 {
        expect TestGame(tess, reply).hotel_names() == ["Alder", "Birch"]
      } else {
        expect reply.status() == 404 or is_refused(reply, "not_finished")
      }
    }
  })
}
