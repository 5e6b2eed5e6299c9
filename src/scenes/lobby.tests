// Making, listing, joining, starting and deleting games.
import sim
import tasks
import server/scenarios { kill, start, stored_rows }
import ../main { with_server }
import ./helpers {
  GameSetup, TestGame, flat, is_refused, log_in, open_hotel, set_up_game, sign_up, sign_up_class,
  sign_up_trainer, usual,
}

test "a game is made once for each idempotency key, and survives a crash" with scenarios {
  with_server(() => {
    tess = sign_up_trainer("tess").with_header("idempotency-key", "k")
    made = tess.post("/games", `{"title":"May"}`)
    expect made.status() == 201 and made.int_at("rooms") == 20 and made.int_at("rounds") == 6

    kill()
    start([])
    expect tess.post("/games", `{"title":"May"}`).text_at("id") == made.text_at("id")
    expect tess.get("/games").int_at("games.size") == 1
  })
}

test "a game that isn't given a seed gets a large one of its own" with scenarios {
  with_server(() => {
    tess = sign_up_trainer("tess")
    seeds = List.filled_by(8, _ => tess.post("/games", `{"title":"May"}`).int_at("seed"))
    expect Set.of(seeds).size == 8 and seeds.any(seed => seed >= 100_000_000_000_000)
  })
}

test "a game with an impossible setup is refused" with scenarios {
  with_server(() => {
    tess = sign_up_trainer("tess")
    for body in [
      `{"title":" "}`,
      `{"title":"a\nb"}`,
      `{"title":"May","rooms":0}`,
      `{"title":"May","rounds":21}`,
      `{"title":"May","compensation":-1}`,
      `{"title":"May","compensation":0.001}`,
      `{"title":"May","seed":-1}`,
    ] {
      expect tess.post("/games", body).status() == 400
    }
  })
}

test "a game lists the week's events, and the share of the crowd that each draws" with scenarios {
  with_server(() => {
    (tess, ann, bo) = sign_up_class()
    game = set_up_game(tess, [ann, bo], stage: :lobby)
    seen = ann.get(game.path)
    expect seen.json_at("week.5")
      == `{"night":"saturday","event":"Headline concert","percent_of_crowd":38}`
    expect List.filled_by(7, night => seen.int_at("week.{night}.percent_of_crowd")).sum() == 100
  })
}

test "a trainer pages through their games, newest first, and deletes one" with scenarios {
  with_server(() => {
    (tess, ann) = (sign_up_trainer("tess"), sign_up("ann"))
    may = tess.post("/games", `{"title":"May"}`).text_at("id")
    _ = tess.post("/games", `{"title":"June"}`)

    first = tess.get("/games?limit=1")
    expect first.text_at("games.0.title") == "June"
    expect tess.get("/games?from={first.text_at("next")}").text_at("games.0.id") == may
    expect ann.get("/games").int_at("games.size") == 0

    expect ann.get("/games/{may}").status() == 404 and ann.delete("/games/{may}").status() == 404
    expect tess.get("/games/{may}").text_at("title") == "May"
    expect tess.delete("/games/{may}").status() == 204 and tess.get("/games/{may}").status() == 404
  })
}

test "a page has 1 to 200 games" with scenarios {
  with_server(() => {
    ann = sign_up("ann")
    for limit in [1, 200] { expect ann.get("/games?limit={limit}").status() == 200 }
    for limit in [0, 201] {
      refused = ann.get("/games?limit={limit}")
      expect refused.status() == 400 and refused.text_at("error") == "bad_request"
    }
  })
}

test "players join by the code, and see neither it nor the seed" with scenarios {
  with_server(() => {
    (tess, ann, bo) = sign_up_class()
    TestGame { path, code, .. } = set_up_game(tess, [], stage: :lobby)
    expect open_hotel(bo, code, "Birch").status() == 201
    expect open_hotel(ann, code.lower_ascii(), "Alder").status() == 201

    seen = ann.get(path)
    expect seen.json_at("hotels")
      == `[{"name":"Alder","is_yours":true},{"name":"Birch","is_yours":false}]`
    expect not seen.contains(code) and not seen.contains("987654321")
    expect tess.get(path).int_at("seed") == 987654321
    expect ann.get("/games").int_at("games.size") == 1

    cy = sign_up("cy")
    expect open_hotel(cy, "WRONG", "Cedar").status() == 404
    expect is_refused(open_hotel(cy, code, " ALDER"), "name_taken")
    expect is_refused(open_hotel(ann, code, "Cedar"), "already_playing")
    expect is_refused(open_hotel(tess, code, "Cedar"), "is_trainer")

    expect ann.post("{path}/start", "").status() == 403 and ann.delete(path).status() == 403
    expect tess.post("{path}/start", "").status() == 200
    expect is_refused(tess.post("{path}/start", ""), "already_started")
    expect is_refused(open_hotel(cy, code, "Cedar"), "already_started")
  })
}

test "whoever can't join for several reasons is always given the same one" with scenarios {
  with_server(() => {
    (tess, ann, bo) = sign_up_class()
    players = [ann, bo] + List.filled_by(18, i => sign_up("player{i}"))
    names = usual.names + List.filled_by(16, i => "Hotel {i}")
    game = set_up_game(tess, players, GameSetup { ..usual, names }, :lobby)
    cy = sign_up("cy")

    for has_started in [false, true] {
      if has_started { expect game.start().status() == 200 }
      expect is_refused(open_hotel(tess, game.code, "Alder"), "is_trainer")
      expect is_refused(open_hotel(bo, game.code, "Alder"), "already_playing")
      reason = if has_started { "already_started" } else { "town_is_full" }
      expect is_refused(open_hotel(cy, game.code, "Alder"), reason)
    }
  })
}

test "a hotel can't take a name that reads the same as a rival's, or that can't be seen"
    with scenarios {
  with_server(() => {
    (tess, ann, bo) = sign_up_class()
    code = set_up_game(tess, [ann, bo], stage: :lobby).code
    (cy, di) = (sign_up("cy"), sign_up("di"))
    expect open_hotel(cy, code, "Cedar Inn").status() == 201
    for name in ["Cedar  Inn", "CedarInn", "Cedar\u{a0}Inn", "Cedar Inn\u{200b}"] {
      expect is_refused(open_hotel(di, code, name), "name_taken")
    }

    expect open_hotel(di, code, "\u{200b}").status() == 400
    expect tess.post("/games", `{"title":"\u200b"}`).status() == 400
  })
}

test "the blank Braille character counts as a space in a name or a title" with scenarios {
  with_server(() => {
    (admin, ann, tess) = (log_in("admin"), sign_up("ann"), sign_up("tess"))
    code = set_up_game(admin, [ann], stage: :lobby).code
    for name in ["Alder\u{2800}", "Al\u{2800}der"] {
      expect is_refused(open_hotel(tess, code, name), "name_taken")
    }

    expect open_hotel(tess, code, "\u{2800}").status() == 400
    expect open_hotel(tess, code, "Birch\u{2800}").status() == 201
    expect admin.post("/games", `{"title":"\u2800"}`).status() == 400
  })
}

test "when two players ask for one name at once, only one gets it" with scenarios {
  with_server(() => {
    (tess, ann, bo) = sign_up_class()
    code = set_up_game(tess, [ann, bo], stage: :lobby).code
    players = [sign_up("cy"), sign_up("di")]
    statuses = simulate(only: [], () => {
      tasks.map_index(2, i => open_hotel(players[i], code, "Cedar").status())
    })

    expect statuses.sorted() == [201, 409]
  })
}

test "deleting a game leaves none of its rows" with scenarios {
  with_server(() => {
    (tess, ann, bo) = sign_up_class()
    game = set_up_game(tess, [ann, bo])
    _ = game.seal(ann, 1, flat(100))
    _ = game.close(1)
    tables = ["games", "plans", "closings"]
    expect tables.all(name => stored_rows(name).size == 1)
    expect tess.delete(game.path).status() == 204
    expect tables.all(name => stored_rows(name).is_empty())
  })
}
