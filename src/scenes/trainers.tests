// The admin, and the members whom they appoint to make games.
import json
import sim
import tasks
import server/scenarios { TestClient, anonymous, kill, start, stored_rows, wait }
import ../main { with_server, with_server_and_no_admin }
import ./helpers {
  flat, is_refused, log_in, open_hotel, set_up_game, sign_up, sign_up_class, sign_up_trainer,
}

// Tries to make a game. The only refusal may be for want of an appointment.
fn makes_a_game(member: TestClient) -> Bool {
  reply = member.post("/games", `{"title":"May"}`)
  if reply.status() == 201 { return true }
  expect reply.status() == 403 and reply.text_at("error") == "not_appointed"
  false
}

test "only the admin appoints a member, or withdraws that" with scenarios {
  with_server(() => {
    (admin, tess, ann) = (log_in("admin"), sign_up("tess"), sign_up("ann"))
    for _ in 0..2 { expect admin.put("/trainers/TESS", "").status() == 204 }

    for method in ["PUT", "DELETE"] {
      for name in ["ann", "tess", "admin", "nobody"] {
        for member in [tess, ann] {
          expect member.call(method, "/trainers/{name}", "").status() == 403
        }
      }

      expect anonymous().call(method, "/trainers/ann", "").status() == 401
      expect admin.call(method, "/trainers/nobody", "").status() == 404
      expect is_refused(admin.call(method, "/trainers/Admin", ""), "is_admin")
    }

    expect admin.delete("/trainers/ann").status() == 204 and stored_rows("appointments").size == 1
    for _ in 0..2 { expect admin.delete("/trainers/tess").status() == 204 }
    expect stored_rows("appointments").is_empty()
  })
}

test "the admin finds a member by just the spellings that they can log in by" with scenarios {
  with_server(() => {
    admin = log_in("admin")
    for (name, spellings) in [
      ("tess@example.com", ["Tess@Example.com", " tess@example.com ", "tess"]),
      ("Émile Roy", ["e\u{301}mile roy", "Emile Roy", "Émile  Roy"]),
      ("a%b?c#", ["A%B?C#", "\u{3000}a%b?c#", "a%b?c#\u{a0}"]),
    ] {
      login = json.object().put("name", name).put("password", "a long password").finish()
      expect anonymous().post("/join", login).status() == 200
      for spelling in spellings {
        typed = json.object().put("name", spelling).put("password", "a long password").finish()
        logs_in = anonymous().post("/login", typed).status() == 200
        expect admin.put("/trainers/{spelling.percent_encode()}", "").status()
          == if logs_in { 204 } else { 404 }
      }
    }

    expect stored_rows("appointments").size == 3
  })
}

test "a member can't make a game until they're appointed" with scenarios {
  with_server(() => {
    tess = sign_up("tess").with_header("idempotency-key", "k")
    expect not makes_a_game(tess) and tess.post("/games", `{"rooms":0}`).status() == 403
    expect tess.get("/games").int_at("games.size") == 0 and stored_rows("games").is_empty()

    expect log_in("admin").put("/trainers/TESS", "").status() == 204
    expect makes_a_game(tess)
  })
}

test "a trainer whose appointment is withdrawn still runs, reads and deletes their game"
    with scenarios {
  with_server(() => {
    (tess, ann, bo) = sign_up_class()
    game = set_up_game(tess, [ann, bo], stage: :lobby)
    expect log_in("admin").delete("/trainers/tess").status() == 204
    expect not makes_a_game(tess)

    expect game.start().status() == 200
    for round in 1..=3 { expect game.close(round).status() == 200 }
    expect tess.get(game.path).int_at("seed") == 987654321
    expect tess.get("{game.path}/report").status() == 200
    expect tess.delete(game.path).status() == 204
  })
}

test "a game that races a withdrawal is saved just if it's accepted, and none is made after"
    with scenarios {
  with_server(() => {
    (admin, tess) = (log_in("admin"), sign_up_trainer("tess"))
    made = simulate(only: [], () => tasks.map_index(3, i => {
      if i == 0 { expect admin.delete("/trainers/tess").status() == 204 }
      makes_a_game(tess)
    }))

    expect not made[0] and stored_rows("games").size == made.count(it => it)
  })
}

test "an appointment survives a restart with neither setting, and goes with its account"
    with scenarios {
  with_server(() => {
    (tess, bob) = (sign_up_trainer("tess"), sign_up_trainer("bob"))
    expect log_in("admin").delete("/trainers/tess").status() == 204
    kill()
    start(["ADMIN_NAME=", "ADMIN_PASSWORD="])
    expect makes_a_game(bob) and makes_a_game(log_in("admin")) and not makes_a_game(tess)

    expect bob.delete("/me").status() == 204
    expect not makes_a_game(sign_up("bob"))
  })
}

test "to the admin or another trainer, someone else's game doesn't exist" with scenarios {
  with_server(() => {
    (tess, ann, bo) = sign_up_class()
    game = set_up_game(tess, [ann, bo])
    _ = game.close(1)
    for outsider in [log_in("admin"), sign_up_trainer("tom")] {
      expect outsider.get("/games").int_at("games.size") == 0
      for (method, rest, body) in [
        ("GET", "", ""),
        ("GET", "/rounds/1", ""),
        ("GET", "/rounds/2/plan", ""),
        ("GET", "/report", ""),
        ("PUT", "/rounds/2/plan", flat(1)),
        ("POST", "/replay", `{"changes":[]}`),
        ("POST", "/rematch", ""),
        ("POST", "/start", ""),
        ("POST", "/rounds/2/close", ""),
        ("DELETE", "", ""),
      ] {
        expect outsider.call(method, "{game.path}{rest}", body).status() == 404
      }
    }
  })
}

test "in someone else's game, the admin is a player like any other" with scenarios {
  with_server(() => {
    (tess, ann, bo) = sign_up_class()
    game = set_up_game(tess, [ann, bo], stage: :lobby)
    admin = log_in("admin")
    joined = open_hotel(admin, game.code, "Cedar")
    expect joined.status() == 201 and not joined.contains("987654321")
    expect admin.post("{game.path}/start", "").status() == 403
    _ = game.start()
    expect admin.post("{game.path}/rounds/1/close", "").status() == 403
    expect admin.delete(game.path).status() == 403
  })
}

test "a member who has the name in ADMIN_NAME doesn't become the admin" with scenarios {
  with_server(() => {
    (ann, _) = (sign_up("ann"), sign_up("tess"))
    start(["ADMIN_NAME=ann", "ADMIN_PASSWORD=ann password"])
    for client in [ann, log_in("ann")] { expect client.put("/trainers/tess", "").status() == 403 }
    expect log_in("admin").put("/trainers/tess", "").status() == 204
  })
}

test "a lost admin is replaced by starting with a new name" with scenarios {
  with_server(() => {
    _ = sign_up("tess")
    expect log_in("admin").put("/trainers/tess", "").status() == 204
    start(["ADMIN_PASSWORD=another password"])
    expect anonymous().post("/login", "name=admin&password=another+password", :form).status() == 401

    start(["ADMIN_NAME=root", "ADMIN_PASSWORD=root password"])
    root = log_in("root")
    expect is_refused(root.delete("/trainers/admin"), "is_admin")
    expect log_in("admin").delete("/me").status() == 204
    wait(1m)
    expect stored_rows("appointments").size == 1
    expect root.delete("/trainers/tess").status() == 204 and stored_rows("appointments").is_empty()
  })
}

test "an earlier admin keeps their rights until that account is deleted, along with its games"
    with scenarios {
  with_server(() => {
    (thief, _) = (log_in("admin"), sign_up("tess"))
    start(["ADMIN_NAME=root", "ADMIN_PASSWORD=root password"])
    expect thief.put("/trainers/tess", "").status() == 204 and makes_a_game(thief)

    expect log_in("admin").delete("/me").status() == 204
    expect thief.delete("/trainers/tess").status() == 401
    expect anonymous().post("/login", "name=admin&password=admin+password", :form).status() == 401
    wait(1m)
    expect stored_rows("games").is_empty()
  })
}

test "a server that has never had an admin starts, and lets nobody make a game" with scenarios {
  with_server_and_no_admin(() => {
    first = sign_up("admin")
    expect not makes_a_game(first) and first.put("/trainers/admin", "").status() == 403
  })
}
