// Deleting an account: the password that it takes, and what goes with the account.
import json
import sim
import tasks
import server/scenarios {
  BodyType, Reply, TestClient, anonymous, as_user, day, kill, move_clock, start, stored_rows, wait,
}
import ../game { Stage }
import ../main { with_server }
import ./helpers {
  GameSetup, Sealed, TestGame, cheap_alder, flat, game_ids, is_forbidden, is_refused, log_in,
  open_hotel, set_up_game, sign_up, sign_up_class, sign_up_trainer, texts_in,
}

fn delete_with(member: TestClient, password: Str) -> Reply {
  member.call("DELETE", "/me", json.object().put("password", password).finish())
}

test "an old session needs the password to delete the account" with scenarios {
  with_server(() => {
    ann = sign_up("ann")
    wait(day)
    expect ann.delete("/me").status() == 403
    expect ann.call("DELETE", "/me", `{"password":"a wrong guess"}`).status() == 403
    expect ann.call("DELETE", "/me", `{"password":"ann password"}`).status() == 204
  })
}

test "a wrong password deletes nothing, even just after logging in" with scenarios {
  with_server(() => {
    (tess, ann, bo) = sign_up_class()
    game = set_up_game(tess, [ann, bo])
    expect is_forbidden(delete_with(tess, "not my password"), "bad_password")
    wait(1m)
    expect tess.get(game.path).status() == 200 and ann.get(game.path).status() == 200

    expect delete_with(tess, "tess password").status() == 204
    wait(1m)
    expect ann.get(game.path).status() == 404 and bo.delete("/me").status() == 204
  })
}

// Each way to send a password that isn't Ann's, or that isn't even text.
const wrong_passwords: List<(Text, BodyType)> = [
  (`{"password":"Ann password"}`, :json),
  (`{"password":"ann password "}`, :json),
  (`{"password":" "}`, :json),
  (`{"password":"\u0000"}`, :json),
  (`{"password":12345678}`, :json),
  (`{"password":false}`, :json),
  (`{"password":["ann password"]}`, :json),
  (`{"password":"bo password"}`, :form),
  (` {"password":12345678}`, :form),
  ("password=bo+password", :form),
  ("password=+", :form),
  ("password=bo+password", :text),
]

const no_passwords: List<(Text, BodyType)> = [
  ("", :json),
  (`{}`, :json),
  (`{"password":null}`, :json),
  (`{"password":""}`, :json),
  ("password=", :form),
]

test "an account is deleted just by its own password, or by none in the first ten minutes"
    with scenarios {
  age = each(0s, 599s, 601s)
  with_server(() => {
    _ = sign_up("ann")
    for (body, body_type) in wrong_passwords {
      ann = log_in("ann")
      wait(age)
      expect is_forbidden(ann.call("DELETE", "/me", body, body_type), "bad_password")
      expect ann.get("/games").status() == 200
    }

    for at, (body, body_type) in no_passwords {
      member = sign_up("member{at}")
      wait(age)
      expect member.call("DELETE", "/me", body, body_type).status()
        == if age < 10m { 204 } else { 403 }
    }

    ann = log_in("ann")
    wait(age)
    expect delete_with(ann, "ann password").status() == 204
  })
}

test "a body that's cut short, or has two passwords, deletes nothing" with scenarios {
  with_server(() => {
    cy = sign_up("cy")
    for refused in [
      cy.call("DELETE", "/me", `{"password":"cy password"`),
      cy.call("DELETE", "/me", "password=&password=wrong", :form),
    ] {
      expect refused.status() == 400 and refused.text_at("error") == "bad_request"
    }

    expect cy.get("/games").status() == 200
  })
}

// Returns the status of each of eight guesses that are sent at once, and how long they all took.
fn guess_at(member: TestClient) -> (List<Int>, Int) {
  began = Clock.now()
  statuses = tasks.map_index(8, i => delete_with(member, "guess {i}").status())
  (statuses.sorted(), (Clock.now() - began).seconds())
}

test "wrong guesses are limited in a new session as they are in an old one" with scenarios {
  with_server(() => {
    ann = sign_up("ann")
    wait(1h)
    in_old_session = guess_at(ann)
    expect in_old_session.0.has(429) and guess_at(sign_up("bo")) == in_old_session
  })
}

test "in an old session, an empty password is treated just as none is" with scenarios {
  with_server(() => {
    (ann, bo) = (sign_up("ann"), sign_up("bo"))
    wait(1h)
    without = List.filled_by(20, _ => copy ann.delete("/me").body)
    wait(day)
    expect List.filled_by(20, _ => copy delete_with(bo, "").body) == without
  })
}

test "a wrong password deletes nothing after the clock has been set back" with scenarios {
  with_server(() => {
    ann = sign_up("ann")
    move_clock(-5m)
    expect is_forbidden(delete_with(ann, "a wrong guess"), "bad_password")
  })
}

test "a password that has a NUL in it still deletes its account" with scenarios {
  with_server(() => {
    joined = anonymous().post("/join", "name=ann&password=ann%00password", :form)
    ann = as_user("ann").with_login(joined)
    wait(1h)
    expect delete_with(ann, "ann\u{0}password").status() == 204
  })
}

test "a deleted account takes its hotel from a lobby, and a trainer's takes the game"
    with scenarios {
  with_server(() => {
    (tess, ann, bo) = sign_up_class()
    game = set_up_game(tess, [ann, bo], stage: :lobby)
    expect bo.delete("/me").status() == 204
    wait(1m)
    expect ann.get(game.path).int_at("hotels.size") == 1
    expect is_refused(game.start(), "too_few_hotels")

    expect tess.delete("/me").status() == 204
    wait(1m)
    expect ann.get(game.path).status() == 404
  })
}

test "a hotel stays in a started game when its player deletes their account" with scenarios {
  with_server(() => {
    (tess, ann, bo) = sign_up_class()
    game = set_up_game(tess, [ann, bo])
    expect bo.delete("/me").status() == 204
    wait(1m)
    expect ann.get(game.path).text_at("hotels.1.name") == "Birch"
  })
}

test "a hotel whose player has left keeps the plan of its last closed round" with scenarios {
  with_server(() => {
    (tess, ann, bo) = sign_up_class()
    game = set_up_game(tess, [ann, bo])
    _ = game.seal(bo, 1, flat(100))
    _ = game.close(1)
    _ = game.seal(bo, 2, flat(200))
    expect bo.delete("/me").status() == 204
    wait(1m)
    expect stored_rows("plans").is_empty()

    _ = game.close(2)
    expect ann.get("{game.path}/rounds/2").text_at("hotels.1.prices.0") == "100.00"
  })
}

test "a plan doesn't count in a closing that comes straight after its player has left"
    with scenarios {
  with_server(() => {
    (tess, ann, bo) = sign_up_class()
    game = set_up_game(tess, [ann, bo])
    round = "{game.path}/rounds/1"
    _ = bo.put("{round}/plan", flat(7))
    statuses = simulate(only: [], () => [bo.delete("/me").status(), game.close(1).status()])

    expect statuses == [204, 200]
    expect ann.get(round).text_at("hotels.1.prices.0") == "150.00"
  })
}

// How far each of some games has got: 0 is the lobby, and any other number is the open round.
type Progress = Int where 0 <= it <= 2
type Progresses = List<Progress> where 1 <= it.size <= 3

fn stage_at(progress: Progress) -> Stage {
  if progress == 0 { :lobby } else { :open(progress) }
}

// Birch's price is the round's number.
const tiny = GameSetup {
  rooms: 1,
  rounds: 2,
  plans: [1, 2].map(round => Sealed { hotel: "Birch", round, plan: flat(round) }),
}

test "from the moment that a player's account is deleted, every game goes on without them" (
  progresses: Progresses,
) with scenarios {
  with_server(() => {
    (tess, ann, bo) = sign_up_class()
    games = progresses.map(progress => set_up_game(tess, [ann, bo], tiny, stage_at(progress)))
    moves = simulate(only: [], () => {
      expect bo.delete("/me").status() == 204
      tasks.map_index(games.size, i => {
        if progresses[i] == 0 { games[i].start() } else { games[i].close(progresses[i]) }
      })
    })

    for i, progress in progresses {
      if progress == 0 {
        expect is_refused(moves[i], "too_few_hotels")
      } else {
        price = ann.get("{games[i].path}/rounds/{progress}").text_at("hotels.1.prices.0")
        expect price == if progress == 1 { "150.00" } else { "1.00" }
      }
    }
  })
}

type Part = runs | plays | stays_out
type Parts = List<(Part, Progress)> where it.size <= 5

// Di leaves. She has a part in some games, or none, and Ann plays in them all.
test "a deleted account's games and hotels all go, and nothing else does, even after a kill" (
  games: Parts,
  is_killed: Bool,
) with scenarios {
  with_server(() => {
    (di, tess) = (sign_up_trainer("di"), sign_up_trainer("tess"))
    (ann, bo) = (sign_up("ann"), sign_up("bo"))
    paths = games.map(((part, progress)) => {
      trainer = if part is :runs { di } else { tess }
      rival = if part is :plays { di } else { bo }
      set_up_game(trainer, [ann, rival], tiny, stage_at(progress)).path
    })

    before = paths.map(path => ann.get(path).body)
    expect di.delete("/me").status() == 204
    if is_killed {
      kill()
      start([])
    }

    wait(1m)
    var plans = 0, closings = 0
    for i, (part, progress) in games {
      seen = ann.get(paths[i])
      if part is :runs {
        expect seen.status() == 404
      } else if part is :plays and progress == 0 {
        expect texts_in(seen, "hotels", ["name"]) == ["Alder"]
      } else {
        expect seen.body == before[i]
        closings += max(progress - 1, 0)
        if part is :stays_out { plans += progress }
      }
    }

    expect stored_rows("plans").size == plans and stored_rows("closings").size == closings
    expect stored_rows("appointments").size == 1
  })
}

test "a game or a hotel that's made just as its member leaves goes too" with scenarios {
  with_server(() => {
    (tess, ann, bo) = sign_up_class()
    game = set_up_game(tess, [ann, bo], stage: :lobby)
    di = sign_up_trainer("di")
    statuses = simulate(only: [], () => tasks.map_index(3, i => match i {
      0 => di.delete("/me").status()
      1 => di.post("/games", `{"title":"June"}`).status()
      else => open_hotel(di, game.code, "Damson").status()
    }))

    expect statuses[0] == 204 and statuses[1..].all(status => status is 201 | 401)
    wait(1m)
    expect game.hotel_names() == ["Alder", "Birch"] and stored_rows("games").size == 1
  })
}

test "a deleted account leaves no appointment, even one that's made at that moment" with scenarios {
  with_server(() => {
    (admin, tess) = (log_in("admin"), sign_up("tess"))
    statuses = simulate(only: [], () => tasks.map_index(2, i => {
      if i == 0 { admin.put("/trainers/tess", "").status() } else { tess.delete("/me").status() }
    }))

    expect statuses[0] is 204 | 404 and statuses[1] == 204
    wait(1m)
    expect stored_rows("appointments").is_empty()
  })
}

test "a hotel whose player has left can be changed, after a restart" with scenarios {
  with_server(() => {
    (tess, ann, bo) = sign_up_class()
    game = set_up_game(tess, [ann, bo], cheap_alder, :finished)
    expect bo.delete("/me").status() == 204
    kill()
    start([])
    cheaper = game.replay(ann, `{"hotel":"Birch","price":90}`)
    expect texts_in(cheaper, "hotels", ["name", "accounts.earnings", "difference"])
      == ["Birch 990.00 -510.00", "Alder 390.00 -398.00"]

    // Ann's sealed plan goes with her account, but it's still the one that was in force.
    expect ann.delete("/me").status() == 204
    expect game.replay(tess, `{"hotel":"Birch","price":90}`).body == cheaper.body
  })
}

test "a rematch leaves out a player who has deleted their account, and frees their hotel's name"
    with scenarios {
  with_server(() => {
    (tess, ann, bo) = sign_up_class()
    game = set_up_game(tess, [ann, bo], cheap_alder, :finished)
    cy = sign_up("cy")
    expect bo.delete("/me").status() == 204
    next = game.rematch()
    expect next.hotel_names() == ["Alder"] and is_refused(next.start(), "too_few_hotels")
    expect open_hotel(cy, next.code, "Birch").status() == 201 and next.start().status() == 200
    expect cy.get(game.path).status() == 404
  })
}

test "someone who takes a deleted player's name doesn't get their hotel in a rematch"
    with scenarios {
  with_server(() => {
    (tess, ann, bo) = sign_up_class()
    game = set_up_game(tess, [ann, bo], cheap_alder, :finished)
    for player in [ann, bo] { expect player.delete("/me").status() == 204 }
    other_bo = sign_up("bo")
    expect game.rematch().hotel_names().is_empty() and game_ids(other_bo).is_empty()
  })
}

test "a rematch that races a player's leaving ends up without their hotel" with scenarios {
  with_server(() => {
    (tess, ann, bo) = sign_up_class()
    game = set_up_game(tess, [ann, bo], cheap_alder, :finished)
    replies = simulate(only: [], () => tasks.map_index(2, i => {
      if i == 0 { bo.delete("/me") } else { game.ask_rematch(tess) }
    }))

    expect replies[0].status() == 204 and TestGame(tess, replies[1]).hotel_names() == ["Alder"]
  })
}
