// These tests run the real server on a simulated network, disk and clock.
import server/access_test { Customer }
import server/request_search
import server/scenarios { TestClient, anonymous, as_user, day, kill, start, wait }

fn with_server(scenario: fn()) { scenarios.run(main, scenario) }

fn sign_up(name: Str) -> TestClient {
  as_user(name).with_login(anonymous().post("/join", "name={name}&password={name}+password", :form))
}

fn log_in(name: Str) -> TestClient {
  as_user(name)
    .with_login(anonymous().post("/login", "name={name}&password={name}+password", :form))
}

test "a game is made once for each idempotency key, and survives a crash" with scenarios {
  with_server(() => {
    tess = sign_up("tess").with_header("idempotency-key", "k")
    made = tess.post("/games", `{"title":"May"}`)
    expect made.status() == 201 and made.int_at("rooms") == 20 and made.int_at("rounds") == 6

    kill()
    start([])
    expect tess.post("/games", `{"title":"May"}`).text_at("id") == made.text_at("id")
    expect tess.get("/games").int_at("games.size") == 1
  })
}

test "a game with an impossible setup is refused" with scenarios {
  with_server(() => {
    tess = sign_up("tess")
    for body in [
      `{"title":" "}`,
      `{"title":"a\nb"}`,
      `{"title":"May","rooms":0}`,
      `{"title":"May","rounds":21}`,
      `{"title":"May","compensation":-1}`,
      `{"title":"May","compensation":0.001}`,
      `{"title":"May","seed":-1}`,
    ] {
      expect tess.post("/games", body).status() == 400
    }
  })
}

test "a trainer pages through their games, newest first, and deletes one" with scenarios {
  with_server(() => {
    (tess, ann) = (sign_up("tess"), sign_up("ann"))
    may = tess.post("/games", `{"title":"May"}`).text_at("id")
    _ = tess.post("/games", `{"title":"June"}`)

    first = tess.get("/games?limit=1")
    expect first.text_at("games.0.title") == "June"
    expect tess.get("/games?from={first.text_at("next")}").text_at("games.0.id") == may
    expect ann.get("/games").int_at("games.size") == 0

    expect ann.get("/games/{may}").status() == 404 and ann.delete("/games/{may}").status() == 404
    expect tess.get("/games/{may}").text_at("title") == "May"
    expect tess.delete("/games/{may}").status() == 204 and tess.get("/games/{may}").status() == 404
  })
}

// The next two tests find each route by themselves, starting from what this does.
fn set_up_customer(name: Str) -> Customer {
  (trainer, spare) = (sign_up(name), log_in(name))
  Customer { people: [trainer], leavers: [(spare, spare.new_request("POST", "/logout", ""))] }
}

test "each route keeps games apart" with scenarios {
  set_time_limit(5m)
  access_test.run(with_server, set_up_customer)
}

// This fails if a generated request breaks a rule in state.stet, causes a panic or gets a 500.
test "no sequence of requests breaks a rule" (seed: request_search.Seed) with scenarios {
  request_search.run(with_server, seed, set_up_customer)
}

test "an old session needs the password to delete the account" with scenarios {
  with_server(() => {
    ann = sign_up("ann")
    wait(day)
    expect ann.delete("/me").status() == 403
    expect ann.call("DELETE", "/me", `{"password":"ann password"}`).status() == 204
  })
}
