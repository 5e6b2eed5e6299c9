// Replaying a finished game with other choices.
import sim
import tasks
import server/scenarios { Reply, anonymous, set_disk_fault, stored_rows }
import ../main { with_server }
import ../money { Money }
import ./helpers {
  cheap_alder, is_refused, line_of, log_in, money_at, set_up_game, sign_up_class, small, texts_in,
}

// Returns each hotel's name, earnings and difference.
fn earned(replay: Reply) -> List<Text> {
  texts_in(replay, "hotels", ["name", "accounts.earnings", "difference"])
}

// Returns a line for each of the guests who explain a hotel's difference.
fn explained(replay: Reply, name: Str) -> List<Text> {
  texts_in(replay, "{line_of(replay, name)}.guests", ["guest", "was", "now", "difference"])
}

// Whether the replay is this report, apart from the fields that it adds.
fn has_report(replay: Reply, report: Reply) -> Bool {
  hotels = report.int_at("hotels.size")
  replay.int_at("hotels.size") == hotels
    and List.filled_by(hotels, at => "hotels.{at}").all(line => {
      replay.json_at(line).starts_with(report.json_at(line).trim_suffix("}") + `,"real_rank":`)
    })
}

fn ranks_of(replay: Reply, name: Str) -> (Int, Int, Money) {
  line = line_of(replay, name)
  (
    replay.int_at("{line}.rank"),
    replay.int_at("{line}.real_rank"),
    money_at(replay, "{line}.real_earnings"),
  )
}

test "only those in a game can replay it, and only once it has finished" with scenarios {
  with_server(() => {
    (tess, ann, bo) = sign_up_class()
    game = set_up_game(tess, [ann, bo], cheap_alder, :open(2))
    admin = log_in("admin")
    for listed in ["", `{"hotel":"Cedar","price":100}`, `{"price":0}`, "}"] {
      for member in [ann, tess] {
        expect is_refused(game.replay(member, listed), "not_finished")
      }

      expect game.replay(admin, listed).status() == 404
    }

    _ = game.close(2)
    no_game = admin.post("/games/none/replay", `{"changes":[]}`)
    for listed in ["", `{"hotel":"Cedar","price":100}`, `{"price":0}`, "}"] {
      refused = game.replay(admin, listed)
      expect refused.status() == 404 and refused.body == no_game.body
    }

    expect game.replay(anonymous(), "").status() == 401
  })
}

test "a replay with no changes has the real report" with scenarios {
  with_server(() => {
    (tess, ann, bo) = sign_up_class()
    game = set_up_game(tess, [ann, bo], cheap_alder, :finished)
    same = game.replay(bo, "")
    expect same.status() == 200 and has_report(same, bo.get("{game.path}/report"))
    expect earned(same) == ["Birch 1500.00 0.00", "Alder 788.00 0.00"]
    expect ranks_of(same, "Birch") == (1, 1, 1500) and ranks_of(same, "Alder") == (2, 2, 788)
    expect same.json_at("hotels.0.guests") == "[]" and same.json_at("hotels.1.guests") == "[]"
  })
}

test "Ann asks what a dearer Saturday would have earned, and the real game stays as it was"
    with scenarios {
  with_server(() => {
    (tess, ann, bo) = sign_up_class()
    game = set_up_game(tess, [ann, bo], cheap_alder, :finished)
    pages = ["/report", "/rounds/1", "/rounds/2"]
    before = pages.map(page => ann.get(game.path + page).body)

    dearer = game.replay(ann, `{"nights":["saturday"],"price":290}`)
    expect earned(dearer) == ["Birch 1350.00 -150.00", "Alder 770.00 -18.00"]
    expect money_at(dearer, "hotels.1.accounts.overbooking_cost") == 800
    expect dearer.json_at("hotels.1.guests.0")
      == `{"guest":"1-6","arrival":"friday","nights":3,"difference":488.00,`
        + `"was":"rival","now":"stayed"}`
    expect explained(dearer, "Alder") == [
      "1-6 rival stayed 488.00",
      "2-12 rival stayed 396.00",
      "1-3 stayed stayed 191.00",
      "1-2 stayed rival -198.00",
      "2-6 unbooked turned_away -400.00",
      "2-10 stayed rival -495.00",
    ]

    expect pages.map(page => ann.get(game.path + page).body) == before
  })
}

test "a change to one round doesn't carry into another" with scenarios {
  with_server(() => {
    (tess, ann, bo) = sign_up_class()
    game = set_up_game(tess, [ann, bo], cheap_alder, :finished)
    first = game.replay(ann, `{"rounds":[1],"overbook":0}`)
    expect earned(first) == ["Birch 1350.00 -150.00", "Alder 889.00 101.00"]
    expect explained(first, "Alder")
      == ["1-7 turned_away stayed 299.00", "1-3 stayed rival -198.00"]

    second = game.replay(ann, `{"rounds":[2],"overbook":0}`)
    expect earned(second)[1] == "Alder 592.00 -196.00"

    both = game.replay(ann, `{"overbook":0}`)
    expect earned(both) == ["Birch 1500.00 0.00", "Alder 693.00 -95.00"]
    expect explained(both, "Birch") == [
      "2-10 rival stayed 750.00",
      "1-3 rival stayed 300.00",
      "1-6 stayed unbooked -450.00",
      "2-12 stayed unbooked -600.00",
    ]
  })
}

test "a later change wins, and a minimum stay can be changed too" with scenarios {
  with_server(() => {
    (tess, ann, bo) = sign_up_class()
    game = set_up_game(tess, [ann, bo], cheap_alder, :finished)
    undone = game.replay(ann, `{"nights":["saturday"],"price":290},{"price":99}`)
    expect earned(undone) == ["Birch 1500.00 0.00", "Alder 788.00 0.00"]
    expect explained(undone, "Alder").is_empty() and explained(undone, "Birch").is_empty()

    fussy = game.replay(ann, `{"nights":["saturday"],"min_stay":3}`)
    expect earned(fussy)[1] == "Alder 91.00 -697.00"
    expect fussy.json_at("hotels.1.refused") == `{"sold_out":7,"min_stay":8}`
  })
}

test "anyone in the game may change several hotels, and gets what a real game would give"
    with scenarios {
  with_server(() => {
    (tess, ann, bo) = sign_up_class()
    game = set_up_game(tess, [ann, bo], cheap_alder, :finished)
    listed = [
      `{"hotel":"Alder","price":150,"overbook":0}`,
      `{"hotel":"Alder","nights":["saturday"],"price":290}`,
      `{"hotel":"Birch","nights":["saturday"],"price":290}`,
    ].join(",")
    replayed = game.replay(tess, listed)
    expect earned(replayed) == ["Birch 1490.00 -10.00", "Alder 1480.00 692.00"]
    expect game.replay(bo, listed).body == replayed.body

    again = set_up_game(tess, [ann, bo], small)
    for player in [ann, bo] {
      _ = again.seal(player, 1, `{"prices":[150,150,150,150,150,290,150]}`)
    }

    for round in 1..=2 { _ = again.close(round) }
    expect has_report(replayed, tess.get("{again.path}/report"))
  })
}

test "hotels that tie in a replay share a rank, whatever their real ones were" with scenarios {
  with_server(() => {
    (tess, ann, bo) = sign_up_class()
    game = set_up_game(tess, [ann, bo], cheap_alder, :finished)
    empty = game.replay(bo, `{"price":1000},{"hotel":"Alder","price":1000}`)
    expect earned(empty) == ["Alder 0.00 -788.00", "Birch 0.00 -1500.00"]
    expect ranks_of(empty, "Alder") == (1, 2, 788) and ranks_of(empty, "Birch") == (1, 1, 1500)
    expect explained(empty, "Alder") == [
      "1-7 turned_away unbooked 200.00",
      "2-4 turned_away unbooked 200.00",
      "1-2 stayed unbooked -198.00",
      "1-3 stayed unbooked -198.00",
      "1-5 stayed unbooked -297.00",
      "2-10 stayed unbooked -495.00",
    ]
  })
}

test "an impossible replay is refused" with scenarios {
  with_server(() => {
    (tess, ann, bo) = sign_up_class()
    game = set_up_game(tess, [ann, bo], cheap_alder, :finished)
    expect game.replay(tess, `{"price":100}`).status() == 400
    for listed in [
      `{"hotel":"Cedar","price":100}`,
      `{"hotel":"alder","price":100}`,
      `{"rounds":[3],"price":100}`,
      `{"rounds":[0],"price":100}`,
      `{"rounds":[],"price":100}`,
      `{"nights":[],"price":100}`,
      `{"nights":["Saturday"],"price":100}`,
      `{"nights":[5],"price":100}`,
      `{"nights":["saturday"]}`,
      `{"price":0}`,
      `{"price":100000.01}`,
      `{"price":1.001}`,
      `{"price":[100]}`,
      `{"price":"cheap"}`,
      `{"min_stay":"2"}`,
      `{"min_stay":0}`,
      `{"min_stay":8}`,
      `{"overbook":-1}`,
      `{"overbook":201}`,
      `{"price":100,"min_stays":2}`,
      `{"price":100,"overbook":null}`,
      `{"price":100,"nights":null}`,
      `{"price":100,"hotel":null}`,
      `{"price":100},{}`,
      List.filled(201, `{"price":99}`).join(","),
    ] {
      expect game.replay(ann, listed).status() == 400
    }

    for body in ["", "[]", `{}`, `{"changes":null}`, `{"changes":[],"seed":5}`] {
      expect ann.post("{game.path}/replay", body).status() == 400
    }

    expect game.replay(ann, List.filled(200, `{"price":99}`).join(",")).status() == 200
  })
}

test "a replay saves nothing, not even its idempotency key, and works on a full disk"
    with scenarios {
  with_server(() => {
    (tess, ann, bo) = sign_up_class()
    game = set_up_game(tess, [ann, bo], cheap_alder, :finished)
    tables = ["games", "plans", "closings", "appointments"]
    before = tables.map(name => stored_rows(name))
    set_disk_fault(:full, optional: true)  // Nothing should run into it.

    with_key = ann.with_header("idempotency-key", "k")
    expect earned(game.replay(with_key, `{"overbook":0}`))[1] == "Alder 693.00 -95.00"
    expect earned(game.replay(with_key, ""))[1] == "Alder 788.00 0.00"
    expect tables.map(name => stored_rows(name)) == before
  })
}

test "replays that race the last closing and a deletion are each whole, or else refused"
    with scenarios {
  with_server(() => {
    (tess, ann, bo) = sign_up_class()
    game = set_up_game(tess, [ann, bo], cheap_alder, :open(2))
    asked = [
      (ann, `{"overbook":0}`, "Alder 693.00 -95.00"),
      (bo, `{"price":90}`, "Alder 390.00 -398.00"),
    ]

    _ = simulate(only: [], () => tasks.map_index(3, i => {
      if i == 2 {
        expect game.close(2).status() == 200 and tess.delete(game.path).status() == 204
        return
      }

      (player, listed, alder) = asked[i]
      for _ in 0..3 {
        reply = game.replay(player, listed)
        if reply.status() == 200 {
          expect earned(reply)[1] == alder
        } else {
          expect reply.status() == 404 or is_refused(reply, "not_finished")
        }
      }
    }))
  })
}
