// Closing a round, and which plans count when it closes.
import sim
import tasks
import server/scenarios { kill, start, wait }
import ../main { with_server }
import ./helpers {
  GameSetup, TestGame, flat, is_refused, open_hotel, set_up_game, sign_up_class, small, texts_in,
  usual,
}

test "the trainer closes each round in turn, and a late plan is refused" with scenarios {
  with_server(() => {
    (tess, ann, bo) = sign_up_class()
    game = set_up_game(tess, [ann, bo])
    expect ann.post("{game.path}/rounds/1/close", "").status() == 403
    expect is_refused(game.close(2), "round_not_open")

    expect game.close(1).int_at("open_round") == 2
    expect is_refused(game.close(1), "round_not_open")
    expect is_refused(game.seal(ann, 1, flat(1)), "round_not_open")

    expect game.close(2).int_at("open_round") == 3
    expect game.close(3).text_at("stage") == "finished"
    expect is_refused(game.close(4), "round_not_open")
  })
}

test "a round's crowd is rounded up, so the smallest game has a traveler in each" with scenarios {
  with_server(() => {
    (tess, ann, bo) = sign_up_class()
    for seed in [1, 2] {
      game = set_up_game(tess, [ann, bo], GameSetup { rooms: 1, rounds: 20, seed }, :finished)
      for round in 1..=20 {
        expect tess.get("{game.path}/rounds/{round}").int_at("travelers") == 1
      }
    }
  })
}

// Plays each round of a game of two, and returns all that its trainer sees of them.
fn rounds_shown(game: TestGame, take_turns: fn(Int)) -> List<Text> {
  List.filled_by(2, i => {
    round = i + 1
    take_turns(round)
    expect game.close(round).status() == 200
    game.trainer.get("{game.path}/rounds/{round}").json_at("hotels")
  })
}

test "joining first, sealing first, waiting and revising all change nothing" with scenarios {
  with_server(() => {
    (tess, ann, bo) = sign_up_class()
    setup = GameSetup { rooms: 10, rounds: 2, seed: 5 }
    first = set_up_game(tess, [ann, bo], setup)
    ann_first = rounds_shown(first, round => {
      for player in [ann, bo] { _ = first.seal(player, round, flat(100)) }
    })

    second = set_up_game(tess, [bo, ann], GameSetup { ..setup, names: ["Birch", "Alder"] })
    bo_first = rounds_shown(second, round => {
      _ = second.seal(bo, round, flat(100))
      wait(1h)
      for price in [1, 100] { _ = second.seal(ann, round, flat(price)) }
    })

    expect ann_first == bo_first
  })
}

test "who joins second doesn't decide the winner, even with two odd Greek names" with scenarios {
  with_server(() => {
    (tess, ann, bo) = sign_up_class()
    (plain, greek) = (["Alder", "Birch"], ["\u{1fb3} \u{301}", "\u{3b1}\u{3b9} \u{301}"])
    players = [ann, bo]
    for (first, second) in [(0, 1), (1, 0)] {
      setup = GameSetup { ..small, names: [plain[first], plain[second]] }
      game = set_up_game(tess, [players[first], players[second]], setup, :finished)
      expect texts_in(tess.get("{game.path}/report"), "hotels", ["name", "accounts.earnings"])
        == ["Alder 1500.00", "Birch 1050.00"]

      lobby =
        set_up_game(tess, [players[first]], GameSetup { ..small, names: [greek[first]] }, :lobby)
      expect is_refused(open_hotel(players[second], lobby.code, greek[second]), "name_taken")
    }
  })
}

type Player = ann | bo
type Town = may | june
type Price = Int where 1 <= it <= 3
type Move = seal(Town, Player, Price) | seal_late(Town, Player) | close(Town) | crash
type Moves = List<Move> where it.size <= 14

// The model of a game of three rounds. `prices` has each player's latest price.
data GameModel { path: Text, round: Int = 1, prices: [Int; 2] = [150, 150] }

// Ann and Bo play two games at once, and their hotels are in a different order in each.
test "each closing has the last price that each player sealed in that game" (moves: Moves)
    with scenarios {
  with_server(() => {
    (tess, ann, bo) = sign_up_class()
    june = GameSetup { title: "June", rooms: 1, rounds: 3, names: ["Birch", "Alder"] }
    var games =
      [usual, june].map(setup => GameModel { path: set_up_game(tess, [ann, bo], setup).path })

    players = [ann, bo]
    for move in moves + [:close(:may), :close(:june)] {
      match move {
        :seal(town, player, price) => {
          edit game = games[Int(town)]
          reply = players[Int(player)].put("{game.path}/rounds/{game.round}/plan", flat(price))
          expect reply.status() == if game.round <= 3 { 200 } else { 409 }
          game.prices[Int(player)] = price
        }
        :seal_late(town, player) => {
          game = games[Int(town)]
          if game.round == 1 { continue }
          reply = players[Int(player)].put("{game.path}/rounds/{game.round - 1}/plan", flat(9))
          expect is_refused(reply, "round_not_open")
        }
        :close(town) => {
          edit game = games[Int(town)]
          if game.round > 3 { continue }
          round = "{game.path}/rounds/{game.round}"
          expect tess.post("{round}/close", "").status() == 200
          game.round += 1

          shown = tess.get(round)
          for player, price in game.prices {
            hotel = if town is :may { player } else { 1 - player }
            expect shown.text_at("hotels.{hotel}.prices.0") == "{price}.00"
          }
        }
        :crash => {
          kill()
          start([])
        }
      }
    }
  })
}

test "when a plan and two closings race, the round closes once, with the plan if it was accepted"
    with scenarios {
  with_server(() => {
    (tess, ann, bo) = sign_up_class()
    game = set_up_game(tess, [ann, bo])
    round = "{game.path}/rounds/1"
    statuses = simulate(only: [], () => tasks.map_index(3, i => {
      if i == 0 { ann.put("{round}/plan", flat(99)).status() } else { game.close(1).status() }
    }))

    expect statuses[1..].sorted() == [200, 409] and statuses[0] is 200 | 409
    expect tess.get(game.path).int_at("open_round") == 2
    price = tess.get(round).text_at("hotels.0.prices.0")
    expect price == if statuses[0] == 200 { "99.00" } else { "150.00" }
  })
}

test "whatever fails, an accepted plan counts, and a retry closes the round just once"
    with scenarios {
  with_server(() => {
    (tess, ann, bo) = sign_up_class()
    game = set_up_game(tess, [ann, bo])
    round = "{game.path}/rounds/1"
    (sealed, closed) = simulate(() => (ann.put("{round}/plan", flat(99)), game.close(1)))

    was_saved = tess.get(round).status() == 200
    if closed.end is :status(200) { expect was_saved }
    expect game.close(1).status() == if was_saved { 409 } else { 200 }
    expect tess.get(game.path).int_at("open_round") == 2
    if sealed.end is :status(200) {
      expect tess.get(round).text_at("hotels.0.prices.0") == "99.00"
    }
  })
}
