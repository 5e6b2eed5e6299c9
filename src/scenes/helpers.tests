// What the scenes in this folder share. A scene runs the real server on a simulated network, disk
// and clock, and each of the other files has the scenes on one subject.
import json
import server/scenarios { Reply, TestClient, anonymous, as_user }
import ../game { Stage }
import ../money { Money }

pub fn sign_up(name: Str) -> TestClient {
  as_user(name).with_login(anonymous().post("/join", "name={name}&password={name}+password", :form))
}

pub fn log_in(name: Str) -> TestClient {
  as_user(name)
    .with_login(anonymous().post("/login", "name={name}&password={name}+password", :form))
}

pub fn sign_up_trainer(name: Str) -> TestClient {
  trainer = sign_up(name)
  expect log_in("admin").put("/trainers/{name}", "").status() == 204
  trainer
}

// Returns Tess, who is a trainer, and then Ann and Bo.
pub fn sign_up_class() -> (TestClient, TestClient, TestClient) {
  (sign_up_trainer("tess"), sign_up("ann"), sign_up("bo"))
}

pub fn is_refused(reply: Reply, code: Str) -> Bool {
  reply.status() == 409 and reply.text_at("error") == code
}

pub fn is_forbidden(reply: Reply, code: Str) -> Bool {
  reply.status() == 403 and reply.text_at("error") == code
}

pub fn money_at(reply: Reply, path: Str) -> Money {
  Money.read(reply.text_at(path)) else panic("not money")
}

// Returns a text for each item of a list, which has these fields with spaces between them.
pub fn texts_in(reply: Reply, list: Str, fields: [Str]) -> List<Text> {
  List.filled_by(reply.int_at("{list}.size"), i => {
    fields.map(field => reply.text_at("{list}.{i}.{field}")).join(" ")
  })
}

// Returns where a hotel is in the report or the replay of a game between two.
pub fn line_of(report: Reply, name: Str) -> Text {
  if report.text_at("hotels.0.name") == name { "hotels.0" } else { "hotels.1" }
}

pub fn game_ids(member: TestClient) -> List<Text> {
  texts_in(member.get("/games"), "games", ["id"])
}

// A plan that's the same for every night.
pub fn flat(price: Int, overbook: Int? = none) -> Text {
  var plan = json.object().put("prices", List.filled(7, price))
  if overbook is some(count) { plan = plan.put("overbook", List.filled(7, count)) }
  plan.finish()
}

pub fn open_hotel(player: TestClient, code: Str, name: Str) -> Reply {
  player.post("/hotels", json.object().put("code", code).put("name", name).finish())
}

// A game on the server. Its methods act as its trainer, unless they're given someone else.
pub data TestGame { path: Text, code: Text, trainer: TestClient }

// `made` is the reply to the request that made the game.
pub fn TestGame.new(trainer: TestClient, made: Reply) -> TestGame {
  expect made.status() == 201
  TestGame { path: "/games/{made.text_at("id")}", code: made.text_at("code"), trainer }
}

pub fn TestGame.hotel_names(self) -> List<Text> {
  texts_in(@trainer.get(@path), "hotels", ["name"])
}

pub fn TestGame.start(self) -> Reply { @trainer.post("{@path}/start", "") }

pub fn TestGame.seal(self, player: TestClient, round: Int, plan: Str) -> Reply {
  player.put("{@path}/rounds/{round}/plan", plan)
}

pub fn TestGame.close(self, round: Int) -> Reply {
  @trainer.post("{@path}/rounds/{round}/close", "")
}

// `listed` has the changes, with commas between them.
pub fn TestGame.replay(self, caller: TestClient, listed: Str) -> Reply {
  caller.post("{@path}/replay", `{"changes":[` + listed + "]}")
}

pub fn TestGame.ask_rematch(self, caller: TestClient) -> Reply {
  caller.post("{@path}/rematch", "")
}

pub fn TestGame.rematch(self) -> TestGame { TestGame(@trainer, @ask_rematch(@trainer)) }

// A plan that a hotel's player seals as soon as its round opens.
pub data Sealed { hotel: Text, round: Int, plan: Text }

pub data GameSetup {
  title: Text = "May",
  rooms: Int,
  rounds: Int,
  compensation: Int? = none,  // The server chooses this and the seed, if they're none.
  seed: Int? = none,
  names: List<Text> = ["Alder", "Birch", "Cedar", "Elm"],  // The players take these in turn.
  plans: List<Sealed> = [],
}

pub const usual = GameSetup { rooms: 10, rounds: 3, seed: 987654321 }
pub const small = GameSetup { rooms: 2, rounds: 2, seed: 4 }

// Many scenes have this game's exact figures. In its report, Birch has 1500.00 and Alder 788.00.
pub const cheap_alder = GameSetup {
  ..small,
  plans: [Sealed { hotel: "Alder", round: 1, plan: flat(99, overbook: 1) }],
}

// Makes a game, has each player open a hotel in it, and plays it as far as `stage`.
pub fn set_up_game(
  trainer: TestClient,
  players: [TestClient],
  setup: GameSetup = usual,
  stage: Stage = :open(1),
) -> TestGame {
  var body =
    json.object().put("title", setup.title).put("rooms", setup.rooms).put("rounds", setup.rounds)
  if setup.compensation is some(amount) { body = body.put("compensation", amount) }
  if setup.seed is some(seed) { body = body.put("seed", seed) }

  game = TestGame(trainer, trainer.post("/games", body.finish()))
  for at, player in players {
    expect open_hotel(player, game.code, setup.names[at]).status() == 201
  }

  if stage is :lobby { return game }

  expect game.start().int_at("open_round") == 1
  for round in 1..=setup.rounds {
    for sealed in setup.plans.filter(it => it.round == round) {
      at = setup.names.find(sealed.hotel) else panic("no such hotel")
      expect game.seal(players[at], round, sealed.plan).status() == 200
    }

    if stage == :open(round) { break }
    expect game.close(round).status() == 200
  }

  game
}
