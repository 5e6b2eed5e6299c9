// The routes for making, finding, joining, starting and deleting games, and for a rematch.
import codec
import json { Json }
import server/http { Created, Reply, Request, Response, SignedIn }
import server/private_rows { Private }
import server/verbs { Verbs }
import ./access
import ./game { Game, Rooms, Round, Seed, Setup }
import ./money { Compensation }
import ./names { NewName }
import ./rematch
import ./replies { GameList, GameView, PageSize }
import ./state { database, may_change_game }

pub fn add_routes(edit router: http.Router<Text>) {
  router.write("POST /games", create)
  router.read("GET /games", list)
  router.read("GET /games/:id", show)
  router.write("DELETE /games/:id", delete)
  router.write("POST /hotels", join)
  router.write("POST /games/:id/start", start)
  router.write("POST /games/:id/rematch", create_rematch)
}

fn draw_seed() -> Seed { Random.below(game.seed_count) }

fn draw_code() -> Text { codec.base32(Random.bytes(10)) }

data NewGame is Json {
  title: NewName,
  rooms: Rooms = 20,
  rounds: Round = 6,
  compensation: Compensation = 200,
  seed: Seed? = none,
}

fn create(caller: SignedIn<Text>, request: Request, body: http.Later<NewGame>) -> Response {
  database.write(request, caller, (state, tx) => {
    access.require_appointed(state, tx)
    NewGame { title, rooms, rounds, compensation, seed } = body.read()
    setup = Setup { rooms, rounds, compensation, seed: seed else draw_seed() }

    id = tx.new_id()
    code = draw_code()
    state.games.insert(id, Private(id, Game { title, trainer: tx.user_id, code, setup }))
    Created(replies.game_view(state, access.writer_for(state, tx, id))).respond()
  })
}

fn create_rematch(caller: SignedIn<Text>, request: Request, id: Str) -> Response {
  database.write(request, caller, (state, tx) => {
    new_id = tx.new_id()
    rematch.add(edit state, tx, id, new_id, draw_code(), draw_seed())
    Created(replies.game_view(state, access.writer_for(state, tx, new_id))).respond()
  })
}

fn show(caller: SignedIn<Text>, request: Request, id: Str) -> GameView {
  database.read(request, state => replies.one_game(state, caller, id))
}

data Wanted is http.Query { from: Text = "", limit: PageSize = 50 }

fn list(caller: SignedIn<Text>, request: Request, wanted: Wanted) -> GameList {
  database.read(request, state => replies.games(state, caller, wanted.from, wanted.limit))
}

fn delete(caller: SignedIn<Text>, request: Request, id: Str) -> Response {
  database.write(request, caller, (state, tx) => {
    access.writer_for(state, tx, id).require_trainer()
    state.remove_game(id)
    http.empty(204)
  })
}

data NewHotel is Json { code: Text, name: NewName }

fn join(caller: SignedIn<Text>, request: Request, new: NewHotel) -> Response {
  database.write(request, caller, (state, tx) => {
    (id, found) = access.game_with_code(state, new.code.upper_ascii())
    spec before = state
    var game = found
    game.join(tx.user_id, new.name) catch refusal { fail refusal.to_error() }
    state.put_game(id, game)

    // This is the store's rule for the edit, whose proof is steadier if it's taken by itself.
    prove may_change_game(tx.user_id, before.saved_game(id), state.saved_game(id))
    prove state.games.differs_only_at(before.games, id)
    Created(replies.game_view(state, access.writer_for(state, tx, id))).respond()
  })
}

fn start(caller: SignedIn<Text>, request: Request, id: Str) -> Response {
  database.write(request, caller, (state, tx) => {
    viewer = access.writer_for(state, tx, id)
    viewer.require_trainer()
    var game = viewer.game
    game.start() catch refusal { fail refusal.to_error() }
    state.put_game(id, game)
    http.json_of(200, replies.game_view(state, access.writer_for(state, tx, id)))
  })
}
