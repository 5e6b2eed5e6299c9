// The routes for making a game.
import json { Json }
import server/http { Created, Reply, Request, Response, SignedIn }
import server/private_rows { Private }
import server/verbs { Verbs }
import ./game { Game, Name, Rooms, Round, Seed, Setup }
import ./money { Compensation }
import ./state { database }

pub fn add_routes(edit router: http.Router<Text>) { router.write("POST /games", create) }

data GameView is Json {
  id: Text,
  title: Text,
  rooms: Rooms,
  rounds: Round,
  compensation: Compensation,
  seed: Seed,
}

fn view(id: Str, game: Game) -> GameView {
  Setup { rooms, rounds, compensation, seed } = game.setup
  GameView { id, title: game.title, rooms, rounds, compensation, seed }
}

data NewGame is Json {
  title: Name,
  rooms: Rooms = 20,
  rounds: Round = 6,
  compensation: Compensation = 200,
  seed: Seed? = none,
}

fn create(caller: SignedIn<Text>, request: Request, new: NewGame) -> Response {
  NewGame { title, rooms, rounds, compensation, .. } = new
  setup = Setup { rooms, rounds, compensation, seed: new.seed else Random.below(game.seed_count) }

  database.write(request, caller, (state, tx) => {
    id = tx.new_id()
    created = Game { title, trainer: tx.user_id, setup }
    state.games.insert(id, Private(id, created))
    Created(view(id, created)).respond()
  })
}
