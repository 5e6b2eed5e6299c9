// The routes for making, finding, joining, starting and deleting games.
import codec
import json { Json }
import server/http { Created, Reply, Request, Response, SignedIn }
import server/private_rows { Private }
import server/verbs { Verbs }
import ./access { Viewer }
import ./game { Game, Name, Rooms, Round, Seed, Setup }
import ./money { Compensation }
import ./state { database, State }
import ./week { Day }

pub fn add_routes(edit router: http.Router<Text>) {
  router.write("POST /games", create)
  router.read("GET /games", list)
  router.read("GET /games/:id", show)
  router.write("DELETE /games/:id", delete)
  router.write("POST /hotels", join)
  router.write("POST /games/:id/start", start)
}

pub data HotelView { name: Text, is_yours: Bool, has_sealed: Bool? }

// What's on each night, so that players can tell which will be busy.
pub data Event { night: Day, event: Text, percent_of_crowd: Int }

pub data GameView is Json {
  id: Text,
  title: Text,
  rooms: Rooms,
  rounds: Round,
  compensation: Compensation,
  stage: Text,
  open_round: Round?,
  hotels: List<HotelView>,
  week: List<Event>,
  // Only the trainer gets these. A player who had the seed could work out every traveler.
  code: Text?,
  seed: Seed?,
}

pub fn view(state: State, viewer: Viewer) -> GameView {
  game = viewer.game
  Setup { rooms, rounds, compensation, seed } = game.setup
  (stage, open_round) = match game.stage {
    :lobby => ("lobby", none)
    :open(round) => ("open", some(round))
    :finished => ("finished", none)
  }

  var hotels = List<HotelView>()
  for at, hotel in game.hotels {
    has_sealed = access.has_sealed(state, viewer, at)
    hotels.push(HotelView { name: hotel.name, is_yours: viewer.hotel() == at, has_sealed })
  }

  GameView {
    id: viewer.id(),
    title: game.title,
    rooms,
    rounds,
    compensation,
    stage,
    open_round,
    hotels,
    week: Day.all.map(day => Event { night: day, event: day.event, percent_of_crowd: day.draw }),
    code: viewer.if_trainer(game.code),
    seed: viewer.if_trainer(seed),
  }
}

data NewGame is Json {
  title: Name,
  rooms: Rooms = 20,
  rounds: Round = 6,
  compensation: Compensation = 200,
  seed: Seed? = none,
}

fn create(caller: SignedIn<Text>, request: Request, new: NewGame) -> Response {
  NewGame { title, rooms, rounds, compensation, .. } = new
  setup = Setup { rooms, rounds, compensation, seed: new.seed else Random.below(game.seed_count) }

  database.write(request, caller, (state, tx) => {
    id = tx.new_id()
    code = codec.base32(Random.bytes(10))
    state.games.insert(id, Private(id, Game { title, trainer: tx.user_id, code, setup }))
    Created(view(state, access.writer_for(state, tx, id))).respond()
  })
}

fn show(caller: SignedIn<Text>, request: Request, id: Str) -> GameView {
  database.read(request, state => view(state, access.viewer_for(state, caller, id)))
}

type PageSize = Int where 1 <= it <= 200
data Wanted is http.Query { from: Text = "", limit: PageSize = 50 }

data GameList { games: List<GameView>, next: Text? }
GameList is Json { writes_null = true }

fn list(caller: SignedIn<Text>, request: Request, wanted: Wanted) -> GameList {
  database.read(request, state => {
    newest_first = state.games.all_with_key(it => it.member, caller.id).reversed()
    page = newest_first.page(wanted.from, wanted.limit, (id, _) => id)
    games = page.items.map(id => view(state, access.viewer_for(state, caller, id)))
    GameList { games, next: page.next }
  })
}

fn delete(caller: SignedIn<Text>, request: Request, id: Str) -> Response {
  database.write(request, caller, (state, tx) => {
    access.writer_for(state, tx, id).require_trainer()
    state.remove_game(id)
    http.empty(204)
  })
}

data NewHotel is Json { code: Text, name: Name }

fn join(caller: SignedIn<Text>, request: Request, new: NewHotel) -> Response {
  database.write(request, caller, (state, tx) => {
    (id, found) = access.game_with_code(state, new.code.upper_ascii())
    var game = found
    game.join(tx.user_id, new.name) catch refusal { fail refusal.to_error() }
    state.put_game(id, game)
    Created(view(state, access.writer_for(state, tx, id))).respond()
  })
}

fn start(caller: SignedIn<Text>, request: Request, id: Str) -> Response {
  database.write(request, caller, (state, tx) => {
    viewer = access.writer_for(state, tx, id)
    viewer.require_trainer()
    var game = viewer.game
    game.start() catch refusal { fail refusal.to_error() }
    state.put_game(id, game)
    http.json_of(200, view(state, access.writer_for(state, tx, id)))
  })
}
