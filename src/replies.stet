// The reply to each GET and to a replay, as a function of the saved data and the caller.
// privacy.stet proves what these don't give away, so a handler should only pass its inputs on.
import error
import json { Json }
import server/http { SignedIn }
import ./access { Viewer }
import ./changes { Changes }
import ./closing { Closing }
import ./game { Game, Refusal, Rooms, Round, Seed, Setup }
import ./money { Compensation }
import ./plan { Plan }
import ./replay { Replay }
import ./report { Report }
import ./results { Results }
import ./state { State }
import ./week { Day }

pub data HotelView { name: Text, is_yours: Bool, has_sealed: Bool? }

// What's on each night, so that players can tell which will be busy.
pub data Event { night: Day, event: Text, percent_of_crowd: Int }

pub data GameView is Json {
  id: Text,
  title: Text,
  rooms: Rooms,
  rounds: Round,
  compensation: Compensation,
  stage: Text,
  open_round: Round?,
  hotels: List<HotelView>,
  week: List<Event>,
  // Only the trainer gets these. A player who had the seed could work out every traveler.
  code: Text?,
  seed: Seed?,
}

pub fn game_view(state: State, viewer: Viewer) -> GameView {
  game = viewer.game
  Setup { rooms, rounds, compensation, seed } = game.setup
  (stage, open_round) = match game.stage {
    :lobby => ("lobby", none)
    :open(round) => ("open", some(round))
    :finished => ("finished", none)
  }

  hotels = List.filled_by(game.hotels.size, at => HotelView {
    name: game.hotels[at].name,
    is_yours: viewer.hotel() == at,
    has_sealed: access.has_sealed(state, viewer, at),
  })

  GameView {
    id: viewer.id(),
    title: game.title,
    rooms,
    rounds,
    compensation,
    stage,
    open_round,
    hotels,
    week: Day.all.map(day => Event { night: day, event: day.event, percent_of_crowd: day.draw }),
    code: viewer.if_trainer(game.code),
    seed: viewer.if_trainer(seed),
  }
}

pub fn one_game(state: State, caller: SignedIn<Text>, id: Str) -> GameView {
  game_view(state, access.viewer_for(state, caller, id))
}

pub type PageSize = Int where 1 <= it <= 200

pub data GameList { games: List<GameView>, next: Text? }
pub GameList is Json { writes_null = true }

pub fn games(state: State, caller: SignedIn<Text>, from: Str, limit: PageSize) -> GameList {
  claim if succeeds {
    every shown in result.games { one_game(state, caller, shown.id) == shown }
  }

  (viewers, next) = access.page_of_games(state.games, caller, from, limit)
  GameList { games: viewers.map(viewer => game_view(state, viewer)), next }
}

pub fn own_plan(state: State, caller: SignedIn<Text>, id: Str, round: Round) -> Plan {
  viewer = access.viewer_for(state, caller, id)
  viewer.require_player()
  error.found(access.own_plan(state, viewer, round))
}

pub fn round_results(state: State, caller: SignedIn<Text>, id: Str, round: Round) -> Results {
  claim if succeeds { result.round == round }

  viewer = access.viewer_for(state, caller, id)
  closings = access.known_closings(state, viewer)
  if round > closings.size { fail error.not_found("that round hasn't closed") }
  results.view(viewer, closings[..round])
}

pub fn final_report(state: State, caller: SignedIn<Text>, id: Str) -> Report {
  claim succeeds
    == (state.saved_game(id) is some(game)
      and game.stage is :finished
      and game.has_member(caller.id))

  // It's the report of this game, from all of its rounds.
  claim if succeeds {
    state.saved_game(id) is some(game) and any closings: List<Closing> {
      state.are_closings(closings, id, game.setup.rounds) and result == report.of(game, closings)
    }
  }

  viewer = access.viewer_for(state, caller, id)
  if viewer.game.stage is not :finished { fail Refusal.not_finished.to_error() }
  report.of(viewer.game, access.closings(state, viewer))
}

// The body is read last, so that no refusal of it says anything about someone else's game.
pub fn replayed_report(
  state: State,
  caller: SignedIn<Text>,
  id: Str,
  body: http.Later<Changes>,
) -> Replay {
  claim if body.read() returns asked {
    succeeds
      == (state.saved_game(id) is some(game)
        and game.stage is :finished
        and game.has_member(caller.id)
        and every change in asked.changes {
          change.fits(game.hotels, game.setup.rooms, game.setup.rounds, game.hotel_of(caller.id))
        })
  }

  // No change in it overbooks a night by more than the hotel's rooms.
  claim if succeeds {
    state.saved_game(id) is some(game) and every change in body.read().changes {
      if change.overbook is some(count) { count <= game.setup.rooms }
    }
  }

  // It's a replay of this game, from all of its rounds, with the changes that were asked for.
  claim if succeeds {
    state.saved_game(id) is some(game) and any closings: List<Closing> {
      state.are_closings(closings, id, game.setup.rounds)
        and result == replay.of(
          game.hotels,
          game.setup,
          closings,
          changes.by_hotel(
            body.read().changes,
            game.hotels,
            game.setup.rooms,
            game.setup.rounds,
            game.hotel_of(caller.id),
          ),
        )
    }
  }

  viewer = access.viewer_for(state, caller, id)
  if viewer.game.stage is not :finished { fail Refusal.not_finished.to_error() }
  Game { hotels, setup, .. } = viewer.game
  by_hotel =
    changes.by_hotel(body.read().changes, hotels, setup.rooms, setup.rounds, viewer.hotel())
  replay.of(hotels, setup, access.closings(state, viewer), by_hotel)
}
