// The routes for playing a round. Each names its round, so that a request that arrives late, or
// twice, can't act on the next one.
import error
import server/http { Request, Response, SignedIn }
import server/verbs { Verbs }
import ./access
import ./closing
import ./game { Game, Refusal, Round }
import ./lobby
import ./plan { Plan }
import ./play
import ./report { Report }
import ./results { Results }
import ./state { database }

pub fn add_routes(edit router: http.Router<Text>) {
  // allow(mass-assignment): a plan is just what its player chooses
  router.write("PUT /games/:id/rounds/:round/plan", seal)
  router.read("GET /games/:id/rounds/:round/plan", show_plan)
  router.read("GET /games/:id/rounds/:round", show_results)
  router.read("GET /games/:id/report", show_report)

  // The largest game's crowd may take longer than a request is usually given.
  router.with(http.Options { cpu: 2s }, group => {
    group.write("POST /games/:id/rounds/:round/close", close)
  })
}

fn seal(caller: SignedIn<Text>, request: Request, id: Str, round: Round, plan: Plan) -> Response {
  claim before play.seal(_, _, in_game, in_round, sealed) {
    in_game == id and in_round == round and sealed == plan
  }

  database.write(request, caller, (state, tx) => {
    play.seal(edit state, tx, id, round, plan)
    http.json_of(200, plan)
  })
}

fn show_plan(caller: SignedIn<Text>, request: Request, id: Str, round: Round) -> Plan {
  database.read(request, state => {
    viewer = access.viewer_for(state, caller, id)
    viewer.require_player()
    error.found(access.own_plan(state, viewer, round))
  })
}

fn close(caller: SignedIn<Text>, request: Request, id: Str, round: Round) -> Response {
  claim before play.close(_, _, in_game, in_round) { in_game == id and in_round == round }

  database.write(request, caller, (state, tx) => {
    play.close(edit state, tx, id, round)
    http.json_of(200, lobby.view(state, access.writer_for(state, tx, id)))
  })
}

fn show_results(caller: SignedIn<Text>, request: Request, id: Str, round: Round) -> Results {
  database.read(request, state => {
    viewer = access.viewer_for(state, caller, id)
    closings = access.closings(state, viewer)
    if round > closings.size { fail error.not_found("that round hasn't closed") }
    results.view(viewer, closings[..round])
  })
}

fn show_report(caller: SignedIn<Text>, request: Request, id: Str) -> Report {
  database.read(request, state => {
    viewer = access.viewer_for(state, caller, id)
    if viewer.game.stage is not :finished { fail Refusal.not_finished.to_error() }
    report.of(viewer.game, access.closings(state, viewer))
  })
}
