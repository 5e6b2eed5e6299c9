// The routes for playing the rounds, and for a finished game's report and replays. Sealing and
// closing name their round, so that a request that arrives late, or twice, can't act on the next
// one.
import server/http { Request, Response, SignedIn }
import server/verbs { Verbs }
import ./access
import ./changes { Changes }
import ./game { Round }
import ./plan { Plan }
import ./play
import ./replay { Replay }
import ./replies
import ./report { Report }
import ./results { Results }
import ./state { database }

pub fn add_routes(edit router: http.Router<Text>) {
  // allow(mass-assignment): a plan is just what its player chooses
  router.write("PUT /games/:id/rounds/:round/plan", seal)
  router.read("GET /games/:id/rounds/:round/plan", show_plan)
  router.read("GET /games/:id/rounds/:round", show_results)
  router.read("GET /games/:id/report", show_report)

  // The largest game's crowd may take longer than a request is usually given.
  router.with(http.Options { cpu: 2s }, group => {
    group.write("POST /games/:id/rounds/:round/close", close)

    // 200 changes that each name a hotel, its nights and its rounds can be more than the usual
    // body.
    group.with(http.Options { max_body: 1 << 20 }, roomy => {
      roomy.read("POST /games/:id/replay", show_replay)
    })
  })
}

fn seal(caller: SignedIn<Text>, request: Request, id: Str, round: Round, plan: Plan) -> Response {
  claim before play.seal(_, _, in_game, in_round, sealed) {
    in_game == id and in_round == round and sealed == plan
  }

  database.write(request, caller, (state, tx) => {
    play.seal(edit state, tx, id, round, plan)
    http.json_of(200, plan)
  })
}

fn show_plan(caller: SignedIn<Text>, request: Request, id: Str, round: Round) -> Plan {
  database.read(request, state => replies.own_plan(state, caller, id, round))
}

fn close(caller: SignedIn<Text>, request: Request, id: Str, round: Round) -> Response {
  claim before play.close(_, _, in_game, in_round) { in_game == id and in_round == round }

  database.write(request, caller, (state, tx) => {
    play.close(edit state, tx, id, round)
    http.json_of(200, replies.game_view(state, access.writer_for(state, tx, id)))
  })
}

fn show_results(caller: SignedIn<Text>, request: Request, id: Str, round: Round) -> Results {
  database.read(request, state => replies.round_results(state, caller, id, round))
}

fn show_report(caller: SignedIn<Text>, request: Request, id: Str) -> Report {
  database.read(request, state => replies.final_report(state, caller, id))
}

// A long `read` makes way for other requests, and holds up no change.
fn show_replay(
  caller: SignedIn<Text>,
  request: Request,
  id: Str,
  body: http.Later<Changes>,
) -> Replay {
  database.read(request, state => replies.replayed_report(state, caller, id, body))
}
