// The routes for playing a round. Each names its round, so that a request that arrives late, or
// twice, can't act on the next one.
import error
import server/http { Request, Response, SignedIn }
import server/private_rows { Private }
import server/verbs { Verbs }
import ./access
import ./game { Round }
import ./plan { Plan }
import ./state { database }

pub fn add_routes(edit router: http.Router<Text>) {
  // allow(mass-assignment): a plan is just what its player chooses
  router.write("PUT /games/:id/rounds/:round/plan", seal)
  router.read("GET /games/:id/rounds/:round/plan", show_plan)
}

fn seal(caller: SignedIn<Text>, request: Request, id: Str, round: Round, plan: Plan) -> Response {
  database.write(request, caller, (state, tx) => {
    viewer = access.writer_for(state, tx, id)
    viewer.require_player()
    viewer.game.require_open(round) catch refusal { fail refusal.to_error() }
    state.plans.put((id, round, tx.user_id), Private(tx.user_id, plan))
    http.json_of(200, plan)
  })
}

fn show_plan(caller: SignedIn<Text>, request: Request, id: Str, round: Round) -> Plan {
  database.read(request, state => {
    viewer = access.viewer_for(state, caller, id)
    viewer.require_player()
    error.found(access.own_plan(state, viewer, round))
  })
}
