// The routes by which the admin appoints the members who may make games.
import server/http { Request, Response, SignedIn }
import server/verbs { Verbs }
import ./access
import ./state { Appointment, database }

pub fn add_routes(edit router: http.Router<Text>) {
  router.write("PUT /trainers/:name", appoint)
  router.write("DELETE /trainers/:name", withdraw)
}

fn appoint(caller: SignedIn<Text>, request: Request, name: Str) -> Response {
  database.write(request, caller, (state, tx) => {
    state.appointments.put(access.appointee(tx, name), Appointment {})
    http.empty(204)
  })
}

fn withdraw(caller: SignedIn<Text>, request: Request, name: Str) -> Response {
  database.write(request, caller, (state, tx) => {
    state.appointments.remove(access.appointee(tx, name))
    http.empty(204)
  })
}
