// The routes for a mural's supplies.
import server/http { Later, Request, Response, SignedIn }
import server/verbs { Verbs }
import ./access
import ./state { database }
import ./supplies { Supplies }

pub fn add_routes(edit router: http.Router<Text>) {
  router.write("PUT /murals/:id/supplies", set)
  router.read("GET /murals/:id/supplies", show)
}

// A plan never changes, so the supplies are checked against it before the change. Other writers
// then don't wait while a large wall is measured.
fn set(caller: SignedIn<Text>, request: Request, id: Str, sent: Later<Supplies>) -> Response {
  visit = access.visit(database.state(), caller.id, id)
  visit.permit_organizing(database.members())

  // allow(mass-assignment): the organizer sets every field of the supplies.
  new = sent.read()
  plan = visit.mural.plan
  request.compute(() => new.check_against(plan))

  database.write(request, caller, (state, tx) => {
    access.visit(state, tx.user_id, id).permit_organizing(tx.members)
    state.supplies.put(id, new)
    http.empty(204)
  })
}

fn show(caller: SignedIn<Text>, request: Request, id: Str) -> Supplies {
  database.read(request, state => access.visit(state, caller.id, id).supplies(state))
}
