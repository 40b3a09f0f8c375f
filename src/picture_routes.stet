// The route for looking at the wall, at any stage.
import server/http { Request, Response, SignedIn }
import server/verbs { Verbs }
import ./access
import ./state { State, database }
import ./svg { Svg }

pub fn add_routes(edit router: http.Router<Text>) { router.read("GET /murals/:id/picture", show) }

// The document is written inside the read too, so that other requests don't wait for a large one.
pub fn show(caller: SignedIn<Text>, request: Request, id: Str) -> Response {
  claim before wall_picture(member_id: viewer) { viewer == caller.id }

  document = database.read(request, state => wall_picture(state, caller.id, id).document())
  http.bytes(200, "image/svg+xml", document.into_bytes())
}

// privacy.stet covers this, so new logic goes here and not in the handler.
pub fn wall_picture(state: State, member_id: Str, id: Str) -> Svg {
  visit = access.visit(state, member_id, id)
  Svg.of(state.drawings.view(visit), visit.mural.plan)
}
