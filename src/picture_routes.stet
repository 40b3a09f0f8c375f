// The route for looking at the wall, at any stage.
import server/http { Request, Response, SignedIn }
import server/verbs { Verbs }
import ./access
import ./drawings
import ./state { State, database }
import ./svg { Svg }

pub fn add_routes(edit router: http.Router<Text>) { router.read("GET /murals/:id/picture", show) }

// The document is written inside the read too, so that other requests don't wait for a large one.
pub fn show(caller: SignedIn<Text>, request: Request, id: Str) -> Response {
  claim before wall_picture(member_id: viewer) { viewer == caller.id }

  document = database.read(request, state => wall_picture(state, caller.id, id).document())
  http.bytes(200, "image/svg+xml", document.into_bytes())
}

// privacy.stet covers this, so new logic goes here and not in the handler.
pub fn wall_picture(state: State, member_id: Str, id: Str) -> Svg {
  // All of the crew get it at any stage, and nobody else does.
  claim succeeds == (access.visit(state, member_id, id) returns _)

  // It has the saved color of each cell that the caller may see, and is gray in the rest.
  claim if state.is_valid() and succeeds {
    access.visit(state, member_id, id) returns visit
      and state.drawings.are_seen_in(state.drawings.view(visit), visit)
      and result.shows(state.drawings.view(visit), visit.mural.plan)
  }

  // Once the wall is unveiled, it's the unveiled design.
  claim if state.is_valid() and succeeds {
    access.visit(state, member_id, id) returns visit
      and if state.drawings.design(visit) returns design { result.shows(design, visit.mural.plan) }
  }

  visit = access.visit(state, member_id, id)
  view = state.drawings.view(visit)
  proof if state.is_valid() and state.drawings.design(visit) returns design {
    drawings.unveiled_view_is_the_design(state.drawings, visit, view, design)
  }

  Svg.of(view, visit.mural.plan)
}
