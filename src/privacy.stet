// Proves that no reply or refusal depends on a cell that its caller may not see. Nothing calls this
// code. It covers the five functions that read a drawing, and main.stet rules out any other.
import error
import server/members { Members }
import ./access
import ./drawings
import ./geometry { is_along_edge }
import ./mural { Mural }
import ./order_routes
import ./panel_routes
import ./picture_routes
import ./state { State }
import ./unveiling_routes

// Whether the viewer may know the color of this cell of this panel's drawing. It doesn't call
// access.stet or sight.stet, or a slip there would change the rule too.
spec fn may_see(mural: Mural, viewer: Str, number: Int, x: Int, y: Int) -> Bool {
  wall = mural.plan.wall
  if mural.is_unveiled {
    return viewer == mural.plan.organizer or any panel in mural.panels { panel.artist == viewer }
  }

  any at, own in mural.panels {
    own.artist == viewer
      and own.status is not :waiting
      and (at == number or is_along_edge(x, y, wall.area_of(own.slot), wall.strip_depth))
  }
}

// The two worlds have the same murals, but any cell that the viewer may not see can differ.
spec fn look_alike(first: State, second: State, viewer: Str) -> Bool {
  first.is_valid()
    and second.is_valid()
    and identical(first.murals, second.murals)
    and every id: Text, number: Int, x: Int, y: Int {
      if first.murals.row(id) is some(mural) and may_see(mural, viewer, number, x, y) {
        first.drawings.color_at(id, number, x, y) == second.drawings.color_at(id, number, x, y)
      }
    }
}

type Outcome<T> = replied(T) | refused(error.Error)

fn outcome<T>(reply: fn() -> T fails error.Error) -> Outcome<T> {
  :replied(reply() catch refusal { return :refused(refusal) })
}

// GET /murals/:id/panels/:number
pub fn a_panel_shows_nothing_hidden(
  first: State,
  second: State,
  viewer: Str,
  id: Str,
  number: Int,
) -> ProofOnly<Bool> fails nothing {
  proved require look_alike(first, second, viewer)
  claim result

  proof if access.visit(first, viewer, id) returns visit {
    if visit.own_panel(number) returns own {
      drawings.same_edges_make_the_same_easel(first.drawings, second.drawings, own)
    }
  }

  in_first = outcome(() => panel_routes.easel_reply(first, viewer, id, number))
  in_second = outcome(() => panel_routes.easel_reply(second, viewer, id, number))
  proof_only(identical(in_first, in_second))
}

// PUT /murals/:id/panels/:number
pub fn a_refused_drawing_shows_nothing_hidden(
  edit first: State,
  edit second: State,
  viewer: Str,
  id: Str,
  number: Int,
  rows: [Text],
) -> ProofOnly<Bool> fails nothing {
  proved require look_alike(first, second, viewer)
  claim result

  proof if access.visit(first, viewer, id) returns visit {
    if visit.own_panel(number) returns own {
      drawings.same_edges_make_the_same_easel(first.drawings, second.drawings, own)
    }
  }

  in_first = outcome(() => panel_routes.finish_panel(edit first, viewer, id, number, rows))
  in_second = outcome(() => panel_routes.finish_panel(edit second, viewer, id, number, rows))
  proof_only(identical(in_first, in_second))
}

// GET and POST /murals/:id/unveiling
pub fn the_unveiling_shows_nothing_hidden(
  first: State,
  second: State,
  people: Members,
  viewer: Str,
  id: Str,
) -> ProofOnly<Bool> fails nothing {
  proved require look_alike(first, second, viewer)
  claim result

  proof if access.visit(first, viewer, id) returns visit {
    prove access.visit(second, viewer, id) returns same and identical(same, visit)
    if first.drawings.design(visit) returns a and second.drawings.design(visit) returns b {
      drawings.same_cells_make_the_same_design(first.drawings, second.drawings, visit, a, b)
    }
  }

  in_first = outcome(() => unveiling_routes.unveiling(first, people, viewer, id))
  in_second = outcome(() => unveiling_routes.unveiling(second, people, viewer, id))
  proof_only(identical(in_first, in_second))
}

// GET /murals/:id/order
pub fn the_order_shows_nothing_hidden(
  first: State,
  second: State,
  people: Members,
  viewer: Str,
  id: Str,
) -> ProofOnly<Bool> fails nothing {
  proved require look_alike(first, second, viewer) and identical(first.supplies, second.supplies)
  claim result

  proof if access.visit(first, viewer, id) returns visit {
    prove access.visit(second, viewer, id) returns same and identical(same, visit)
    if first.drawings.design(visit) returns a and second.drawings.design(visit) returns b {
      drawings.same_cells_make_the_same_design(first.drawings, second.drawings, visit, a, b)
    }
  }

  in_first = outcome(() => order_routes.paint_order(first, people, viewer, id))
  in_second = outcome(() => order_routes.paint_order(second, people, viewer, id))
  proof_only(identical(in_first, in_second))
}

// GET /murals/:id/picture
pub fn the_picture_shows_nothing_hidden(
  first: State,
  second: State,
  viewer: Str,
  id: Str,
) -> ProofOnly<Bool> fails nothing {
  proved require look_alike(first, second, viewer)
  claim result

  proof if access.visit(first, viewer, id) returns visit {
    if first.drawings.view(visit) returns a and second.drawings.view(visit) returns b {
      drawings.same_sights_make_the_same_wall(first.drawings, second.drawings, visit, a, b)
    }
  }

  in_first = outcome(() => picture_routes.wall_picture(first, viewer, id))
  in_second = outcome(() => picture_routes.wall_picture(second, viewer, id))
  proof_only(identical(in_first, in_second))
}
