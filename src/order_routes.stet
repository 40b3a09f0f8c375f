// The route for an unveiled mural's paint order.
import server/http { Request, SignedIn }
import server/members { Members }
import server/verbs { Verbs }
import ./access
import ./order { Order }
import ./state { State, database }

pub fn add_routes(edit router: http.Router<Text>) { router.read("GET /murals/:id/order", show) }

pub fn show(caller: SignedIn<Text>, request: Request, id: Str) -> Order {
  claim before paint_order(member_id: viewer) { viewer == caller.id }

  people = database.members()
  database.read(request, state => paint_order(state, people, caller.id, id))
}

// privacy.stet covers this, so new logic goes here and not in the handler.
pub fn paint_order(state: State, people: Members, member_id: Str, id: Str) -> Order {
  // The order is right for the drawings as they were saved, and for the latest supplies.
  claim if succeeds {
    access.visit(state, member_id, id) returns visit
      and state.drawings.design(visit) returns design
      and state.supplies.row(id) is some(supplies)
      and result.has_enough_in_each_pot(design, visit.mural, supplies)
      and result.fills_the_pots(visit.mural.plan.palette, supplies)
  }

  // The crew is sent it once there's an unveiling and supplies, and nobody is before.
  claim succeeds
    == (access.visit(state, member_id, id) returns visit
      and visit.mural.is_unveiled
      and state.supplies.has(id))

  visit = access.visit(state, member_id, id)
  design = state.drawings.design(visit)
  order.work_out(design, visit.mural, visit.supplies(state), people)
}
