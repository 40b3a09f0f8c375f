// Who may do what. Handlers reach a mural through a Visit, and don't test the caller themselves.
import error
import ./mural { Mural }
import ./refusal { Refusal }
import ./state { State }

// A mural, as it's been looked up by one of its crew.
pub check Visit { pub mural_id: Text, pub mural: Mural, pub member_id: Text }

// Anyone outside the crew gets 404, as if the mural didn't exist.
pub fn visit(state: State, member_id: Str, mural_id: Str) -> Visit {
  mural = error.found(state.murals.get(mural_id))
  if not mural.crew().has(member_id) { fail error.not_found() }
  Visit { mural_id, mural, member_id }
}

pub fn Visit.permit_organizing(self) {
  if @member_id != @mural.plan.organizer { fail Refusal.not_organizer.error() }
}
