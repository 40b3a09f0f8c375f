// Who may do what. Handlers reach a mural through a Visit, and don't test the caller themselves.
import error
import server/members { Members }
import ./geometry { Rect }
import ./mural { Mural }
import ./refusal { Refusal }
import ./state { State }
import ./supplies { Supplies }

// A mural, as it's been looked up by one of its crew.
pub check Visit { pub mural_id: Text, pub mural: Mural, pub member_id: Text }

// Anyone outside the crew gets 404, as if the mural didn't exist.
pub fn visit(state: State, member_id: Str, mural_id: Str) -> Visit {
  claim succeeds
    == (state.murals.row(mural_id) is some(mural)
      and (member_id == mural.plan.organizer
        or mural.panels.any(panel => panel.artist == member_id)))
  claim if succeeds {
    result.member_id == member_id and result.mural_id == mural_id
  }

  claim if succeeds { state.murals.row(mural_id) == result.mural }

  mural = error.found(state.murals.get(mural_id))
  if not mural.crew().has(member_id) { fail error.not_found() }
  Visit { mural_id, mural, member_id }
}

// Once the organizer has deleted their account, any of the crew may stand in for them.
fn Visit.may_organize(self, people: Members) -> Bool {
  @member_id == @mural.plan.organizer or people.get(@mural.plan.organizer) is none
}

pub fn Visit.permit_organizing(self, people: Members) {
  if not @may_organize(people) { fail Refusal.not_organizer.error() }
}

// Until the wall is finished, an artist can't even ask.
pub fn Visit.permit_asking_to_unveil(self, people: Members) {
  claim succeeds == (@mural.is_finished() or @may_organize(people))

  if not @mural.is_finished() { @permit_organizing(people) }
}

// The names of the artists who still have to ask before the caller may unveil the wall, in the
// order of their lowest panels.
pub fn Visit.unveiling_waits_for(self, people: Members) -> List<Text> {
  claim result.is_empty()
    == (@mural.is_unveiled or @may_organize(people) or every panel in @mural.panels {
      not @needs_ask_from(panel.artist) or people.get(panel.artist) is none
    })

  if @mural.is_unveiled or @may_organize(people) { return [] }

  var names = List<Text>()
  for panel in @mural.panels {
    if @needs_ask_from(panel.artist) and people.get(panel.artist) is some(artist) {
      names.push_unique(artist.name)
    }
  }

  names
}

fn Visit.needs_ask_from(self, artist: Str) -> Bool {
  artist != @member_id
    and artist != @mural.plan.organizer
    and not @mural.asked_to_unveil.has(artist)
}

// A stand-in may only delete work that's their own, or whose artist's account is gone.
pub fn Visit.permit_deleting(self, people: Members) {
  @permit_organizing(people)
  has_others_work = @mural.panels.any(panel => {
    panel.status is :finished
      and panel.artist != @member_id
      and people.get(panel.artist) is not none
  })

  if has_others_work and @member_id != @mural.plan.organizer { fail Refusal.others_work.error() }
}

pub fn Visit.supplies(self, state: State) -> Supplies {
  state.supplies.get(@mural_id) else fail Refusal.no_supplies.error()
}

// A panel that has been dealt to the caller.
pub check OwnPanel { pub mural_id: Text, pub mural: Mural, pub number: Int }
  where 0 <= number < mural.panels.size

pub fn Visit.own_panel(self, number: Int) -> OwnPanel {
  claim succeeds
    == (@mural.panels.get(number) is some(panel)
      and panel.artist == @member_id
      and panel.status is not :waiting)
  claim if succeeds {
    result.mural_id == @mural_id and result.mural == @mural and result.number == number
  }

  panel = @mural.panel(number)
  if panel.artist != @member_id { fail Refusal.not_your_panel.error() }
  if panel.status is :waiting { fail Refusal.not_dealt.error() }
  OwnPanel { mural_id: @mural_id, mural: @mural, number }
}

pub fn OwnPanel.area(self) -> Rect { @mural.plan.wall.area_of(@mural.panels[@number].slot) }
