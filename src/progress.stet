// Proves that a mural is never stuck, from its first panel to its unveiling. Nothing calls this
// code.
import server/members { Members }
import ./access { Visit }
import ./notation
import ./panel_routes
import ./raster { Raster }
import ./state { State }
import ./unveiling_routes { Unveiling }

// The artist of an open panel can always finish it, by sending back the rows that they're shown.
pub fn the_sketch_is_accepted(edit state: State, artist: Str, id: Str, number: Int) {
  proved require state.is_valid()
  proved require state.murals.row(id)?.panels.get(number) is some(panel)
    and panel.artist == artist
    and panel.status is :open
  claim succeeds

  sketch = panel_routes.easel_reply(state, artist, id, number).rows
  proof if access.visit(state, artist, id) returns visit {
    if visit.own_panel(number) returns own {
      if state.drawings.easel(own) returns easel {
        notation.rows_spell_one_raster(sketch, easel.canvas, own.mural.plan)
      }
    }
  }

  panel_routes.finish_panel(edit state, artist, id, number, sketch)
}

// A quiet organizer can't keep a finished wall hidden. Each artist's ask is saved, and the last of
// them unveils it.
pub fn the_artists_can_unveil(edit state: State, people: Members, artist: Str, id: Str) {
  proved require state.murals.row(id) is some(mural)
    and mural.panels.all(panel => panel.status is :finished)
    and mural.panels.any(panel => panel.artist == artist)
  claim succeeds
  claim state.murals.row(id) is some(mural)
    and (mural.is_unveiled
      or (mural.asked_to_unveil.has(artist) and any panel in mural.panels {
        panel.artist != mural.plan.organizer
          and people.get(panel.artist) is not none
          and not mural.asked_to_unveil.has(panel.artist)
      }))

  _ = unveiling_routes.ask_to_unveil(edit state, people, artist, id)
}

// Joining a wall never finds a drawing missing, or a paintable cell without a color.
pub fn joining_never_panics(state: State, visit: Visit) -> Raster {
  proved require state.is_valid() and state.murals.row(visit.mural_id) == visit.mural
  claim never panics

  prove state.drawings.agree_with(visit.mural_id, visit.mural)
  state.drawings.design(visit)
}

// Once a mural is unveiled, all of its crew are sent it.
pub fn the_unveiling_is_sent(state: State, people: Members, member_id: Str, id: Str) -> Unveiling {
  proved require state.is_valid()
  proved require state.murals.row(id) is some(mural)
    and mural.is_unveiled
    and (member_id == mural.plan.organizer or mural.panels.any(panel => panel.artist == member_id))
  claim succeeds

  unveiling_routes.unveiling(state, people, member_id, id)
}
