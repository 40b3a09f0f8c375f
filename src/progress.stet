// Proves that a mural is never stuck, from its first panel to its unveiling. Nothing calls this
// code.
import ./access
import ./notation
import ./panel_routes
import ./state { State }

// The artist of an open panel can always finish it, by sending back the rows that they're shown.
pub fn the_sketch_is_accepted(edit state: State, artist: Str, id: Str, number: Int) {
  proved require state.is_valid()
  proved require state.murals.row(id)?.panels.get(number) is some(panel)
    and panel.artist == artist
    and panel.status is :open
  claim succeeds

  sketch = panel_routes.easel_reply(state, artist, id, number).rows
  proof if access.visit(state, artist, id) returns visit {
    if visit.own_panel(number) returns own {
      if state.drawings.easel(own) returns easel {
        notation.rows_spell_one_picture(sketch, easel.canvas, own.mural.plan)
      }
    }
  }

  panel_routes.finish_panel(edit state, artist, id, number, sketch)
}
