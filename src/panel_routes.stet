// The routes for one panel of a mural.
import json { Json }
import server/http { Request, Response, SignedIn }
import server/verbs { Verbs }
import ./access { OwnPanel }
import ./accounts
import ./dealing { Status }
import ./drawings { Easel }
import ./geometry { Rect, Side, is_along_edge }
import ./notation
import ./palette { Color, Palette }
import ./state { State, database }

pub fn add_routes(edit router: http.Router<Text>) {
  router.read("GET /murals/:id/panels/:number", show)
  router.write("PUT /murals/:id/panels/:number", finish)
  router.write("PUT /murals/:id/panels/:number/artist", set_artist)
}

pub data StripReply { side: Side, panel: Int, area: Rect, rows: List<Text> }

pub spec fn StripReply.shows(self, x: Int, y: Int, color: Color, palette: Palette) -> Bool {
  @area.has(x, y)
    and @rows.get(y - @area.y)?.get(x - @area.x) is some(symbol)
    and notation.stands_for(symbol, color, palette)
}

pub data EaselReply is Json {
  status: Status,
  area: Rect,
  palette: Palette,
  rows: List<Text>,
  strips: List<StripReply>,
}

pub fn show(caller: SignedIn<Text>, request: Request, id: Str, number: Int) -> EaselReply {
  claim before easel_reply(member_id: viewer) { viewer == caller.id }

  database.read(request, state => easel_reply(state, caller.id, id, number))
}

// privacy.stet covers this and `finish_panel`, so new logic goes in them and not in the handlers.
pub fn easel_reply(state: State, member_id: Str, id: Str, number: Int) -> EaselReply {
  // Each cell along the panel's edges that a neighbor has drawn is sent, with its own symbol.
  claim if state.is_valid() and succeeds {
    state.murals.row(id) is some(mural) and every neighbor in 0..mural.panels.size {
      every x: Int, y: Int {
        if neighbor != number
            and state.drawings.color_at(id, neighbor, x, y) is some(color)
            and is_along_edge(x, y, result.area, mural.plan.wall.strip_depth) {
          any strip in result.strips { strip.shows(x, y, color, mural.plan.palette) }
        }
      }
    }
  }

  own = access.visit(state, member_id, id).own_panel(number)
  describe(state.drawings.easel(own), own)
}

fn describe(easel: Easel, own: OwnPanel) -> EaselReply {
  claim result.area == own.area()
    and notation.spells(result.rows, easel.canvas, own.mural.plan.palette)
  claim result.strips.size == easel.strips.size and every at, strip in easel.strips {
    sent = result.strips[at]
    sent.panel == strip.neighbor
      and sent.area == strip.raster.area
      and notation.spells(sent.rows, strip.raster, own.mural.plan.palette)
  }

  claim every at, strip in easel.strips {
    every x: Int, y: Int {
      if strip.raster.at(x, y) is some(color) {
        result.strips[at].shows(x, y, color, own.mural.plan.palette)
      }
    }
  }

  palette = own.mural.plan.palette
  strips = easel.strips.map(strip => {
    rows = notation.write(strip.raster, palette)
    StripReply { side: strip.side, panel: strip.neighbor, area: strip.raster.area, rows }
  })

  rows = notation.write(easel.canvas, palette)
  EaselReply {
    status: own.mural.panels[own.number].status,
    area: own.area(),
    palette,
    rows,
    strips,
  }
}

data NewDrawing is Json { rows: List<Text> }

pub fn finish(
  caller: SignedIn<Text>,
  request: Request,
  id: Str,
  number: Int,
  new: NewDrawing,
) -> Response {
  database.write(request, caller, (state, tx) => {
    claim before finish_panel(member_id: artist) { artist == (old tx).user_id }

    finish_panel(edit state, tx.user_id, id, number, new.rows)
    http.empty(204)
  })
}

pub fn finish_panel(edit state: State, member_id: Str, id: Str, number: Int, rows: [Text]) {
  // What's saved is what the artist sent.
  claim if succeeds {
    state.murals.row(id) is some(mural)
      and state.drawings.saved(id, number) is some(drawing)
      and notation.spells(rows, drawing, mural.plan.palette)
  }

  own = access.visit(state, member_id, id).own_panel(number)
  state.edit_mural(id, mural => mural.finish(number))
  state.drawings.add(own, notation.read(rows, own.area(), own.mural.plan))
}

data NewArtist is Json { name: Text }

fn set_artist(
  caller: SignedIn<Text>,
  request: Request,
  id: Str,
  number: Int,
  new: NewArtist,
) -> Response {
  database.write(request, caller, (state, tx) => {
    access.visit(state, tx.user_id, id).permit_organizing(tx.members)
    artist = accounts.member_id(tx.members, "name", new.name)
    state.edit_mural(id, mural => mural.hand_over(number, artist))
    http.empty(204)
  })
}
