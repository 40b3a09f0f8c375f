// The routes for unveiling a finished wall, and for looking at it afterward.
import json { Json }
import server/http { Accepted, Reply, Request, Response, SignedIn }
import server/members { Members }
import server/rules
import server/verbs { Verbs }
import ./access
import ./mural { Mural }
import ./notation
import ./paint
import ./palette { Paint }
import ./raster { Raster }
import ./shapes { Run }
import ./state { State, database }

pub fn add_routes(edit router: http.Router<Text>) {
  router.write("POST /murals/:id/unveiling", unveil)
  router.read("GET /murals/:id/unveiling", show)
}

pub data PaintReply { symbol: Text, name: Text, hex: Text, cells: Int }

pub data ShapeReply {
  symbol: Text,
  cells: Int,
  panels: List<Int>,
  artists: List<Text?>,
  runs: List<Run>,
}

pub data Unveiling is Json {
  title: Text,
  rows: List<Text>,
  shapes: List<ShapeReply>,
  paintable_cells: Int,
  paint: List<PaintReply>,
}

data Waiting is Json { waiting_for: List<Text> }

// The reply is worked out after the change, so that other writers don't wait for a large wall.
// Asking or unveiling twice counts once, so a retry needs no idempotency key.
fn unveil(caller: SignedIn<Text>, request: Request, id: Str) -> Response {
  waiting_for = database.change(rules.caller(caller), (state, tx) => {
    ask_to_unveil(edit state, tx.members, tx.user_id, id)
  })

  if not waiting_for.is_empty() { return Accepted(Waiting { waiting_for }).respond() }
  http.json_of(200, show(caller, request, id))
}

// Returns the names of those who still have to ask. If there are none, the wall is now unveiled.
pub fn ask_to_unveil(edit state: State, people: Members, member_id: Str, id: Str) -> List<Text> {
  visit = access.visit(state, member_id, id)
  visit.permit_asking_to_unveil(people)
  waiting_for = visit.unveiling_waits_for(people)
  state.edit_mural(id, mural => {
    if waiting_for.is_empty() { mural.unveil() } else { mural.record_ask(member_id) }
  })

  waiting_for
}

pub fn show(caller: SignedIn<Text>, request: Request, id: Str) -> Unveiling {
  claim before unveiling(member_id: viewer) { viewer == caller.id }

  people = database.members()
  database.read(request, state => unveiling(state, people, caller.id, id))
}

// privacy.stet covers this, so new logic goes here and not in the handlers.
pub fn unveiling(state: State, people: Members, member_id: Str, id: Str) -> Unveiling {
  // Each cell of each panel is sent with the symbol of the color that its artist gave it.
  claim if state.is_valid() and succeeds {
    state.murals.row(id) is some(mural) and every number, panel in mural.panels {
      every x: Int, y: Int {
        if mural.plan.wall.area_of(panel.slot).has(x, y) {
          result.rows.get(y)?.get(x) is some(symbol)
            and notation.stands_for(
              symbol,
              state.drawings.color_at(id, number, x, y),
              mural.plan.palette,
            )
        }
      }
    }
  }

  claim if succeeds {
    state.murals.row(id)?.plan.wall is some(wall)
      and result.paint.sum(needed => needed.cells) == wall.uncovered_cells(wall.area())
  }

  visit = access.visit(state, member_id, id)
  describe(state.drawings.design(visit), visit.mural, people)
}

fn describe(design: Raster, mural: Mural, people: Members) -> Unveiling {
  spec wall = mural.plan.wall
  proved require design.area == wall.area() and design.fits(wall)
  claim notation.spells(result.rows, design, mural.plan.palette)
  claim result.paint.size == mural.plan.palette.size and every color, needed in result.paint {
    needed.symbol == mural.plan.palette[color].symbol
      and needed.cells == paint.cells_of_color(design, color)
  }

  claim result.paintable_cells == wall.uncovered_cells(wall.area())
  claim result.paint.sum(needed => needed.cells) == result.paintable_cells

  plan = mural.plan
  counts = paint.count(design, plan)
  Unveiling {
    title: plan.title,
    rows: notation.write(design, plan.palette),
    shapes: shapes.spanning(design, mural).map(shape => ShapeReply {
      symbol: plan.palette[shape.color].symbol,
      cells: shape.cells,
      panels: shape.panels,
      artists: shape.artists.map(artist => people.get(artist)?.name),
      runs: shape.runs,
    }),
    paintable_cells: plan.wall.paintable_cells(design.area),
    paint: List.filled_by(counts.size, color => {
      Paint { symbol, name, hex } = plan.palette[color]
      PaintReply { symbol, name, hex, cells: counts[color] }
    }),
  }
}
