// Plays whole murals at random, and judges them by the cells that the artists meant to paint.
import random { Rng }
import ./paint
import ./palette { Color }
import ./samples
import ./state { State }

type Painted = Map<(Int, Int), Color>

fn note_cells(edit painted: Painted, raster: Raster) {
  for down, row in raster.rows {
    for across, cell in row {
      if cell is some(color) {
        painted[(raster.area.x + across, raster.area.y + down)] = color
      }
    }
  }
}

// The painted cells from which a straight walk of `depth` steps ends in the area.
fn cells_near(take painted: Painted, area: Rect, depth: Int) -> Painted {
  painted.retain(((x, y), _) => {
    [-depth, depth].any(step => area.has(x + step, y) or area.has(x, y + step))
  })

  painted
}

// Each of the crew's view has the painted cells that are in or near a panel that they've been
// dealt.
fn check_views(state: State, painted: Painted) {
  mural = access.visit(state, "ann", "wall").mural
  wall = mural.plan.wall
  for member in mural.crew() {
    var expected = Painted(), shown = Painted()
    for panel in mural.panels {
      if panel.artist != member or panel.status is :waiting { continue }
      area = wall.area_of(panel.slot)
      for (x, y), color in painted {
        is_across = area.x <= x < area.right() and gap(y, area.y, area.bottom()) <= wall.strip_depth
        is_beside = area.y <= y < area.bottom() and gap(x, area.x, area.right()) <= wall.strip_depth
        if is_across or is_beside { expected[(x, y)] = color }
      }
    }

    note_cells(edit shown, state.drawings.view(access.visit(state, member, "wall")))
    expect shown == expected
  }
}

fn gap(at: Int, start: Int, end: Int) -> Int { max(start - at, at + 1 - end) }

// Continues one of the lines that reach each cell, and paints the other cells at random.
fn random_drawing(edit rng: Rng, canvas: Raster, painted: Painted) -> Raster {
  var cells = Painted()
  note_cells(edit cells, canvas)
  for (x, y) in cells.keys() {
    around = [(x - 1, y), (x + 1, y), (x, y - 1), (x, y + 1)]
    arriving = around.filter_map(place => copy painted.get(place)).filter(color => color != 0)
    cells[(x, y)] = rng.choice(arriving) else u8(rng.below(3))
  }

  Raster.of(canvas.area, (x, y) => cells.get((x, y)))
}

test "artists see exactly the strips, and the design is what they drew" (seed: u64) {
  var rng = random.new(seed), state = State {}, painted = Painted()
  planned = samples.random_mural(edit rng) else return
  plan = planned.plan
  state.murals.insert("wall", planned)
  for _ in planned.panels {
    panels = access.visit(state, "ann", "wall").mural.panels
    number = panels.find_last_where(panel => panel.status is :open) else panic("nothing is open")
    own = access.visit(state, panels[number].artist, "wall").own_panel(number)
    easel = state.drawings.easel(own)

    var shown = Painted()
    for strip in easel.strips { note_cells(edit shown, strip.raster) }
    expect shown == cells_near(painted, own.area(), plan.wall.strip_depth)

    drawing = random_drawing(edit rng, easel.canvas, painted)
    state.drawings.add(own, drawing)
    state.edit_mural("wall", mural => mural.finish(number))
    note_cells(edit painted, drawing)
    check_views(state, painted)
  }

  state.edit_mural("wall", mural => mural.unveil())
  design = state.drawings.design(access.visit(state, "ann", "wall"))
  var unveiled = Painted()
  note_cells(edit unveiled, design)
  expect unveiled == painted and paint.count(design, plan).sum() == painted.size
  for member in planned.crew() {
    expect state.drawings.view(access.visit(state, member, "wall")) == design
  }
}
