// Small murals and walls for the other tests.
import random { Rng }
import ./cans { Can }
import ./geometry { Rect, Slot }
import ./mural { Mural, Plan }
import ./palette { Paint, Palette }
import ./raster { Raster }
import ./supplies { Supplies }
import ./wall { Wall }

pub fn colors() -> Palette {
  [
    Paint { symbol: ".", name: "plaster", hex: "#f4efe6" },
    Paint { symbol: "r", name: "red", hex: "#d1495b" },
    Paint { symbol: "b", name: "blue", hex: "#00798c" },
  ]
}

// Ann's plan for this wall.
pub fn plan_on(take wall: Wall) -> Plan {
  Plan { title: "River", organizer: "ann", wall, palette: colors() }
}

// A plan whose panels are 3 cells by 3.
pub fn plan(columns: Int, rows: Int, openings: List<Rect> = []) -> Plan {
  plan_on(Wall { columns, rows, panel_width: 3, panel_height: 3, openings })
}

// A plan whose panels are 5 cells by 3. Each window covers the whole place at a column and a row.
pub fn wide_plan(columns: Int, rows: Int, windows: [(Int, Int)] = []) -> Plan {
  openings = windows.map(((column, row)) => Rect { x: 5 * column, y: 3 * row, width: 5, height: 3 })
  plan_on(Wall { columns, rows, panel_width: 5, panel_height: 3, openings })
}

// The same plan, with only plaster and blue.
pub fn without_red(plan: Plan) -> Plan { Plan { ..plan, palette: [colors()[0], colors()[2]] } }

// README.md's first mural, with a third color that nobody uses.
pub fn river() -> Plan {
  door = Rect { x: 8, y: 1, width: 1, height: 2 }
  wall = Wall { columns: 2, rows: 1, panel_width: 5, panel_height: 3, openings: [door] }
  Plan { ..plan_on(wall), palette: [colors()[0], colors()[2], colors()[1]] }
}

pub fn supplies() -> Supplies {
  cans: List<Can> = [
    Can { ml: 250, price: 600 },
    Can { ml: 750, price: 1400 },
    Can { ml: 2500, price: 3500 },
  ]
  Supplies { cell_mm: 500, coats: 2, coverage: 8, spare_percent: 10, cans }
}

// A raster in the symbols of `colors`, with its top left cell at `left` and `top`.
pub fn drawn(left: Int, top: Int, rows: [Str]) -> Raster {
  area = Rect { x: left, y: top, width: rows[0].size, height: rows.size }
  Raster.of(area, (x, y) => ".rb".find(rows[y - top][x - left]).map(at => u8(at)))
}

// A new mural, whose plan hasn't been through the checks in planning.stet.
pub fn mural_of(plan: Plan, artists: [Text]) -> Mural {
  Mural(plan, plan.wall.paintable_slots(), artists)
}

// Returns none if the openings leave too few panels.
pub fn random_mural(edit rng: Rng) -> Mural? {
  names: List<Text> = ["ann", "bo", "cy", "dee"]
  (wall, artists) = (random_wall(edit rng), names[..2 + rng.below(3)])
  slots = wall.paintable_slots()
  if slots.size < artists.size or not slots.any(a => slots.any(b => a.touches(b))) { return none }
  mural_of(plan_on(wall), artists)
}

fn random_wall(edit rng: Rng) -> Wall {
  (columns, rows, strip_depth) = (2 + rng.below(3), 1 + rng.below(3), 1 + rng.below(2))
  panel_width = 2 * strip_depth + 1 + rng.below(2)
  panel_height = 2 * strip_depth + 1 + rng.below(2)
  (width, height) = (columns * panel_width, rows * panel_height)

  var openings = List<Rect>()
  for _ in 0..rng.below(3) {
    (x, y) = (rng.below(width), rng.below(height))
    openings.push(Rect { x, y, width: 1 + rng.below(width - x), height: 1 + rng.below(height - y) })
  }

  // Half of the walls have a panel left out, so that the later ones' numbers are out of step.
  if rng.below(2) == 0 {
    (x, y) = (rng.below(columns) * panel_width, rng.below(rows) * panel_height)
    openings.push(Rect { x, y, width: panel_width, height: panel_height })
  }

  Wall { columns, rows, panel_width, panel_height, strip_depth, openings }
}

// The slots of a wall that's drawn with an "o" for each panel and a space for each gap.
pub fn slots_of(rows: [Str]) -> List<Slot> {
  var slots = List<Slot>()
  for row, marks in rows {
    for column, mark in marks.bytes {
      if mark == 'o' { slots.push(Slot { column, row }) }
    }
  }

  slots
}

pub fn slots_around(gaps: [Bool], columns: Int) -> List<Slot> {
  var slots = List<Slot>()
  for at, is_gap in gaps {
    if not is_gap { slots.push(Slot { column: at % columns, row: at / columns }) }
  }

  slots
}

pub type ArtistCount = Int where 2 <= it <= 6

pub fn numbered_artists(count: Size) -> List<Text> { List.filled_by(count, at => "{at}") }
