// Small murals for the other tests.
import ./geometry { Rect }
import ./mural { Plan }
import ./palette { Paint, Palette }
import ./picture { Picture }
import ./wall { Wall }

pub fn colors() -> Palette {
  [
    Paint { symbol: ".", name: "plaster", hex: "#f4efe6" },
    Paint { symbol: "r", name: "red", hex: "#d1495b" },
    Paint { symbol: "b", name: "blue", hex: "#00798c" },
  ]
}

// Ann's plan for a wall whose panels are 3 cells by 3.
pub fn plan(columns: Int, rows: Int, openings: List<Rect> = []) -> Plan {
  wall = Wall { columns, rows, panel_width: 3, panel_height: 3, openings }
  Plan { title: "River", organizer: "ann", wall, palette: colors() }
}

// A picture in the symbols of `colors`, with its top left cell at `left` and `top`.
pub fn drawn(left: Int, top: Int, rows: [Str]) -> Picture {
  area = Rect { x: left, y: top, width: rows[0].size, height: rows.size }
  Picture.of(area, (x, y) => ".rb".find(rows[y - top][x - left]).map(at => u8(at)))
}
