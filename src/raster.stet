// A rectangle of the wall with each cell's color: a drawing, a strip of one, or the whole design.
import server/store
import ./geometry { Rect }
import ./palette { Color, Paint }
import ./wall { Wall }

// A cell is none where there's a door or a window, or in a member's view, no color to show.
pub type Raster { pub readonly area: Rect, pub readonly rows: List<List<Color?>> }
  claim @rows.size == @area.height
  claim every row in @rows { row.size == @area.width }

pub Raster is store.Row

// Here and in `at`, x and y count from the wall's corner, and not from the raster's.
pub fn Raster.of(area: Rect, color_at: pure fn(Int, Int) -> Color?) -> Raster {
  claim result.area == area
  claim every x: Int, y: Int {
    if area.has(x, y) { result.at(x, y) == color_at(x, y) }
  }

  rows = List.filled_by(area.height, down => {
    List.filled_by(area.width, across => color_at(area.x + across, area.y + down))
  })

  Raster { area, rows }
}

// Returns none outside the raster too.
pub fn Raster.at(self, x: Int, y: Int) -> Color? {
  if @area.has(x, y) { @rows[y - @area.y][x - @area.x] } else { none }
}

// The raster has a color for each of its paintable cells, and for no other.
pub spec fn Raster.fits(self, wall: Wall) -> Bool {
  every x: Int, y: Int {
    if @area.has(x, y) { (@at(x, y) is not none) == wall.is_paintable(x, y) }
  }
}

pub spec fn Raster.keeps_to(self, palette: [Paint]) -> Bool {
  every x: Int, y: Int {
    if @at(x, y) is some(color) { color < palette.size }
  }
}

pub spec fn agree_at(first: Raster, second: Raster, x: Int, y: Int) -> Bool {
  opaque
  if first.area.has(x, y) { first.at(x, y) == second.at(x, y) } else { true }
}

pub proof fn same_cells_make_the_same_raster(first: Raster, second: Raster) {
  require first.area == second.area
  require every x: Int, y: Int { agree_at(first, second, x, y) }
  claim identical(first, second)

  area = first.area
  prove every down in 0..area.height { first.rows[down] == second.rows[down] } by {
    prove every across in 0..area.width {
      first.rows[down][across] == second.rows[down][across]
    } by {
      prove agree_at(first, second, area.x + across, area.y + down)
    }
  }
}
