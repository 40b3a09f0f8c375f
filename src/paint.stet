// How much of each color a design needs.
import ./geometry { Rect }
import ./mural { Plan }
import ./raster { Raster }

pub spec fn cells_of_color(design: Raster, color: Int) -> Int {
  cells_of_color_in(design, design.area, color)
}

pub spec fn cells_of_color_in(design: Raster, area: Rect, color: Int) -> Int {
  range_list(area.y, area.bottom()).sum(y => in_row(design, area.x, area.right(), y, color))
}

spec fn in_row(design: Raster, left: Int, right: Int, y: Int, color: Int) -> Int {
  range_list(left, right).count(x => design.at(x, y) is some(used) and used == color)
}

// Returns the number of cells of each color, in the palette's order.
pub fn count(design: Raster, plan: Plan) -> List<Int> {
  proved require design.fits(plan.wall)
  claim result.size == plan.palette.size
  claim every color, cells in result { cells == cells_of_color(design, color) }
  claim result.sum() == plan.wall.uncovered_cells(design.area)

  count_in(design, design.area, plan)
}

// The same for a part of the design, such as one panel.
pub fn count_in(design: Raster, area: Rect, plan: Plan) -> List<Int> {
  proved require design.fits(plan.wall)
  require design.area.encloses(area)
  claim result.size == plan.palette.size
  claim every color, cells in result { cells == cells_of_color_in(design, area, color) }
  claim result.sum() == plan.wall.uncovered_cells(area)

  var counts = List.filled(plan.palette.size, 0)
  for y in area.y..area.bottom() {
    invariant every color, cells in counts {
      cells
        == range_list(area.y, y).sum(above => in_row(design, area.x, area.right(), above, color))
    }

    spec before = counts
    for x in area.x..area.right() {
      invariant every color, cells in counts {
        cells == before[color] + in_row(design, area.x, x, y, color)
      }

      if design.at(x, y) is some(color) { counts[color] += 1 }
    }
  }

  counts
}
