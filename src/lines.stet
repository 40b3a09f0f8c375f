// Continuing the lines that reach a panel from its neighbors. This module is given only their
// strips, so not even a refusal can tell an artist more.
import ./geometry { Rect }
import ./palette { Color, background }
import ./raster { Raster }
import ./wall { Wall }

// A line of this color lies in a strip, straight across an edge from the cell.
pub spec fn reaches(strips: [Raster], x: Int, y: Int, color: Color) -> Bool {
  color != background and any strip in strips {
    strip.at(x, y - 1) == color
      or strip.at(x + 1, y) == color
      or strip.at(x, y + 1) == color
      or strip.at(x - 1, y) == color
  }
}

// Each painted cell that a line reaches has that line's color, or at a corner, the other line's.
pub spec fn continues(drawing: Raster, strips: [Raster]) -> Bool {
  every x: Int, y: Int, line: Color {
    if drawing.at(x, y) is some(color) and reaches(strips, x, y, line) {
      reaches(strips, x, y, color)
    }
  }
}

// Returns the x and y of the first cell that fails to continue a line.
pub fn first_break(drawing: Raster, strips: [Raster]) -> (Int, Int)? {
  claim (result is none) == continues(drawing, strips)

  drawing.area.first_cell_where((x, y) => {
    color = drawing.at(x, y) else return false
    find_line(strips, x, y) is not none and find_line(strips, x, y, wanted: color) is none
  })
}

// The drawing that an artist starts from: all background, but for one cell of each arriving line.
pub fn sketch(wall: Wall, area: Rect, strips: [Raster]) -> Raster {
  // Whatever the neighbors have drawn, there's a drawing that will be accepted.
  claim result.area == area and result.fits(wall) and continues(result, strips)

  Raster.of(area, (x, y) => {
    if wall.is_paintable(x, y) { find_line(strips, x, y) else background } else { none }
  })
}

// Finds a line that reaches the cell, of the wanted color if one is given.
fn find_line(strips: [Raster], x: Size, y: Size, wanted: Color? = none) -> Color? {
  claim if result is some(line) { reaches(strips, x, y, line) and line == (wanted else line) }
  claim if result is none {
    every line: Color { not reaches(strips, x, y, wanted else line) }
  }

  for strip in strips {
    across = [strip.at(x, y - 1), strip.at(x + 1, y), strip.at(x, y + 1), strip.at(x - 1, y)]
    found = across.first_where(
      cell => cell is some(line) and line != background and line == (wanted else line)
    )
    if found is some(line) { return line }
  }

  none
}
