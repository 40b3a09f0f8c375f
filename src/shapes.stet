// Tracing the shapes that several artists drew together.
import json { Json }
import ./geometry { Slot }
import ./mural { Mural }
import ./palette { Color, background }
import ./raster { Raster }

// Cells that lie side by side in one row, from x rightward.
pub data Run is Json { x: Int, y: Int, length: Int }

// All the cells of one color that are joined by their sides or corners.
pub data Shape {
  color: Color,
  cells: Int,
  panels: List<Int>,
  artists: List<Text>,  // in the order of their first panels
  runs: List<Run>,      // in reading order
}

// Returns the shapes that have more than one artist, largest first and otherwise in reading order.
pub fn spanning(design: Raster, mural: Mural) -> List<Shape> {
  var panel_numbers = Map<Slot, Int>()
  for number, panel in mural.panels { panel_numbers[panel.slot] = number }

  var shapes = List<Shape>(), untraced = copy design.rows
  for top in 0..design.area.height {
    for left in 0..design.area.width {
      color = untraced[top][left] else continue
      if color == background { continue }

      cells = lift_shape(edit untraced, left, top, color)
      slots = Set.of(cells.map(((x, y)) => mural.plan.wall.slot_at(x, y)))
      panels = slots.map(slot => panel_numbers[slot]).sorted()
      artists = Set.of(panels.map(number => mural.panels[number].artist)).keys()
      if artists.size > 1 {
        shapes.push(Shape { color, cells: cells.size, panels, artists, runs: runs_of(cells) })
      }
    }
  }

  shapes.sort_by(shape => -shape.cells)
  shapes
}

// Erases the shape that has this cell, and returns the x and y of each cell that it erased.
fn lift_shape(edit rows: [List<Color?>], left: Int, top: Int, color: Color) -> List<(Int, Int)> {
  var lifted = List<(Int, Int)>(), pending: List<(Int, Int)> = [(left, top)]
  rows[top][left] = none
  while pending.pop() is some((from_x, from_y)) {
    lifted.push((from_x, from_y))
    for y in from_y - 1..=from_y + 1 {
      for x in from_x - 1..=from_x + 1 {
        if 0 <= y < rows.size and 0 <= x < rows[y].size and rows[y][x] == color {
          rows[y][x] = none
          pending.push((x, y))
        }
      }
    }
  }

  lifted
}

fn runs_of(cells: [(Int, Int)]) -> List<Run> {
  var runs = List<Run>()
  for (x, y) in cells.sorted_by(((x, y)) => (y, x)) {
    if edit runs.last() is some(run) and run.y == y and run.x + run.length == x {
      run.length += 1
    } else {
      runs.push(Run { x, y, length: 1 })
    }
  }

  runs
}
