// Cells, rectangles of cells, and places in the grid of panels. All count from 0 at the top left.
import json { Json }

pub const max_panels_across = 32
pub const max_panel_length = 64
const max_wall_length = max_panels_across * max_panel_length

pub type Coordinate = Int where 0 <= it < max_wall_length
pub type Length = Int where 1 <= it <= max_wall_length

pub data Rect is Json { x: Coordinate, y: Coordinate, width: Length, height: Length }

// The first column and the first row past the rectangle.
pub fn Rect.right(self) -> Int { @x + @width }
pub fn Rect.bottom(self) -> Int { @y + @height }

pub fn Rect.has(self, x: Int, y: Int) -> Bool { @x <= x < @right() and @y <= y < @bottom() }

type GridIndex = Int where 0 <= it < max_panels_across

// A panel's place on the wall, counted in panels.
pub data Slot { column: GridIndex, row: GridIndex }

// Whether the two share an edge. Meeting at a corner doesn't count.
pub fn Slot.touches(self, other: Slot) -> Bool {
  (@column - other.column).abs() + (@row - other.row).abs() == 1
}
