// Cells, rectangles of cells, and places in the grid of panels. All count from 0 at the top left.
import json { Json }

pub const max_panels_across = 32
pub const max_panel_length = 64
const max_wall_length = max_panels_across * max_panel_length

pub type Coordinate = Int where 0 <= it < max_wall_length
pub type Length = Int where 1 <= it <= max_wall_length

pub data Rect is Json { x: Coordinate, y: Coordinate, width: Length, height: Length }

// The first column and the first row past the rectangle.
pub fn Rect.right(self) -> Int { @x + @width }
pub fn Rect.bottom(self) -> Int { @y + @height }

pub fn Rect.has(self, x: Int, y: Int) -> Bool { @x <= x < @right() and @y <= y < @bottom() }

pub fn Rect.encloses(self, inner: Rect) -> Bool {
  @has(inner.x, inner.y) and @has(inner.right() - 1, inner.bottom() - 1)
}

// Searches in reading order, and returns the cell's x and y.
pub fn Rect.first_cell_where(self, is_wanted: pure fn(Int, Int) -> Bool) -> (Int, Int)? {
  claim if result is some((x, y)) { @has(x, y) and is_wanted(x, y) }
  claim if result is none {
    every x: Int, y: Int {
      if @has(x, y) { not is_wanted(x, y) }
    }
  }

  for y in @y..@bottom() {
    invariant every x: Int, above: Int {
      if @has(x, above) and above < y { not is_wanted(x, above) }
    }

    for x in @x..@right() {
      invariant every left in @x..x { not is_wanted(left, y) }

      if is_wanted(x, y) { return (x, y) }
    }
  }

  none
}

pub table Side | step_x: Int | step_y: Int {
  top          | 0           | -1
  right        | 1           | 0
  bottom       | 0           | 1
  left         | -1          | 0
}

// The band of cells just outside one side of the rectangle.
pub fn Rect.beyond(self, side: Side, depth: Length) -> Rect {
  match side {
    :top => Rect { ..self, y: @y - depth, height: depth }
    :right => Rect { ..self, x: @right(), width: depth }
    :bottom => Rect { ..self, y: @bottom(), height: depth }
    :left => Rect { ..self, x: @x - depth, width: depth }
  }
}

// The cell is straight across one of the panel's edges, and at most `depth` cells away.
pub spec fn is_along_edge(x: Int, y: Int, panel: Rect, depth: Int) -> Bool {
  (panel.x <= x < panel.right() and panel.y - depth <= y < panel.bottom() + depth)
    or (panel.y <= y < panel.bottom() and panel.x - depth <= x < panel.right() + depth)
}

type GridIndex = Int where 0 <= it < max_panels_across

// A panel's place on the wall, counted in panels.
pub data Slot { column: GridIndex, row: GridIndex }

// Whether the two share an edge. Meeting at a corner doesn't count.
pub fn Slot.touches(self, other: Slot) -> Bool {
  (@column - other.column).abs() + (@row - other.row).abs() == 1
}
