// A wall: a grid of equal panels, less its doors and windows.
import json { Json }
import ./geometry { Rect, Slot, max_panel_length, max_panels_across }

const max_cells = 512 * 512

type PanelCount = Int where 1 <= it <= max_panels_across
type PanelLength = Int where 3 <= it <= max_panel_length
type StripDepth = Int where 1 <= it <= 8
type Openings = List<Rect> where it.size <= 100, "can't number more than 100"

pub data Wall is Json {
  columns: PanelCount,
  rows: PanelCount,
  panel_width: PanelLength,
  panel_height: PanelLength,
  strip_depth: StripDepth = 1,  // How many cells of a neighbor an artist sees, in from its edge.
  openings: Openings = [],      // Doors and windows, which may overlap each other.
}
  where columns * panel_width * rows * panel_height <= max_cells,
    "can't have more than 262,144 cells",
    2 * strip_depth < min(panel_width, panel_height), "has strips that would show all of a panel",
    openings.all(opening => {
      opening.right() <= columns * panel_width and opening.bottom() <= rows * panel_height
    }), "has an opening that goes past its edge"

// Only a new plan has to meet this. It isn't in the `where`, since a saved wall may not.
pub fn Wall.has_thin_strips(self) -> Bool {
  @strip_depth == 1 or 8 * @strip_depth <= min(@panel_width, @panel_height)
}

pub fn Wall.area(self) -> Rect {
  Rect { x: 0, y: 0, width: @columns * @panel_width, height: @rows * @panel_height }
}

pub fn Wall.area_of(self, slot: Slot) -> Rect {
  Rect {
    x: slot.column * @panel_width,
    y: slot.row * @panel_height,
    width: @panel_width,
    height: @panel_height,
  }
}

// The rules about neighbors rest on `Slot.touches`, so this ties it to the cells of the wall.
pub proof fn touching_is_sharing_an_edge(wall: Wall, first: Slot, second: Slot) {
  claim first.touches(second) == share_an_edge(wall.area_of(first), wall.area_of(second))
}

spec fn share_an_edge(a: Rect, b: Rect) -> Bool {
  side_by_side = (a.right() == b.x or b.right() == a.x) and a.y < b.bottom() and b.y < a.bottom()
  stacked = (a.bottom() == b.y or b.bottom() == a.y) and a.x < b.right() and b.x < a.right()
  side_by_side or stacked
}

// No cell is in two slots.
pub proof fn slots_never_overlap(wall: Wall, first: Slot, second: Slot, x: Int, y: Int) {
  claim if wall.area_of(first).has(x, y) and wall.area_of(second).has(x, y) { first == second }
}

pub fn Wall.slot_at(self, x: Int, y: Int) -> Slot {
  Slot { column: x / @panel_width, row: y / @panel_height }
}

pub fn Wall.is_paintable(self, x: Int, y: Int) -> Bool {
  not @openings.any(opening => opening.has(x, y))
}

// The number of cells in the area that no door or window covers.
pub spec fn Wall.uncovered_cells(self, area: Rect) -> Int {
  range_list(area.y, area.bottom()).sum(y => {
    range_list(area.x, area.right()).count(x => @is_paintable(x, y))
  })
}

pub fn Wall.paintable_cells(self, area: Rect) -> Int {
  claim result == @uncovered_cells(area)
  claim every x: Int, y: Int {
    if area.has(x, y) and @is_paintable(x, y) { result > 0 }
  }

  var count = 0
  for y in area.y..area.bottom() {
    invariant count >= 0 and every x: Int, above: Int {
      if area.has(x, above) and above < y and @is_paintable(x, above) { count > 0 }
    }

    for x in area.x..area.right() {
      if @is_paintable(x, y) { count += 1 }
    }
  }

  count
}

// The slots lie on the wall, none comes twice, and every paintable cell is in one of them.
pub spec fn Wall.is_tiled_by(self, slots: [Slot]) -> Bool {
  @has_once_each(slots) and every x: Int, y: Int {
    if @area().has(x, y) and @is_paintable(x, y) {
      any slot in slots { @area_of(slot).has(x, y) }
    }
  }
}

spec fn Wall.has_once_each(self, slots: [Slot]) -> Bool {
  every at, slot in slots {
    slot.column < @columns
      and slot.row < @rows
      and every earlier in 0..at { slots[earlier] != slot }
  }
}

// The slots that need a panel, in reading order. One that's all door or window is left out.
pub fn Wall.paintable_slots(self) -> List<Slot> {
  claim @is_tiled_by(result)
  claim every slot in result { @uncovered_cells(@area_of(slot)) > 0 }

  var slots = List<Slot>()
  for row in 0..@rows {
    for column in 0..@columns {
      invariant @is_tiled_up_to(slots, column, row)

      slot = Slot { column, row }
      if @paintable_cells(@area_of(slot)) > 0 { slots.push(slot) }
    }
  }

  slots
}

// The same as `is_tiled_by`, for the slots that come before this column and row.
spec fn Wall.is_tiled_up_to(self, slots: [Slot], column: Int, row: Int) -> Bool {
  @has_once_each(slots)
    and every slot in slots { comes_before(slot, column, row) }
    and every x: Int, y: Int {
      if @area().has(x, y) and @is_paintable(x, y) and comes_before(@slot_at(x, y), column, row) {
        slots.has(@slot_at(x, y))
      }
    }
}

spec fn comes_before(slot: Slot, column: Int, row: Int) -> Bool {
  slot.row < row or (slot.row == row and slot.column < column)
}
