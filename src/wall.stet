// A wall: a grid of equal panels, less its doors and windows.
import json { Json }
import ./geometry { Rect, Slot, max_panel_length, max_panels_across }

const max_cells = 512 * 512

type PanelCount = Int where 1 <= it <= max_panels_across
type PanelLength = Int where 3 <= it <= max_panel_length
type StripDepth = Int where 1 <= it <= 8
type Openings = List<Rect> where it.size <= 100, "can't number more than 100"

pub data Wall is Json {
  columns: PanelCount,
  rows: PanelCount,
  panel_width: PanelLength,
  panel_height: PanelLength,
  strip_depth: StripDepth = 1,  // How many cells of a neighbor an artist sees, in from its edge.
  openings: Openings = [],      // Doors and windows, which may overlap each other.
}
  where columns * panel_width * rows * panel_height <= max_cells,
    "can't have more than 262,144 cells",
    2 * strip_depth < min(panel_width, panel_height), "has strips that would show all of a panel",
    openings.all(opening => {
      opening.right() <= columns * panel_width and opening.bottom() <= rows * panel_height
    }), "has an opening that goes past its edge"

pub fn Wall.area(self) -> Rect {
  Rect { x: 0, y: 0, width: @columns * @panel_width, height: @rows * @panel_height }
}

pub fn Wall.area_of(self, slot: Slot) -> Rect {
  Rect {
    x: slot.column * @panel_width,
    y: slot.row * @panel_height,
    width: @panel_width,
    height: @panel_height,
  }
}

// The rules about neighbors rest on `Slot.touches`, so this ties it to the cells of the wall.
pub proof fn touching_is_sharing_an_edge(wall: Wall, first: Slot, second: Slot) {
  claim first.touches(second) == share_an_edge(wall.area_of(first), wall.area_of(second))
}

spec fn share_an_edge(a: Rect, b: Rect) -> Bool {
  side_by_side = (a.right() == b.x or b.right() == a.x) and a.y < b.bottom() and b.y < a.bottom()
  stacked = (a.bottom() == b.y or b.bottom() == a.y) and a.x < b.right() and b.x < a.right()
  side_by_side or stacked
}

pub fn Wall.slot_at(self, x: Int, y: Int) -> Slot {
  Slot { column: x / @panel_width, row: y / @panel_height }
}

pub fn Wall.is_paintable(self, x: Int, y: Int) -> Bool {
  not @openings.any(opening => opening.has(x, y))
}

// The number of cells in the area that no door or window covers.
pub spec fn Wall.uncovered_cells(self, area: Rect) -> Int {
  range_list(area.y, area.bottom()).sum(y => {
    range_list(area.x, area.right()).count(x => @is_paintable(x, y))
  })
}

pub fn Wall.paintable_cells(self, area: Rect) -> Int {
  claim result == @uncovered_cells(area)

  var count = 0
  for y in area.y..area.bottom() {
    for x in area.x..area.right() {
      if @is_paintable(x, y) { count += 1 }
    }
  }

  count
}

// The slots that need a panel, in reading order. One that's all door or window is left out.
pub fn Wall.paintable_slots(self) -> List<Slot> {
  var slots = List<Slot>()
  for row in 0..@rows {
    for column in 0..@columns {
      slot = Slot { column, row }
      if @paintable_cells(@area_of(slot)) > 0 { slots.push(slot) }
    }
  }

  slots
}
