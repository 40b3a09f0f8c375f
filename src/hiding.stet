// How much of a panel its neighbors' strips leave for the unveiling.
import ./geometry { Slot, is_along_edge }
import ./wall { Wall }

// Doors and windows count as cells here, and a panel is taken to have a neighbor on every side.
pub fn hides_most_of_each_panel(wall: Wall) -> Bool {
  claim if wall.has_thin_strips() and wall.strip_depth > 1 { result }
  claim if result {
    every slot: Slot {
      2 * cells_in_no_strip(wall, slot) > wall.panel_width * wall.panel_height
    }
  }

  margins = 2 * wall.strip_depth
  middle = (wall.panel_width - margins) * (wall.panel_height - margins)
  prove every slot: Slot { cells_in_no_strip(wall, slot) >= middle } by {
    the_middle_is_in_no_strip(wall, slot)
  }

  2 * middle > wall.panel_width * wall.panel_height
}

spec fn cells_in_no_strip(wall: Wall, slot: Slot) -> Int {
  area = wall.area_of(slot)
  range_list(area.y, area.bottom()).sum(y => cells_of_row_in_no_strip(wall, slot, y))
}

spec fn cells_of_row_in_no_strip(wall: Wall, slot: Slot, y: Int) -> Int {
  area = wall.area_of(slot)
  range_list(area.x, area.right()).count(x => is_in_no_strip(wall, slot, x, y))
}

// privacy.stet proves that another panel only shows its artist the cells along its edges.
spec fn is_in_no_strip(wall: Wall, slot: Slot, x: Int, y: Int) -> Bool {
  every other: Slot {
    other == slot or not is_along_edge(x, y, wall.area_of(other), wall.strip_depth)
  }
}

proof fn the_middle_is_in_no_strip(wall: Wall, slot: Slot) {
  spec depth = wall.strip_depth
  spec width = wall.panel_width - 2 * depth
  claim cells_in_no_strip(wall, slot) >= width * (wall.panel_height - 2 * depth)

  area = wall.area_of(slot)
  (top, bottom) = (area.y + depth, area.bottom() - depth)
  prove every y in top..bottom { cells_of_row_in_no_strip(wall, slot, y) >= width } by {
    the_middle_of_a_row_is_in_no_strip(wall, slot, y)
  }

  range_list_join(area.y, top, area.bottom())
  range_list_join(top, bottom, area.bottom())
  sum_bounds(
    range_list(top, bottom),
    y => cells_of_row_in_no_strip(wall, slot, y),
    width,
    wall.panel_width,
  )
}

proof fn the_middle_of_a_row_is_in_no_strip(wall: Wall, slot: Slot, y: Int) {
  spec area = wall.area_of(slot)
  spec depth = wall.strip_depth

  require area.y + depth <= y < area.bottom() - depth

  claim cells_of_row_in_no_strip(wall, slot, y) >= wall.panel_width - 2 * depth

  (left, right) = (area.x + depth, area.right() - depth)
  prove range_list(left, right).count(x => is_in_no_strip(wall, slot, x, y)) == right - left
}
