// The finished panels' drawings. The table is private, so all that anyone can learn of a drawing
// comes through this module.
part proofs/drawings

import server/store
import ./access { OwnPanel, Visit }
import ./geometry { Rect, Side, Slot, is_along_edge }
import ./lines
import ./mural { Mural, Plan }
import ./palette { Color, background }
import ./raster { Raster }
import ./refusal { Refusal }
import ./sight { Sight, is_near_own_panel }

// A drawing's key is its mural's id and its panel's number.
pub type Drawings { rasters: store.Table<(Text, Int), Raster> = store.Table() }
pub Drawings is store.Tables { rasters as "pictures" }  // Saved data has this name for the table.

pub fn Drawings.new() -> Drawings { Drawings {} }

// The saved drawings are those of the mural's finished panels, and each one fills its panel.
pub spec fn Drawings.agree_with(self, mural_id: Str, mural: Mural) -> Bool {
  mural.tiles_its_wall() and every number, panel in mural.panels {
    match @rasters.row((mural_id, number)) {
      some(drawing) => panel.status is :finished and fills(drawing, mural.plan, panel.slot)
      none => panel.status is not :finished
    }
  }
}

pub spec fn Drawings.has_none_for(self, mural_id: Str) -> Bool {
  every number: Int { @rasters.row((mural_id, number)) is none }
}

pub spec fn Drawings.saved(self, mural_id: Str, number: Int) -> Raster? {
  @rasters.row((mural_id, number))
}

pub spec fn Drawings.color_at(self, mural_id: Str, number: Int, x: Int, y: Int) -> Color? {
  @saved(mural_id, number)?.at(x, y)
}

pub spec fn fills(drawing: Raster, plan: Plan, slot: Slot) -> Bool {
  drawing.area == plan.wall.area_of(slot)
    and drawing.fits(plan.wall)
    and drawing.keeps_to(plan.palette)
}

// The edge of a finished neighbor, which is on this side of the artist's own panel.
pub data Strip { side: Side, neighbor: Int, raster: Raster }

// What an artist sees: their finished drawing or a sketch to start from, and the strips around it.
pub data Easel { canvas: Raster, strips: List<Strip> }

pub fn Drawings.easel(self, own: OwnPanel) -> Easel {
  claim @are_the_strips(result.strips, own)
  claim if @agree_with(own.mural_id, own.mural) {
    every neighbor in 0..own.mural.panels.size {
      every x: Int, y: Int {
        if neighbor != own.number
            and @color_at(own.mural_id, neighbor, x, y) is some(color)
            and is_along_edge(x, y, own.area(), own.mural.plan.wall.strip_depth) {
          any strip in result.strips { strip.raster.at(x, y) == color }
        }
      }
    }
  }

  // The canvas tells the artist nothing that the strips don't.
  claim result.canvas == match @rasters.row((own.mural_id, own.number)) {
    some(drawing) => drawing
    none => lines.sketch(own.mural.plan.wall, own.area(), rasters_of(result.strips))
  }

  strips = @strips(own)
  canvas = @rasters.get((own.mural_id, own.number))
    else lines.sketch(own.mural.plan.wall, own.area(), rasters_of(strips))
  Easel { canvas, strips }
}

// The strips show all of the finished neighbors' edges, and nothing more.
spec fn Drawings.are_the_strips(self, strips: [Strip], own: OwnPanel) -> Bool {
  every strip in strips { @is_only_an_edge(strip, own) }
    and if own.mural.tiles_its_wall() { @shows_every_edge(strips, own) }
}

// The strip lies along the panel's edge, and each of its cells is the neighbor's at that place.
spec fn Drawings.is_only_an_edge(self, strip: Strip, own: OwnPanel) -> Bool {
  shown = strip.raster
  if not (0 <= strip.neighbor < own.mural.panels.size) or strip.neighbor == own.number {
    return false
  }

  @rasters.row((own.mural_id, strip.neighbor)) is some(drawing) and every x: Int, y: Int {
    if shown.area.has(x, y) {
      is_along_edge(x, y, own.area(), own.mural.plan.wall.strip_depth)
        and shown.at(x, y) == drawing.at(x, y)
    }
  }
}

// Every other panel that has a drawing has all of its cells along this panel's edges in a strip.
spec fn Drawings.shows_every_edge(self, strips: [Strip], own: OwnPanel) -> Bool {
  wall = own.mural.plan.wall
  every number, panel in own.mural.panels {
    every x: Int, y: Int {
      if number != own.number
          and @rasters.row((own.mural_id, number)) is not none
          and wall.area_of(panel.slot).has(x, y)
          and is_along_edge(x, y, own.area(), wall.strip_depth) {
        any strip in strips { strip.neighbor == number and strip.raster.area.has(x, y) }
      }
    }
  }
}

fn Drawings.strips(self, own: OwnPanel) -> List<Strip> {
  claim @are_the_strips(result, own)

  Side.all.filter_map(side => @strip(own, side))
}

fn Drawings.strip(self, own: OwnPanel, side: Side) -> Strip? {
  claim if result is some(strip) { @is_only_an_edge(strip, own) }

  neighbor = try own.mural.neighbor_of(own.number, side)
  drawing = try @rasters.get((own.mural_id, neighbor))
  edge = own.area().beyond(side, own.mural.plan.wall.strip_depth)
  Strip { side, neighbor, raster: Raster.of(edge, (x, y) => drawing.at(x, y)) }
}

fn rasters_of(strips: [Strip]) -> List<Raster> { strips.map(strip => strip.raster) }

// Another artist's saved drawing has this color in this cell of the wall.
spec fn Drawings.has_color(self, own: OwnPanel, x: Int, y: Int, color: Color) -> Bool {
  any number in 0..own.mural.panels.size {
    number != own.number
      and @rasters.row((own.mural_id, number)) is some(drawing)
      and drawing.at(x, y) == color
  }
}

// These two say what `lines` does, but of the saved drawings themselves, and not of their strips.
spec fn Drawings.line_reaches(self, own: OwnPanel, x: Int, y: Int, line: Color) -> Bool {
  line != background
    and (@has_color(own, x, y - 1, line)
      or @has_color(own, x + 1, y, line)
      or @has_color(own, x, y + 1, line)
      or @has_color(own, x - 1, y, line))
}

spec fn Drawings.are_continued_by(self, own: OwnPanel, drawing: Raster) -> Bool {
  every x: Int, y: Int, line: Color {
    if drawing.at(x, y) is some(color) and @line_reaches(own, x, y, line) {
      @line_reaches(own, x, y, color)
    }
  }
}

spec fn is_corner(x: Int, y: Int, area: Rect) -> Bool {
  (x == area.x or x == area.right() - 1) and (y == area.y or y == area.bottom() - 1)
}

pub fn Drawings.add(edit self, own: OwnPanel, drawing: Raster) {
  spec wall = own.mural.plan.wall
  spec is_in_order = (old self).agree_with(own.mural_id, own.mural)
  proved require fills(drawing, own.mural.plan, own.mural.panels[own.number].slot)
  claim if is_in_order { succeeds == (old self).are_continued_by(own, drawing) }

  // A finished neighbor's line only ends at a door, a window or the panel's corner.
  claim if is_in_order and succeeds {
    every x: Int, y: Int, line: Color {
      if own.area().has(x, y) and (old self).line_reaches(own, x, y, line) {
        drawing.at(x, y) == line or not wall.is_paintable(x, y) or is_corner(x, y, own.area())
      }
    }
  }

  claim succeeds == lines.continues(drawing, rasters_of((old self).strips(own)))
  claim if succeeds { @rasters.row((own.mural_id, own.number)) == drawing }
  claim @rasters.differs_only_at(old @rasters, (own.mural_id, own.number))

  strips = @strips(own)
  proof if is_in_order {
    strips_have_the_saved_lines(self, own, strips)
    lines_meet_at_corners(self, own)
  }

  if lines.first_break(drawing, rasters_of(strips)) is some((x, y)) {
    fail Refusal.line_not_continued.at_cell(x - drawing.area.x, y - drawing.area.y)
  }

  @rasters.insert((own.mural_id, own.number), drawing)
}

// The mural's saved drawings, by the slots of their panels.
fn Drawings.by_slot(self, visit: Visit) -> Map<Slot, Raster> {
  spec panels = visit.mural.panels
  spec is_in_order = @agree_with(visit.mural_id, visit.mural)
  claim every slot, _ in result {
    any panel in panels { panel.slot == slot }
  }

  claim if is_in_order {
    every number, panel in panels { result.get(panel.slot) == @saved(visit.mural_id, number) }
  }

  var found = Map<Slot, Raster>()
  for number, panel in visit.mural.panels {
    invariant every slot, _ in found {
      any done in 0..number { panels[done].slot == slot }
    }

    invariant if is_in_order {
      every done in 0..number { found.get(panels[done].slot) == @saved(visit.mural_id, done) }
    }

    if @rasters.get((visit.mural_id, number)) is some(drawing) { found[panel.slot] = drawing }
  }

  found
}

spec fn Drawings.are_all_in(self, design: Raster, mural_id: Str, mural: Mural) -> Bool {
  every number, panel in mural.panels {
    @rasters.row((mural_id, number)) is some(drawing) and every x: Int, y: Int {
      if mural.plan.wall.area_of(panel.slot).has(x, y) { design.at(x, y) == drawing.at(x, y) }
    }
  }
}

// Joins the drawings into the whole wall.
pub fn Drawings.design(self, visit: Visit) -> Raster {
  claim succeeds == visit.mural.is_unveiled
  claim if fails refusal { identical(refusal, Refusal.not_unveiled.error()) }
  claim if succeeds {
    result.area == visit.mural.plan.wall.area() and result.fits(visit.mural.plan.wall)
  }

  // Each drawing is there just as it was saved.
  spec is_in_order = @agree_with(visit.mural_id, visit.mural)
  claim if is_in_order and succeeds { @are_all_in(result, visit.mural_id, visit.mural) }

  if not visit.mural.is_unveiled { fail Refusal.not_unveiled.error() }

  by_slot = @by_slot(visit)
  wall = visit.mural.plan.wall
  Raster.of(wall.area(), (x, y) => {
    if not wall.is_paintable(x, y) { return none }
    some(by_slot.get(wall.slot_at(x, y))?.at(x, y) else panic("a paintable cell has no color"))
  })
}

// The caller may see this cell, and a saved drawing has this color there.
spec fn Drawings.has_visible_color(self, visit: Visit, x: Int, y: Int, color: Color) -> Bool {
  (visit.mural.is_unveiled or is_near_own_panel(visit.mural, visit.member_id, x, y))
    and any number in 0..visit.mural.panels.size {
      @color_at(visit.mural_id, number, x, y) == color
    }
}

pub spec fn Drawings.are_seen_in(self, view: Raster, visit: Visit) -> Bool {
  view.area == visit.mural.plan.wall.area() and every x: Int, y: Int, color: Color {
    (view.at(x, y) == color) == @has_visible_color(visit, x, y, color)
  }
}

// The whole wall, with a color in each cell that has been drawn and that the caller may see.
pub fn Drawings.view(self, visit: Visit) -> Raster {
  spec is_in_order = @agree_with(visit.mural_id, visit.mural)
  claim if is_in_order { @are_seen_in(result, visit) }

  by_slot = @by_slot(visit)
  (wall, in_sight) = (visit.mural.plan.wall, Sight.of(visit.mural, visit.member_id))
  Raster.of(wall.area(), (x, y) => {
    if in_sight.has(x, y) { by_slot.get(wall.slot_at(x, y))?.at(x, y) } else { none }
  })
}

pub fn Drawings.remove_mural(edit self, mural_id: Str) {
  _ = @rasters.remove_range(:under(mural_id))
}

pub fn Drawings.count(self, mural_id: Str) -> Int { @rasters.count_under(mural_id) }

pub type Change = added | edited | removed

// Lets the store's rules judge each change, by its mural and panel, without seeing the drawing.
pub fn Drawings.all_changes(
  self,
  before: Drawings,
  is_allowed: fn(Str, Int, Change) -> Bool,
) -> Bool {
  @rasters.all_changes(before.rasters, ((mural_id, number), was, now) => {
    change: Change = if was is none { :added } else if now is none { :removed } else { :edited }
    is_allowed(mural_id, number, change)
  })
}
