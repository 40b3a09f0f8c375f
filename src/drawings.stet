// The finished panels' drawings. The table is private, so all that anyone can learn of a drawing
// comes through this module.
import server/store
import ./access { OwnPanel, Visit }
import ./geometry { Rect, Side, Slot }
import ./lines
import ./picture { Picture }
import ./refusal { Refusal }

// A drawing's key is its mural's id and its panel's number.
pub type Drawings { pictures: store.Table<(Text, Int), Picture> = store.Table() }
pub Drawings is store.Tables

pub fn Drawings.new() -> Drawings { Drawings {} }

// The edge of a finished neighbor, which is on this side of the artist's own panel.
pub data Strip { side: Side, neighbor: Int, picture: Picture }

// What an artist sees: their finished drawing or a sketch to start from, and the strips around it.
pub data Easel { canvas: Picture, strips: List<Strip> }

// Every cell of `part` is straight across one of the panel's edges, and at most `depth` cells away.
spec fn is_along_edge(part: Rect, panel: Rect, depth: Int) -> Bool {
  every x: Int, y: Int {
    if part.has(x, y) {
      (panel.x <= x < panel.right() and panel.y - depth <= y < panel.bottom() + depth)
        or (panel.y <= y < panel.bottom() and panel.x - depth <= x < panel.right() + depth)
    }
  }
}

pub fn Drawings.easel(self, own: OwnPanel) -> Easel {
  claim every strip in result.strips { @is_only_an_edge(strip, own) }

  // The canvas tells the artist nothing that the strips don't.
  claim result.canvas == match @pictures.row((own.mural_id, own.number)) {
    some(drawing) => drawing
    none => lines.sketch(own.mural.plan.wall, own.area(), pictures_of(result.strips))
  }

  strips = @strips(own)
  canvas = @pictures.get((own.mural_id, own.number))
    else lines.sketch(own.mural.plan.wall, own.area(), pictures_of(strips))
  Easel { canvas, strips }
}

// The strip lies along the panel's edge, and each of its cells is the neighbor's at that place.
spec fn Drawings.is_only_an_edge(self, strip: Strip, own: OwnPanel) -> Bool {
  shown = strip.picture
  is_along_edge(shown.area, own.area(), own.mural.plan.wall.strip_depth)
    and @pictures.row((own.mural_id, strip.neighbor)) is some(drawing)
    and every x: Int, y: Int {
      if shown.area.has(x, y) { shown.at(x, y) == drawing.at(x, y) }
    }
}

fn Drawings.strips(self, own: OwnPanel) -> List<Strip> {
  Side.all.filter_map(side => @strip(own, side))
}

fn Drawings.strip(self, own: OwnPanel, side: Side) -> Strip? {
  claim if result is some(strip) { @is_only_an_edge(strip, own) }

  neighbor = try own.mural.neighbor_of(own.number, side)
  drawing = try @pictures.get((own.mural_id, neighbor))
  edge = own.area().beyond(side, own.mural.plan.wall.strip_depth)
  Strip { side, neighbor, picture: Picture.of(edge, (x, y) => drawing.at(x, y)) }
}

fn pictures_of(strips: [Strip]) -> List<Picture> { strips.map(strip => strip.picture) }

pub fn Drawings.add(edit self, own: OwnPanel, drawing: Picture) {
  claim succeeds == lines.continues(drawing, pictures_of((old self).strips(own)))
  claim if succeeds { @pictures.row((own.mural_id, own.number)) == drawing }

  if lines.first_break(drawing, pictures_of(@strips(own))) is some((x, y)) {
    fail Refusal.line_not_continued.at_cell(x - drawing.area.x, y - drawing.area.y)
  }

  @pictures.insert((own.mural_id, own.number), drawing)
}

// Joins the drawings into the whole wall.
pub fn Drawings.design(self, visit: Visit) -> Picture {
  claim succeeds == visit.mural.is_unveiled
  claim if succeeds {
    result.area == visit.mural.plan.wall.area() and result.fits(visit.mural.plan.wall)
  }

  if not visit.mural.is_unveiled { fail Refusal.not_unveiled.error() }

  var by_slot = Map<Slot, Picture>()
  for number, panel in visit.mural.panels {
    by_slot[panel.slot] = @pictures.get((visit.mural_id, number)) else panic("a drawing is missing")
  }

  wall = visit.mural.plan.wall
  Picture.of(wall.area(), (x, y) => {
    if not wall.is_paintable(x, y) { return none }
    some(by_slot.get(wall.slot_at(x, y))?.at(x, y) else panic("a paintable cell has no color"))
  })
}

pub fn Drawings.remove_mural(edit self, mural_id: Str) {
  _ = @pictures.remove_range(:under(mural_id))
}

pub fn Drawings.count(self, mural_id: Str) -> Int { @pictures.count_under(mural_id) }

pub type Change = added | edited | removed

// Lets the store's rules judge each change, by its mural and panel, without seeing the drawing.
pub fn Drawings.all_changes(
  self,
  before: Drawings,
  is_allowed: fn(Str, Int, Change) -> Bool,
) -> Bool {
  @pictures.all_changes(before.pictures, ((mural_id, number), was, now) => {
    change: Change = if was is none { :added } else if now is none { :removed } else { :edited }
    is_allowed(mural_id, number, change)
  })
}
