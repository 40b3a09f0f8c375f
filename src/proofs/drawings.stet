// Lemmas for the claims in drawings.stet.
part of drawings

// Along a panel's edges, its strips have just the colors that the saved drawings have.
proof fn strips_have_the_saved_colors(
  drawings: Drawings,
  own: OwnPanel,
  strips: [Strip],
  x: Int,
  y: Int,
  color: Color,
) {
  require drawings.agree_with(own.mural_id, own.mural), drawings.are_the_strips(strips, own)
  require is_along_edge(x, y, own.area(), own.mural.plan.wall.strip_depth)
  claim drawings.has_color(own, x, y, color)
    == any raster in rasters_of(strips) { raster.at(x, y) == color }
}

proof fn strips_have_the_saved_lines(drawings: Drawings, own: OwnPanel, strips: [Strip]) {
  require drawings.agree_with(own.mural_id, own.mural), drawings.are_the_strips(strips, own)
  claim every x: Int, y: Int, line: Color {
    if own.area().has(x, y) {
      drawings.line_reaches(own, x, y, line) == lines.reaches(rasters_of(strips), x, y, line)
    }
  } by {
    strips_have_the_saved_colors(drawings, own, strips, x, y - 1, line)
    strips_have_the_saved_colors(drawings, own, strips, x + 1, y, line)
    strips_have_the_saved_colors(drawings, own, strips, x, y + 1, line)
    strips_have_the_saved_colors(drawings, own, strips, x - 1, y, line)
  }
}

// Two lines can only reach the same cell of a panel if it's a corner.
proof fn lines_meet_at_corners(drawings: Drawings, own: OwnPanel) {
  require drawings.agree_with(own.mural_id, own.mural)
  claim every x: Int, y: Int, first: Color, second: Color {
    if own.area().has(x, y)
        and drawings.line_reaches(own, x, y, first)
        and drawings.line_reaches(own, x, y, second) {
      first == second or is_corner(x, y, own.area())
    }
  } by {
    prove every a: Int, b: Int, color: Color {
      if own.area().has(a, b) { not drawings.has_color(own, a, b, color) }
    }

    prove every a: Int, b: Int {
      if drawings.has_color(own, a, b, first) and drawings.has_color(own, a, b, second) {
        first == second
      }
    }
  }
}

// The rest are for privacy.stet.

pub proof fn same_edges_make_the_same_easel(first: Drawings, second: Drawings, own: OwnPanel) {
  spec id = own.mural_id

  require first.agree_with(id, own.mural), second.agree_with(id, own.mural)
  require every number: Int, x: Int, y: Int {
    if number == own.number or is_along_edge(x, y, own.area(), own.mural.plan.wall.strip_depth) {
      first.color_at(id, number, x, y) == second.color_at(id, number, x, y)
    }
  }

  claim identical(first.strips(own), second.strips(own))
  claim identical(first.easel(own), second.easel(own))

  prove every side: Side { identical(first.strip(own, side), second.strip(own, side)) } by {
    if first.strip(own, side) is some(a) and second.strip(own, side) is some(b) {
      prove a.neighbor == b.neighbor and a.raster.area == b.raster.area
      prove every x: Int, y: Int { raster.agree_at(a.raster, b.raster, x, y) } by {
        prove if a.raster.area.has(x, y) {
          first.color_at(id, a.neighbor, x, y) == second.color_at(id, a.neighbor, x, y)
        }
      }

      raster.same_cells_make_the_same_raster(a.raster, b.raster)
    }
  }

  if first.rasters.row((id, own.number)) is some(a)
      and second.rasters.row((id, own.number)) is some(b) {
    prove every x: Int, y: Int { raster.agree_at(a, b, x, y) } by {
      prove first.color_at(id, own.number, x, y) == second.color_at(id, own.number, x, y)
    }

    raster.same_cells_make_the_same_raster(a, b)
  }
}

pub proof fn same_cells_make_the_same_design(
  first: Drawings,
  second: Drawings,
  visit: Visit,
  a: Raster,
  b: Raster,
) {
  spec id = visit.mural_id
  spec wall = visit.mural.plan.wall

  require visit.mural.tiles_its_wall()
  require a.area == wall.area(), a.fits(wall), first.are_all_in(a, id, visit.mural)
  require b.area == wall.area(), b.fits(wall), second.are_all_in(b, id, visit.mural)
  require every number: Int, x: Int, y: Int {
    first.color_at(id, number, x, y) == second.color_at(id, number, x, y)
  }

  claim identical(a, b)

  prove every x: Int, y: Int { raster.agree_at(a, b, x, y) } by {
    prove every number, panel in visit.mural.panels {
      if wall.area_of(panel.slot).has(x, y) { a.at(x, y) == b.at(x, y) }
    } by {
      prove first.color_at(id, number, x, y) == second.color_at(id, number, x, y)
    }
  }

  raster.same_cells_make_the_same_raster(a, b)
}

pub proof fn same_sights_make_the_same_wall(
  first: Drawings,
  second: Drawings,
  visit: Visit,
  a: Raster,
  b: Raster,
) {
  spec id = visit.mural_id

  require first.are_seen_in(a, visit), second.are_seen_in(b, visit)
  require every number: Int, x: Int, y: Int {
    if visit.mural.is_unveiled or is_near_own_panel(visit.mural, visit.member_id, x, y) {
      first.color_at(id, number, x, y) == second.color_at(id, number, x, y)
    }
  }

  claim identical(a, b)

  prove every x: Int, y: Int, color: Color {
    first.has_visible_color(visit, x, y, color) == second.has_visible_color(visit, x, y, color)
  }

  prove every x: Int, y: Int { raster.agree_at(a, b, x, y) } by {
    if a.at(x, y) is some(color) { prove first.has_visible_color(visit, x, y, color) }
    if b.at(x, y) is some(color) { prove second.has_visible_color(visit, x, y, color) }
  }
}

// For the claim that the picture of an unveiled wall is its design.
pub proof fn unveiled_view_is_the_design(
  drawings: Drawings,
  visit: Visit,
  view: Raster,
  design: Raster,
) {
  spec id = visit.mural_id
  spec wall = visit.mural.plan.wall

  require visit.mural.is_unveiled, drawings.agree_with(id, visit.mural)
  require drawings.are_seen_in(view, visit)
  require design.area == wall.area(),
    design.fits(wall),
    drawings.are_all_in(design, id, visit.mural)

  claim identical(view, design)

  prove every x: Int, y: Int { raster.agree_at(view, design, x, y) } by {
    if view.at(x, y) is some(color) {
      prove drawings.has_visible_color(visit, x, y, color) and design.at(x, y) == color
    }

    if design.at(x, y) is some(color) {
      prove every number, panel in visit.mural.panels {
        if wall.area_of(panel.slot).has(x, y) { drawings.color_at(id, number, x, y) == color }
      }

      prove drawings.has_visible_color(visit, x, y, color)
    }
  }
}
